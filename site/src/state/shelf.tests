import random
import test_tabs { BrowserTab, css, wait }
import ../helpers { hold_key, names, open_page, open_tricks, record, retitle, stock }

with test_tabs

fn saved_texts(tab: BrowserTab) -> List<Text?> {
  tab.stored_keys(:unsent).map(key => tab.stored(:unsent, key))
}

const full = "The shelf is full. Delete a trick or two, until there are fewer than 24."

test "takes that two tabs have begun are both kept, though that overfills the shelf" {
  set_time_limit(120s)
  (tab, other) = (open_tricks(), open_tricks())
  stock(tab, 23)
  for it in [tab, other] {
    it.click("Record")
    hold_key(it, "space", 100ms)
  }

  for it in [tab, other] { it.click("Stop") }

  expected = List.filled_by(25, i => "Trick {25 - i}")
  for it in [tab, other] {
    expect names(it) == expected and not it.is_visible(full)
    it.click("Record")
    expect it.is_visible(full) and not it.is_visible("Stop") and it.is_focused(css("#pad"))
  }

  before = saved_texts(tab)
  tab.click("Delete Trick 12")
  expect names(other) == expected.filter(name => name != "Trick 12")
  wait(10m)
  tab.click("Take back")
  expect names(tab) == expected and names(other) == expected and saved_texts(tab) == before
}

test "one change to the dog ends the takes of two tabs at once, and both are kept" {
  (tab, other) = (open_tricks(), open_tricks())
  for it in [tab, other] {
    it.click("Record")
    hold_key(it, "space", 100ms)
  }

  third = open_page(drawer: "Beads")
  third.click("Tail: swap all")
  expect names(tab) == ["Trick 2", "Trick 1"] and names(other) == names(tab)
}

test "a tab that slept through other takes counts them, and saves over none" {
  set_time_limit(120s)
  tab = open_tricks()
  tab.click("Record")
  hold_key(tab, "space", 100ms)
  stock(tab, 2, is_heard: false)
  tab.click("Stop")
  expect names(tab) == ["Trick 3", "Trick 2", "Trick 1"]

  stock(tab, 23, is_heard: false)
  tab.click("Record")
  expect tab.is_visible(full) and names(tab).size == 24
}

test "a take that the browser won't save stays on the shelf, and the page says so" {
  tab = open_tricks()
  tab.set_storage_full(true)
  record(tab)
  expect names(tab) == ["Trick 1"] and tab.is_visible("Not saved")
  expect tab.is_visible(
    "This browser wouldn't save “Trick 1”, so it only lasts until you leave the page."
  )

  retitle(tab, "Trick 1", "Flop")
  tab.set_storage_full(false)
  record(tab)
  tab.click("Delete Trick 1")
  expect not tab.is_visible("Not saved")
  tab.reload()
  tab.click("Tricks")
  expect names(tab) == ["Flop"]
}

test "a saved trick that can't be read is left alone, and costs no other" {
  tab = open_tricks()
  stock(tab, 1)
  tab.store(:unsent, "trick/damaged", "woof")
  record(tab)
  expect names(tab) == ["Trick 2", "Trick 1"] and tab.stored(:unsent, "trick/damaged") == "woof"
}

test "a name shows just as it's typed, and frees its number" {
  set_time_limit(120s)
  tab = open_tricks()
  stock(tab, 2)
  retitle(tab, "Trick 1", `  <b>Flop & "roll" 🐕</b> `)
  record(tab)
  tab.reload()
  tab.click("Tricks")
  expect names(tab) == ["Trick 1", "Trick 2", `<b>Flop & "roll" 🐕</b>`]
}

test "a blank leaves the old name, and so does one of over 30 characters" {
  set_time_limit(120s)
  tab = open_tricks()
  stock(tab, 1)
  retitle(tab, "Trick 1", " \u{a0} ")
  expect names(tab) == ["Trick 1"] and tab.is_focused("Rename Trick 1")
  retitle(tab, "Trick 1", "a".repeat(31))
  expect names(tab) == ["Trick 1"] and tab.is_visible("Use 30 characters at most.")
  tab.press("escape")
  retitle(tab, "Trick 1", " {"🐕".repeat(30)} ")
  expect names(tab) == ["🐕".repeat(30)]
}

test "a name that the browser won't save leaves the old one" {
  tab = open_tricks()
  stock(tab, 1)
  tab.set_storage_full(true)
  retitle(tab, "Trick 1", "A much longer name")
  expect names(tab) == ["Trick 1"] and tab.is_visible("This browser wouldn't save the new name.")
}

test "only the latest deletion can be taken back, and it keeps its place among newer tricks" {
  set_time_limit(120s)
  tab = open_tricks()
  stock(tab, 3)
  tab.click("Delete Trick 1")
  tab.click("Delete Trick 3")
  record(tab)
  tab.click("Take back")
  expect names(tab) == ["Trick 1", "Trick 3", "Trick 2"] and not tab.is_visible("Take back")
  expect tab.is_disabled("Undo")
}

// Asking for a box moves this to Chromium, where the next tile slides under the pointer.
test "a double click deletes one trick" {
  set_time_limit(120s)
  tab = open_tricks()
  stock(tab, 2)
  expect tab.bounding_box("Delete Trick 2").width > 0.0
  tab.double_click("Delete Trick 2")
  expect names(tab) == ["Trick 1"]
}

test "Use this dog is one step of Undo, even while a linked dog is on show" {
  set_time_limit(120s)
  tab = open_tricks()
  stock(tab, 1)
  tab.click("Beads")
  tab.click("Tail: swap all")

  // The second of these has legs of diamonds, and the third is the trick's own dog.
  tab.visit(
    each("/", "/?dog=000000000000000011111222382641503", "/?dog=212121212121212111111222382641503")
  )

  tab.click("Tricks")
  tab.click("Use this dog: Trick 1")
  tab.reload()
  tab.click("Beads")
  expect tab.address() == "/" and tab.is_disabled("Original dog")
  tab.click("Undo")
  expect tab.is_visible("Tail, bead 1: drum") and tab.is_visible("Left foreleg, bead 1: barrel")
}

type Deed = record | rename | delete | take_back
data Entry { number: Int, name: Text }

fn copy_storage(from: BrowserTab, to: BrowserTab) {
  for key in from.stored_keys(:unsent) + to.stored_keys(:unsent) {
    to.store(:unsent, key, from.stored(:unsent, key), is_heard: false)
  }
}

test "two tabs that never hear each other agree with a plain list" {
  set_time_limit(240s)
  var dice = random.new(u64(each(0..4)))
  tabs = [open_tricks(), open_tricks(browser: "asleep")]
  for tab in tabs { stock(tab, 2) }

  // Entries are numbered as they're made, and each tab remembers those that it last drew.
  var model: List<Entry> = [
    Entry { number: 2, name: "Trick 2" },
    Entry { number: 1, name: "Trick 1" },
  ]
  var seen = [model, model], gone: [Entry?; 2] = [none, none]
  for i in 0..30 {
    me = dice.below(2)
    (tab, last) = (tabs[me], seen[me].last())
    match Deed.all[dice.below(4)] {
      :record => {
        record(tab, time: 100ms)
        var free = 1
        while model.any(it => it.name == "Trick {free}") { free += 1 }
        model.insert(0, Entry { number: 3 + i, name: "Trick {free}" })
      }
      :rename => {
        picked = last else continue
        tab.click(css(".shelf li:last-child button", text: "Rename"))
        tab.type("Name", "Name {i}")
        tab.click("Save")
        for edit it in model {
          if it.number == picked.number { it.name = "Name {i}" }
        }
      }
      :delete => {
        picked = last else continue
        tab.click(css(".shelf li:last-child button", text: "Delete"))
        if model.find_where(it => it.number == picked.number) is some(at) {
          gone[me] = model.remove(at)
        }
      }
      :take_back => {
        model.push(gone[me].take() else continue)
        model.sort_by(it => -it.number)
        tab.click("Take back")
      }
    }

    expect names(tab) == model.map(it => it.name)
    seen[me] = model
    copy_storage(tab, tabs[1 - me])
  }
}
