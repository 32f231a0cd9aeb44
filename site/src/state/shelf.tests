import test_tabs { BrowserTab, css, open_tab, wait }
import ../helpers { hold, names, open_tricks, record }
import ../rules/plate { Press }
import ../rules/rig { classic }
import ../tricks/recording { highlight_of }

with test_tabs

// Saves tricks 1 to `count`, as another tab would. Each is a step longer than the last.
pub fn stock(tab: BrowserTab, count: Int, is_heard: Bool = true) {
  for number in 1..=count {
    thumbs = List.filled(number, some(Press.on(:center)))
    trick = Trick { name: "Trick {number}", rig: classic, thumbs }
    item = Kept { id: "{number}", place: number, trick, picture: highlight_of(trick) }
    tab.store(:unsent, "trick/{number}", item.write(), is_heard: is_heard)
  }
}

const full = "The shelf is full. Delete a trick or two, until there are fewer than 24."

test "takes that two tabs have begun are both kept, though that overfills the shelf" {
  set_time_limit(120s)
  (tab, other) = (open_tricks(), open_tricks())
  stock(tab, 23)
  for it in [tab, other] {
    it.click("Record")
    hold(it, "space", 100ms)
  }

  for it in [tab, other] { it.click("Stop") }

  expected = List.filled_by(25, i => "Trick {25 - i}")
  for it in [tab, other] {
    expect names(it) == expected and not it.is_visible(full)
    it.click("Record")
    expect it.is_visible(full) and not it.is_visible("Stop")
  }
}

test "one change to the dog ends the takes of two tabs at once, and both are kept" {
  (tab, other) = (open_tricks(), open_tricks())
  for it in [tab, other] {
    it.click("Record")
    hold(it, "space", 100ms)
  }

  third = open_tab("/")
  third.click("Beads")
  third.click("Tail: swap all")
  expect names(tab) == ["Trick 2", "Trick 1"] and names(other) == names(tab)
}

test "a tab that slept through other takes counts them, and saves over none" {
  set_time_limit(120s)
  tab = open_tricks()
  tab.click("Record")
  hold(tab, "space", 100ms)
  stock(tab, 2, is_heard: false)
  tab.click("Stop")
  expect names(tab) == ["Trick 3", "Trick 2", "Trick 1"]

  stock(tab, 23, is_heard: false)
  tab.click("Record")
  expect tab.is_visible(full) and names(tab).size == 24
}

test "a take that the browser won't save stays on the shelf, and the page says so" {
  tab = open_tricks()
  tab.set_storage_full(true)
  record(tab)
  expect names(tab) == ["Trick 1"] and tab.is_visible("Not saved")
  expect tab.is_visible(
    "This browser wouldn't save “Trick 1”, so it only lasts until you leave the page."
  )
}

test "a saved trick that can't be read is left alone, and costs no other" {
  tab = open_tricks()
  stock(tab, 1)
  tab.store(:unsent, "trick/damaged", "woof")
  record(tab)
  expect names(tab) == ["Trick 2", "Trick 1"] and tab.stored(:unsent, "trick/damaged") == "woof"
}
