import test_tabs { BrowserTab, css, wait }
import ../helpers {
  all_taut, bowing, caption, copied_address, head, names, open_page, open_tricks, outline, record,
  retitle, slacks, stock,
}
import ../rules/plate { Press }
import ../rules/rig { classic }
import ../tricks/trick { Name }

with test_tabs

const warning = "That trick's link is damaged, so here's your own dog."

fn pictured_head(tab: BrowserTab) -> Text { outline(tab, head, within: ".shelf") }

const flop = `<b>Flop & "roll" 🐕</b>`

test "a link offers its trick, and saves nothing until it's kept, and then only once" {
  set_time_limit(240s)
  tab = open_tricks()
  record(tab, time: 1500ms)
  retitle(tab, "Trick 1", flop)
  address = copied_address(tab, trick: flop)

  friend = open_tricks(address: address, browser: "friend")
  expect friend.texts(css(".offer p > *")) == [flop, "A trick from a link, 1.5 s"]
  friend.click("Play")
  wait(1400ms)
  expect friend.texts(css(".caption strong")) == [flop] and slacks(friend).starts_with("20.0 mm")
  expect friend.count(css(".waiting")) == 0 and not friend.is_visible(warning)
  wait(1s)
  expect friend.stored_keys(:local) == ["sound"] and friend.stored_keys(:unsent).is_empty()

  friend.click("Keep")
  expect names(friend) == [flop] and pictured_head(friend) == pictured_head(tab)
  again = open_tricks(address: address, browser: "friend")
  again.click("Keep")
  expect names(again) == [flop] and again.is_visible("“{flop}” is already on the shelf.")
  expect again.is_disabled("Undo") and again.is_visible("Faints 0/12")

  // Under another name, it's another trick.
  retitle(again, flop, "Mine")
  again.click("Keep")
  again.click("Close the link")
  expect names(again) == [flop, "Mine"] and not again.is_visible("Play") and again.address() == "/"
}

test "a trick plays on to its end after its link is closed" {
  set_time_limit(240s)
  tab = open_page(frame_rate: 30, drawer: "Beads")
  tab.click("Left foreleg: swap all")
  tab.click("Right foreleg: swap all")
  tab.click("Tricks")
  record(tab, key: "right", time: 2s)

  friend = open_tricks(address: copied_address(tab, trick: "Trick 1"), browser: "friend")
  friend.click("Play")
  wait(1s)
  friend.click("Close the link")
  wait(100ms)
  expect caption(friend) == "With a borrowed dog: Trick 1" and slacks(friend) == bowing
  wait(3s)
  expect caption(friend) == "" and slacks(friend) == all_taut
  expect friend.address() == "/" and names(friend).is_empty()
}

fn address_of(name: Name, thumbs: List<Press?>) -> Text {
  "/#trick={notation.write(Trick { name, rig: classic, thumbs })}"
}

test "a trick that's kept before its picture is ready is saved at once, and pictured later" {
  set_time_limit(120s)
  tab = open_tricks(address: address_of("Flop", List.filled(90, some(Press.on(:center)))))
  tab.click("Keep")
  expect tab.count(css(".shelf .waiting")) == 1 and tab.stored_keys(:unsent).size == 1
  standing = pictured_head(tab)

  if each(true, false) {
    tab.reload()
    tab.click("Tricks")
  }

  wait(100ms)
  fallen = pictured_head(tab)
  expect fallen != standing and tab.count(css(".waiting")) == 0

  tab.reload()
  tab.click("Tricks")
  expect pictured_head(tab) == fallen
  tab.click("Delete Flop")
  expect tab.stored_keys(:unsent).is_empty()
}

test "a linked trick never replaces one of the same name, and a full shelf refuses it" {
  set_time_limit(240s)
  tab = open_tricks(address: address_of("Trick 1", [Press.on(:back)]))
  stock(tab, 23)
  before = tab.stored(:unsent, "trick/1")
  tab.click("Keep")
  expect names(tab).size == 24 and names(tab).count(name => name == "Trick 1") == 2
  expect tab.stored(:unsent, "trick/1") == before

  tab.visit(address_of("Flop", [Press.on(:back)]))
  tab.click("Keep")
  expect tab.stored_keys(:unsent).count(key => key.starts_with("trick/")) == 24
  expect tab.has_text(css("body"), "The shelf is full.")
}

test "a link that's cut short or unreadable gives a warning and your own dog" {
  set_time_limit(120s)
  tab = open_page(drawer: "Beads")
  tab.click("Tail: swap all")
  whole = address_of("Flop", List.filled(50, some(Press.on(:center))))
  tab.visit(
    each(
      whole[..whole.size - 10],
      whole[..whole.size - 1],
      whole[..41],
      "/#trick=",
      "/#tri",
      "/#trick=%E0%A4%A",
      "/?dog=000000000000000011111222382641503#trick=woof",
    )
  )

  tab.click("Beads")
  expect tab.is_visible(warning) and not tab.is_visible("Play") and not tab.is_visible("Keep")
  expect tab.is_visible("Tail, bead 1: drum")
}

test "a dog's link still works with something else after its #" {
  tab = open_page(address: "/?dog=000000000000000011111222382641503#_=_", drawer: "Beads")
  expect tab.is_visible("Left foreleg, bead 1: diamond") and not tab.is_visible(warning)
}

// The physics may change, but this was copied from the page as it was, and has to go on playing.
const sent_thumbs = "q6sy".repeat(60) + "ZMgy".repeat(60)
const sent = "/#trick=212121212121212111114444482641503.T2xkIGZsb3A.{sent_thumbs}.b4080ed2"

test "a link from an earlier version has the same name, dog, length and presses" {
  set_time_limit(120s)
  tab = open_tricks(address: sent)
  expect tab.texts(css(".offer p > *")) == ["Old flop", "A trick from a link, 1.0 s"]
  tab.click("Play")
  wait(500ms)
  expect slacks(tab) == "3.8 mm, 10.3 mm, taut, 3.8 mm, 8.4 mm, taut"
  wait(500ms)
  expect slacks(tab) == "taut, 8.3 mm, taut, 8.3 mm, 3.8 mm, 3.8 mm"
  tab.click("Keep")
  tab.click("Use this dog: Old flop")
  expect copied_address(tab) == "/?dog=212121212121212111114444482641503"
}
