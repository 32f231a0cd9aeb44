// Changing the dog: its beads and strings, Undo, saving, links and other tabs.
import test_tabs { BrowserTab, css, open_blank_tab, wait }
import ../helpers {
  all_slack, bare_length, bowing, chest, copied_address, height, is_standing, latch, open_page,
  outlines, rump, slacks, stay_down,
}

with test_tabs

test "swapping a bead changes that bead alone, and can be undone" {
  tab = open_page(drawer: "Beads")
  before = outlines(tab)
  tab.click("Diamond")
  tab.click("Right foreleg, bead 2: round")
  tab.click("Right foreleg, bead 2: diamond")
  for bead, outline in outlines(tab) { expect (outline != before[bead]) == (bead == 5) }

  tab.click("Undo")
  expect outlines(tab) == before and tab.is_disabled("Undo") and tab.is_disabled("Original dog")
}

test "no change to the dog moves a plate that's held down, even for a frame" {
  set_time_limit(120s)
  tab = open_page(frame_rate: 30)
  stay_down(tab, "space", 700ms)

  always(
    () => slacks(tab) == all_slack,
    () => {
      tab.click("Beads")
      tab.click("Tail, bead 1: round")
      expect is_standing(tab)
      tab.click("Strings")
      tab.click("Tie to the center peg")
      tab.type("Neck string runs up the", "left hind leg")
      tab.click("Undo")
      tab.click("Original dog")
      wait(700ms)
    },
  )

  expect height(tab, chest) < 42.0 and height(tab, rump) < 42.0
}

test "forelegs of drums get the same slack, but refuse to bow" {
  tab = open_page(drawer: "Beads")
  latch(tab)
  tab.press("right")
  tab.click("Left foreleg: swap all")
  tab.click("Right foreleg: swap all")
  wait(700ms)
  expect slacks(tab) == bowing
  expect height(tab, chest) > 60.0

  tab.click("Original dog")
  wait(700ms)
  expect height(tab, chest) < 42.0
}

test "a retied string answers to its new peg, and a rerouted one holds its new leg" {
  tab = open_page(drawer: "Strings")
  tab.click("Neck string")
  tab.click("Tie to the back peg")
  expect tab.texts(css(".strings .muted"))
    == ["front left", "front right", "back left", "back right", "back", "back"]
  expect tab.count(css("#pad [data-peg='back'] .knot")) == 2

  // The neck's string is now taut under a press at the front, and it runs up a foreleg.
  stay_down(tab, "right", 700ms)
  expect slacks(tab) == "16.7 mm, 16.7 mm, taut, taut, taut, taut"
  expect height(tab, chest) > 60.0

  tab.type("Neck string runs up the", "left hind leg")
  wait(700ms)
  expect height(tab, chest) < 50.0
}

test "the tail's taut string stiffens whichever leg it's sent up" {
  set_time_limit(120s)
  tab = open_page(drawer: "Strings")
  tab.type("Tail string runs up the", "right foreleg")
  stay_down(tab, "right", 700ms)
  expect slacks(tab) == bowing
  expect bare_length(tab, "right_fore") == 0.0 and bare_length(tab, "neck") > 5.0
  expect height(tab, chest) > 60.0

  tab.click("Undo")
  wait(700ms)
  expect bare_length(tab, "right_fore") > 5.0 and height(tab, chest) < 42.0
}

test "a dog is kept after a reload, and is the same in another tab" {
  tab = open_page(drawer: "Beads")
  tab.click("Tail: swap all")
  other = open_page(drawer: "Beads")
  other.click("Neck: swap all")
  expect tab.is_visible("Neck, bead 1: drum")
  tab.reload()
  tab.click("Beads")
  expect tab.is_visible("Neck, bead 1: drum") and tab.is_visible("Tail, bead 5: drum")

  // The tabs share their steps too, so Undo takes back the latest and no more.
  tab.click("Undo")
  expect other.is_visible("Neck, bead 1: round") and other.is_visible("Tail, bead 5: drum")
}

test "a link shows the sender's dog, and Undo gets the friend's own back" {
  tab = open_page(drawer: "Beads")
  tab.click("Tail: swap all")
  expect copied_address(tab) == "/?dog=212121212121212111114444482641503"

  tab.click("Cone")
  tab.click("Tail: swap all")
  tab.visit("/?dog=212121212121212111114444482641503")
  tab.click("Beads")
  expect tab.is_visible("Tail, bead 1: drum")
  tab.click("Neck: swap all")
  expect tab.address() == "/"
  tab.click("Undo")
  tab.click("Undo")
  expect tab.is_visible("Tail, bead 1: cone")
  tab.click("Undo")
  expect tab.is_visible("Tail, bead 1: drum")
  tab.click("Undo")
  expect tab.is_visible("Tail, bead 1: round") and tab.is_disabled("Undo")
}

test "just looking at a link, or at a broken one, leaves the saved dog alone" {
  tab = open_page(drawer: "Beads")
  tab.click("Tail: swap all")
  tab.visit("/?dog=212121212121212111111222382641503")
  tab.click("Beads")
  expect tab.is_visible("Tail, bead 1: round")
  tab.visit("/?dog=woof")
  tab.click("Beads")
  expect tab.is_visible("That link is damaged, so here's your own dog.")
  expect tab.is_visible("Tail, bead 1: drum")
}

// This dog's legs are all diamonds.
const link = "/?dog=000000000000000011111222382641503"

test "a friend's dog that's been changed in another tab doesn't cost you your own" {
  tab = open_page(drawer: "Beads")
  tab.click("Tail: swap all")

  other = open_page(address: link, drawer: "Beads")
  other.click("Neck: swap all")
  other.close()

  tab.reload()
  tab.click("Beads")
  expect tab.is_visible("Tail, bead 1: round") and tab.is_enabled("Undo")
  tab.click("Undo")
  tab.click("Undo")
  expect tab.is_visible("Tail, bead 1: drum") and tab.is_visible("Left foreleg, bead 1: barrel")
}

// Does something in another tab, which this one doesn't hear of, as when the browser has frozen it.
fn sleep_through(tab: BrowserTab, steps: fn(BrowserTab)) {
  other = open_blank_tab(browser: "stand-in")
  for key in tab.stored_keys(:local) { other.store(:local, key, tab.stored(:local, key)) }

  other.visit("/")
  other.click("Beads")
  steps(other)
  for key in other.stored_keys(:local) {
    tab.store(:local, key, other.stored(:local, key), is_heard: false)
  }

  other.close()
}

test "a tab that slept through a change to the dog doesn't save over it" {
  tab = open_page(drawer: "Beads")
  sleep_through(tab, other => other.click("Neck: swap all"))
  tab.click("Tail: swap all")
  expect tab.is_visible("Tail, bead 1: drum") and tab.is_visible("Neck, bead 1: drum")
}

test "a tab that slept through a change can't undo it unseen" {
  tab = open_page(drawer: "Beads")
  tab.click("Tail: swap all")
  sleep_through(tab, other => other.click("Neck: swap all"))
  tab.click("Undo")
  expect tab.is_visible("Neck, bead 1: drum")
  tab.click("Undo")
  expect tab.is_visible("Neck, bead 1: round") and tab.is_visible("Tail, bead 1: drum")
}

test "a dog that the page's first version saved is still there, and Undo goes back to it" {
  tab = open_blank_tab()
  tab.store(:local, "sound", "false")
  tab.store(:local, "dog", `"212121212121212111114444482641503"`)
  tab.visit("/")
  tab.click("Beads")
  expect tab.is_visible("Tail, bead 1: drum") and tab.is_disabled("Undo")
  tab.click("Original dog")
  tab.reload()
  tab.click("Beads")
  expect tab.is_visible("Tail, bead 1: round")
  tab.click("Undo")
  expect tab.is_visible("Tail, bead 1: drum") and tab.is_disabled("Undo")
}

test "with no room to save, the dog can still be changed and changed back" {
  tab = open_page()
  tab.set_storage_full(true)
  tab.click("Beads")
  tab.click("Tail: swap all")
  tab.click("Neck: swap all")
  expect tab.is_visible("Tail, bead 1: drum") and tab.is_visible("Neck, bead 1: drum")
  expect tab.is_visible("Your changes couldn't be saved on this device.")
  tab.click("Undo")
  expect tab.is_visible("Tail, bead 1: drum") and tab.is_visible("Neck, bead 1: round")
}

type Step =
  | change_here
  | change_elsewhere
  | change_while_asleep
  | change_a_link
  | reset_a_link
  | leave_a_link

test "whatever is done in this tab or another, Undo leads back to every dog that was made" {
  set_time_limit(240s)
  tab = open_page(drawer: "Beads")
  tab.click("Tail: swap all")
  var made: List<Text> = [copied_address(tab)]

  for i, step in [each(Step.all), each(Step.all)] {
    swap = if i == 0 { "Neck: swap all" } else { "Left foreleg: swap all" }
    if step is :change_a_link | :reset_a_link | :leave_a_link {
      tab.visit(link)
      tab.click("Beads")
    }

    match step {
      :change_here | :change_a_link => {
        tab.click(swap)
        made.push(copied_address(tab))
      }
      :change_elsewhere => {
        other = open_page(drawer: "Beads")
        other.click(swap)
        made.push(copied_address(other))
        other.close()
      }
      :change_while_asleep => sleep_through(tab, other => {
        other.click(swap)
        made.push(copied_address(other))
      })
      :reset_a_link => tab.click("Original dog")
      :leave_a_link => tab.click("Undo")
    }
  }

  tab.reload()
  var found: List<Text> = [copied_address(tab)]
  while tab.is_enabled("Undo") {
    tab.click("Undo")
    found.push(copied_address(tab))
  }

  for dog in made { expect found.has(dog) }
}
