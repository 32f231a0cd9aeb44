import test_tabs { css, wait }
import ./helpers {
  all_slack, all_taut, bare_length, bowing, caption, chest, copied_address, earned, height,
  is_standing, latch, open_page, outlines, rump, sitting, slacks, stay_down,
}

with test_tabs

test "swapping a bead changes that bead alone, and can be undone" {
  tab = open_page(drawer: "Beads")
  before = outlines(tab)
  tab.click("Diamond")
  tab.click("Right foreleg, bead 2: round")
  tab.click("Right foreleg, bead 2: diamond")
  for bead, outline in outlines(tab) { expect (outline != before[bead]) == (bead == 5) }

  tab.click("Undo")
  expect outlines(tab) == before and tab.is_disabled("Undo") and tab.is_disabled("Original dog")
}

test "no change to the dog moves a plate that's held down, even for a frame" {
  set_time_limit(120s)
  tab = open_page(frame_rate: 30)
  stay_down(tab, "space", 700ms)

  always(
    () => slacks(tab) == all_slack,
    () => {
      tab.click("Beads")
      tab.click("Tail, bead 1: round")
      expect is_standing(tab)
      tab.click("Strings")
      tab.click("Tie to the center peg")
      tab.type("Neck string runs up the", "left hind leg")
      tab.click("Undo")
      tab.click("Original dog")
      wait(700ms)
    },
  )

  expect height(tab, chest) < 42.0 and height(tab, rump) < 42.0
}

test "forelegs of drums get the same slack, but refuse to bow" {
  tab = open_page(drawer: "Beads")
  latch(tab)
  tab.press("right")
  tab.click("Left foreleg: swap all")
  tab.click("Right foreleg: swap all")
  wait(700ms)
  expect slacks(tab) == bowing
  expect height(tab, chest) > 60.0

  tab.click("Original dog")
  wait(700ms)
  expect height(tab, chest) < 42.0
}

test "a retied string answers to its new peg, and a rerouted one holds its new leg" {
  tab = open_page(drawer: "Strings")
  tab.click("Neck string")
  tab.click("Tie to the back peg")
  expect tab.texts(css(".strings .muted"))
    == ["front left", "front right", "back left", "back right", "back", "back"]
  expect tab.count(css("#pad [data-peg='back'] .knot")) == 2

  // The neck's string is now taut under a press at the front, and it runs up a foreleg.
  stay_down(tab, "right", 700ms)
  expect slacks(tab) == "16.7 mm, 16.7 mm, taut, taut, taut, taut"
  expect height(tab, chest) > 60.0

  tab.type("Neck string runs up the", "left hind leg")
  wait(700ms)
  expect height(tab, chest) < 50.0
}

test "the tail's taut string stiffens whichever leg it's sent up" {
  set_time_limit(120s)
  tab = open_page(drawer: "Strings")
  tab.type("Tail string runs up the", "right foreleg")
  stay_down(tab, "right", 700ms)
  expect slacks(tab) == bowing
  expect bare_length(tab, "right_fore") == 0.0 and bare_length(tab, "neck") > 5.0
  expect height(tab, chest) > 60.0

  tab.click("Undo")
  wait(700ms)
  expect bare_length(tab, "right_fore") > 5.0 and height(tab, chest) < 42.0
}

test "a dog is kept after a reload, and is the same in another tab" {
  tab = open_page(drawer: "Beads")
  tab.click("Tail: swap all")
  other = open_page(drawer: "Beads")
  other.click("Neck: swap all")
  expect tab.is_visible("Neck, bead 1: drum")
  tab.reload()
  tab.click("Beads")
  expect tab.is_visible("Neck, bead 1: drum") and tab.is_visible("Tail, bead 5: drum")

  // The tabs share their steps too, so Undo takes back the latest and no more.
  tab.click("Undo")
  expect other.is_visible("Neck, bead 1: round") and other.is_visible("Tail, bead 5: drum")
}

test "a link shows the sender's dog, and Undo gets the friend's own back" {
  tab = open_page(drawer: "Beads")
  tab.click("Tail: swap all")
  expect copied_address(tab) == "/?dog=212121212121212111114444482641503"

  tab.click("Cone")
  tab.click("Tail: swap all")
  tab.visit("/?dog=212121212121212111114444482641503")
  tab.click("Beads")
  expect tab.is_visible("Tail, bead 1: drum")
  tab.click("Neck: swap all")
  expect tab.address() == "/"
  tab.click("Undo")
  tab.click("Undo")
  expect tab.is_visible("Tail, bead 1: cone")
  tab.click("Undo")
  expect tab.is_visible("Tail, bead 1: drum")
  tab.click("Undo")
  expect tab.is_visible("Tail, bead 1: round") and tab.is_disabled("Undo")
}

test "just looking at a link, or at a broken one, leaves the saved dog alone" {
  tab = open_page(drawer: "Beads")
  tab.click("Tail: swap all")
  tab.visit("/?dog=212121212121212111111222382641503")
  tab.click("Beads")
  expect tab.is_visible("Tail, bead 1: round")
  tab.visit("/?dog=woof")
  tab.click("Beads")
  expect tab.is_visible("That link is damaged, so here's your own dog.")
  expect tab.is_visible("Tail, bead 1: drum")
}

test "a faint is named while it lasts, and its picture is earned once and for good" {
  set_time_limit(120s)
  tab = open_page()
  expect tab.is_visible("Faints 0/12") and tab.count(css(".album .silhouette")) == 12
  for _ in 0..2 {
    tab.key_down("left")
    wait(1s)
    expect caption(tab) == "Sit and howl!"
    tab.key_up("left")
    wait(500ms)
    expect caption(tab) == ""
  }

  tab.reload()
  expect tab.is_visible("Faints 1/12") and earned(tab) == ["Sit and howl"]
}

test "a demonstration borrows a dog, gives it back, and earns nothing" {
  set_time_limit(120s)
  tab = open_page(frame_rate: 30)
  tab.click("Diva's swoon")
  wait(1s)
  expect tab.is_visible("With a borrowed dog")
  expect slacks(tab) == "taut, taut, 16.7 mm, 16.7 mm, 20.6 mm, 20.6 mm"
  wait(2500ms)
  expect is_standing(tab) and not tab.is_visible("With a borrowed dog")
  expect tab.is_visible("Faints 0/12") and tab.is_disabled("Original dog")
  expect tab.count(css("#pad [data-peg='front'] .string-neck")) == 1
}

test "a press interrupts a demonstration, and doesn't get the credit for it" {
  set_time_limit(120s)
  tab = open_page()
  tab.click("Total heap")
  wait(1200ms)
  tab.focus(css("#pad"))
  tab.key_down("left")
  wait(1200ms)
  expect slacks(tab) == sitting
  expect earned(tab) == ["Sit and howl"]
}

test "a change to the dog ends a demonstration, so that it shows at once" {
  tab = open_page()
  tab.click("Keel over")
  wait(200ms)
  tab.click("Beads")
  expect tab.is_visible("With a borrowed dog")
  tab.click("Tail: swap all")
  expect is_standing(tab) and not tab.is_visible("With a borrowed dog")
}

test "the briefest taps under the tail are enough for a wag" {
  set_time_limit(120s)
  tab = open_page()
  for _ in 0..4 {
    tab.press("left")
    wait(350ms)
  }

  expect earned(tab) == ["Wag"]
  wait(300ms)
  expect slacks(tab) == all_taut
}

test "random fiddling breaks nothing" {
  set_time_limit(240s)
  tab = open_page(has_sound: true, frame_rate: 10)
  tab.run_random_steps(40)
}
