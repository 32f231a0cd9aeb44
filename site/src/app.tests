import json
import test_tabs { BrowserTab, becomes_true, css, wait }
import ./faints/faint { Faint }
import ./helpers {
  all_slack, all_taut, bare_length, bowing, caption, chest, copied_address, earned, head, height,
  is_standing, latch, middle, open_page, open_phone, open_tricks, outlines, retitle, rump, sitting,
  slacks, stay_down, stock, tail_tip, tile,
}

with test_tabs

// `across` goes from 0 at the base's left edge to 1 at its right.
fn press_base(tab: BrowserTab, across: F64) {
  box = tab.bounding_box(css("#base"))
  tab.point_at(css("#base"), box.width * across, box.height / 2.0)
  tab.pointer_down()
  wait(800ms)
}

test "the collie is drawn with a hole in each of its 24 plain beads" {
  expect open_page().count(css("#toy .hole")) == 24
}

// Each limb's parts in their threaded order, starting with its paw or its end of the body.
const strands: List<List<Int>> = [
  [28, 0, 1, 2, 3],
  [30, 4, 5, 6, 7],
  [32, 8, 9, 10, 11],
  [34, 12, 13, 14, 15],
  [chest, 16, 17, 18, head],
  [rump, 20, 21, 22, 23, tail_tip],
]

// When the dog stands, every limb points upward.
fn expect_stacked_in_order(tab: BrowserTab) {
  for strand in strands {
    heights = strand.map(part => -middle(tab, part).y)
    for i in 1..heights.size { expect heights[i] > heights[i - 1] + 3.0 }
  }
}

test "the beads are drawn in their threaded order, before a faint and after it" {
  set_time_limit(120s)
  tab = open_page()
  expect_stacked_in_order(tab)
  tab.key_down("space")
  wait(400ms)
  expect not is_standing(tab)
  tab.key_up("space")
  tab.click("Turn the toy")
  wait(700ms)
  expect_stacked_in_order(tab)
}

test "pressing the base drops the dog, and letting go stands it up" {
  set_time_limit(120s)
  tab = open_page()
  expect is_standing(tab) and tab.count(css("#toy .thread")) == 0
  press_base(tab, 0.5)
  expect height(tab, chest) < 42.0 and height(tab, rump) < 42.0 and height(tab, head) < 50.0
  expect tab.count(css("#toy .thread")) > 15
  tab.pointer_up()
  wait(800ms)
  expect is_standing(tab) and tab.count(css("#toy .thread")) == 0
}

test "the end that's pressed is the end that drops, whichever way the toy is turned" {
  set_time_limit(120s)
  tab = open_page()
  press_base(tab, 0.9)
  expect height(tab, chest) < 42.0 and height(tab, rump) > 50.0

  // The nose is turned a little toward us, so the base's right edge is a little to the dog's left.
  expect slacks(tab) == "19.4 mm, 12.7 mm, 2.5 mm, taut, 19.7 mm, taut"
  tab.pointer_up()

  tab.point_at(css("#toy"), -40.0, -50.0)
  tab.pointer_down()
  tab.point_at(css("#toy"), 42.0, -50.0)
  tab.pointer_up()
  press_base(tab, 0.9)
  expect height(tab, chest) > 50.0 and height(tab, rump) < 42.0
}

test "the gauges show the slack that each key gives" {
  tab = open_page()
  expect slacks(tab) == all_taut
  tab.key_down("right")
  wait(700ms)
  expect slacks(tab) == bowing
  expect tab.attribute(css(".gauge.string-neck .slack"), "width") == "20.6"
  expect tab.count(css("#toy .thread.string-left_fore")) > 0
  expect tab.count(css("#toy .thread.string-left_hind")) == 0

  tab.key_down("down")
  wait(700ms)
  expect slacks(tab) == "7.6 mm, 20.5 mm, taut, 7.6 mm, 16.8 mm, taut"

  // The tail's string runs through the right hind leg, and keeps it from using its own slack.
  expect tab.attribute(css(".gauge.string-right_hind .taken"), "width") == "0"
}

test "a light press at the back only drops the tail" {
  set_time_limit(120s)
  tab = open_page()
  tab.type("How hard to press", "15")
  tab.focus(css("#pad"))
  tab.key_down("left")
  wait(800ms)
  expect slacks(tab) == "taut, taut, 2.5 mm, 2.5 mm, taut, 3.1 mm"
  expect tab.attribute(css(".gauge.string-tail .taken"), "width") == "3.1"

  // The string that shows between the tail's beads is that slack, a little foreshortened.
  expect 2.5 < bare_length(tab, "tail") <= 3.1 and bare_length(tab, "neck") == 0.0
  expect height(tab, tail_tip) < 80.0 and height(tab, rump) > 60.0 and height(tab, head) > 95.0
}

test "a key that's still down when the focus moves on lets go of the plate" {
  tab = open_page()
  tab.key_down("space")
  wait(300ms)
  expect not is_standing(tab)
  tab.press("tab")
  wait(700ms)
  expect is_standing(tab) and slacks(tab) == all_taut
}

test "the latch keeps the dog down until it's switched off" {
  tab = open_page()
  stay_down(tab, "space", 700ms)
  expect slacks(tab) == all_slack
  tab.click("Stay down")
  wait(700ms)
  expect is_standing(tab)
}

test "a second finger takes over the plate, and an interrupted touch lets go" {
  set_time_limit(120s)
  tab = open_page()
  tab.finger_down(css("#pad svg"), 0.0, 0.0)
  tab.finger_down(css("#pad svg"), 50.0, 0.0, finger: 2)
  tab.finger_up()
  tab.finger_move(css("#pad svg"), -120.0, 0.0, finger: 2)
  wait(700ms)
  expect slacks(tab) == sitting
  tab.finger_move(css("#pad svg"), 0.0, 120.0, finger: 2)
  wait(700ms)
  expect slacks(tab) == "taut, 16.7 mm, taut, 16.7 mm, 7.6 mm, 7.6 mm"
  tab.cancel_touch()
  wait(700ms)
  expect slacks(tab) == all_taut
}

test "beads are seen to click home as the tension returns" {
  set_time_limit(120s)
  tab = open_page(has_sound: true)
  tab.key_down("space")
  wait(500ms)
  tab.key_up("space")
  expect becomes_true(1s, () => tab.count(css("#toy .click")) > 5)
  wait(1s)
  expect tab.count(css("#toy .click")) == 0
}

test "the sound stays off after a reload" {
  set_time_limit(120s)
  tab = open_page(has_sound: true)
  expect tab.attribute("Sound", "aria-pressed") == "true"
  tab.click("Sound")
  tab.reload()
  expect tab.attribute("Sound", "aria-pressed") == "false"
}

test "swapping a bead changes that bead alone, and can be undone" {
  tab = open_page(drawer: "Beads")
  before = outlines(tab)
  tab.click("Diamond")
  tab.click("Right foreleg, bead 2: round")
  tab.click("Right foreleg, bead 2: diamond")
  for bead, outline in outlines(tab) { expect (outline != before[bead]) == (bead == 5) }

  tab.click("Undo")
  expect outlines(tab) == before and tab.is_disabled("Undo") and tab.is_disabled("Original dog")
}

test "no change to the dog moves a plate that's held down, even for a frame" {
  set_time_limit(120s)
  tab = open_page(frame_rate: 30)
  stay_down(tab, "space", 700ms)

  always(
    () => slacks(tab) == all_slack,
    () => {
      tab.click("Beads")
      tab.click("Tail, bead 1: round")
      expect is_standing(tab)
      tab.click("Strings")
      tab.click("Tie to the center peg")
      tab.type("Neck string runs up the", "left hind leg")
      tab.click("Undo")
      tab.click("Original dog")
      wait(700ms)
    },
  )

  expect height(tab, chest) < 42.0 and height(tab, rump) < 42.0
}

test "forelegs of drums get the same slack, but refuse to bow" {
  tab = open_page(drawer: "Beads")
  latch(tab)
  tab.press("right")
  tab.click("Left foreleg: swap all")
  tab.click("Right foreleg: swap all")
  wait(700ms)
  expect slacks(tab) == bowing
  expect height(tab, chest) > 60.0

  tab.click("Original dog")
  wait(700ms)
  expect height(tab, chest) < 42.0
}

test "a retied string answers to its new peg, and a rerouted one holds its new leg" {
  tab = open_page(drawer: "Strings")
  tab.click("Neck string")
  tab.click("Tie to the back peg")
  expect tab.texts(css(".strings .muted"))
    == ["front left", "front right", "back left", "back right", "back", "back"]
  expect tab.count(css("#pad [data-peg='back'] .knot")) == 2

  // The neck's string is now taut under a press at the front, and it runs up a foreleg.
  stay_down(tab, "right", 700ms)
  expect slacks(tab) == "16.7 mm, 16.7 mm, taut, taut, taut, taut"
  expect height(tab, chest) > 60.0

  tab.type("Neck string runs up the", "left hind leg")
  wait(700ms)
  expect height(tab, chest) < 50.0
}

test "the tail's taut string stiffens whichever leg it's sent up" {
  set_time_limit(120s)
  tab = open_page(drawer: "Strings")
  tab.type("Tail string runs up the", "right foreleg")
  stay_down(tab, "right", 700ms)
  expect slacks(tab) == bowing
  expect bare_length(tab, "right_fore") == 0.0 and bare_length(tab, "neck") > 5.0
  expect height(tab, chest) > 60.0

  tab.click("Undo")
  wait(700ms)
  expect bare_length(tab, "right_fore") > 5.0 and height(tab, chest) < 42.0
}

test "a dog is kept after a reload, and is the same in another tab" {
  tab = open_page(drawer: "Beads")
  tab.click("Tail: swap all")
  other = open_page(drawer: "Beads")
  other.click("Neck: swap all")
  expect tab.is_visible("Neck, bead 1: drum")
  tab.reload()
  tab.click("Beads")
  expect tab.is_visible("Neck, bead 1: drum") and tab.is_visible("Tail, bead 5: drum")

  // The tabs share their steps too, so Undo takes back the latest and no more.
  tab.click("Undo")
  expect other.is_visible("Neck, bead 1: round") and other.is_visible("Tail, bead 5: drum")
}

test "a link shows the sender's dog, and Undo gets the friend's own back" {
  tab = open_page(drawer: "Beads")
  tab.click("Tail: swap all")
  expect copied_address(tab) == "/?dog=212121212121212111114444482641503"

  tab.click("Cone")
  tab.click("Tail: swap all")
  tab.visit("/?dog=212121212121212111114444482641503")
  tab.click("Beads")
  expect tab.is_visible("Tail, bead 1: drum")
  tab.click("Neck: swap all")
  expect tab.address() == "/"
  tab.click("Undo")
  tab.click("Undo")
  expect tab.is_visible("Tail, bead 1: cone")
  tab.click("Undo")
  expect tab.is_visible("Tail, bead 1: drum")
  tab.click("Undo")
  expect tab.is_visible("Tail, bead 1: round") and tab.is_disabled("Undo")
}

test "just looking at a link, or at a broken one, leaves the saved dog alone" {
  tab = open_page(drawer: "Beads")
  tab.click("Tail: swap all")
  tab.visit("/?dog=212121212121212111111222382641503")
  tab.click("Beads")
  expect tab.is_visible("Tail, bead 1: round")
  tab.visit("/?dog=woof")
  tab.click("Beads")
  expect tab.is_visible("That link is damaged, so here's your own dog.")
  expect tab.is_visible("Tail, bead 1: drum")
}

test "a faint is named while it lasts, and its picture is earned once and for good" {
  set_time_limit(120s)
  tab = open_page()
  expect tab.is_visible("Faints 0/12") and tab.count(css(".album .silhouette")) == 12
  for _ in 0..2 {
    tab.key_down("left")
    wait(1s)
    expect caption(tab) == "Sit and howl!"
    tab.key_up("left")
    wait(500ms)
    expect caption(tab) == ""
  }

  tab.reload()
  expect tab.is_visible("Faints 1/12") and earned(tab) == ["Sit and howl"]
}

test "a demonstration borrows a dog, gives it back, and earns nothing" {
  set_time_limit(120s)
  tab = open_page(frame_rate: 30)
  tab.click("Diva's swoon")
  wait(1s)
  expect tab.is_visible("With a borrowed dog")
  expect slacks(tab) == "taut, taut, 16.7 mm, 16.7 mm, 20.6 mm, 20.6 mm"
  wait(2500ms)
  expect is_standing(tab) and not tab.is_visible("With a borrowed dog")
  expect tab.is_visible("Faints 0/12") and tab.is_disabled("Original dog")
  expect tab.count(css("#pad [data-peg='front'] .string-neck")) == 1
}

test "a press interrupts a demonstration, and doesn't get the credit for it" {
  set_time_limit(120s)
  tab = open_page()
  tab.click("Total heap")
  wait(1200ms)
  tab.focus(css("#pad"))
  tab.key_down("left")
  wait(1200ms)
  expect slacks(tab) == sitting
  expect earned(tab) == ["Sit and howl"]
}

test "a change to the dog ends a demonstration, so that it shows at once" {
  tab = open_page()
  tab.click("Keel over")
  wait(200ms)
  tab.click("Beads")
  expect tab.is_visible("With a borrowed dog")
  tab.click("Tail: swap all")
  expect is_standing(tab) and not tab.is_visible("With a borrowed dog")
}

test "the briefest taps under the tail are enough for a wag" {
  set_time_limit(120s)
  tab = open_page()
  for _ in 0..4 {
    tab.press("left")
    wait(350ms)
  }

  expect earned(tab) == ["Wag"]
  wait(300ms)
  expect slacks(tab) == all_taut
}

test "every drawer fits a phone, with the toy in sight" {
  set_time_limit(120s)
  tab = open_page()
  tab.resize(360, 700)
  for drawer in ["Beads", "Strings", "Tricks", "Faints 0/12"] {
    tab.click(drawer)
    expect not tab.overflows_horizontally(css("html"))
      and not tab.overflows_horizontally(css("aside"))
    base = tab.bounding_box(css("#base"))
    expect base.y > 0.0 and base.y + base.height < 350.0 and base.width > 120.0
  }
}

test "random fiddling breaks nothing" {
  set_time_limit(240s)
  tab = open_page(has_sound: true, frame_rate: 10)
  tab.run_random_steps(40)
}

test "trying out a change on the base leaves its drawer where it was" {
  set_time_limit(120s)
  tab = open_page()
  tab.resize(1280, 520)
  tab.click("Strings")
  tab.scroll_by(css("aside"), 0.0, 400.0)
  before = tab.bounding_box("Tie to the back peg")
  tab.click(css("#base"))
  wait(100ms)
  expect tab.bounding_box("Tie to the back peg") == before and tab.is_focused(css("#pad"))
}

fn is_in_sight(tab: BrowserTab, target: Str) -> Bool {
  box = tab.bounding_box(target)
  box.x >= 0.0 and box.y >= 0.0 and box.x + box.width <= 390.0 and box.y + box.height <= 800.0
}

test "on a phone, the toy stays in sight for the last of 24 tricks, and beside a take's time" {
  set_time_limit(240s)
  tab = open_tricks()
  tab.resize(390, 800)
  stock(tab, 24)
  retitle(tab, "Trick 1", "W".repeat(30))
  tab.click(tile("W".repeat(30)))
  expect tab.is_visible("Watch") and is_in_sight(tab, css(".caption p"))
  expect is_in_sight(tab, css("#toy")) and is_in_sight(tab, tile("W".repeat(30)))
  expect not tab.overflows_horizontally(css("aside"))

  tab.click("Delete Trick 2")
  expect is_in_sight(tab, "Take back")
  tab.click("Record")
  tab.press("space")
  wait(300ms)
  for target in [css("#base"), css("[role=timer]"), "Stop"] { expect is_in_sight(tab, target) }
  expect not tab.bounding_box(css(".take")).overlaps(tab.bounding_box(css("#base")))

  tab.visit(copied_address(tab, trick: "Trick 3"))
  expect is_in_sight(tab, css(".offer")) and tab.bounding_box(css(".offer")).y >= 400.0
}

// Everything that can be read or used in the side panel, other than the map's pegs.
const panel_pieces =
  "aside :is(button:not(.pegs *), input, select, h2, #pad, .gauge > *, .force > span)"

fn expect_room_for_everything(tab: BrowserTab) {
  expect tab.bounding_box("How hard to press").width >= 120.0
  expect tab.bounding_box(css("#pad")).width >= 100.0
  expect tab.bounding_boxes(css(".gauge svg")).count(bar => bar.width >= 20.0) == 6
  expect not tab.overflows_horizontally(css("html, hgroup, aside, aside :not(option, svg, svg *)"))
  pieces = tab.bounding_boxes(css(panel_pieces))
  for i, piece in pieces {
    expect pieces[..i].filter(other => other.overlaps(piece)) == []
  }
}

test "on any phone, either way round, nothing is squeezed, overlapped or cut off at the sides" {
  set_time_limit(240s)
  tab = open_phone(320, 568)
  stock(tab, 3)
  tab.click("Tricks")
  retitle(tab, "Trick 1", "W".repeat(30))
  tab.store(:local, "faints", "\{\"names\":{json.encode(Faint.all.map(it => Text(it.name)))}}")
  tab.visit(copied_address(tab, trick: "W".repeat(30)))
  stay_down(tab, "space", 1s)

  tab.click(each("Faints 12/12", "Beads", "Strings", "Tricks"))
  tab.scroll_by(css("aside"), 0.0, -2000.0)
  for step in 0..=12 {
    (short, long) = (320 + 14 * step, 568 + 32 * step)
    for (width, height) in [(short, long), (long, short)] {
      tab.resize(width, height)
      expect_room_for_everything(tab)
    }
  }
}
