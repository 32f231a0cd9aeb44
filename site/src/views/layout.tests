// Whether the page fits phones and other small windows.
import test_tabs { BrowserTab, css, wait }
import ../faints/faint { Faint }
import ../helpers {
  copied_address, open_page, open_phone, open_tricks, retitle, stay_down, stock, stock_album, tile,
}

with test_tabs

// Everything that can be read or used in the side panel, other than the map's pegs.
const panel_pieces =
  "aside :is(button:not(.pegs *), input, select, h2, #pad, .gauge > *, .force > span)"

fn expect_room_for_everything(tab: BrowserTab) {
  expect tab.bounding_box("How hard to press").width >= 120.0
  expect tab.bounding_box(css("#pad")).width >= 100.0
  expect tab.bounding_boxes(css(".gauge svg")).count(bar => bar.width >= 20.0) == 6
  expect not tab.overflows_horizontally(css("html, hgroup, aside, aside :not(option, svg, svg *)"))
  pieces = tab.bounding_boxes(css(panel_pieces))
  for i, piece in pieces {
    expect pieces[..i].filter(other => other.overlaps(piece)) == []
  }
}

test "on any phone, either way round, nothing is squeezed, overlapped or cut off at the sides" {
  set_time_limit(240s)
  tab = open_phone(320, 568)
  stock(tab, 3)
  tab.click("Tricks")
  retitle(tab, "Trick 1", "W".repeat(30))
  stock_album(tab, Faint.all)
  tab.visit(copied_address(tab, trick: "W".repeat(30)))
  stay_down(tab, "space", 1s)

  tab.click(each("Faints 12/12", "Beads", "Strings", "Tricks"))
  tab.scroll_by(css("aside"), 0.0, -2000.0)
  for step in 0..=12 {
    (short, long) = (320 + 14 * step, 568 + 32 * step)
    for (width, height) in [(short, long), (long, short)] {
      tab.resize(width, height)
      expect_room_for_everything(tab)
    }
  }
}

const slider = "How hard to press"

test "on a small phone, taps along the slider give every force, and the gauges have bars" {
  set_time_limit(240s)
  (width, height) = each((320, 568), (360, 640), (568, 320), (640, 360), (667, 375))
  tab = open_phone(width, height)
  track = tab.bounding_box(slider)
  expect track.width >= 120.0
  expect tab.bounding_boxes(css(".gauge svg")).count(bar => bar.width >= 20.0) == 6
  for holder in ["html", "aside", ".grip", "[role=tablist]"] {
    expect not tab.overflows_horizontally(css(holder))
  }

  // A tap takes half a second, so this makes do with every fifth pixel.
  var forces = List<Text>()
  for x in 1..track.width.floor().to_int_clamped(0, width) by 5 {
    tab.finger_down(slider, F64(x), track.height / 2.0)
    tab.finger_up()
    force = tab.texts(css(".force .amount"))[0]
    if forces.last() != force { forces.push(force) }
  }

  expect forces == List.filled_by(20, i => "{5 * (i + 1)}%")
}

test "every drawer fits a phone, with the toy in sight" {
  set_time_limit(120s)
  tab = open_page()
  tab.resize(360, 700)
  for drawer in ["Beads", "Strings", "Tricks", "Faints 0/12"] {
    tab.click(drawer)
    expect not tab.overflows_horizontally(css("html"))
      and not tab.overflows_horizontally(css("aside"))
    base = tab.bounding_box(css("#base"))
    expect base.y > 0.0 and base.y + base.height < 350.0 and base.width > 120.0
  }
}

fn is_in_sight(tab: BrowserTab, target: Str) -> Bool {
  box = tab.bounding_box(target)
  box.x >= 0.0 and box.y >= 0.0 and box.x + box.width <= 390.0 and box.y + box.height <= 800.0
}

test "on a phone, the toy stays in sight for the last of 24 tricks, and beside a take's time" {
  set_time_limit(240s)
  tab = open_tricks()
  tab.resize(390, 800)
  stock(tab, 24)
  retitle(tab, "Trick 1", "W".repeat(30))
  tab.click(tile("W".repeat(30)))
  expect tab.is_visible("Watch") and is_in_sight(tab, css(".caption p"))
  expect is_in_sight(tab, css("#toy")) and is_in_sight(tab, tile("W".repeat(30)))
  expect not tab.overflows_horizontally(css("aside"))

  tab.click("Delete Trick 2")
  expect is_in_sight(tab, "Take back")
  tab.click("Record")
  tab.press("space")
  wait(300ms)
  for target in [css("#base"), css("[role=timer]"), "Stop"] { expect is_in_sight(tab, target) }
  expect not tab.bounding_box(css(".take")).overlaps(tab.bounding_box(css("#base")))

  tab.visit(copied_address(tab, trick: "Trick 3"))
  expect is_in_sight(tab, css(".offer")) and tab.bounding_box(css(".offer")).y >= 400.0
}

test "trying out a change on the base leaves its drawer where it was" {
  set_time_limit(120s)
  tab = open_page()
  tab.resize(1280, 520)
  tab.click("Strings")
  tab.scroll_by(css("aside"), 0.0, 400.0)
  before = tab.bounding_box("Tie to the back peg")
  tab.click(css("#base"))
  wait(100ms)
  expect tab.bounding_box("Tie to the back peg") == before and tab.is_focused(css("#pad"))
}
