import test_tabs { BrowserTab, becomes_true, css, open_tab, wait }
import ../helpers {
  Listener, all_slack, all_taut, bowing, head, is_standing, is_still, middle, nose, outlines, rump,
  slacks, sway,
}
import ../state/sound { Fingertip }

with test_tabs, Fingertip = Listener {}

fn knocks() -> Int { Fingertip.knock.calls.size }

fn open_page() -> BrowserTab {
  tab = open_tab("/")
  tab.set_frame_rate(30)
  tab
}

fn open_held_still(key: Str, gauges: Str) -> BrowserTab {
  tab = open_page()
  tab.click("Stay down")
  tab.press_in(css("#pad"), key)
  wait(6s)
  expect slacks(tab) == gauges and is_still(tab)
  tab
}

fn open_in_a_still_bow() -> BrowserTab { open_held_still("right", bowing) }

// Puts the mouse down some millimeters to the right of a part's middle, and some below it.
fn put_down_on(tab: BrowserTab, part: Int, right: F64 = 0.0, down: F64 = 0.0) {
  at = middle(tab, part)
  tab.point_at(css("#toy"), at.x + right, at.y + down)
  tab.pointer_down()
}

fn click_on(tab: BrowserTab, part: Int, right: F64 = 0.0, down: F64 = 0.0) {
  put_down_on(tab, part, right: right, down: down)
  tab.pointer_up()
}

// The spots round the lid only move when the toy turns.
fn spots(tab: BrowserTab) -> Text? { tab.attribute(css(".spots"), "d") }

fn mm_per_pixel(tab: BrowserTab) -> F64 { 112.0 / tab.bounding_box(css("#base")).width }

test "a click on the left half of a hanging head swings it to the right, and then it settles" {
  set_time_limit(240s)
  tab = open_in_a_still_bow()
  put_down_on(tab, head, right: -3.0, down: -5.0)
  expect is_still(tab) and knocks() == 0
  tab.pointer_up()
  expect sway(tab, nose).1 >= 3.0 and knocks() == 1
  wait(5500ms)
  expect is_still(tab) and slacks(tab) == bowing and tab.is_disabled("Undo")

  // The right half sends it the other way first.
  before = middle(tab, nose).x
  click_on(tab, head, right: 3.0, down: -5.0)
  wait(66ms)
  expect middle(tab, nose).x < before - 3.0
}

test "with the toy turned round, a click on the head's right half swings it to the left" {
  set_time_limit(240s)
  tab = open_in_a_still_bow()
  for _ in 0..4 { tab.click("Turn the toy") }
  before = middle(tab, nose).x
  expect before < -56.0
  click_on(tab, head, right: 3.0, down: -5.0)
  wait(100ms)
  expect middle(tab, nose).x < before - 3.0
}

// Moves the mouse from a point on the paper through some others, which are pixels from that one.
fn drag(tab: BrowserTab, x: F64, y: F64, through: [(F64, F64)]) {
  scale = mm_per_pixel(tab)
  tab.point_at(css("#toy"), x, y)
  tab.pointer_down()
  for (right, down) in through {
    tab.point_at(css("#toy"), x + right * scale, y + down * scale)
  }

  tab.pointer_up()
}

test "a drag from the rump turns the toy as far as one on the wall, and pokes nothing" {
  set_time_limit(240s)
  tab = open_in_a_still_bow()
  (pose, unturned, from) = (outlines(tab), spots(tab), middle(tab, rump))
  drag(tab, from.x, from.y, [(4.0, 0.0), (30.0, 0.0), (60.0, 0.0)])
  turned = spots(tab)
  expect turned != unturned and is_still(tab) and knocks() == 0

  drag(tab, from.x, -115.0, [(-60.0, 0.0)])
  expect outlines(tab) == pose and spots(tab) == unturned
  drag(tab, from.x, -115.0, [(4.0, 0.0), (30.0, 0.0), (60.0, 0.0)])
  expect spots(tab) == turned
}

test "a pointer pokes unless it has ever been more than 6 pixels from where it went down" {
  set_time_limit(120s)
  tab = open_page()
  (unturned, from) = (spots(tab), middle(tab, rump))
  drag(tab, from.x, from.y, [(5.9, 0.0), (-4.0, 4.0), (0.0, -5.9), (3.0, 0.0)])
  expect knocks() == 1 and spots(tab) == unturned and tab.count(css(".sprung")) == 0

  drag(tab, from.x, from.y, [(0.0, 7.0)])
  drag(tab, from.x, from.y, [(5.0, -5.0)])
  drag(tab, from.x, from.y, [(7.0, 0.0), (0.0, 0.0)])
  expect knocks() == 1
}

test "the wall, the right button and an interrupted touch poke nothing" {
  set_time_limit(120s)
  tab = open_page()
  click_on(tab, rump, right: -40.0)
  at = middle(tab, rump)
  tab.point_at(css("#toy"), at.x, at.y)
  tab.right_click(css("#toy"))
  tab.finger_down(css("#toy"), at.x, at.y)
  tab.cancel_touch()
  expect knocks() == 0
  tab.finger_down(css("#toy"), at.x, at.y)
  tab.finger_up()
  expect knocks() == 1
}

test "the nose can be hit at any size of window, but not the wall just beside it" {
  set_time_limit(120s)
  tab = open_page()
  for i, (width, height) in [(1600, 500), (700, 690), (390, 800)] {
    tab.resize(width, height)
    click_on(tab, nose, right: 4.5)
    expect knocks() == i
    click_on(tab, nose, right: 1.5)
    expect knocks() == i + 1
  }
}

test "the base's side takes a click where the dog hangs in front of it" {
  set_time_limit(240s)
  tab = open_in_a_still_bow()
  tab.click("Turn the toy")
  expect middle(tab, nose).x.abs() < 50.0 and 0.0 < middle(tab, nose).y < 55.0
  before = tab.attribute(css(".thumb"), "cx")
  click_on(tab, nose)
  expect knocks() == 0 and tab.attribute(css(".thumb"), "cx") != before
}

test "a heap that's drawn in front of the lid is poked or dragged, and the press stays put" {
  set_time_limit(240s)
  tab = open_held_still("space", all_slack)
  (unturned, from) = (spots(tab), middle(tab, rump))
  click_on(tab, rump, down: 3.0)
  expect knocks() == 1
  (left, right) = sway(tab, rump)
  expect left + right > 0.5 and slacks(tab) == all_slack

  drag(tab, from.x, from.y + 3.0, [(30.0, 0.0), (60.0, 0.0)])
  wait(300ms)
  expect spots(tab) != unturned and slacks(tab) == all_slack and knocks() == 1
}

test "a press on the bare lid carries on when the dog falls under the pointer" {
  set_time_limit(240s)
  tab = open_page()
  tab.point_at(css("#toy"), 0.0, 8.0)
  tab.pointer_down()
  wait(3s)
  expect slacks(tab) == all_slack and not is_standing(tab)

  at = middle(tab, rump)
  tab.point_at(css("#toy"), at.x, at.y + 3.0)
  expect tab.attribute(css(".thumb"), "cx") is not none | some("0")
  tab.pointer_up()
  expect becomes_true(1s, () => slacks(tab) == all_taut) and knocks() == 0
}

test "on a phone, one finger holds the base or the map while another stirs the heap" {
  set_time_limit(240s)
  tab = open_page()
  tab.resize(390, 800)
  (held, y) = each(("#toy", 28.0), ("#pad svg", 0.0))
  tab.finger_down(css(held), 0.0, y)
  wait(6s)
  expect slacks(tab) == all_slack and is_still(tab)

  at = middle(tab, rump)
  tab.finger_down(css("#toy"), at.x - 2.0, at.y - 10.0, finger: 2)
  tab.finger_up(finger: 2)
  expect sway(tab, rump).1 > 1.0 and slacks(tab) == all_slack
  tab.finger_up()
  expect becomes_true(1s, () => is_standing(tab) and slacks(tab) == all_taut)
}

test "a faint that a poke brings on is earned" {
  set_time_limit(240s)
  tab = open_page()
  tab.type("How hard to press", "15")
  tab.click("Stay down")
  tab.press_in(css("#pad"), "space")
  wait(6s)
  expect tab.texts(css(".album .found")) == ["Polite nod"]
  click_on(tab, rump, right: -2.0, down: -10.0)
  wait(1500ms)
  expect tab.texts(css(".album .found")) == ["Polite nod", "Hangdog"]
}
