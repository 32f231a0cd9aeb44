// Pokes on the page, by a pointer or by P, and telling them from drags and presses.
// physics/pokes.tests has what a poke does to the dog.
import test_tabs { BrowserTab, becomes_true, css, wait }
import ../drawing/paths
import ../helpers {
  all_slack, all_taut, belly, bowing, caption, copied_address, earned, furthest_move, head,
  hold_key, is_standing, is_still, latch, lengths, lid_spots, middle, nose, open_page, open_tricks,
  outline, outlines, record, rump, slacks, stay_down, tail_tip, thumb, tile,
}
import ../physics/anatomy { build }
import ../physics/geometry { Vector, vector }
import ../rules/beads { limb_of }
import ../state/sound { Fingertip }
import ../tricks/trick { perform_and_send }

with test_tabs, Fingertip = Listener {}

// Stands in for the loudspeaker, so that `knocks` can count the pokes that were heard.
data Listener {}

Listener is Fingertip {
  fn knock(self) {}
}

fn knocks() -> Int { Fingertip.knock.calls.size }

// The furthest that a part gets to the left and to the right of where it is now, in half a second.
// The gauges have to stay as they are.
fn sway(tab: BrowserTab, part: Int) -> (F64, F64) {
  (start, gauges) = (middle(tab, part).x, slacks(tab))
  var left = 0.0, right = 0.0
  for _ in 0..15 {
    wait(33ms)
    expect slacks(tab) == gauges
    left = max(left, start - middle(tab, part).x)
    right = max(right, middle(tab, part).x - start)
  }

  (left, right)
}

// Latches the plate, and waits until the dog is held still.
fn settle(tab: BrowserTab, key: Str, gauges: Str) {
  stay_down(tab, key, 6s)
  expect slacks(tab) == gauges and is_still(tab)
}

// Puts the mouse down some millimeters to the right of a part's middle, and some below it.
fn put_down_on(tab: BrowserTab, part: Int, right: F64 = 0.0, down: F64 = 0.0) {
  at = middle(tab, part)
  tab.point_at(css("#toy"), at.x + right, at.y + down)
  tab.pointer_down()
}

fn click_on(tab: BrowserTab, part: Int, right: F64 = 0.0, down: F64 = 0.0) {
  put_down_on(tab, part, right: right, down: down)
  tab.pointer_up()
}

fn mm_per_pixel(tab: BrowserTab) -> F64 { 112.0 / tab.bounding_box(css("#base")).width }

test "a click on the left half of a hanging head swings it to the right, and then it settles" {
  set_time_limit(240s)
  tab = open_page(has_sound: true, frame_rate: 30)
  settle(tab, "right", bowing)
  put_down_on(tab, head, right: -3.0, down: -5.0)
  expect is_still(tab) and knocks() == 0
  tab.pointer_up()
  expect sway(tab, nose).1 >= 3.0 and knocks() == 1
  wait(5500ms)
  expect is_still(tab) and slacks(tab) == bowing and tab.is_disabled("Undo")

  // The right half sends it the other way first.
  before = middle(tab, nose).x
  click_on(tab, head, right: 3.0, down: -5.0)
  wait(66ms)
  expect middle(tab, nose).x < before - 3.0
}

test "with the toy turned round, a click on the head's right half swings it to the left" {
  set_time_limit(240s)
  tab = open_page(has_sound: true, frame_rate: 30)
  settle(tab, "right", bowing)
  for _ in 0..4 { tab.click("Turn the toy") }
  before = middle(tab, nose).x
  expect before < -56.0
  click_on(tab, head, right: 3.0, down: -5.0)
  wait(100ms)
  expect middle(tab, nose).x < before - 3.0
}

// Moves the mouse from a point on the paper through some others, which are pixels from that one.
fn drag(tab: BrowserTab, x: F64, y: F64, through: [(F64, F64)]) {
  scale = mm_per_pixel(tab)
  tab.point_at(css("#toy"), x, y)
  tab.pointer_down()
  for (right, down) in through {
    tab.point_at(css("#toy"), x + right * scale, y + down * scale)
  }

  tab.pointer_up()
}

test "a drag from the rump turns the toy as far as one on the wall, and pokes nothing" {
  set_time_limit(240s)
  tab = open_page(has_sound: true, frame_rate: 30)
  settle(tab, "right", bowing)
  (pose, unturned, from) = (outlines(tab), lid_spots(tab), middle(tab, rump))
  drag(tab, from.x, from.y, [(4.0, 0.0), (30.0, 0.0), (60.0, 0.0)])
  turned = lid_spots(tab)
  expect turned != unturned and is_still(tab) and knocks() == 0

  drag(tab, from.x, -115.0, [(-60.0, 0.0)])
  expect outlines(tab) == pose and lid_spots(tab) == unturned
  drag(tab, from.x, -115.0, [(4.0, 0.0), (30.0, 0.0), (60.0, 0.0)])
  expect lid_spots(tab) == turned
}

test "a pointer pokes unless it has ever been more than 6 pixels from where it went down" {
  set_time_limit(120s)
  tab = open_page(has_sound: true, frame_rate: 30)
  (unturned, from) = (lid_spots(tab), middle(tab, rump))
  drag(tab, from.x, from.y, [(5.9, 0.0), (-4.0, 4.0), (0.0, -5.9), (3.0, 0.0)])
  expect knocks() == 1 and lid_spots(tab) == unturned and tab.count(css(".sprung")) == 0

  drag(tab, from.x, from.y, [(0.0, 7.0)])
  drag(tab, from.x, from.y, [(5.0, -5.0)])
  drag(tab, from.x, from.y, [(7.0, 0.0), (0.0, 0.0)])
  expect knocks() == 1
}

test "the wall, the right button and an interrupted touch poke nothing" {
  set_time_limit(120s)
  tab = open_page(has_sound: true, frame_rate: 30)
  click_on(tab, rump, right: -40.0)
  at = middle(tab, rump)
  tab.point_at(css("#toy"), at.x, at.y)
  tab.right_click(css("#toy"))
  tab.finger_down(css("#toy"), at.x, at.y)
  tab.cancel_touch()
  expect knocks() == 0
  tab.finger_down(css("#toy"), at.x, at.y)
  tab.finger_up()
  expect knocks() == 1
}

test "the nose can be hit at any size of window, but not the wall just beside it" {
  set_time_limit(120s)
  tab = open_page(has_sound: true, frame_rate: 30)
  for i, (width, height) in [(1600, 500), (700, 690), (390, 800)] {
    tab.resize(width, height)
    click_on(tab, nose, right: 4.5)
    expect knocks() == i
    click_on(tab, nose, right: 1.5)
    expect knocks() == i + 1
  }
}

test "the base's side takes a click where the dog hangs in front of it" {
  set_time_limit(240s)
  tab = open_page(has_sound: true, frame_rate: 30)
  settle(tab, "right", bowing)
  tab.click("Turn the toy")
  expect middle(tab, nose).x.abs() < 50.0 and 0.0 < middle(tab, nose).y < 55.0
  expect thumb(tab) == (100, 0)
  click_on(tab, nose)
  expect knocks() == 0 and thumb(tab) is some((forward, _)) and forward != 100
}

test "a heap that's drawn in front of the lid is poked or dragged, and the press stays put" {
  set_time_limit(240s)
  tab = open_page(has_sound: true, frame_rate: 30)
  settle(tab, "space", all_slack)
  (unturned, from) = (lid_spots(tab), middle(tab, rump))
  click_on(tab, rump, down: 3.0)
  expect knocks() == 1 and furthest_move(tab) >= 1.0 and slacks(tab) == all_slack

  drag(tab, from.x, from.y + 3.0, [(30.0, 0.0), (60.0, 0.0)])
  wait(300ms)
  expect lid_spots(tab) != unturned and slacks(tab) == all_slack and knocks() == 1
}

test "a press on the bare lid carries on when the dog falls under the pointer" {
  set_time_limit(240s)
  tab = open_page(has_sound: true, frame_rate: 30)
  tab.point_at(css("#toy"), 0.0, 8.0)
  tab.pointer_down()
  wait(3s)
  expect slacks(tab) == all_slack and not is_standing(tab)

  at = middle(tab, rump)
  tab.point_at(css("#toy"), at.x, at.y + 3.0)
  expect thumb(tab) is some((forward, _)) and forward != 0
  tab.pointer_up()
  expect becomes_true(1s, () => slacks(tab) == all_taut) and knocks() == 0
}

type Sight = dog_on_lid | dog_on_side | dog_behind_lid | bare_base

// What the page has painted at a point of the base, or none if that's too near an edge to tell.
fn sight_at(parts: [(List<Vector>, Bool)], x: F64, y: F64) -> Sight? {
  from_middle = (x / 56.0).hypot(y / 14.94)
  if (from_middle - 1.0).abs() < 0.02 { return none }
  var sight = Sight.bare_base
  for (points, is_behind) in parts {
    if not (try paths.is_inside(points, x, y)) { continue }
    if from_middle > 1.0 { return :dog_on_side }
    if not is_behind { return :dog_on_lid }
    sight = :dog_behind_lid
  }

  sight
}

test "a click anywhere on the base pokes a dog that shows in front of the lid, or else presses" {
  set_time_limit(240s)
  (key, turns, telling) = each(
    ("space", 0, Sight.dog_on_lid),
    ("right", 1, Sight.dog_on_side),
    ("right", 5, Sight.dog_behind_lid),
  )

  tab = open_page(has_sound: true, frame_rate: 30)
  for _ in 0..turns { tab.click("Turn the toy") }
  tab.focus(css("#pad"))
  tab.key_down(key)
  wait(1s)

  // No time passes from here on, so the dog stays where it is.
  parts = List.filled_by(
    tab.count(css("#toy [data-part]")),
    part => (
      paths.points(outline(tab, part)),
      tab.count(css("#toy .behind-base > [data-part='{part}']")) == 1,
    ),
  )

  var points = parts.map(it => (it.0[8] + it.0[24]) / 2.0)
  for x in [-45.0, -15.0, 15.0, 45.0] {
    for y in [-7.0, 7.0, 30.0] { points.push(vector(x, y, 0.0)) }
  }

  var seen = List<Sight>()
  (_, held) = thumb(tab) else panic("the key isn't pressing")
  for at in points {
    is_on_base = at.x.abs() < 55.0 and (at.y > 0.0 or (at.x / 56.0).hypot(at.y / 14.94) < 1.0)
    if not is_on_base or at.x.abs() < 1.0 { continue }
    sight = sight_at(parts, at.x, at.y) else continue
    before = knocks()
    tab.point_at(css("#toy"), at.x, at.y)
    tab.pointer_down()
    expect thumb(tab) is some((_, rightward)) and (rightward == held) == (sight == :dog_on_lid)
    tab.pointer_up()
    expect knocks() - before == (if sight == :dog_on_lid { 1 } else { 0 })
    seen.push(sight)
  }

  expect seen.has(telling) and seen.has(:bare_base)
}

test "on a phone, one finger holds the base or the map while another stirs the heap" {
  set_time_limit(240s)
  tab = open_page(has_sound: true, frame_rate: 30)
  tab.resize(390, 800)
  (held, y) = each(("#toy", 28.0), ("#pad svg", 0.0))
  tab.finger_down(css(held), 0.0, y)
  wait(6s)
  expect slacks(tab) == all_slack and is_still(tab)

  at = middle(tab, rump)
  tab.finger_down(css("#toy"), at.x - 2.0, at.y - 10.0, finger: 2)
  tab.finger_up(finger: 2)
  expect sway(tab, rump).1 > 1.0 and slacks(tab) == all_slack
  tab.finger_up()
  expect becomes_true(1s, () => is_standing(tab) and slacks(tab) == all_taut)
}

test "a click on a heap's body stirs it, and doesn't throw it over" {
  set_time_limit(240s)
  (force, gauge, turns, part) = each(("100", "20.0 mm", 6, belly), ("65", "13.0 mm", 0, rump))
  tab = open_page(has_sound: true, frame_rate: 30)
  tab.type("How hard to press", force)
  stay_down(tab, "space", 7s)
  for _ in 0..turns { tab.click("Turn the toy") }

  lay = middle(tab, head)
  click_on(tab, part, right: 3.0, down: -9.0)
  expect furthest_move(tab) >= 1.0
  wait(5500ms)
  expect (middle(tab, head) - lay).length() <= 30.0
  expect caption(tab) == "Total heap!"
  expect tab.texts(css(".gauge .amount")) == List.filled(6, Text(gauge))
}

// How far right of the middle of the lid a part is, and how far above it, to 0.1 mm.
fn place(tab: BrowserTab, part: Int) -> (F64, F64) {
  at = middle(tab, part)
  (at.x.round_to(1), -at.y.round_to(1))
}

test "a heap lies just where it always has, before a poke and after it" {
  set_time_limit(240s)
  tab = open_page(frame_rate: 30)
  stay_down(tab, "space", 7s)
  expect place(tab, head) == (52.8, 21.0) and place(tab, tail_tip) == (-60.1, -3.2)
  click_on(tab, rump, down: 3.0)
  wait(7s)
  expect place(tab, head) == (52.6, 20.6) and place(tab, tail_tip) == (-60.2, -3.8)
  expect caption(tab) == "Total heap!"
}

test "a faint that a poke brings on is earned" {
  set_time_limit(240s)
  tab = open_page(has_sound: true, frame_rate: 30)
  tab.type("How hard to press", "50")
  stay_down(tab, "space", 6s)
  expect earned(tab) == []
  click_on(tab, rump, right: -2.0)
  wait(1500ms)
  expect earned(tab) == ["Weak knees"]
}

test "P swings the head to the right while an arrow is held, however the toy is turned" {
  set_time_limit(120s)
  tab = open_page(frame_rate: 30)
  for _ in 0..each(0, 4) { tab.click("Turn the toy") }
  tab.focus(css("#pad"))
  tab.key_down("right")
  wait(6s)
  expect slacks(tab) == bowing and is_still(tab)
  before = middle(tab, nose).x
  tab.press("p")
  wait(66ms)
  expect middle(tab, nose).x > before + 3.0
  _ = sway(tab, nose)
  expect slacks(tab) == bowing and knocks() == 0
}

test "P knocks once for each push, and only while the sound is on" {
  set_time_limit(120s)
  tab = open_page(has_sound: true, frame_rate: 10)
  tab.key_down("p")
  for _ in 0..20 {
    wait(100ms)
    tab.key_repeat("p")
  }

  tab.key_up("p")
  expect knocks() == 1 and slacks(tab) == all_taut
  tab.press("shift+p")
  expect knocks() == 2
  for other in ["ctrl+p", "alt+p", "meta+p", "o"] { tab.press(other) }
  tab.press_in("Turn the toy", "p")
  tab.click("Sound")
  tab.press_in(css("#pad"), "p")
  expect knocks() == 2
}

test "a heap that's poked 30 times gets up, and is the same dog" {
  set_time_limit(120s)
  tab = open_page(frame_rate: 30)
  (link, stored) = (copied_address(tab), tab.stored(:local, "kennel"))
  tab.focus(css("#pad"))
  tab.key_down("space")
  wait(2s)
  for _ in 0..30 {
    tab.press("p")
    wait(100ms)
    expect slacks(tab) == all_slack

    // A gap is 3.5 mm at most, and the skull is drawn 1.5 mm off the middle of its bead.
    for bead in 0..25 {
      if bead == limb_of(bead).first { continue }
      touching = (build(bead).length + build(bead - 1).length) / 2.0
      expect (middle(tab, bead) - middle(tab, bead - 1)).length() < touching + 5.0
    }
  }

  tab.key_up("space")
  expect becomes_true(2s, () => is_standing(tab) and slacks(tab) == all_taut)
  expect copied_address(tab) == link and tab.is_disabled("Undo")
  expect tab.stored(:local, "kennel") == stored
}

test "a poke leaves the latched press where it was, between two keys" {
  tab = open_page()
  latch(tab)
  tab.key_down("right")
  tab.key_down("down")
  tab.key_up("right")
  tab.press("p")
  wait(200ms)
  expect thumb(tab) == (71, 71)
}

test "a poke doesn't begin a take or end one, and is only heard outside it" {
  set_time_limit(120s)
  tab = open_page(has_sound: true, frame_rate: 30, drawer: "Tricks")
  tab.click("Record")
  tab.press("p")
  wait(200ms)
  expect tab.is_visible("Press to begin") and knocks() == 1
  expect tab.is_visible("Poke the dog while it's down.")
  hold_key(tab, "right", 200ms)
  tab.press("p")
  wait(200ms)
  expect tab.is_visible("Recording") and knocks() == 1
  expect tab.is_visible("No poking during a trick.")
  tab.click("Stop")
  tab.press("p")
  expect lengths(tab) == ["0.4 s"] and knocks() == 2
}

// The pose a second into something that's played, with or without a poke on the way.
fn pose_in(tab: BrowserTab, shown: Str, is_poked: Bool) -> List<Text> {
  tab.click(shown)
  wait(900ms)
  if is_poked { tab.press("p") }
  wait(100ms)
  expect tab.is_visible("Watch") and slacks(tab) == bowing
  pose = outlines(tab)
  wait(3s)
  pose
}

test "a trick takes no notice of a poke, but a faint's demonstration does, and both go on" {
  set_time_limit(120s)
  tab = open_tricks()
  record(tab, key: "right", time: 1200ms)
  wait(2s)
  expect pose_in(tab, tile("Trick 1"), true) == pose_in(tab, tile("Trick 1"), false)

  tab.click(css("[role=tab]", showing: "Faints"))
  bow = css(".album button", text: "Deep bow")
  unpoked = pose_in(tab, bow, false)
  expect pose_in(tab, bow, false) == unpoked and pose_in(tab, bow, true) != unpoked
}

fn bow_and_poke(tab: BrowserTab, move: Int) {
  if move == 0 { tab.key_down("right") }
  if move % 20 == 10 { tab.press("p") }
}

test "a take that's poked at is the same poses from a link" {
  set_time_limit(240s)
  perform_and_send(1500ms, bow_and_poke, tab => tab.key_up("right"))
}
