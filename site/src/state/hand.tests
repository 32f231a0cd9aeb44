// Pressing the plate and turning the toy: the mouse, fingers, keys and the latch.
import test_tabs { BrowserTab, css, wait }
import ../helpers {
  all_slack, all_taut, caption, chest, head, height, is_standing, latch, lid_spots, open_page, rump,
  sitting, slacks, stay_down, thumb,
}

with test_tabs

fn turns_the_toy(tab: BrowserTab, steps: fn()) -> Bool {
  before = lid_spots(tab)
  steps()
  lid_spots(tab) != before
}

// `across` goes from 0 at the base's left edge to 1 at its right.
fn press_base(tab: BrowserTab, across: F64) {
  box = tab.bounding_box(css("#base"))
  tab.point_at(css("#base"), box.width * across, box.height / 2.0)
  tab.pointer_down()
  wait(800ms)
}

test "pressing the base drops the dog, and letting go stands it up" {
  set_time_limit(120s)
  tab = open_page()
  expect is_standing(tab) and tab.count(css("#toy .thread")) == 0
  press_base(tab, 0.5)
  expect height(tab, chest) < 42.0 and height(tab, rump) < 42.0 and height(tab, head) < 50.0
  expect tab.count(css("#toy .thread")) > 15
  tab.pointer_up()
  wait(800ms)
  expect is_standing(tab) and tab.count(css("#toy .thread")) == 0
}

test "the end that's pressed is the end that drops, whichever way the toy is turned" {
  set_time_limit(120s)
  tab = open_page()
  press_base(tab, 0.9)
  expect height(tab, chest) < 42.0 and height(tab, rump) > 50.0

  // The nose is turned a little toward us, so the base's right edge is a little to the dog's left.
  expect slacks(tab) == "19.4 mm, 12.7 mm, 2.5 mm, taut, 19.7 mm, taut"
  tab.pointer_up()

  tab.point_at(css("#toy"), -40.0, -50.0)
  tab.pointer_down()
  tab.point_at(css("#toy"), 42.0, -50.0)
  tab.pointer_up()
  press_base(tab, 0.9)
  expect height(tab, chest) > 50.0 and height(tab, rump) < 42.0
}

test "opposite arrows press the center between them, and an arrow with Ctrl presses nothing" {
  set_time_limit(120s)
  tab = open_page(frame_rate: 30)
  tab.key_down("up")
  wait(1s)
  expect slacks(tab) == "16.7 mm, taut, 16.7 mm, taut, 7.6 mm, 7.6 mm"
  tab.key_down("down")
  wait(1s)
  expect slacks(tab) == all_slack
  for key in ["up", "down"] { tab.key_up(key) }
  wait(1s)
  always(
    () => slacks(tab) == all_taut,
    () => {
      tab.press("ctrl+right")
      wait(500ms)
    },
  )
}

test "the right button presses neither the base nor the map" {
  set_time_limit(120s)
  tab = open_page(frame_rate: 30)
  latch(tab)
  for target in ["#base", "#pad"] {
    tab.right_click(css(target))
    wait(500ms)
    expect slacks(tab) == all_taut
  }
}

test "a key that's still down when the focus moves on lets go of the plate" {
  tab = open_page()
  tab.key_down("space")
  wait(300ms)
  expect not is_standing(tab)
  tab.press("tab")
  wait(700ms)
  expect is_standing(tab) and slacks(tab) == all_taut
}

test "a second finger takes over the plate, and an interrupted touch lets go" {
  set_time_limit(120s)
  tab = open_page()
  tab.finger_down(css("#pad svg"), 0.0, 0.0)
  tab.finger_down(css("#pad svg"), 50.0, 0.0, finger: 2)
  tab.finger_up()
  tab.finger_move(css("#pad svg"), -120.0, 0.0, finger: 2)
  wait(700ms)
  expect slacks(tab) == sitting
  tab.finger_move(css("#pad svg"), 0.0, 120.0, finger: 2)
  wait(700ms)
  expect slacks(tab) == "taut, 16.7 mm, taut, 16.7 mm, 7.6 mm, 7.6 mm"
  tab.cancel_touch()
  wait(700ms)
  expect slacks(tab) == all_taut
}

test "a finger keeps the plate down after a second one has brushed it" {
  set_time_limit(120s)
  tab = open_page()
  tab.finger_down(css("#pad svg"), 120.0, 0.0)
  tab.finger_down(css("#pad svg"), -120.0, 0.0, finger: 2)
  tab.finger_up(finger: 2)
  wait(100ms)
  expect thumb(tab) == (100, 0)
}

test "a finger goes on turning the toy after another has left the base" {
  set_time_limit(120s)
  tab = open_page()
  tab.finger_down(css("#toy"), -40.0, -50.0)
  tab.finger_down(css("#toy"), 0.0, 40.0, finger: 2)
  tab.finger_up(finger: 2)
  expect turns_the_toy(tab, () => tab.finger_move(css("#toy"), 40.0, -50.0))
}

test "a key keeps the plate down while the mouse turns the toy" {
  set_time_limit(120s)
  tab = open_page()
  tab.key_down("right")
  tab.point_at(css("#toy"), -40.0, -50.0)
  tab.pointer_down()
  expect turns_the_toy(tab, () => tab.point_at(css("#toy"), 40.0, -50.0))
  wait(100ms)
  expect thumb(tab) == (100, 0)
}

// These go down in this order, on top of a key that's held.
table Finger | target: Str | x: F64 | y: F64 | press: (Int, Int)? {
  on_map     | "#pad svg"  | -120.0 | 0.0    | (-100, 0)
  on_wall    | "#toy"      | -60.0  | -90.0  | none
  on_base    | "#toy"      | 0.0    | 40.0   | (0, 0)
  on_table   | "#toy"      | 75.0   | 50.0   | none
}

test "whichever fingers lift, the latest that's left on the plate presses it, and a drag turns it" {
  set_time_limit(240s)
  tab = open_page(frame_rate: 10)
  tab.key_down("right")
  for first in Finger.all {
    for second in Finger.all.filter(it => it != first) {
      for it in Finger.all {
        tab.finger_down(css(it.target), it.x, it.y, finger: Int(it) + 1)
      }

      for it in [first, second] { tab.finger_up(finger: Int(it) + 1) }

      left = Finger.all.filter(it => it != first and it != second)
      expect thumb(tab) == (left.filter_map(it => it.press).last() else (100, 0))
      if left.last_where(it => it.press is none) is some(it) {
        expect turns_the_toy(tab, () => {
          tab.finger_move(css(it.target), it.x + 5.0, it.y, finger: Int(it) + 1)
        })
      }

      for it in left { tab.finger_up(finger: Int(it) + 1) }
      expect thumb(tab) == (100, 0)
    }
  }

  tab.key_up("right")
  wait(100ms)
  expect thumb(tab) is none
}

test "the latch keeps the dog down until it's switched off" {
  tab = open_page()
  stay_down(tab, "space", 700ms)
  expect slacks(tab) == all_slack
  tab.click("Stay down")
  wait(700ms)
  expect is_standing(tab)
}

test "the latch keeps the place between two keys, though one repeats before it comes up" {
  tab = open_page(frame_rate: 10)
  latch(tab)
  tab.key_down("right")
  tab.key_down("down")
  wait(200ms)
  tab.key_up("right")
  tab.key_repeat("down")
  tab.key_up("down")
  expect thumb(tab) == (71, 71)
}

test "the latch keeps the place between two keys that are only tapped" {
  tab = open_page(frame_rate: 10)
  latch(tab)
  tab.key_down("right")
  tab.key_down("down")
  wait(80ms)
  tab.key_up("right")
  wait(20ms)
  tab.key_up("down")
  expect thumb(tab) == (71, 71)
}

// A key that's picked goes down if it's up, and up if it's down.
type Stroke = right | down | space | repeat | pause
type Strokes = List<Stroke> where it.size <= 12

test "under the latch, the press only moves when another key goes down" (strokes: Strokes) {
  set_time_limit(120s)
  tab = open_page(frame_rate: 10)
  latch(tab)
  var held = List<Stroke>()
  for stroke in [Stroke.right, Stroke.down] + strokes {
    before = thumb(tab)
    if stroke == :pause {
      wait(100ms)
    } else if stroke == :repeat {
      if held.last() is some(key) { tab.key_repeat(key.name) }
    } else if held.has(stroke) {
      held.retain(key => key != stroke)
      tab.key_up(stroke.name)
    } else {
      held.push(stroke)
      tab.key_down(stroke.name)
      expect thumb(tab) == place_between(held.has(:right), held.has(:down), held.has(:space))
      continue
    }

    expect thumb(tab) == before
  }
}

table place_between(right: Bool, down: Bool, space: Bool) -> (Int, Int) {
  true  | true  | true  => (50, 50)
  true  | true  | false => (71, 71)
  true  | false | true  => (75, 0)
  true  | false | false => (100, 0)
  false | true  | true  => (0, 75)
  false | true  | false => (0, 100)
  false | false | _     => (0, 0)
}

test "the keys press the plate straight after a click on a faint" {
  (key, place) = each(("space", (0, 0)), ("left", (-100, 0)))
  tab = open_page()
  tab.click("Deep bow")
  tab.key_down(key)
  expect thumb(tab) == place and caption(tab) == ""
}

test "a faint that's picked by keyboard plays, and keeps the focus" {
  tab = open_page()
  tab.press_in("Deep bow", each("space", "enter"))
  expect tab.is_visible("Watch") and tab.is_focused("Deep bow")
}
