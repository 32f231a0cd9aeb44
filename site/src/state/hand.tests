import test_tabs { BrowserTab, css, wait }
import ../helpers { open_muted }

with test_tabs

// Where the map shows the press: how far forward, and how far to the right.
fn thumb(tab: BrowserTab) -> Text {
  if tab.count(css(".thumb")) == 0 { return "off" }
  ["cx", "cy"].map(name => tab.attribute(css(".thumb"), name) else panic("no {name}")).join(" ")
}

// The spots round the lid only move when the toy turns.
fn turns_the_toy(tab: BrowserTab, steps: fn()) -> Bool {
  before = tab.attribute(css(".spots"), "d")
  steps()
  tab.attribute(css(".spots"), "d") != before
}

test "a finger keeps the plate down after a second one has brushed it" {
  set_time_limit(120s)
  tab = open_muted()
  tab.finger_down(css("#pad svg"), 120.0, 0.0)
  tab.finger_down(css("#pad svg"), -120.0, 0.0, finger: 2)
  tab.finger_up(finger: 2)
  wait(100ms)
  expect thumb(tab) == "100 0"
}

test "a finger goes on turning the toy after another has left the base" {
  set_time_limit(120s)
  tab = open_muted()
  tab.finger_down(css("#toy"), -40.0, -50.0)
  tab.finger_down(css("#toy"), 0.0, 40.0, finger: 2)
  tab.finger_up(finger: 2)
  expect turns_the_toy(tab, () => tab.finger_move(css("#toy"), 40.0, -50.0))
}

test "a key keeps the plate down while the mouse turns the toy" {
  set_time_limit(120s)
  tab = open_muted()
  tab.key_down("right")
  tab.point_at(css("#toy"), -40.0, -50.0)
  tab.pointer_down()
  expect turns_the_toy(tab, () => tab.point_at(css("#toy"), 40.0, -50.0))
  wait(100ms)
  expect thumb(tab) == "100 0"
}
