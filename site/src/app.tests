import test_tabs { BrowserTab, css, open_tab, wait }

with test_tabs

// These are the numbers of some of the drawing's parts.
const head = 19
const tail_tip = 24
const chest = 25
const rump = 27

// How far above the middle of the lid a part's top is drawn, in millimeters.
fn height(tab: BrowserTab, part: Int) -> F64 {
  path = tab.attribute(css("#toy [data-part='{part}'] .outline"), "d") else panic("not drawn")
  var top = F64.min_value()
  for point in path[1..path.size - 1].split('L') {
    top = max(top, -(point.cut(' ').1?.to_float() else panic("no y")))
  }

  top
}

fn is_standing(tab: BrowserTab) -> Bool {
  height(tab, head) > 95.0 and height(tab, rump) > 64.0 and height(tab, tail_tip) > 95.0
}

// `across` goes from 0 at the base's left edge to 1 at its right.
fn press_base(tab: BrowserTab, across: F64) {
  box = tab.bounding_box(css("#base"))
  tab.point_at(css("#base"), box.width * across, box.height / 2.0)
  tab.pointer_down()
  wait(800ms)
}

test "the collie is drawn with a hole in each of its 24 plain beads" {
  expect open_tab("/").count(css("#toy .hole")) == 24
}

test "pressing the base drops the dog, and letting go stands it up" {
  set_time_limit(120s)
  tab = open_tab("/")
  expect is_standing(tab) and tab.count(css("#toy .thread")) == 0
  press_base(tab, 0.5)
  expect height(tab, chest) < 42.0 and height(tab, rump) < 42.0 and height(tab, head) < 50.0
  expect tab.count(css("#toy .thread")) > 15
  tab.pointer_up()
  wait(800ms)
  expect is_standing(tab) and tab.count(css("#toy .thread")) == 0
}

test "the end that's pressed is the end that drops, whichever way the toy is turned" {
  set_time_limit(120s)
  tab = open_tab("/")
  press_base(tab, 0.9)
  expect height(tab, chest) < 42.0 and height(tab, rump) > 50.0
  tab.pointer_up()

  tab.point_at(css("#toy"), -40.0, -50.0)
  tab.pointer_down()
  tab.point_at(css("#toy"), 42.0, -50.0)
  tab.pointer_up()
  press_base(tab, 0.9)
  expect height(tab, chest) > 50.0 and height(tab, rump) < 42.0
}
