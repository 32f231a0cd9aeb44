// How the dog is drawn on the page.
import test_tabs { BrowserTab, becomes_true, css, wait }
import ../helpers { chest, head, is_standing, middle, open_page, rump, tail_tip }

with test_tabs

test "the collie is drawn with a hole in each of its 24 plain beads" {
  expect open_page().count(css("#toy .hole")) == 24
}

// Each limb's parts in their threaded order, starting with its paw or its end of the body.
const strands: List<List<Int>> = [
  [28, 0, 1, 2, 3],
  [30, 4, 5, 6, 7],
  [32, 8, 9, 10, 11],
  [34, 12, 13, 14, 15],
  [chest, 16, 17, 18, head],
  [rump, 20, 21, 22, 23, tail_tip],
]

// When the dog stands, every limb points upward.
fn expect_stacked_in_order(tab: BrowserTab) {
  for strand in strands {
    heights = strand.map(part => -middle(tab, part).y)
    for i in 1..heights.size { expect heights[i] > heights[i - 1] + 3.0 }
  }
}

test "the beads are drawn in their threaded order, before a faint and after it" {
  set_time_limit(120s)
  tab = open_page()
  expect_stacked_in_order(tab)
  tab.key_down("space")
  wait(400ms)
  expect not is_standing(tab)
  tab.key_up("space")
  tab.click("Turn the toy")
  wait(700ms)
  expect_stacked_in_order(tab)
}

test "beads are seen to click home as the tension returns" {
  set_time_limit(120s)
  tab = open_page(has_sound: true)
  tab.key_down("space")
  wait(500ms)
  tab.key_up("space")
  expect becomes_true(1s, () => tab.count(css("#toy .click")) > 5)
  wait(1s)
  expect tab.count(css("#toy .click")) == 0
}
