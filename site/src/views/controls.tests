// The gauges and "How hard".
import test_tabs { css, wait }
import ../helpers { all_taut, bare_length, bowing, head, height, open_page, rump, slacks, tail_tip }

with test_tabs

test "the gauges show the slack that each key gives" {
  tab = open_page()
  expect slacks(tab) == all_taut
  tab.key_down("right")
  wait(700ms)
  expect slacks(tab) == bowing
  expect tab.attribute(css(".gauge.string-neck .slack"), "width") == "20.6"
  expect tab.count(css("#toy .thread.string-left_fore")) > 0
  expect tab.count(css("#toy .thread.string-left_hind")) == 0

  tab.key_down("down")
  wait(700ms)
  expect slacks(tab) == "7.6 mm, 20.5 mm, taut, 7.6 mm, 16.8 mm, taut"

  // The tail's string runs through the right hind leg, and keeps it from using its own slack.
  expect tab.attribute(css(".gauge.string-right_hind .taken"), "width") == "0"
}

test "a light press at the back only drops the tail" {
  set_time_limit(120s)
  tab = open_page()
  tab.type("How hard to press", "15")
  tab.focus(css("#pad"))
  tab.key_down("left")
  wait(800ms)
  expect slacks(tab) == "taut, taut, 2.5 mm, 2.5 mm, taut, 3.1 mm"
  expect tab.attribute(css(".gauge.string-tail .taken"), "width") == "3.1"

  // The string that shows between the tail's beads is that slack, a little foreshortened.
  expect 2.5 < bare_length(tab, "tail") <= 3.1 and bare_length(tab, "neck") == 0.0
  expect height(tab, tail_tip) < 80.0 and height(tab, rump) > 60.0 and height(tab, head) > 95.0
}
