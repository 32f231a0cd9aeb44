import test_tabs { css }
import ../helpers { open_phone }

with test_tabs

const slider = "How hard to press"

test "on a small phone, taps along the slider give every force, and the gauges have bars" {
  set_time_limit(240s)
  (width, height) = each((320, 568), (360, 640), (568, 320), (640, 360), (667, 375))
  tab = open_phone(width, height)
  track = tab.bounding_box(slider)
  expect track.width >= 120.0
  expect tab.bounding_boxes(css(".gauge svg")).count(bar => bar.width >= 20.0) == 6
  for holder in ["html", "aside", ".grip", "[role=tablist]"] {
    expect not tab.overflows_horizontally(css(holder))
  }

  // A tap takes half a second, so this makes do with every fifth pixel.
  var forces = List<Text>()
  for x in 1..track.width.floor().to_int_clamped(0, width) by 5 {
    tab.finger_down(slider, F64(x), track.height / 2.0)
    tab.finger_up()
    force = tab.texts(css(".force .amount"))[0]
    if forces.last() != force { forces.push(force) }
  }

  expect forces == List.filled_by(20, i => "{5 * (i + 1)}%")
}
