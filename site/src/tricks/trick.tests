// A trick has to play back just as it was performed. These compare what the page draws.
import math { tau }
import test_tabs { BrowserTab, browser_only, css, wait }
import ../helpers {
  copied_address, head, lengths, names, open_tricks, outline, stay_down, tail_tip, thumb, tile,
}

with test_tabs

// The head and the tip of the tail hang from every other part, and are drawn to 0.01 mm.
fn pose(tab: BrowserTab) -> Text { outline(tab, head) + outline(tab, tail_tip) }

// Adds each new pose that's drawn in this time. At 120 frames a second, that's every step's.
fn film(tab: BrowserTab, edit poses: List<Text>, time: Duration) {
  for _ in 0..time.ms() / 8 {
    wait(8ms)
    drawn = pose(tab)
    if poses.last() != drawn { poses.push(drawn) }
  }
}

// Watches a trick until it ends, and returns how far it got through the poses that were performed.
fn follow_along(tab: BrowserTab, performed: [Text], frame: Duration) -> Int {
  var at = 0, has_begun = false
  while tab.count(css(".caption small")) > 0 {
    has_begun = has_begun or thumb(tab) is not none
    if has_begun {
      at += performed[at..].find(pose(tab)) else panic("no such pose after {at}")
    }

    wait(frame)
  }

  at
}

// Records at 120 frames a second, calling `move` before each, until the take ends or `most` is up.
// Then it plays the link at 20 frames a second, in a fresh browser.
pub fn perform_and_send(most: Duration, move: fn(BrowserTab, Int), let_go: fn(BrowserTab)) {
  tab = open_tricks()
  tab.set_frame_rate(120)
  tab.click("Record")
  var performed: List<Text> = [pose(tab)], moves = 0
  while tab.count(css(".take")) > 0 and moves * 8 < most.ms() {
    move(tab, moves)
    film(tab, edit performed, 8ms)
    moves += 1
  }

  let_go(tab)
  if most > 15s {
    expect 15_000 <= moves * 8 <= 15_030 and lengths(tab) == ["15.0 s"]
  } else {
    tab.click("Stop")
  }

  last = performed.size - 1
  film(tab, edit performed, 800ms)
  address = copied_address(tab, trick: "Trick 1")
  tab.close()

  friend = open_tricks(address: address, browser: "friend")
  friend.set_frame_rate(20)
  friend.click("Play")
  expect follow_along(friend, performed, 50ms) >= last
  expect friend.is_visible("Faints 0/12") and names(friend).is_empty()
}

fn circle_the_map(tab: BrowserTab, move: Int) {
  angle = tau * F64(move) / 140.0
  tab.point_at(css("#pad svg"), 70.0 * angle.cos(), 70.0 * angle.sin())
  if move == 0 { tab.pointer_down() }
}

// A pointer needs Chromium, where this takes ten minutes, so it's left to `stet test --browser`.
test "15 seconds of circles on the map are the same poses from a link, on a slow screen" {
  browser_only()
  set_time_limit(2400s)
  perform_and_send(16s, circle_the_map, tab => tab.pointer_up())
}

test "a second of circles on the map is the same poses from a link, on a slow screen" {
  set_time_limit(600s)
  perform_and_send(1s, circle_the_map, tab => tab.pointer_up())
}

const arrows: List<Text> = ["right", "down", "left", "up"]

fn circle_the_keys(tab: BrowserTab, move: Int) {
  if move == 0 { tab.click("Stay down") }
  tab.type("How hard to press", "{50 + 5 * (move % 11)}")
  if move % 30 == 0 { tab.press_in(css("#pad"), arrows[move / 30 % 4]) }
}

test "15 seconds of keys, with a new force at every step, are the same poses from a link" {
  set_time_limit(900s)
  perform_and_send(16s, circle_the_keys, tab => tab.click("Stay down"))
}

test "a trick is the same every time, whatever the dog was doing before the take or the playing" {
  set_time_limit(600s)
  tab = open_tricks()
  stay_down(tab, "down", 600ms)
  tab.click("Record")
  tab.click("Stay down")
  wait(700ms)

  // The rest is long enough for the dog to be held still.
  tab.set_frame_rate(120)
  var performed: List<Text> = [pose(tab)]
  tab.focus(css("#pad"))
  for (key, rest) in [("up", 1700ms), ("space", 104ms), ("left", 0ms)] {
    tab.key_down(key)
    film(tab, edit performed, 400ms)
    tab.key_up(key)
    film(tab, edit performed, rest)
  }

  tab.click("Stop")
  last = performed.size - 1
  film(tab, edit performed, 800ms)

  for rate in [45, 12] {
    tab.set_frame_rate(rate)
    tab.click(tile("Trick 1"))
    wait(300ms)
    tab.click(tile("Trick 1"))
    expect follow_along(tab, performed, 20ms) >= last
    tab.reload()
    tab.click("Tricks")
  }
}
