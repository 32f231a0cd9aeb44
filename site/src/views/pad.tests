import test_tabs { BrowserTab, becomes_true, css, wait }
import ../helpers {
  Listener, all_slack, all_taut, bowing, copied_address, furthest_move, hold_key, is_standing,
  is_still, knocks, latch, lengths, middle, nose, open_page, open_tricks, outlines, record, slacks,
  sway, thumb, tile,
}
import ../physics/anatomy { build }
import ../rules/beads { limb_of }
import ../state/sound { Fingertip }

with test_tabs, Fingertip = Listener {}

test "P swings the head to the right while an arrow is held, however the toy is turned" {
  set_time_limit(120s)
  tab = open_page(frame_rate: 30)
  for _ in 0..each(0, 4) { tab.click("Turn the toy") }
  tab.focus(css("#pad"))
  tab.key_down("right")
  wait(6s)
  expect slacks(tab) == bowing and is_still(tab)
  before = middle(tab, nose).x
  tab.press("p")
  wait(66ms)
  expect middle(tab, nose).x > before + 3.0
  _ = sway(tab, nose)
  expect slacks(tab) == bowing and knocks() == 0
}

test "P knocks once for each push, and only while the sound is on" {
  set_time_limit(120s)
  tab = open_page(has_sound: true, frame_rate: 10)
  tab.key_down("p")
  for _ in 0..20 {
    wait(100ms)
    tab.key_repeat("p")
  }

  tab.key_up("p")
  expect knocks() == 1 and slacks(tab) == all_taut
  tab.press("shift+p")
  expect knocks() == 2
  for other in ["ctrl+p", "alt+p", "meta+p", "o"] { tab.press(other) }
  tab.press_in("Turn the toy", "p")
  tab.click("Sound")
  tab.press_in(css("#pad"), "p")
  expect knocks() == 2
}

test "a heap that's poked 30 times gets up, and is the same dog" {
  set_time_limit(120s)
  tab = open_page(frame_rate: 30)
  (link, stored) = (copied_address(tab), tab.stored(:local, "kennel"))
  tab.focus(css("#pad"))
  tab.key_down("space")
  wait(2s)
  for _ in 0..30 {
    tab.press("p")
    wait(100ms)
    expect slacks(tab) == all_slack

    // A gap is 3.5 mm at most, and the skull is drawn 1.5 mm off the middle of its bead.
    for bead in 0..25 {
      if bead == limb_of(bead).first { continue }
      touching = (build(bead).length + build(bead - 1).length) / 2.0
      expect (middle(tab, bead) - middle(tab, bead - 1)).length() < touching + 5.0
    }
  }

  tab.key_up("space")
  expect becomes_true(2s, () => is_standing(tab) and slacks(tab) == all_taut)
  expect copied_address(tab) == link and tab.is_disabled("Undo")
  expect tab.stored(:local, "kennel") == stored
}

test "a poke leaves the latched press where it was, between two keys" {
  tab = open_page()
  latch(tab)
  tab.key_down("right")
  tab.key_down("down")
  tab.key_up("right")
  tab.press("p")
  wait(200ms)
  expect thumb(tab) == (71, 71)
}

test "a poke doesn't begin a take or end one, and is only heard outside it" {
  set_time_limit(120s)
  tab = open_page(has_sound: true, frame_rate: 30, drawer: "Tricks")
  tab.click("Record")
  tab.press("p")
  wait(200ms)
  expect tab.is_visible("Press to begin") and knocks() == 1
  expect tab.is_visible("Poke the dog while it's down.")
  hold_key(tab, "right", 200ms)
  tab.press("p")
  wait(200ms)
  expect tab.is_visible("Recording") and knocks() == 1
  expect tab.is_visible("No poking during a trick.")
  tab.click("Stop")
  tab.press("p")
  expect lengths(tab) == ["0.4 s"] and knocks() == 2
}

// The pose a second into something that's played, with or without a poke on the way.
fn pose_in(tab: BrowserTab, shown: Str, is_poked: Bool) -> List<Text> {
  tab.click(shown)
  wait(900ms)
  if is_poked { tab.press("p") }
  wait(100ms)
  expect tab.is_visible("Watch") and slacks(tab) == bowing
  pose = outlines(tab)
  wait(3s)
  pose
}

test "a trick takes no notice of a poke, but a faint's demonstration does, and both go on" {
  set_time_limit(120s)
  tab = open_tricks()
  record(tab, key: "right", time: 1200ms)
  wait(2s)
  expect pose_in(tab, tile("Trick 1"), true) == pose_in(tab, tile("Trick 1"), false)

  tab.click(css("[role=tab]", showing: "Faints"))
  bow = css(".album button", text: "Deep bow")
  unpoked = pose_in(tab, bow, false)
  expect pose_in(tab, bow, false) == unpoked and pose_in(tab, bow, true) != unpoked
}

test "under a steady press that leaves a leg all but taut, the dog comes to rest by itself" {
  set_time_limit(240s)
  (force, forward, rightward, gauges) = each(
    ("100", 60.0, 60.0, "11.1 mm, 22.0 mm, 0.2 mm, 11.1 mm, 18.9 mm, 3.3 mm"),
    ("100", 60.0, -60.0, "22.0 mm, 11.1 mm, 11.1 mm, 0.2 mm, 18.9 mm, 3.3 mm"),
    ("100", -60.0, 60.0, "0.2 mm, 11.1 mm, 11.1 mm, 22.0 mm, 3.3 mm, 18.9 mm"),
    ("100", -60.0, -60.0, "11.1 mm, 0.2 mm, 22.0 mm, 11.1 mm, 3.3 mm, 18.9 mm"),
    ("50", 75.0, 50.0, "6.1 mm, 10.7 mm, taut, 3.8 mm, 9.9 mm, 0.1 mm"),
    ("50", 60.0, -60.0, "11.0 mm, 5.5 mm, 5.5 mm, 0.1 mm, 9.4 mm, 1.6 mm"),
  )

  tab = open_page(frame_rate: 30)
  tab.type("How hard to press", force)
  tab.click("Stay down")
  tab.point_at(css("#pad svg"), forward, rightward)
  tab.pointer_down()
  tab.pointer_up()
  wait(4s)
  expect slacks(tab) == gauges
  for _ in 0..3 { expect furthest_move(tab) <= 1.0 }
}
