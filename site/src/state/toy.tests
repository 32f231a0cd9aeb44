// A faint's demonstration, and what cuts it short. tricks/show.tests has the same for tricks.
import test_tabs { BrowserTab, becomes_true, css, wait }
import ../drawing/camera { Camera, first_turn }
import ../faints/faint { Faint }
import ../faints/portraits { portrait }
import ../helpers {
  all_taut, bowing, caption, earned, hold_key, is_standing, middle, open_page, sitting, slacks,
  stay_down,
}
import ../rules/beads { Limb }

with test_tabs

fn is_at_rest(tab: BrowserTab) -> Bool {
  caption(tab) == "" and is_standing(tab) and slacks(tab) == all_taut
}

test "a demonstration borrows a dog, gives it back, and earns nothing" {
  set_time_limit(120s)
  tab = open_page(frame_rate: 30)
  tab.click("Diva's swoon")
  wait(1s)
  expect tab.is_visible("With a borrowed dog")
  expect slacks(tab) == "taut, taut, 16.7 mm, 16.7 mm, 20.6 mm, 20.6 mm"
  wait(2500ms)
  expect is_standing(tab) and not tab.is_visible("With a borrowed dog")
  expect tab.is_visible("Faints 0/12") and tab.is_disabled("Original dog")
  expect tab.count(css("#pad [data-peg='front'] .string-neck")) == 1
}

test "a demonstration ends, even if the dog had already settled in that faint" {
  set_time_limit(120s)
  tab = open_page(frame_rate: 30)
  stay_down(tab, "space", 6s)
  tab.click("Total heap, found")
  expect tab.is_visible("Watch")
  wait(4s)
  expect is_at_rest(tab)
}

fn pick(tab: BrowserTab, shown: Faint) { tab.click(css(".album button", text: shown.label)) }

test "however often a faint is picked, the dog is back on its feet soon after the last time" {
  set_time_limit(240s)
  shown = each(Faint.all)
  tab = open_page(frame_rate: 30)
  for _ in 0..3 {
    pick(tab, shown)
    wait(2s)
    expect tab.texts(css(".caption strong")) == [shown.label]
  }

  wait(2s)
  expect is_at_rest(tab)
}

// Whether the head, the tip of the tail and the top of each leg are where the album has them.
fn looks_like(tab: BrowserTab, shown: Faint) -> Bool {
  pictured = portrait(shown).figure
  Limb.all.all(limb => {
    miss = middle(tab, limb.last) - Camera(first_turn).project(pictured.center(limb.last))
    miss.x.hypot(miss.y) < 3.5
  })
}

test "a heap that's picked while the dog is tipsy is still a heap" {
  set_time_limit(120s)
  tab = open_page(frame_rate: 30)
  pick(tab, :tipsy)
  wait(1s)
  pick(tab, :heap)
  expect becomes_true(2500ms, () => looks_like(tab, :heap))
}

test "a demonstration matches its picture, even if it cuts another short" {
  set_time_limit(240s)
  (earlier, shown) = (each(Faint.tipsy, Faint.heap), each(Faint.all))
  tab = open_page(frame_rate: 30)
  pick(tab, earlier)
  wait(800ms)
  pick(tab, shown)
  expect becomes_true(2500ms, () => looks_like(tab, shown))
}

test "a change to the dog ends a demonstration, so that it shows at once" {
  tab = open_page()
  tab.click("Keel over")
  wait(200ms)
  tab.click("Beads")
  expect tab.is_visible("With a borrowed dog")
  tab.click("Tail: swap all")
  expect is_standing(tab) and not tab.is_visible("With a borrowed dog")
}

test "a press interrupts a demonstration, and doesn't get the credit for it" {
  set_time_limit(120s)
  tab = open_page()
  tab.click("Total heap")
  wait(1200ms)
  tab.focus(css("#pad"))
  tab.key_down("left")
  wait(1200ms)
  expect slacks(tab) == sitting
  expect earned(tab) == ["Sit and howl"]
}

test "a press that interrupts a borrowed dog finds your own standing by the next frame" {
  set_time_limit(120s)
  tab = open_page(frame_rate: 30)
  pick(tab, :mule)
  wait(1500ms)
  expect caption(tab) == "With a borrowed dog: Stubborn" and slacks(tab) == bowing
  tab.key_down("left")
  wait(34ms)
  gauges = tab.texts(css(".gauge .amount"))
  expect caption(tab) == "" and is_standing(tab)
  expect [gauges[0], gauges[1], gauges[4]] == ["taut", "taut", "taut"]
  wait(2s)
  expect caption(tab) == "Sit and howl!" and earned(tab) == ["Sit and howl"]
}

// Holds a key on the map, and returns all the faints that have been earned once the dog is up.
fn earned_after(tab: BrowserTab, key: Str, time: Duration) -> List<Text> {
  tab.focus(css("#pad"))
  hold_key(tab, key, time)
  wait(1s)
  earned(tab)
}

test "a tap doesn't earn the faint that's being demonstrated, but holding on does" {
  set_time_limit(240s)
  tab = open_page(frame_rate: 30)
  for (shown, key) in [(Faint.bow, "right"), (Faint.heap, "space")] {
    pick(tab, shown)
    wait(1800ms)
    expect earned_after(tab, key, 300ms) == []
    wait(1s)
  }

  expect tab.is_visible("Faints 0/12")
  pick(tab, :bow)
  wait(1800ms)
  expect earned_after(tab, "right", 3s) == ["Deep bow"]
}

test "a press that cuts any demonstration short earns just what it does from a standing dog" {
  set_time_limit(600s)

  // The first two are a little too short to earn anything.
  (key, time, fair) = each(("right", 400ms, ""), ("down", 567ms, ""), ("space", 1s, "Total heap"))
  tab = open_page(frame_rate: 30)
  expect earned_after(tab, key, time).join(", ") == fair
  for shown in Faint.all {
    tab.store(:local, "faints", none)
    pick(tab, shown)
    wait(800ms)
    expect tab.is_visible("Faints 0/12") and earned_after(tab, key, time).join(", ") == fair
  }
}
