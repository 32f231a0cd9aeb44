import test_tabs { BrowserTab, becomes_true, css, wait }
import ../helpers {
  all_slack, all_taut, bowing, caption, chest, earned, head, height, hold_key, is_standing, lengths,
  middle, names, open_tricks, outlines, record, slacks, thumb, tile,
}

with test_tabs

test "a bow, a rest and a heap are kept, pictured and played" {
  set_time_limit(240s)
  tab = open_tricks()
  tab.click("Record")
  wait(3s)
  hold_key(tab, "right", 2s)
  wait(1s)
  hold_key(tab, "space", 2s)
  tab.click("Stop")
  expect names(tab) == ["Trick 1"] and lengths(tab) == ["5.0 s"]
  expect -middle(tab, chest, within: ".shelf").y < 25.0
  expect -middle(tab, head, within: ".shelf").y < 35.0

  wait(1s)
  tab.click(tile("Trick 1"))
  wait(1500ms)
  expect slacks(tab) == bowing and caption(tab) == "Watch: Trick 1"
  expect thumb(tab) == (100, 0)
  expect becomes_true(1500ms, () => tab.count(css("#toy .click")) > 0)
  expect becomes_true(1s, () => slacks(tab) == all_taut)
  wait(2s)
  expect slacks(tab) == all_slack
  wait(1500ms)
  expect slacks(tab) == all_taut and is_standing(tab) and caption(tab) == ""

  tab.click(css("[role=tab]", showing: "Faints"))
  expect earned(tab).has("Deep bow")
}

test "a trick has its own force and latch, whatever the viewer's are" {
  set_time_limit(240s)
  tab = open_tricks()
  tab.type("How hard to press", "35")
  tab.click("Stay down")
  tab.click("Record")
  tab.press("space")
  wait(2s)
  tab.click("Stop")
  tab.type("How hard to press", "100")
  tab.click(tile("Trick 1"))
  wait(1500ms)
  expect slacks(tab) == "7.0 mm, 7.0 mm, 7.0 mm, 7.0 mm, 7.0 mm, 7.0 mm"

  // Nor does it mind their being changed while it plays.
  tab.type("How hard to press", "60")
  tab.click("Stay down")
  tab.click("Stay down")
  wait(400ms)
  expect slacks(tab) == "7.0 mm, 7.0 mm, 7.0 mm, 7.0 mm, 7.0 mm, 7.0 mm"
  tab.type("How hard to press", "100")
  wait(1500ms)
  expect slacks(tab) == all_taut and caption(tab) == ""
  expect tab.is_visible("100%") and tab.is_checked("Stay down")
}

test "a take that's ended by a swap plays with the dog from before it" {
  set_time_limit(240s)
  tab = open_tricks()
  tab.click("Stay down")
  tab.click("Record")
  tab.press("right")
  wait(2s)
  tab.click("Beads")
  tab.click("Left foreleg: swap all")
  tab.click("Right foreleg: swap all")
  tab.click("Tricks")
  expect lengths(tab) == ["2.0 s"]
  tab.click(tile("Trick 1"))
  wait(1500ms)
  expect caption(tab) == "With a borrowed dog: Trick 1" and height(tab, chest) < 42.0
}

test "a trick borrows its dog, until that's made your own" {
  set_time_limit(240s)
  tab = open_tricks()
  tab.click("Beads")
  tab.click("Left foreleg: swap all")
  tab.click("Right foreleg: swap all")
  drums = outlines(tab)
  tab.click("Tricks")
  record(tab, key: "right", time: 2s)
  wait(1s)
  tab.click("Original dog")
  original = outlines(tab)

  tab.click(tile("Trick 1"))
  expect outlines(tab) == drums and drums != original
  wait(1500ms)
  expect slacks(tab) == bowing and height(tab, chest) > 60.0
  wait(1500ms)
  expect outlines(tab) == original and tab.is_disabled("Original dog")

  tab.click("Use this dog: Trick 1")
  expect outlines(tab) == drums
  tab.click("Undo")
  expect outlines(tab) == original
}

// A page that has a heap on its shelf, and no faints earned.
fn open_with_a_heap() -> BrowserTab {
  tab = open_tricks()
  record(tab, time: 1500ms)
  tab.store(:local, "faints", none)
  tab.reload()
  tab.click("Tricks")
  tab
}

type Cut = nothing | tap | swap | record | faint

test "a trick earns no faints, whatever cuts it short" {
  set_time_limit(240s)
  tab = open_with_a_heap()
  tab.click(tile("Trick 1"))
  wait(1200ms)
  expect slacks(tab) == all_slack
  cut = each(Cut.all)
  match cut {
    :nothing => {}
    :tap => hold_key(tab, "space", 300ms)
    :swap => {
      tab.click("Beads")
      tab.click("Tail: swap all")
    }
    :record => tab.click("Record")
    :faint => {
      tab.click("Faints 0/12")
      tab.click("Wag")
    }
  }

  expect (caption(tab) == "Watch: Trick 1") == (cut == :nothing)
  wait(1s)
  expect tab.is_visible("Faints 0/12") and height(tab, head) > 95.0
}

test "playing a trick ends a take, and the toy can be turned meanwhile" {
  set_time_limit(240s)
  tab = open_with_a_heap()
  tab.click("Record")
  hold_key(tab, "right", 200ms)
  tab.click(tile("Trick 1"))
  expect names(tab) == ["Trick 2", "Trick 1"] and not tab.is_visible("Stop")
  tab.click("Turn the toy")
  wait(1200ms)
  expect slacks(tab) == all_slack and caption(tab) == "Watch: Trick 1"
}
