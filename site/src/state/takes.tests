// Recording a take, from "Record" to the shelf.
import test_tabs { BrowserTab, becomes_true, css, role, wait }
import ../helpers {
  caption, hold_key, is_standing, lengths, names, open_page, open_tricks, stay_down,
}

with test_tabs

fn timer(tab: BrowserTab) -> Text { tab.texts(role(:timer)).join("") }

test "a take is timed from its first press, and shows beside the toy in any drawer" {
  set_time_limit(120s)
  tab = open_tricks()
  tab.click("Record")
  wait(1s)
  expect timer(tab) == "0.0 s" and tab.is_visible("Press to begin")
  hold_key(tab, "left", 1s)
  tab.click("Faints 1/12")
  expect timer(tab) == "1.0 s" and tab.is_visible("Recording")
  tab.click("Stop")
  expect timer(tab) == "" and not tab.is_visible("Stop")

  tab.reload()
  tab.click("Tricks")
  expect names(tab) == ["Trick 1"] and lengths(tab) == ["1.0 s"]
}

test "a take with no press keeps nothing" {
  tab = open_tricks()
  tab.click("Record")
  wait(200ms)
  tab.click("Turn the toy")
  tab.click("Stop")
  expect names(tab).is_empty() and tab.stored_keys(:unsent).is_empty()
}

test "Record lets go of a latched plate, and a press has to wait for the dog to stand" {
  set_time_limit(120s)
  tab = open_tricks()
  stay_down(tab, "space", 700ms)
  tab.click("Record")
  tab.press("right")
  wait(200ms)
  expect tab.is_visible("Getting up…") and timer(tab) == "0.0 s"
  expect becomes_true(1s, () => tab.is_visible("Recording"))
  expect is_standing(tab)
}

test "Record ends a demonstration, and a change of dog before the first press keeps nothing" {
  set_time_limit(120s)
  tab = open_page(frame_rate: 30)
  tab.click("Keel over")
  wait(1500ms)
  tab.click("Tricks")
  expect caption(tab) == "With a borrowed dog: Keel over"
  tab.click("Record")
  expect caption(tab) == "" and tab.is_visible("Getting up…")
  wait(2s)
  expect tab.is_visible("Press to begin") and timer(tab) == "0.0 s"
  tab.click("Beads")
  tab.click("Tail: swap all")
  expect timer(tab) == ""
  tab.click("Tricks")
  expect names(tab).is_empty() and tab.is_visible("Faints 0/12")
}

test "a take ends by itself after 15 seconds, though the dog has long been still" {
  set_time_limit(120s)
  tab = open_tricks()
  tab.click("Record")
  tab.press("space")
  wait(14800ms)
  expect timer(tab) == "14.8 s" and names(tab).is_empty()
  wait(300ms)
  expect timer(tab) == "" and lengths(tab) == ["15.0 s"]
}

type Ending = swap | undo | other_tab | faint | record_again | reload

test "a take is kept, however it's ended" {
  set_time_limit(120s)
  tab = open_tricks()
  tab.click("Beads")
  tab.click("Neck: swap all")
  tab.click("Tricks")
  tab.click("Record")
  hold_key(tab, "space", 300ms)
  ending = each(Ending.all)
  match ending {
    :swap => {
      tab.click("Beads")
      tab.click("Tail: swap all")
    }
    :undo => tab.click("Undo")
    :other_tab => open_page().click("Original dog")
    :faint => {
      tab.click("Faints 0/12")
      tab.click("Wag")
    }
    :record_again => tab.click("Record")
    :reload => tab.reload()
  }

  tab.click("Tricks")
  expect names(tab) == ["Trick 1"] and lengths(tab) == ["0.3 s"]
  expect timer(tab) == if ending == :record_again { "0.0 s" } else { "" }
}

test "Record and Stop work by keyboard alone" {
  tab = open_tricks()
  tab.press_in("Record", each("enter", "space"))
  hold_key(tab, "space", 200ms)
  tab.press("shift+tab")
  expect tab.is_focused("Stop")
  tab.press("enter")
  expect names(tab) == ["Trick 1"] and tab.is_focused(css("#pad"))
}
