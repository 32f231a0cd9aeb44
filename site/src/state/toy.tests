import test_tabs { BrowserTab, css, wait }
import ../faints/faint { Faint }
import ../helpers { all_taut, is_standing, open_muted, slacks }

with test_tabs

fn is_at_rest(tab: BrowserTab) -> Bool {
  tab.count(css(".caption p")) == 0 and is_standing(tab) and slacks(tab) == all_taut
}

test "a demonstration ends, even if the dog had already settled in that faint" {
  set_time_limit(120s)
  tab = open_muted()
  tab.set_frame_rate(30)
  tab.click("Stay down")
  tab.press_in(css("#pad"), "space")
  wait(6s)
  tab.click("Total heap, found")
  expect tab.is_visible("Watch")
  wait(4s)
  expect is_at_rest(tab)
}

fn pick(tab: BrowserTab, shown: Faint) { tab.click(css(".album button", text: shown.label)) }

test "however often a faint is picked, the dog is back on its feet soon after the last time" {
  set_time_limit(240s)
  shown = each(Faint.all)
  tab = open_muted()
  tab.set_frame_rate(30)
  for _ in 0..3 {
    pick(tab, shown)
    wait(2s)
    expect tab.texts(css(".caption strong")) == [shown.label]
  }

  wait(2s)
  expect is_at_rest(tab)
}
