// Earning faints on the page. faints/spotter.tests has the poses that count as each.
import test_tabs { css, wait }
import ../helpers { all_taut, caption, earned, open_page, slacks }

with test_tabs

test "a faint is named while it lasts, and its picture is earned once and for good" {
  set_time_limit(120s)
  tab = open_page()
  expect tab.is_visible("Faints 0/12") and tab.count(css(".album .silhouette")) == 12
  for _ in 0..2 {
    tab.key_down("left")
    wait(1s)
    expect caption(tab) == "Sit and howl!"
    tab.key_up("left")
    wait(500ms)
    expect caption(tab) == ""
  }

  tab.reload()
  expect tab.is_visible("Faints 1/12") and earned(tab) == ["Sit and howl"]
}

test "the briefest taps under the tail are enough for a wag" {
  set_time_limit(120s)
  tab = open_page()
  for _ in 0..4 {
    tab.press("left")
    wait(350ms)
  }

  expect earned(tab) == ["Wag"]
  wait(300ms)
  expect slacks(tab) == all_taut
}
