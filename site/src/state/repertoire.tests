// Earning faints on the page. faints/spotter.tests has the poses that count as each.
import test_tabs { css, wait }
import ../helpers { all_taut, caption, earned, hold_key, open_page, slacks, stock_album }

with test_tabs

test "a faint is named while it lasts, and its picture is earned once and for good" {
  set_time_limit(120s)
  tab = open_page()
  expect tab.is_visible("Faints 0/12") and tab.count(css(".album .silhouette")) == 12
  for _ in 0..2 {
    tab.key_down("left")
    wait(1s)
    expect caption(tab) == "Sit and howl!"
    tab.key_up("left")
    wait(500ms)
    expect caption(tab) == ""
  }

  tab.reload()
  expect tab.is_visible("Faints 1/12") and earned(tab) == ["Sit and howl"]
}

test "the briefest taps under the tail are enough for a wag" {
  set_time_limit(120s)
  tab = open_page()
  for _ in 0..4 {
    tab.press("left")
    wait(350ms)
  }

  expect earned(tab) == ["Wag"]
  wait(300ms)
  expect slacks(tab) == all_taut
}

test "the album's hint says when the last faint has been earned" {
  set_time_limit(120s)
  tab = open_page(frame_rate: 30)
  stock_album(tab, Faint.all.filter(it => it != :heap))
  expect tab.texts(css(".hint"))[0].starts_with("Pick a faint to watch it")
  hold_key(tab, "space", 2s)
  expect tab.is_visible("Faints 12/12")
  expect tab.texts(css(".hint")) == [
    "That's the whole repertoire. Good dog! There are plenty more faints that have no name yet.",
  ]
}
