// The sound's switch. A poke's knock is tested with the other pokes.
import test_tabs
import ../helpers { open_page }

with test_tabs

test "the sound stays off after a reload" {
  set_time_limit(120s)
  tab = open_page(has_sound: true)
  expect tab.attribute("Sound", "aria-pressed") == "true"
  tab.click("Sound")
  tab.reload()
  expect tab.attribute("Sound", "aria-pressed") == "false"
}
