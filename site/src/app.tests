// The page as a whole. README.md says where each subject's tests are.
import test_tabs
import ./helpers { open_page }

with test_tabs

test "random fiddling breaks nothing" {
  set_time_limit(240s)
  tab = open_page(has_sound: true, frame_rate: 10)
  tab.run_random_steps(40)
}
