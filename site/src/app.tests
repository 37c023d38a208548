// Checks the page as a whole. Each of its subjects has a file in page_tests/.
import test_tabs
import ./helpers/tabs { open_page }

with test_tabs

test "random clicks and keys never break the page" {
  set_time_limit(4m)
  tab = open_page()
  tab.set_frame_rate(4)
  tab.run_random_steps(30)
}
