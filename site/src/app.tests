// This tries the page as a whole. page_tests/ has a file for each of its parts and rules.
import test_tabs { open_tab }

with test_tabs

test "clicking about at random breaks nothing" {
  set_time_limit(120s)
  open_tab("/").run_random_steps(30)
}
