import test_tabs
import ./testing/opening { open_page }

with test_tabs

test "random clicks and keys never make the page panic" {
  set_time_limit(10m)
  open_page().run_random_steps(40)
}
