// The page as a whole, on the invented quarter. Each panel's tests are beside it, in views/.
import test_tabs { open_tab }

with test_tabs

test "random use doesn't break the page" {
  set_time_limit(120s)
  open_tab("/").run_random_steps(40)
}
