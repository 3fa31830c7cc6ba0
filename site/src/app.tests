// The page as a whole. README.md says which file has each subject's tests.
import test_tabs { open_tab }

with test_tabs

test "no run of clicks breaks the page" {
  set_time_limit(4m)
  open_tab("/").run_random_steps(150)
}
