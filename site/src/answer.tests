import test_tabs { css, open_tab, wait }
import ./helpers { button_for, dial, note, stars_won }

with test_tabs

test "pressing Enter twice on Call doesn't skip the answer" {
  tab = open_tab("/")
  dial(tab, "589")
  tab.press_in(button_for("Call"), "enter")
  tab.press("enter")
  wait(1s)
  expect note(tab)[1] == "Grandma" and stars_won(tab) == 3
}
