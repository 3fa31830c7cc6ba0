// The operator on the page: asking for a hint, and watching a call in par.
import test_tabs { BrowserTab, css, open_tab, wait }
import ./attempt { Kept }
import ./helpers { caption, count, dial, display, plant_try, stars_won, tally }
import ./phone { keys }

with test_tabs

test "the operator advises from where the player is, and that try earns one star" {
  tab = open_tab("/")
  dial(tab, "580")
  tab.click("Ask the operator")
  expect caption(tab) == ["The operator says:", "Press Erase. You’re 4 presses from an answer."]
  expect tab.attribute(css(".advised"), "data-key") == "Erase"
  dial(tab, "<")
  expect tab.count(css(".advised")) == 0
  dial(tab, "C9")
  tab.click("Ask the operator")
  expect caption(tab)[1] == "Press Call. You’re 1 press from an answer."
  dial(tab, "C")
  wait(1s)
  expect tab.is_visible("7 presses, with the operator’s help.") and stars_won(tab) == 1
  expect tab.is_disabled("Ask the operator")
}

test "starting over forgets the operator's help" {
  tab = open_tab("/")
  tab.click("Ask the operator")
  tab.click("Start over")
  expect tab.count(css(".advised")) == 0
  dial(tab, "589C")
  expect stars_won(tab) == 3
}

test "the operator answers after 2,000 presses, and again after starting over" {
  set_time_limit(2m)
  tab = open_tab("/")
  kept = Kept { number: [8, 6, 7, 5, 3, 0, 9], presses: keys("5".repeat(2000)), had_hint: false }
  plant_try(tab, kept)
  tab.reload()
  tab.press("o")
  expect caption(tab)[1] == "What a tangle! You’d do best to start over."
  expect count(tab) == "2000 / par 14"
  for key in ["r", "2", "8", "5", "5", "o"] { tab.press(key) }
  expect caption(tab)[1] == "Press 8. You’re 22 presses from an answer."
}

test "one wrong digit can be a tangle on the hardest numbers, and starting over mends it" {
  set_time_limit(2m)
  tab = open_tab("/?dial=9902377")
  for key in ["4", "o"] { tab.press(key) }
  expect caption(tab)[1] == "What a tangle! You’d do best to start over."
  expect count(tab) == "1 / par 19"
  for key in ["r", "o"] { tab.press(key) }
  expect caption(tab)[1] == "Press 9. You’re 19 presses from an answer."
}

fn start_watching() -> BrowserTab {
  tab = open_tab("/")
  dial(tab, "580<C9C")
  wait(1s)
  tab.click("Watch it in par")
  tab
}

test "the operator's own call can't be meddled with, and sets no record" {
  tab = start_watching()
  wait(1300ms)
  expect display(tab) == "5" and caption(tab)[1] == "The operator is dialing."
  dial(tab, "1")
  expect display(tab) == "5" and tab.is_disabled("Ask the operator")
  wait(5s)
  expect tab.is_visible("The operator took 4 presses.") and stars_won(tab) == 0
  expect tally(tab) == ["4", "4", "7"]
}

test "starting over takes the telephone back from the operator" {
  tab = start_watching()
  wait(1300ms)
  tab.click("Start over")
  wait(10s)
  expect display(tab) == ""
  dial(tab, "5")
  expect display(tab) == "5"
}
