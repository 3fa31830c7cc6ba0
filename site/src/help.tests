// How to play.
import test_tabs { css }
import ./helpers { open_muted }

with test_tabs

test "the airport's note mentions the pencil, and the help explains it" {
  tab = open_muted("/?dial=747")
  tab.press("p")
  expect tab.has_text(css(".reason"), "try it in pencil")
  tab.click("How to play")
  expect tab.has_text(css(".help ol"), "Pick up the Pencil to try as many as 40 presses")
  for label in ["Pick up or put down the pencil", "Rub out", "Dial it"] {
    expect tab.has_text(css(".help .shortcuts"), label)
  }
}

test "the help mentions the button" {
  tab = open_muted("/")
  tab.click("How to play")
  expect tab.has_text(css(".help ol"), "Copy my presses gives you a link")
}
