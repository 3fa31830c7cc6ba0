// Looking ahead with the mouse or the focus.
import test_tabs { css, open_tab }
import ./helpers { arrows, button_for, caption, display, miniature, tally }

with test_tabs

test "pointing at a key shows what it would do, without pressing it" {
  tab = open_tab("/")
  tab.hover(button_for("4"))
  expect arrows(tab) == ["0 to 3", "3 to 6", "6 to 9", "9 to 0"]
  expect tab.attribute(css(".arrow[data-move='0 to 3']"), "d")?.starts_with("M64.0,72.0 ") == true
  expect miniature(tab) == "Erase 2 3 1 5 6 4 8 9 7 0 Call"
  expect tab.texts(css(".miniature > :not(.far)")) == ["", "2", "1", "5", "4", "8"]
  expect tab.texts(css(".miniature .finger")) == ["1"]
  expect tab.attribute(css(".miniature .wanted"), "data-key") == "Erase"
  expect caption(tab) == ["4 rotates its column downward.", "Then Erase would be in reach."]
  expect display(tab) == "" and tally(tab)[0] == "0"

  tab.hover(button_for("1"))
  expect tab.texts(css(".outlook p")) == ["Then Erase would be too far."]
  tab.hover(css("h1"))
  expect arrows(tab) == [] and tab.is_visible("Look ahead")
}

test "the keyboard's focus looks ahead too" {
  tab = open_tab("/")
  tab.focus(button_for("7"))
  expect arrows(tab) == ["5 to 6", "6 to 5"]
  tab.press("enter")
  expect display(tab) == "[7]" and arrows(tab) == []
}

test "a key that's out of reach has no arrows" {
  tab = open_tab("/")
  tab.hover(button_for("0"))
  expect arrows(tab) == []
}

test "a look from before doesn't come back after starting over" {
  tab = open_tab("/")
  tab.focus(button_for("7"))
  tab.press("enter")
  tab.fire_event("Start over", "click")
  expect display(tab) == "" and arrows(tab) == []
}
