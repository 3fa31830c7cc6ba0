// The keys and the display.
import test_tabs { css, open_tab }
import ./helpers { button_for, dial, display, finger, layout, ordinary_layout }

with test_tabs

test "a digit shows on the display, and its habit moves the buttons and the caps alike" {
  tab = open_tab("/")
  expect layout(tab) == ordinary_layout
  dial(tab, "5")
  expect display(tab) == "5"
  expect layout(tab) == "4 1 2 7 5 3 Erase 8 6 0 Call 9"
  expect tab.attribute(css(".cap[data-key=Erase]"), "style") == "translate: 50px 215px;"
  dial(tab, "6")
  expect tab.attribute(css(".keys .finger"), "style") == "translate: 250px 215px;"
}

test "the keys that are lit are the ones around the finger" {
  tab = open_tab("/")
  dial(tab, "1")
  expect finger(tab) == "3"
  expect tab.texts(css(".cap:not(.far)")) == ["1", "3", "4", "5"]
  expect tab.count(css(".spots :not([aria-disabled=true])")) == 4
}

test "a key that's out of reach does nothing" {
  tab = open_tab("/")
  tab.click(button_for("0"))
  expect display(tab) == "" and layout(tab) == ordinary_layout
}

test "erasing takes off the last digit and leaves the layout" {
  tab = open_tab("/")
  dial(tab, "580")
  expect display(tab) == "58[0]"
  before = layout(tab)
  dial(tab, "<")
  expect display(tab) == "58" and layout(tab) == before
}

test "a long run of digits shows its end, and how many are hidden" {
  tab = open_tab("/")
  dial(tab, "555555555558")
  expect display(tab) == "[5555555558]"
  expect tab.texts(css(".digits small")) == ["+2"]
}
