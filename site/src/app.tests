import test_tabs { css, open_tab, role, wait }
import ./helpers { button_for, caption, dial, display, finger, layout, ordinary_layout, tally }

with test_tabs

test "a digit shows on the display, and its habit moves the buttons and the caps alike" {
  tab = open_tab("/")
  expect layout(tab) == ordinary_layout
  dial(tab, "5")
  expect display(tab) == "5"
  expect layout(tab) == "4 1 2 7 5 3 Erase 8 6 0 Call 9"
  expect tab.attribute(css(".cap[data-key=Erase]"), "style") == "translate: 50px 215px;"
  dial(tab, "6")
  expect tab.attribute(css(".keys .finger"), "style") == "translate: 250px 215px;"
}

test "the keys that are lit are the ones around the finger" {
  tab = open_tab("/")
  dial(tab, "1")
  expect finger(tab) == "3"
  expect tab.texts(css(".cap:not(.far)")) == ["1", "3", "4", "5"]
  expect tab.count(css(".spots :not([aria-disabled=true])")) == 4
}

test "a key that's out of reach does nothing" {
  tab = open_tab("/")
  tab.click(button_for("0"))
  expect display(tab) == "" and layout(tab) == ordinary_layout
}

test "erasing takes off the last digit and leaves the layout" {
  tab = open_tab("/")
  dial(tab, "580")
  expect display(tab) == "58[0]"
  before = layout(tab)
  dial(tab, "<")
  expect display(tab) == "58" and layout(tab) == before
}

test "a long run of digits shows its end, and how many are hidden" {
  tab = open_tab("/")
  dial(tab, "555555555558")
  expect display(tab) == "[5555555558]"
  expect tab.texts(css(".digits small")) == ["+2"]
}

test "a whole call can be typed, by the same rules" {
  tab = open_tab("/")
  tab.press("0")
  expect caption(tab)[0] == "Your finger can’t reach 0 from there."
  for key in ["5", "8", "0", "backspace", "c", "9", "c"] { tab.press(key) }
  expect tally(tab) == ["7", "4", "7"]

  // Keys that come after the answer change nothing.
  tab.press("backspace")
  expect display(tab) == "589" and caption(tab)[0] == "Connected to 589!"
  wait(1s)
  tab.press("enter")
  expect tab.is_visible("The diner")
  tab.press("8")
  expect display(tab) == "8"
}

test "a key that's held down is pressed once, and the browser's shortcuts are left alone" {
  tab = open_tab("/")
  tab.key_down("5")
  tab.key_repeat("5")
  tab.key_up("5")
  tab.press("ctrl+8")
  expect display(tab) == "5"
}

test "the other shortcuts do what the help says" {
  tab = open_tab("/")
  tab.press("o")
  expect caption(tab)[1] == "Press 5. You’re 4 presses from an answer."
  tab.press("5")
  tab.press("r")
  expect display(tab) == ""
  tab.press("b")
  expect tab.is_visible(role(:dialog, "Phone book"))
  tab.press("escape")
  tab.press("?")
  expect tab.is_visible(role(:dialog, "How to play"))
}

test "typing in a dialog doesn't dial" {
  tab = open_tab("/")
  tab.click("Phone book")
  tab.press("5")
  tab.press_in("Any other number", "5")
  tab.click("Close")
  expect tally(tab)[0] == "0"
}

test "the sound stays off after a reload" {
  tab = open_tab("/")
  tab.click("Turn the sound off")
  tab.reload()
  tab.click("Turn the sound on")
  expect tab.is_visible("Turn the sound off")
}

test "the page fits a phone, a tablet and a laptop" {
  tab = open_tab("/?dial=8675309")
  for (width, height) in [(320, 640), (390, 750), (740, 900), (1090, 700), (1366, 680)] {
    tab.resize(width, height)
    expect not tab.overflows_horizontally(css("html"))
  }
}

test "the keyboard still dials after the focused button has been disabled" {
  tab = open_tab("/")
  dial(tab, "1")
  tab.click("Start over")
  tab.press("5")
  expect display(tab) == "5"
}

test "no run of clicks breaks the page" {
  set_time_limit(4m)
  open_tab("/").run_random_steps(150)
}
