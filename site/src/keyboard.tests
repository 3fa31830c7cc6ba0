// Playing by keyboard: typing, the shortcuts, and where the focus is left for Enter and Space.
import test_tabs { BrowserTab, css, open_tab, role, wait }
import ./helpers { button_for, caption, count, dial, display, note, open_muted, tally }

with test_tabs

test "a whole call can be typed, by the same rules" {
  tab = open_tab("/")
  tab.press("0")
  expect caption(tab)[0] == "Your finger can’t reach 0 from there."
  for key in ["5", "8", "0", "backspace", "c", "9", "c"] { tab.press(key) }
  expect tally(tab) == ["7", "4", "7"]

  // Keys that come after the answer change nothing.
  tab.press("backspace")
  expect display(tab) == "589" and caption(tab)[0] == "Connected to 589!"
  wait(1s)
  tab.press("enter")
  expect tab.is_visible("The diner")
  tab.press("8")
  expect display(tab) == "8"
}

test "a key that's held down is pressed once, and the browser's shortcuts are left alone" {
  tab = open_tab("/")
  tab.key_down("5")
  tab.key_repeat("5")
  tab.key_up("5")
  tab.press("ctrl+8")
  expect display(tab) == "5"
}

test "the other shortcuts do what the help says" {
  tab = open_tab("/")
  tab.press("o")
  expect caption(tab)[1] == "Press 5. You’re 4 presses from an answer."
  tab.press("5")
  tab.press("r")
  expect display(tab) == ""
  tab.press("b")
  expect tab.is_visible(role(:dialog, "Phone book"))
  tab.press("escape")
  tab.press("?")
  expect tab.is_visible(role(:dialog, "How to play"))
}

test "typing in a dialog doesn't dial" {
  tab = open_tab("/")
  tab.click("Phone book")
  tab.press("5")
  tab.press_in("Any other number", "5")
  tab.click("Close")
  expect tally(tab)[0] == "0"
}

test "the keyboard still dials after the focused button has been disabled" {
  tab = open_tab("/")
  dial(tab, "1")
  tab.click("Start over")
  tab.press("5")
  expect display(tab) == "5"
}

fn type_747_in_the_book(tab: BrowserTab) {
  tab.press("b")
  tab.type("Any other number", "747")
  tab.press("enter")
}

fn choose_the_airport(tab: BrowserTab) {
  tab.press("b")
  tab.press_in(css(".entry", showing: "The airport"), "enter")
}

test "a second Enter in the phone book presses no key in the new call" {
  (is_typed, gap) = (each(true, false), each(0s, 2s))
  tab = open_muted("/?dial=589")
  dial(tab, "5")
  if is_typed { type_747_in_the_book(tab) } else { choose_the_airport(tab) }
  wait(gap)
  for key in ["enter", "space"] { tab.press(key) }
  expect note(tab)[2] == "747" and display(tab) == "" and count(tab) == "0 / par 8"
  tab.press("7")
  expect display(tab) == "7" and count(tab) == "1 / par 8"
}

type Opening = typed_number | book_entry | start_over | next_call | dial_again

fn open_a_call(tab: BrowserTab, opening: Opening) {
  match opening {
    :typed_number => type_747_in_the_book(tab)
    :book_entry => choose_the_airport(tab)
    :start_over => tab.press("r")
    :next_call | :dial_again => {
      for key in ["8", "9", "c"] { tab.press(key) }
      wait(1s)
      tab.press_in(if opening == :next_call { "Next call" } else { "Dial again" }, "enter")
    }
  }
}

test "however a call is opened, and wherever the focus was, Enter and Space leave it untouched" {
  set_time_limit(4m)
  (opening, key) = (each(Opening.all), each("enter", "space"))
  tab = open_muted("/")
  for control in [
    button_for("5"), button_for("8"), button_for("Call"), "Pencil", "Copy my presses", "Start over",
    "Ask the operator", "Phone book",
  ] {
    tab.visit("/?dial=589")
    for typed in ["r", "5"] { tab.press(typed) }
    tab.focus(control)
    open_a_call(tab, opening)
    tab.press(key)

    // That's disabled just when there's no press, hint or pencil.
    expect tab.is_disabled("Start over") and display(tab) == ""
  }
}

test "in a new call, a key can be reached by Tab and pressed by Enter or Space" {
  set_time_limit(2m)
  (opening, key) = (each(Opening.all), each("enter", "space"))
  tab = open_muted("/?dial=589")
  dial(tab, "5")
  open_a_call(tab, opening)
  for _ in 0..30 {
    if not tab.is_focused(button_for("4")) { tab.press("tab") }
  }

  for _ in 0..2 { tab.press(key) }
  expect display(tab) == "[41]"
}

test "closing a dialog gives the focus back to the key that had it" {
  tab = open_muted("/?dial=589")
  dial(tab, "5")
  for key in ["?", "escape"] { tab.press(key) }
  expect count(tab) == "1 / par 4" and caption(tab)[0] == "5 spins the rim clockwise."
  tab.press("enter")
  expect display(tab) == "5[5]" and count(tab) == "2 / par 4"
}
