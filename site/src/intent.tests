// A real press is made only when the player means one.
import random
import test_tabs { BrowserTab, css, wait }
import ./helpers {
  Device, button_for, caption, count, dial, display, double_tap, note, open_muted, tally,
}

with test_tabs

const tall_phone = Device { width: 390, height: 664, has_touch: true }

// Whether the caption is about this key, and says that a tap will press it.
fn invites_a_tap(tab: BrowserTab, label: Str) -> Bool {
  lines = caption(tab)
  lines[0].starts_with("{label} ") and lines[1].ends_with("Tap again to press.")
}

fn expect_the_6_to_take_two_taps(tab: BrowserTab) {
  tab.tap(button_for("6"))
  expect display(tab) == "7" and count(tab) == "1 / par 8" and invites_a_tap(tab, "6")
  tab.tap(button_for("6"))
  expect display(tab) == "7[6]" and count(tab) == "2 / par 8"
}

test "one tap only looks after a message has been closed" {
  tab = open_muted("/?dial=747&plan=x", device: tall_phone)
  for _ in 0..2 { tab.tap(button_for("7")) }
  tab.tap("Dismiss")
  expect_the_6_to_take_two_taps(tab)
}

test "one tap only looks after a visit to another tab" {
  tab = open_muted("/?dial=747", device: tall_phone)
  for _ in 0..2 { tab.tap(button_for("7")) }

  // A browser also takes the focus from the key and gives it back, which a test's tab doesn't.
  tab.fire_event(button_for("6"), "blur")
  tab.hide()
  tab.show()
  tab.fire_event(button_for("6"), "focus")
  expect_the_6_to_take_two_taps(tab)
}

test "a double tap on Next call leaves no key that one tap presses unannounced" {
  tab = open_muted("/?dial=589", device: tall_phone)
  dial(tab, "589C")
  wait(2s)
  double_tap(tab, "Next call", each(50ms, 400ms))
  wait(2s)
  expect note(tab)[2] == "86" and count(tab) == "0 / par 5"
  if not invites_a_tap(tab, "8") {
    tab.tap(button_for("8"))
    expect count(tab) == "0 / par 5" and invites_a_tap(tab, "8")
  }

  tab.tap(button_for("8"))
  expect count(tab) == "1 / par 5"
}

// What may come between two taps.
type Interlude = nothing | focus | hover | help | hint | pencil | typing | restart | reload

fn sit_through(tab: BrowserTab, interlude: Interlude, spot: Str) {
  match interlude {
    :nothing => {}
    :focus => tab.focus(spot)
    :hover => tab.hover(spot)
    :help => for key in ["?", "escape"] { tab.press(key) }
    :hint => tab.press("o")
    :pencil => tab.press("p")
    :typing => tab.press("5")
    :restart => tab.press("r")
    :reload => tab.reload()
  }
}

// The real presses, and the pencilled ones.
fn press_counts(tab: BrowserTab) -> (Int, Int) {
  (tally(tab)[0].to_int() else panic("no count"), tab.count(css(".trail .pencilled")))
}

test "whatever came before it, a tap makes a real press just when the caption said that it would" {
  set_time_limit(4m)
  var rng = random.new(each(0..4))
  tab = open_muted("/?dial=1066", device: tall_phone)

  // The middle key is mostly in reach, and taps often come back to the same spot.
  var place = 5
  for _ in 0..40 {
    if rng.below(3) == 0 {
      place = if rng.below(2) == 0 { 5 } else { 1 + rng.below(12) }
    }

    spot = css(".spots :nth-child({place})")
    if rng.below(2) == 0 {
      sit_through(tab, Interlude.all[rng.below(Interlude.all.size)], spot)
    }

    label = tab.name_of(spot)
    is_lit = tab.attribute(spot, "aria-disabled") != "true"
    is_pencil_up = tab.attribute("Pencil", "aria-pressed") == "true"
    (was_invited, (real, pencilled)) = (invites_a_tap(tab, label), press_counts(tab))
    tab.tap(spot)
    if is_lit and is_pencil_up {
      expect press_counts(tab) == (real, pencilled + 1) and not was_invited
    } else if was_invited {
      expect press_counts(tab).0 == real + 1
    } else {
      expect press_counts(tab) == (real, pencilled) and invites_a_tap(tab, label) == is_lit
    }
  }
}

fn type_747_in_the_book(tab: BrowserTab) {
  tab.press("b")
  tab.type("Any other number", "747")
  tab.press("enter")
}

fn choose_the_airport(tab: BrowserTab) {
  tab.press("b")
  tab.press_in(css(".entry", showing: "The airport"), "enter")
}

test "a second Enter in the phone book presses no key in the new call" {
  (is_typed, gap) = (each(true, false), each(0s, 2s))
  tab = open_muted("/?dial=589")
  dial(tab, "5")
  if is_typed { type_747_in_the_book(tab) } else { choose_the_airport(tab) }
  wait(gap)
  for key in ["enter", "space"] { tab.press(key) }
  expect note(tab)[2] == "747" and display(tab) == "" and count(tab) == "0 / par 8"
  tab.press("7")
  expect display(tab) == "7" and count(tab) == "1 / par 8"
}

type Opening = typed_number | book_entry | start_over | next_call | dial_again

fn open_a_call(tab: BrowserTab, opening: Opening) {
  match opening {
    :typed_number => type_747_in_the_book(tab)
    :book_entry => choose_the_airport(tab)
    :start_over => tab.press("r")
    :next_call | :dial_again => {
      for key in ["8", "9", "c"] { tab.press(key) }
      wait(1s)
      tab.press_in(if opening == :next_call { "Next call" } else { "Dial again" }, "enter")
    }
  }
}

test "however a call is opened, and wherever the focus was, Enter and Space leave it untouched" {
  set_time_limit(4m)
  (opening, key) = (each(Opening.all), each("enter", "space"))
  tab = open_muted("/")
  for control in [
    button_for("5"), button_for("8"), button_for("Call"), "Pencil", "Copy my presses", "Start over",
    "Ask the operator", "Phone book",
  ] {
    tab.visit("/?dial=589")
    for typed in ["r", "5"] { tab.press(typed) }
    tab.focus(control)
    open_a_call(tab, opening)
    tab.press(key)

    // That's disabled just when there's no press, hint or pencil.
    expect tab.is_disabled("Start over") and display(tab) == ""
  }
}

test "in a new call, a key can be reached by Tab and pressed by Enter or Space" {
  set_time_limit(2m)
  (opening, key) = (each(Opening.all), each("enter", "space"))
  tab = open_muted("/?dial=589")
  dial(tab, "5")
  open_a_call(tab, opening)
  for _ in 0..30 {
    if not tab.is_focused(button_for("4")) { tab.press("tab") }
  }

  for _ in 0..2 { tab.press(key) }
  expect display(tab) == "[41]"
}

test "closing a dialog gives the focus back to the key that had it" {
  tab = open_muted("/?dial=589")
  dial(tab, "5")
  for key in ["?", "escape"] { tab.press(key) }
  expect count(tab) == "1 / par 4" and caption(tab)[0] == "5 spins the rim clockwise."
  tab.press("enter")
  expect display(tab) == "5[5]" and count(tab) == "2 / par 4"
}
