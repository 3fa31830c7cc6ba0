// Playing by touch, where a real press is made only when the player means one.
import random
import test_tabs { BrowserTab, css, wait }
import ./helpers {
  Device, arrows, button_for, caption, count, dial, display, note, open_muted, phones, plan,
  stars_won, tally,
}
import ./screen { expect_to_fit, key_boxes }

with test_tabs

const touch_screen = Device { has_touch: true }
const tall_phone = Device { width: 390, height: 664, has_touch: true }

// Both taps go to the same place, whatever is there by the second.
fn double_tap(tab: BrowserTab, label: Str, gap: Duration) {
  (room, button) = (tab.bounding_box(css(".room")), tab.bounding_box(label))
  (x, y) = (button.x + button.width / 2.0 - room.x, button.y + button.height / 2.0 - room.y)
  for _ in 0..2 {
    tab.finger_down(css(".room"), x, y)
    tab.finger_up()
    wait(gap)
  }
}

test "on a touch screen, one tap looks and a second presses" {
  tab = open_muted("/", device: touch_screen)
  tab.tap(button_for("4"))
  tab.tap(button_for("5"))
  expect display(tab) == "" and arrows(tab).size == 10
  expect caption(tab)
    == ["5 spins the rim clockwise.", "Then 8 would be in reach. Tap again to press."]
  tab.tap(button_for("5"))
  expect display(tab) == "5" and arrows(tab) == []

  // The same spot has to be looked at afresh.
  tab.tap(button_for("5"))
  expect display(tab) == "5"
}

test "a tap on a key that's out of reach is refused at once" {
  tab = open_muted("/", device: touch_screen)
  tab.tap(button_for("0"))
  expect caption(tab)[0] == "Your finger can’t reach 0 from there."
}

test "a touch that turns into a scroll doesn't swallow the next press" {
  tab = open_muted("/", device: touch_screen)
  tab.finger_down(button_for("5"), 10.0, 10.0)
  tab.cancel_touch()
  tab.press_in(button_for("5"), "enter")
  expect display(tab) == "5"
}

test "one tap is enough in pencil, and it takes two again afterward" {
  tab = open_muted("/?dial=747", device: touch_screen)
  tab.press("p")
  for label in ["7", "4"] { tab.tap(button_for(label)) }
  expect plan(tab) == "7 4"
  tab.press("d")
  tab.tap(button_for("5"))
  expect count(tab) == "2 / par 8" and caption(tab)[1].ends_with("Tap again to press.")
}

test "a look by touch doesn't outlast the pencil, and let one tap press for real" {
  tab = open_muted("/?dial=589", device: phones[0])
  tab.tap(button_for("5"))
  for _ in 0..2 { tab.fire_event("Pencil", "click") }
  tab.tap(button_for("5"))
  expect count(tab) == "0 / par 4"
}

// Whether the caption is about this key, and says that a tap will press it.
fn invites_a_tap(tab: BrowserTab, label: Str) -> Bool {
  lines = caption(tab)
  lines[0].starts_with("{label} ") and lines[1].ends_with("Tap again to press.")
}

fn expect_the_6_to_take_two_taps(tab: BrowserTab) {
  tab.tap(button_for("6"))
  expect display(tab) == "7" and count(tab) == "1 / par 8" and invites_a_tap(tab, "6")
  tab.tap(button_for("6"))
  expect display(tab) == "7[6]" and count(tab) == "2 / par 8"
}

test "one tap only looks after a message has been closed" {
  tab = open_muted("/?dial=747&plan=x", device: tall_phone)
  for _ in 0..2 { tab.tap(button_for("7")) }
  tab.tap("Dismiss")
  expect_the_6_to_take_two_taps(tab)
}

test "one tap only looks after a visit to another tab" {
  tab = open_muted("/?dial=747", device: tall_phone)
  for _ in 0..2 { tab.tap(button_for("7")) }

  // A browser also takes the focus from the key and gives it back, which a test's tab doesn't.
  tab.fire_event(button_for("6"), "blur")
  tab.hide()
  tab.show()
  tab.fire_event(button_for("6"), "focus")
  expect_the_6_to_take_two_taps(tab)
}

test "a double tap on Next call leaves no key that one tap presses unannounced" {
  tab = open_muted("/?dial=589", device: tall_phone)
  dial(tab, "589C")
  wait(2s)
  double_tap(tab, "Next call", each(50ms, 400ms))
  wait(2s)
  expect note(tab)[2] == "86" and count(tab) == "0 / par 5"
  if not invites_a_tap(tab, "8") {
    tab.tap(button_for("8"))
    expect count(tab) == "0 / par 5" and invites_a_tap(tab, "8")
  }

  tab.tap(button_for("8"))
  expect count(tab) == "1 / par 5"
}

// What may come between two taps.
type Interlude = nothing | focus | hover | help | hint | pencil | typing | restart | reload

fn sit_through(tab: BrowserTab, interlude: Interlude, spot: Str) {
  match interlude {
    :nothing => {}
    :focus => tab.focus(spot)
    :hover => tab.hover(spot)
    :help => for key in ["?", "escape"] { tab.press(key) }
    :hint => tab.press("o")
    :pencil => tab.press("p")
    :typing => tab.press("5")
    :restart => tab.press("r")
    :reload => tab.reload()
  }
}

// The real presses, and the pencilled ones.
fn press_counts(tab: BrowserTab) -> (Int, Int) {
  (tally(tab)[0].to_int() else panic("no count"), tab.count(css(".trail .pencilled")))
}

test "whatever came before it, a tap makes a real press just when the caption said that it would" {
  set_time_limit(4m)
  var rng = random.new(each(0..4))
  tab = open_muted("/?dial=1066", device: tall_phone)

  // The middle key is mostly in reach, and taps often come back to the same spot.
  var place = 5
  for _ in 0..40 {
    if rng.below(3) == 0 {
      place = if rng.below(2) == 0 { 5 } else { 1 + rng.below(12) }
    }

    spot = css(".spots :nth-child({place})")
    if rng.below(2) == 0 {
      sit_through(tab, Interlude.all[rng.below(Interlude.all.size)], spot)
    }

    label = tab.name_of(spot)
    is_lit = tab.attribute(spot, "aria-disabled") != "true"
    is_pencil_up = tab.attribute("Pencil", "aria-pressed") == "true"
    (was_invited, (real, pencilled)) = (invites_a_tap(tab, label), press_counts(tab))
    tab.tap(spot)
    if is_lit and is_pencil_up {
      expect press_counts(tab) == (real, pencilled + 1) and not was_invited
    } else if was_invited {
      expect press_counts(tab).0 == real + 1
    } else {
      expect press_counts(tab) == (real, pencilled) and invites_a_tap(tab, label) == is_lit
    }
  }
}

test "a double tap on Dial it is no hint, and moves no key" {
  set_time_limit(2m)
  (screen, gap) = (each(phones), each(50ms, 500ms))
  tab = open_muted("/?dial=747", device: screen)
  before = key_boxes(tab)
  tab.tap("Pencil")
  for label in ["7", "4", "5", "8", "Call"] { tab.tap(button_for(label)) }
  tab.tap("Rub out")
  double_tap(tab, "Dial it", gap)
  wait(1s)
  expect count(tab) == "4 / par 8" and key_boxes(tab) == before
  expect_to_fit(tab, screen)
  for label in ["Erase", "Erase", "7", "Call"] {
    for _ in 0..2 { tab.tap(button_for(label)) }
  }

  expect stars_won(tab) == 3
}

test "no double tap on a pencil button starts over or asks the operator" {
  set_time_limit(2m)
  screen = each(phones)
  tab = open_muted("/?dial=589", device: screen)
  tab.press("5")
  double_tap(tab, "Pencil", 150ms)
  for key in ["p", "8"] { tab.press(key) }
  double_tap(tab, "Pencil", 150ms)
  expect count(tab) == "1 + 1 / par 4"
  double_tap(tab, "Rub out", 150ms)
  expect count(tab) == "1 + 0 / par 4"
  for key in ["8", "9", "c"] { tab.press(key) }
  double_tap(tab, "Dial it", 150ms)
  wait(1s)
  expect count(tab) == "4 / par 4" and stars_won(tab) == 3
}
