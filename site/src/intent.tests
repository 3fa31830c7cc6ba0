// A real press is made only when the player means one.
import test_tabs { BrowserTab, css, wait }
import ./helpers { button_for, caption, count, dial, display, double_tap, note, quiet_tab }

with test_tabs

fn open_by_touch(address: Str) -> BrowserTab {
  tab = quiet_tab()
  tab.add_touch_screen()
  tab.resize(390, 664)
  tab.visit(address)
  tab
}

// Whether the caption is about this key, and says that a tap will press it.
fn invites_a_tap(tab: BrowserTab, label: Str) -> Bool {
  lines = caption(tab)
  lines[0].starts_with("{label} ") and lines[1].ends_with("Tap again to press.")
}

fn expect_the_6_to_take_two_taps(tab: BrowserTab) {
  tab.tap(button_for("6"))
  expect display(tab) == "7" and count(tab) == "1 / par 8" and invites_a_tap(tab, "6")
  tab.tap(button_for("6"))
  expect display(tab) == "7[6]" and count(tab) == "2 / par 8"
}

test "one tap only looks after a message has been closed" {
  tab = open_by_touch("/?dial=747&plan=x")
  for _ in 0..2 { tab.tap(button_for("7")) }
  tab.tap("Dismiss")
  expect_the_6_to_take_two_taps(tab)
}

test "one tap only looks after a visit to another tab" {
  tab = open_by_touch("/?dial=747")
  for _ in 0..2 { tab.tap(button_for("7")) }

  // A browser also takes the focus from the key and gives it back, which a test's tab doesn't.
  tab.fire_event(button_for("6"), "blur")
  tab.hide()
  tab.show()
  tab.fire_event(button_for("6"), "focus")
  expect_the_6_to_take_two_taps(tab)
}

test "a double tap on Next call leaves no key that one tap presses unannounced" {
  tab = open_by_touch("/?dial=589")
  dial(tab, "589C")
  wait(2s)
  double_tap(tab, "Next call", each(50ms, 400ms))
  wait(2s)
  expect note(tab)[2] == "86" and count(tab) == "0 / par 5"
  if not invites_a_tap(tab, "8") {
    tab.tap(button_for("8"))
    expect count(tab) == "0 / par 5" and invites_a_tap(tab, "8")
  }

  tab.tap(button_for("8"))
  expect count(tab) == "1 / par 5"
}
