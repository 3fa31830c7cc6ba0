// Working a call out in pencil.
import test_tabs { BrowserTab, css, open_tab, wait }
import ./helpers {
  button_for, caption, choose_in_the_book, count, dial, display, finger, layout, miniature,
  open_muted, ordinary_layout, plan, stars_won, tally,
}

with test_tabs

// Makes some presses for real, picks up the pencil, and makes some more.
fn sketching(number: Str, real: Str, pencilled: Str) -> BrowserTab {
  tab = open_muted("/?dial={number}")
  dial(tab, real)
  tab.press("p")
  dial(tab, pencilled)
  tab
}

fn at_least(tab: BrowserTab) -> List<Text> {
  caption(tab).filter(line => line.contains("At least"))
}

test "a pencilled press has to be in reach, and rubbing out stops at the real presses" {
  tab = sketching("747", "74", "1")
  tab.press("9")
  expect caption(tab)[0] == "Your finger can’t reach 9 from there."
  expect tab.texts(css(".cap.refused")) == ["9"]
  expect count(tab) == "2 + 1 / par 8" and display(tab) == "74[1]"
  expect layout(tab) == "Erase 2 3 7 1 5 4 8 9 6 0 Call" and finger(tab) == "7"
  expect at_least(tab) == []
  for _ in 0..2 { tab.press("u") }
  expect count(tab) == "2 + 0 / par 8" and display(tab) == "74"
  expect layout(tab) == "Erase 2 3 1 5 7 4 8 9 6 0 Call" and finger(tab) == "1"
}

test "a plan that would connect rings nobody until it's dialed" {
  tab = sketching("747", "74", "58")
  expect at_least(tab) == []
  dial(tab, "C")
  expect at_least(tab) == ["At least 9 presses this way."]
  tab.press("u")
  dial(tab, "<")
  expect display(tab) == "74[5]" and layout(tab) == "1 5 2 4 8 3 6 Call 7 0 Erase 9"
  dial(tab, "<7C")
  wait(1s)
  expect tab.count(css(".answer, .connected")) == 0 and tally(tab) == ["2", "8", "–"]
  expect tab.count(css(".keys .finger")) == 1
  expect caption(tab) == ["That would connect in 8 presses, for three stars."]
  tab.press("backspace")
  expect plan(tab) == "5 8 Erase Erase 7 Call"
  expect caption(tab) == ["That would connect in 8 presses, for three stars."]
  tab.press("d")
  wait(1s)
  expect tab.has_text(css(".answer"), "The airport") and stars_won(tab) == 3
  expect tally(tab) == ["8", "8", "8"]
}

test "a plan outlasts putting the pencil down, for as long as the real presses follow it" {
  tab = sketching("747", "", "7458")
  for key in ["p", "u", "d"] {
    tab.press(key)
    expect layout(tab) == ordinary_layout and count(tab) == "0 / par 8" and plan(tab) == "7 4 5 8"
  }

  for key in ["0", "7"] { tab.press(key) }
  expect plan(tab) == "4 5 8"
  expect tab.texts(css(".trail .pencilled")) == ["4", "5", "8"] and tab.count(css(".unused")) == 4
  tab.press("p")
  expect count(tab) == "1 + 3 / par 8" and display(tab) == "74[58]"
  for key in ["p", "5"] { tab.press(key) }
  expect count(tab) == "2 / par 8" and plan(tab) == ""
}

test "a plan that doesn't finish the call can be dialed, and then can't be rubbed out" {
  tab = sketching("747", "", "745")
  tab.press("d")
  expect count(tab) == "3 / par 8" and display(tab) == "74[5]"
  expect layout(tab) == "1 Erase 2 4 5 3 6 8 7 0 Call 9"
  for key in ["p", "u", "d"] {
    tab.press(key)
    expect count(tab) == "3 + 0 / par 8" and display(tab) == "74[5]"
    expect layout(tab) == "1 Erase 2 4 5 3 6 8 7 0 Call 9"
  }
}

test "the operator's hint is about the real telephone, and shows only with the pencil down" {
  tab = sketching("589", "", "58")
  for key in ["o", "p"] {
    tab.press(key)
    expect count(tab) == "0 / par 4" and tab.attribute(css(".advised"), "data-key") == "5"
    expect caption(tab) == ["The operator says:", "Press 5. You’re 4 presses from an answer."]
    tab.press("p")
    expect display(tab) == "58" and tab.count(css(".advised")) == 0
    expect not tab.has_text(css(".caption"), "Press 5.")
  }
}

test "a full page refuses another press, and a long plan costs the real try nothing" {
  set_time_limit(2m)
  tab = sketching("589", "", "5".repeat(40))
  expect not tab.has_text(css(".caption"), "The page is full.")
  dial(tab, "5")
  expect count(tab) == "0 + 40 / par 4" and caption(tab)[0] == "The page is full."
  tab.hover(button_for("8"))
  expect caption(tab)[0] == "The page is full."
    and at_least(tab) == ["At least 82 presses this way."]
  tab.press("u")
  expect not tab.has_text(css(".caption"), "The page is full.")
  expect at_least(tab) == ["At least 80 presses this way."]
  tab.press("p")
  expect at_least(tab) == []
  dial(tab, "589C")
  tab.press("p")
  expect stars_won(tab) == 3 and count(tab) == "4 / par 4"
}

test "the pencil's count stays while the player points at a key" {
  tab = sketching("747", "7458C", "")
  tab.hover(button_for("Erase"))
  expect caption(tab) == [
    "Erase takes off a digit, and moves no keys.",
    "Then Erase would be in reach.",
    "At least 9 presses this way.",
  ]
}

test "a plan that's over par is promised the stars that it then earns" {
  tab = sketching("589", "58", "0<C9C")
  expect caption(tab) == ["That would connect in 7 presses, for two stars."]
  tab.press("d")
  expect stars_won(tab) == 2 and tally(tab) == ["7", "4", "7"]
}

test "pointing, and the habits' diagrams, go by the sketch" {
  tab = sketching("747", "", "74")
  expect tab.attribute(css(".habits li:nth-child(7) circle"), "cx") == "250"
  tab.hover(button_for("1"))
  expect miniature(tab) == "Erase 2 3 7 1 5 4 8 9 6 0 Call"
  expect caption(tab) == ["1 rotates its row to the right.", "Then Erase would be in reach."]
}

test "the buttons do what the keys do, and each is disabled when it would do nothing" {
  tab = open_tab("/?dial=589")
  tab.click("Pencil")
  expect tab.is_disabled("Rub out") and tab.is_disabled("Dial it")
  tab.press("4")
  tab.click("Rub out")

  // The keyboard goes on working, though the button with the focus has been disabled.
  for key in ["5", "8"] { tab.press(key) }
  tab.click("Ask the operator")
  expect plan(tab) == "5 8" and tab.is_disabled("Rub out") and tab.is_disabled("Dial it")
  tab.click("Pencil")
  tab.click("Dial it")
  for key in ["9", "c"] { tab.press(key) }
  expect stars_won(tab) == 1 and tab.is_disabled("Pencil")
  wait(1s)
  tab.click("Watch it in par")
  tab.press("p")
  expect tab.is_disabled("Pencil") and count(tab) == "0 / par 4"
}

test "the telephone is a sketch just while the pencil is up" {
  tab = sketching("747", "7", "4")
  expect tab.count(css(".telephone.sketch .keys.sketch")) == 1 and tab.is_visible(css(".loose"))
  tab.press(each("p", "d", "o", "r"))
  expect tab.count(css(".sketch, .loose")) == 0
}

test "whatever drops a try drops its plan, and puts the pencil down" {
  tab = sketching("747", "", "74")
  if each(false, true) { tab.press("p") }
  match each(0..3) {
    0 => tab.press("r")
    1 => tab.click("Start over")
    else => choose_in_the_book(tab, "The airport")
  }

  expect count(tab) == "0 / par 8" and plan(tab) == "" and tab.is_disabled("Start over")
}

test "the operator's advice and the player's plan go their own ways, before and after a reload" {
  tab = sketching("747", "74", "11")
  tab.press("o")
  expect caption(tab)[1] == "Press 5. You’re 6 presses from an answer."
  expect count(tab) == "2 / par 8" and plan(tab) == "1 1"
  tab.press("1")
  for _ in 0..2 {
    tab.press("o")
    expect caption(tab)[1] == "Press 4. You’re 7 presses from an answer." and plan(tab) == "1"
    tab.reload()
  }
}
