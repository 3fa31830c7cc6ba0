// The try that a tab keeps across a reload.
import test_tabs { BrowserTab, css, wait }
import ./attempt { Kept }
import ./helpers {
  caption, choose_in_the_book, count, dial, display, expect_fresh, finger, jump_to, layout, note,
  open_muted, plan, plan_key, plant_try, stars_won, tally, try_key,
}
import ./phone { keys }

with test_tabs

test "a reload brings back an unfinished try, but not a connected one" {
  tab = open_muted("/?dial=747")
  dial(tab, "7458")
  tab.reload()
  expect display(tab) == "74[58]" and tally(tab)[0] == "4"
  expect tab.texts(css(".trail > :not(.unused)")) == ["7", "4", "5", "8"]
  expect layout(tab) == "1 5 2 4 8 3 6 Call 7 0 Erase 9"
  expect finger(tab) == "Call"
  dial(tab, "<<7C")
  expect tally(tab)[0] == "8" and stars_won(tab) == 3
  tab.reload()
  expect_fresh(tab, "747")
  expect tally(tab)[2] == "8"
}

test "a hint stays counted after a reload, until the player starts over" {
  tab = open_muted(each("/", "/?dial=589"))
  tab.click("Ask the operator")
  tab.reload()
  dial(tab, "589C")
  expect stars_won(tab) == 1
  wait(1s)
  tab.click("Dial again")
  tab.click("Ask the operator")
  dial(tab, "5")
  tab.click("Start over")
  tab.reload()
  expect_fresh(tab, "589")
  dial(tab, "589C")
  expect stars_won(tab) == 3
}

test "each tab keeps its own try" {
  first = open_muted("/?dial=747")
  dial(first, "74")
  second = open_muted("/?dial=747")
  expect_fresh(second, "747")
  dial(second, "4")
  first.reload()
  second.reload()
  expect display(first) == "74" and tally(first)[0] == "2"
  expect display(second) == "[4]" and tally(second)[0] == "1"
}

test "a try keeps its number when the address has none, though another tab has made that call" {
  tab = open_muted(each("/", "/?dial=nonsense"))
  dial(tab, "58")
  dial(open_muted("/"), "589C")
  tab.reload()
  expect note(tab)[2] == "589" and display(tab) == "58"

  // Once it has connected, a reload moves on to the next call.
  dial(tab, "9C")
  tab.reload()
  expect_fresh(tab, "86")
}

test "an address that names another number starts fresh, and drops the try" {
  tab = open_muted("/?dial=747")
  dial(tab, "74")
  tab.visit("/?dial=589")
  expect_fresh(tab, "589")
  tab.visit("/?dial=747")
  expect_fresh(tab, "747")
}

test "a page that Back shows again keeps its own try" {
  tab = open_muted("/?dial=747")
  dial(tab, "74")
  tab.fire_event(css(".room"), "pagehide")
  plant_try(tab, Kept { number: [8, 6], presses: [], had_hint: false })
  tab.fire_event(css(".room"), "pageshow")
  tab.reload()
  expect display(tab) == "74"
}

test "a try that R or the phone book has dropped doesn't come back" {
  tab = open_muted("/?dial=747")
  dial(tab, "74")
  if each(false, true) { tab.press("r") } else { choose_in_the_book(tab, "The airport") }
  tab.reload()
  expect_fresh(tab, "747")
}

test "a kept try that can't be read, or couldn't have been played, starts fresh" {
  tab = open_muted("/?dial=747")
  dial(tab, "14")
  kept = tab.stored(:session, try_key) else ""
  altered = each(
    kept.replace(`"digit":4`, `"digit":9`),
    kept.replace(`"digit":4`, `"digit":10`),
    kept.replace("[7,4,7]", "[7]"),
    kept.replace(`,"had_hint":false`, ""),
    kept[..20],
  )

  expect altered != kept
  tab.store(:session, try_key, altered)
  tab.reload()
  expect_fresh(tab, "747")
}

test "play goes on when the try can't be saved, and no older copy of it comes back" {
  tab = open_muted("/?dial=747")
  dial(tab, "74")
  tab.set_storage_full(true)
  dial(tab, "58")
  expect display(tab) == "74[58]"
  tab.reload()
  expect_fresh(tab, "747")
}

test "a try of a thousand presses comes back" {
  tab = open_muted("/?dial=747")
  jump_to(tab, Kept { number: [7, 4, 7], presses: keys("5".repeat(1000)), had_hint: false })
  dial(tab, "4")
  tab.reload()
  expect tally(tab)[0] == "1001" and display(tab) == "[5555555554]"
}

// Presses 7 and 4 on 747, and pencils 5 and 8.
fn open_with_a_plan() -> BrowserTab {
  tab = open_muted("/?dial=747")
  for key in ["7", "4", "p", "5", "8"] { tab.press(key) }
  tab
}

fn expect_the_try_alone(tab: BrowserTab) {
  expect display(tab) == "74" and count(tab) == "2 / par 8" and plan(tab) == ""
}

test "a reload brings back the plan and the pencil as each step left them" {
  set_time_limit(2m)
  tab = open_with_a_plan()
  for (key, counted, planned) in [
    ("backspace", "2 + 3", "5 8 Erase"),
    ("u", "2 + 2", "5 8"),
    ("p", "2", "5 8"),
    ("5", "3", "8"),
    ("p", "3 + 1", "8"),
    ("o", "3", "8"),
    ("p", "3 + 1", "8"),
    ("d", "4", ""),
  ] {
    tab.press(key)
    tab.reload()
    expect count(tab) == "{counted} / par 8" and plan(tab) == planned
  }
}

test "a reload brings back the pencil before any press, and a plan that allows for a hint" {
  tab = open_muted(each("/", "/?dial=589"))
  tab.press("p")
  tab.reload()
  expect count(tab) == "0 + 0 / par 4"
  for key in ["5", "8", "o", "p", "9", "c"] { tab.press(key) }
  for _ in 0..2 {
    expect caption(tab) == ["That would connect in 4 presses, for one star."]
    expect count(tab) == "0 + 4 / par 4" and tally(tab)[2] == "–"
    tab.reload()
  }

  tab.press("d")
  expect stars_won(tab) == 1
}

test "a try comes back without a plan that can't be read or played, and R drops a plan for good" {
  tab = open_with_a_plan()
  kept = tab.stored(:session, plan_key) else ""
  altered = each(
    kept.replace(`"digit":8`, `"digit":9`),
    kept.replace(`"digit":8`, `"digit":10`),
    kept.replace(`{"digit":8}`, List.filled(40, `{"digit":5}`).join(",")),
    kept.replace(`{"digit":8}`, `{"digit":8},"erase","erase",{"digit":7},"call","call"`),
    kept.replace(`"is_pencil_up":true`, `"is_pencil_up":1`),
    kept.replace(`,{"digit":4}`, ""),
    kept[..kept.size - 5],
  )

  expect altered != kept
  tab.store(:session, plan_key, altered)
  tab.reload()
  expect_the_try_alone(tab)
  for key in ["p", "5", "r"] { tab.press(key) }
  tab.reload()
  expect_fresh(tab, "747")
}

test "a try that was kept before there was a pencil comes back with the pencil down" {
  tab = open_muted("/")
  old_text = `{"number":[7,4,7],"presses":[{"digit":7},{"digit":4}],"had_hint":false}`
  tab.store(:session, try_key, old_text)
  tab.reload()
  expect_the_try_alone(tab)
}

test "a plan that can't be saved doesn't cost the real try" {
  tab = open_with_a_plan()
  tab.set_storage_full(true)
  tab.press("u")
  expect plan(tab) == "5"
  tab.reload()
  expect_the_try_alone(tab)
}

test "a plan stays with its own tab, and goes with its try" {
  tab = open_with_a_plan()
  other = open_muted("/?dial=747")
  expect_fresh(other, "747")
  for key in ["p", "4"] { other.press(key) }
  tab.reload()
  expect plan(tab) == "5 8"
  other.visit("/?dial=589")
  expect_fresh(other, "589")
  other.visit("/?dial=747")
  expect_fresh(other, "747")
  tab.store(:session, try_key, "damaged")
  tab.reload()
  expect_fresh(tab, "747")
}

test "after a reload, the caption still says what the last press did" {
  (presses, news) = each(
    ("5", "5 spins the rim clockwise."),
    ("580<", "Erased. The keys stay where they are."),
    ("5<<", "Nothing to erase, but it’s somewhere to put a finger."),
    ("580C", "Wrong number. Nobody answers."),
  )

  tab = open_muted("/?dial=589")
  dial(tab, presses)
  tab.hover(css("h1"))
  tab.reload()
  expect caption(tab)[0] == news
}

test "a try and a plan come back from the text that earlier versions kept" {
  tab = open_muted("/")
  kept = `{"number":[7,4,7],"presses":[{"digit":7},{"digit":4}],"had_hint":true}`
  rest = `"plan":[{"digit":5},{"digit":8},"erase","erase",{"digit":7},"call"],"is_pencil_up":true}`
  tab.store(:session, try_key, kept)
  tab.store(:session, plan_key, `{"follows":` + kept + "," + rest)
  tab.reload()
  expect count(tab) == "2 + 6 / par 8"
  expect caption(tab) == ["That would connect in 8 presses, for one star."]
}
