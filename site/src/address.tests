// Opening a link, whether it's whole or broken.
import test_tabs { css, open_tab, wait }
import ./helpers {
  caption, copy_presses, count, dial, display, expect_fresh, finger, layout, messages, note,
  open_muted, plan, records_key, stars_won, tally,
}

with test_tabs

const bad_presses = "That link's presses can't be dialed."

test "a link opens in pencil, as an ordinary plan" {
  tab = open_muted("/?dial=747&plan=7458")
  expect tab.attribute("Pencil", "aria-pressed") == "true" and messages(tab) == []
  expect count(tab) == "0 + 4 / par 8" and display(tab) == "74[58]"
  expect layout(tab) == "1 5 2 4 8 3 6 Call 7 0 Erase 9" and finger(tab) == "Call"
  for _ in 0..2 { tab.press("u") }
  expect display(tab) == "74" and layout(tab) == "Erase 2 3 1 5 7 4 8 9 6 0 Call"
  dial(tab, "1")
  expect plan(tab) == "7 4 1"
}

test "a link that would connect earns nothing until it's dialed, and isn't a hint" {
  tab = open_muted("/?dial=007&plan=5e8e007c")
  wait(1s)
  expect caption(tab) == ["That would connect in 8 presses, for three stars."]
  expect tab.count(css(".answer")) == 0 and tally(tab) == ["0", "8", "–"]
  expect tab.stored(:local, records_key) is none
  tab.click("Dial it")
  expect stars_won(tab) == 3 and tally(tab) == ["8", "8", "8"]
}

test "a link that would beat a record leaves it alone" {
  tab = open_muted("/?dial=589")
  dial(tab, "580<C9C")
  before = tab.stored(:local, records_key)
  tab.visit("/?dial=589&plan=589C")
  expect tally(tab) == ["0", "4", "7"] and tab.stored(:local, records_key) == before
}

test "a link replaces a try at the same number, and R drops its plan for good" {
  tab = open_muted("/?dial=589")
  dial(tab, "58")
  tab.visit("/?dial=589&plan=580E")
  expect count(tab) == "0 + 4 / par 4" and display(tab) == "58"
  expect tab.is_visible("At least 6 presses this way.")
  tab.press("r")
  expect_fresh(tab, "589")
  tab.reload()
  expect_fresh(tab, "589")
}

test "the hint and the plan of the try that a link replaces go with it" {
  tab = open_muted(each("/?dial=589", "/?dial=747"))
  for key in ["5", "o", "p", "5"] { tab.press(key) }
  tab.visit("/?dial=589&plan=589C")
  tab.reload()
  expect caption(tab) == ["That would connect in 4 presses, for three stars."]
}

test "a reload brings back what's been done since a link opened, and not the link" {
  set_time_limit(2m)
  tab = open_muted("/?dial=589&plan=580")
  expect tab.address() == "/?dial=589"
  tab.reload()
  expect count(tab) == "0 + 3 / par 4"
  for (key, counted, planned) in [
    ("u", "0 + 2", "5 8"),
    ("o", "0", "5 8"),
    ("5", "1", "8"),
    ("p", "1 + 1", "8"),
    ("d", "2", ""),
  ] {
    tab.press(key)
    tab.reload()
    expect count(tab) == "{counted} / par 4" and plan(tab) == planned
  }

  dial(tab, "9C")
  expect stars_won(tab) == 1

  // The link itself still works, as often as it's opened.
  tab.visit("/?dial=589&plan=580")
  expect count(tab) == "0 + 3 / par 4"
}

test "a link opens when storage is full, and the try that it replaced doesn't come back" {
  tab = open_muted("/?dial=589")
  dial(tab, "58")
  tab.set_storage_full(true)
  tab.visit("/?dial=589&plan=580E")
  expect count(tab) == "0 + 4 / par 4"
  tab.reload()
  expect_fresh(tab, "589")
}

test "a broken link says so, and opens the book's first call" {
  tab = open_tab("/?dial=nonsense")
  expect note(tab)[1] == "Grandma"
  expect tab.is_visible("That link has no number that can be dialed.")
}

test "a link whose presses can't be dialed says so, and opens its number" {
  (number, presses) = each(
    ("747", "79"),
    ("747", "74x"),
    ("589", "589C5"),
    ("589", "5".repeat(41)),
    ("747", "7+4"),
    ("747", "%20"),
    ("747", "7%FF"),
    ("747", "7%"),
  )

  tab = open_muted("/?dial={number}&plan={presses}")
  expect_fresh(tab, number)
  expect messages(tab) == [bad_presses]
}

test "a link may have forty presses" {
  tab = open_muted("/?dial=589&plan={"5".repeat(40)}")
  expect count(tab) == "0 + 40 / par 4" and messages(tab) == []
}

test "an empty plan is no plan, and one without a number is ignored" {
  (query, number, said) = each(
    ("dial=747&plan=", "747", ""),
    ("dial=747&plan", "747", ""),
    ("plan=589C", "589", ""),
    ("plan=x", "589", ""),
    ("dial=7&plan=7", "589", "That link has no number that can be dialed."),
    ("dial=7&plan=x", "589", "That link has no number that can be dialed."),
  )

  tab = open_muted("/?{query}")
  expect_fresh(tab, number)
  expect messages(tab).join(" ") == said
}

test "a plan that isn't used leaves the tab its own try and plan" {
  tab = open_muted("/?dial=747")
  for key in ["7", "4", "p", "5"] { tab.press(key) }
  query = each("dial=747&plan=79", "dial=747&plan=", "plan=7", "dial=7&plan=7")
  tab.visit("/?{query}")
  expect count(tab) == "2 + 1 / par 8" and display(tab) == "74[5]"
  expect messages(tab).has(bad_presses) == query.ends_with("79")
}

test "a bad plan for another number drops the tab's try, and stays in the address" {
  tab = open_muted("/?dial=747")
  for key in ["7", "4", "p", "5", "8"] { tab.press(key) }
  tab.visit("/?dial=589&plan=5x")
  expect note(tab)[2] == "589" and count(tab) == "0 / par 4" and messages(tab) == [bad_presses]
  expect tab.address() == "/?dial=589&plan=5x"
  tab.visit("/?dial=747")
  expect count(tab) == "0 / par 8" and plan(tab) == ""
}

test "a number may have a hyphen, which the address loses only along with a plan" {
  tab = open_muted("/?dial=867-5309&plan=28")
  expect note(tab)[1] == "Jenny" and count(tab) == "0 + 2 / par 14"
  expect tab.address() == "/?dial=8675309"
  expect copy_presses(tab).ends_with("/?dial=8675309&plan=28")
  tab.visit("/?dial=867-5309")
  expect count(tab) == "0 + 2 / par 14" and messages(tab) == []
  expect tab.address() == "/?dial=867-5309"
}
