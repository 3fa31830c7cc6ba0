import test_tabs { BrowserTab, css, open_tab, wait }
import ./attempt { Kept }
import ./book
import ./helpers {
  button_for, caption, count, dial, display, failure_notice, finger, layout, note, ordinary_layout,
  plant_try, records_key, stars_in_the_book, stars_won, tally,
}
import ./phone { keys }

with test_tabs

test "a call in par earns three stars, and leads on to the next" {
  tab = open_tab("/")
  expect note(tab) == ["Call 1 of 18", "Grandma", "589"]
  expect tally(tab) == ["0", "4", "–"]
  dial(tab, "589")
  expect tab.count(css(".answer")) == 0
  dial(tab, "C")
  wait(1s)
  expect tab.is_visible("4 presses. It can’t be done in fewer.") and stars_won(tab) == 3
  expect tally(tab) == ["4", "4", "4"]

  tab.click("Next call")
  expect note(tab) == ["Call 2 of 18", "The diner", "86"]
  expect tally(tab) == ["0", "5", "–"]
  expect display(tab) == "" and layout(tab) == ordinary_layout
}

test "mistakes, erasing and wrong numbers all count as presses" {
  tab = open_tab("/")
  dial(tab, "580<")
  expect tab.texts(css(".goal span")) == ["Dial 589", "4 / par 4"]
  expect List.filled_by(4, i => tab.name_of(css(".trail > :nth-child({i + 1})")))
    == ["5", "8", "0", "Erase"]
  dial(tab, "C9C")
  wait(1s)
  expect tab.is_visible("7 presses, 3 over par.") and stars_won(tab) == 2
  expect tab.count(css(".trail .over")) == 3
}

test "starting over puts back the keys, the finger and the count" {
  tab = open_tab("/")
  expect tab.is_disabled("Start over")
  dial(tab, "14")
  expect tab.count(css(".trail .unused")) == 2
  tab.click("Start over")
  expect display(tab) == "" and layout(tab) == ordinary_layout
  expect finger(tab) == "5" and tally(tab)[0] == "0"
}

test "a worse try leaves the record alone" {
  tab = open_tab("/")
  dial(tab, "589C")
  wait(1s)
  tab.click("Dial again")
  dial(tab, "580<C9C")
  expect tally(tab) == ["7", "4", "4"] and tab.count(css(".progress .earned")) == 3
}

test "a new visit begins at the first call that hasn't been made" {
  tab = open_tab("/")
  dial(tab, "589C")
  expect open_tab("/").is_visible("The diner")
}

test "records that can't be read don't stop the game" {
  tab = open_tab("/")
  tab.store(:local, records_key, `{"best":{"589":{"stars":9,"presses":-1}}}`)
  tab.reload()
  dial(tab, "589C")
  expect tally(tab) == ["4", "4", "4"]
}

test "the operator advises from where the player is, and that try earns one star" {
  tab = open_tab("/")
  dial(tab, "580")
  tab.click("Ask the operator")
  expect caption(tab) == ["The operator says:", "Press Erase. You’re 4 presses from an answer."]
  expect tab.attribute(css(".advised"), "data-key") == "Erase"
  dial(tab, "<")
  expect tab.count(css(".advised")) == 0
  dial(tab, "C9")
  tab.click("Ask the operator")
  expect caption(tab)[1] == "Press Call. You’re 1 press from an answer."
  dial(tab, "C")
  wait(1s)
  expect tab.is_visible("7 presses, with the operator’s help.") and stars_won(tab) == 1
  expect tab.is_disabled("Ask the operator")
}

test "starting over forgets the operator's help" {
  tab = open_tab("/")
  tab.click("Ask the operator")
  tab.click("Start over")
  expect tab.count(css(".advised")) == 0
  dial(tab, "589C")
  expect stars_won(tab) == 3
}

test "the operator answers after 2,000 presses, and again after starting over" {
  set_time_limit(2m)
  tab = open_tab("/")
  kept = Kept { number: [8, 6, 7, 5, 3, 0, 9], presses: keys("5".repeat(2000)), had_hint: false }
  plant_try(tab, kept)
  tab.reload()
  tab.press("o")
  expect caption(tab)[1] == "What a tangle! You’d do best to start over."
  expect count(tab) == "2000 / par 14"
  for key in ["r", "2", "8", "5", "5", "o"] { tab.press(key) }
  expect caption(tab)[1] == "Press 8. You’re 22 presses from an answer."
}

fn start_watching() -> BrowserTab {
  tab = open_tab("/")
  dial(tab, "580<C9C")
  wait(1s)
  tab.click("Watch it in par")
  tab
}

test "the operator's own call can't be meddled with, and sets no record" {
  tab = start_watching()
  wait(1300ms)
  expect display(tab) == "5" and caption(tab)[1] == "The operator is dialing."
  dial(tab, "1")
  expect display(tab) == "5" and tab.is_disabled("Ask the operator")
  wait(5s)
  expect tab.is_visible("The operator took 4 presses.") and stars_won(tab) == 0
  expect tally(tab) == ["4", "4", "7"]
}

test "starting over takes the telephone back from the operator" {
  tab = start_watching()
  wait(1300ms)
  tab.click("Start over")
  wait(10s)
  expect display(tab) == ""
  dial(tab, "5")
  expect display(tab) == "5"
}

test "the whole book can be played through in par" {
  set_time_limit(4m)
  tab = open_tab("/")
  tab.set_frame_rate(4)
  for errand in book.errands() {
    expect note(tab)[1] == errand.name
    for key in errand.puzzle.route { tab.click(button_for(key.label())) }
    wait(1s)
    expect stars_won(tab) == 3 and tab.is_visible("“{errand.greeting}”")
    if errand.name != "Jenny" { tab.click("Next call") }
  }

  expect tab.is_visible("You’ve called everyone in the book!")
  expect stars_in_the_book(tab) == "54 of 54 stars"
}

test "two tabs that dial at the same time keep both records" {
  (first, second) = (open_tab("/?dial=589"), open_tab("/?dial=86"))
  dial(first, "58")
  dial(second, "860<")
  dial(first, "9C")
  dial(second, "C")
  expect stars_in_the_book(first) == "6 of 54 stars"
}

test "a tab that slept through another's record doesn't write over it" {
  tab = open_tab("/")
  other = `{"best":{"86":{"stars":3,"presses":5}}}`
  tab.store(:local, records_key, other, is_heard: false)
  dial(tab, "589C")
  tab.reload()
  expect stars_in_the_book(tab) == "6 of 54 stars"
}

test "a record that couldn't be saved is reported, and is saved with the next one" {
  tab = open_tab("/")
  tab.set_storage_full(true)
  dial(tab, "589C")
  wait(1s)
  expect tab.is_visible(failure_notice)
  tab.set_storage_full(false)
  tab.click("Next call")
  dial(tab, "860<C")
  tab.reload()
  expect stars_in_the_book(tab) == "6 of 54 stars"
}

test "the notice of a failed save stays until that save has been made" {
  tab = open_tab("/")
  tab.set_storage_full(true)
  for _ in 0..2 {
    dial(tab, "589C")
    tab.press("r")
    expect tab.is_visible(failure_notice)
  }

  tab.set_storage_full(false)
  tab.click("Turn the sound off")
  expect tab.is_visible(failure_notice)
  dial(tab, "589C")
  expect not tab.is_visible(failure_notice)

  tab.set_storage_full(true)
  tab.click("Turn the sound on")
  expect tab.is_visible(failure_notice)
  tab.set_storage_full(false)
  tab.click("Turn the sound off")
  expect not tab.is_visible(failure_notice)
}

// This is the example in README.md.
test "the diner takes one useful mistake" {
  tab = open_tab("/?dial=86")
  dial(tab, "86")
  expect layout(tab) == "1 5 3 8 6 4 7 0 9 Erase 2 Call"
  expect caption(tab)[1] == "You need Call, but it’s too far."
  dial(tab, "0<C")
  expect count(tab) == "5 / par 5" and stars_won(tab) == 3
}

test "the call after a stranger's is the first in the book, and the address follows" {
  tab = open_tab("/?dial=112358")
  dial(tab, "112358C")
  wait(1s)
  tab.click("Next call")
  expect note(tab)[1] == "Grandma" and count(tab) == "0 / par 4" and tab.address() == "/?dial=589"
}

test "one wrong digit can be a tangle on the hardest numbers, and starting over mends it" {
  set_time_limit(2m)
  tab = open_tab("/?dial=9902377")
  for key in ["4", "o"] { tab.press(key) }
  expect caption(tab)[1] == "What a tangle! You’d do best to start over."
  expect count(tab) == "1 / par 19"
  for key in ["r", "o"] { tab.press(key) }
  expect caption(tab)[1] == "Press 9. You’re 19 presses from an answer."
}
