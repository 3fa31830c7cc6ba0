// A call from start to finish: its count, its stars, starting over, and the next call.
import test_tabs { css, open_tab, wait }
import ./book
import ./helpers {
  button_for, caption, count, dial, display, finger, layout, note, ordinary_layout,
  stars_in_the_book, stars_won, tally,
}

with test_tabs

test "a call in par earns three stars, and leads on to the next" {
  tab = open_tab("/")
  expect note(tab) == ["Call 1 of 18", "Grandma", "589"]
  expect tally(tab) == ["0", "4", "–"]
  dial(tab, "589")
  expect tab.count(css(".answer")) == 0
  dial(tab, "C")
  wait(1s)
  expect tab.is_visible("4 presses. It can’t be done in fewer.") and stars_won(tab) == 3
  expect tally(tab) == ["4", "4", "4"]

  tab.click("Next call")
  expect note(tab) == ["Call 2 of 18", "The diner", "86"]
  expect tally(tab) == ["0", "5", "–"]
  expect display(tab) == "" and layout(tab) == ordinary_layout
}

test "mistakes, erasing and wrong numbers all count as presses" {
  tab = open_tab("/")
  dial(tab, "580<")
  expect tab.texts(css(".goal span")) == ["Dial 589", "4 / par 4"]
  expect List.filled_by(4, i => tab.name_of(css(".trail > :nth-child({i + 1})")))
    == ["5", "8", "0", "Erase"]
  dial(tab, "C9C")
  wait(1s)
  expect tab.is_visible("7 presses, 3 over par.") and stars_won(tab) == 2
  expect tab.count(css(".trail .over")) == 3
}

test "starting over puts back the keys, the finger and the count" {
  tab = open_tab("/")
  expect tab.is_disabled("Start over")
  dial(tab, "14")
  expect tab.count(css(".trail .unused")) == 2
  tab.click("Start over")
  expect display(tab) == "" and layout(tab) == ordinary_layout
  expect finger(tab) == "5" and tally(tab)[0] == "0"
}

test "a new visit begins at the first call that hasn't been made" {
  tab = open_tab("/")
  dial(tab, "589C")
  expect open_tab("/").is_visible("The diner")
}

test "the whole book can be played through in par" {
  set_time_limit(4m)
  tab = open_tab("/")
  tab.set_frame_rate(4)
  for errand in book.errands() {
    expect note(tab)[1] == errand.name
    for key in errand.puzzle.route { tab.click(button_for(key.label())) }
    wait(1s)
    expect stars_won(tab) == 3 and tab.is_visible("“{errand.greeting}”")
    if errand.name != "Jenny" { tab.click("Next call") }
  }

  expect tab.is_visible("You’ve called everyone in the book!")
  expect stars_in_the_book(tab) == "54 of 54 stars"
}

// This is the example in README.md.
test "the diner takes one useful mistake" {
  tab = open_tab("/?dial=86")
  dial(tab, "86")
  expect layout(tab) == "1 5 3 8 6 4 7 0 9 Erase 2 Call"
  expect caption(tab)[1] == "You need Call, but it’s too far."
  dial(tab, "0<C")
  expect count(tab) == "5 / par 5" and stars_won(tab) == 3
}

test "the call after a stranger's is the first in the book, and the address follows" {
  tab = open_tab("/?dial=112358")
  dial(tab, "112358C")
  wait(1s)
  tab.click("Next call")
  expect note(tab)[1] == "Grandma" and count(tab) == "0 / par 4" and tab.address() == "/?dial=589"
}
