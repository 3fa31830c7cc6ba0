// The phone book.
import test_tabs { BrowserTab, css, open_tab, role, wait }
import ./helpers { choose_in_the_book, dial, display, note, tally }

with test_tabs

fn type_number(tab: BrowserTab, text: Str) {
  tab.type("Any other number", text)
  tab.click("Dial it")
}

test "the book shows each call's number, par and stars" {
  tab = open_tab("/")
  dial(tab, "589C")
  wait(1s)
  tab.click("Next call")
  dial(tab, "860<C")
  tab.click("Phone book")
  expect tab.texts(css(".total")) == ["6 of 54 stars"]
  expect tab.texts(css(".entry .detail"))[..3] == ["589 · par 4", "86 · par 5", "24 · par 5"]
  expect tab.count(css(".entry")) == 19 and tab.count(css(".entry .earned")) == 6
  expect tab.texts(css(".entry[aria-current] b")) == ["The diner"]
}

test "choosing a call starts it afresh, and a reload comes back to it" {
  tab = open_tab("/")
  dial(tab, "5")
  choose_in_the_book(tab, "The Moon")
  expect note(tab) == ["Call 16 of 18", "The Moon", "384400"]
  expect display(tab) == "" and tally(tab) == ["0", "12", "–"] and tab.count(role(:dialog)) == 0
  tab.reload()
  expect note(tab)[1] == "The Moon"
}

test "closing the book leaves the call as it was" {
  tab = open_tab("/")
  dial(tab, "58")
  tab.click("Phone book")
  tab.type("Any other number", "12")
  tab.press("escape")
  expect display(tab) == "58" and tab.count(role(:dialog)) == 0
}

test "a number of the player's own is solved, and its stars aren't the book's" {
  tab = open_tab("/")
  tab.click("Phone book")
  type_number(tab, "112-358")
  expect note(tab) == ["Not in the book", "A stranger", "112358"] and tally(tab)[1] == "7"
  dial(tab, "112358C")
  expect tally(tab) == ["7", "7", "7"]
  tab.click("Phone book")
  expect tab.texts(css(".total")) == ["0 of 54 stars"]
}

test "text that isn't a number is turned down until it's mended" {
  tab = open_tab("/")
  tab.click("Phone book")
  for text in ["", "7", "12345678", "call me"] {
    type_number(tab, text)
    expect tab.is_visible("A number has 2 to 7 digits.")
  }

  tab.type("Any other number", "007")
  expect not tab.is_visible("A number has 2 to 7 digits.")
  tab.click("Dial it")
  expect note(tab)[1] == "A friend who travels"
}

test "a friend gets the same number of the day, and a link to it works" {
  tab = open_tab("/")
  choose_in_the_book(tab, "The number of the day")
  expect note(open_tab(tab.address(), browser: "friend")) == note(tab)
}
