// The fit. The whole game has to be on a phone's screen at once.
import random
import test_tabs { BoundingBox, BrowserTab, css, open_tab, wait }
import time
import ./attempt { Kept }
import ./book
import ./directory
import ./helpers {
  Device, address_in, button_for, caption, count, damage_notice, failure_notice, finish_the_book,
  jump_to, miniature, open_muted, phones, records_key,
}
import ./number
import ./phone { dialing, keys }
import ./puzzle { Puzzle }
import ./solver

with test_tabs

fn holds(outer: BoundingBox, inner: BoundingBox) -> Bool {
  outer.x <= inner.x
    and outer.y <= inner.y
    and inner.x + inner.width <= outer.x + outer.width
    and inner.y + inner.height <= outer.y + outer.height
}

pub fn key_boxes(tab: BrowserTab) -> List<BoundingBox> { tab.bounding_boxes(css(".spots button")) }

fn window_of(screen: Device) -> BoundingBox {
  BoundingBox { x: 0.0, y: 0.0, width: F64(screen.width), height: F64(screen.height) }
}

pub fn expect_to_fit(tab: BrowserTab, screen: Device) {
  // A step scrolls to its target if it has to.
  expect tab.bounding_box(css(".room")).y == 0.0 and not tab.overflows_horizontally(css("html"))

  is_connected = tab.count(css(".answer")) == 1
  keypad = if is_connected { ".answer" } else { ".spots" }
  others = ".notice, nav button, .note, .display, .caption p, .actions button, .miniature"
  parts = tab.bounding_boxes(css("{keypad}, {others}"))
  is_pencil_up = tab.attribute("Pencil", "aria-pressed") == "true"
  expect tab.texts(css(".actions button"))
    == if is_pencil_up {
      ["Pencil", "Rub out", "Dial it"]
    } else {
      ["Pencil", "Start over", "Ask the operator"]
    }

  expect tab.is_visible(css(".miniature")) and tab.is_visible(css(".target"))
  for i, part in parts {
    expect holds(window_of(screen), part)
    expect not parts[..i].any(other => other.overlaps(part))
  }

  expect not tab.overflows_horizontally(css(".note, .display, .goal, .caption p, .actions button"))
  if is_connected {
    card = tab.bounding_box(css(".answer"))
    expect tab.bounding_boxes(css(".answer > *, .answer button")).all(part => holds(card, part))
  } else {
    // Both the button and the cap that's drawn under it are big enough for a finger.
    boxes = key_boxes(tab) + tab.bounding_boxes(css(".cap .halo"))
    expect boxes.size == 24 and boxes.all(key => key.width >= 44.0 and key.height >= 44.0)
  }
}

test "a hint, and then a look ahead, are on the screen with the rest of the game" {
  set_time_limit(2m)
  screen = each(phones)
  tab = open_muted("/?dial=747", device: screen)
  for _ in 0..2 { tab.tap(button_for("4")) }
  tab.tap("Ask the operator")
  expect caption(tab)[1].ends_with("You’re 10 presses from an answer.")
  expect_to_fit(tab, screen)

  before = key_boxes(tab)
  tab.tap(button_for("5"))
  expect key_boxes(tab) == before and caption(tab)[1].ends_with("Tap again to press.")
  expect miniature(tab) == "1 Erase 2 4 5 3 7 8 6 0 Call 9"
  expect_to_fit(tab, screen)
}

// A stranger whose number and greeting are both as long as any.
fn wordy_stranger() -> Puzzle { Puzzle.of([1, 0, 0, 0, 0, 0, 3]) else panic("no route") }

test "every call fits, before and after it connects" {
  set_time_limit(4m)
  screen = each(phones)
  tab = open_muted("/", device: screen)
  daily =
    directory.daily_errand(time.date(time.parse("2027-03-01T09:00:00Z") else panic("no date")))
  for puzzle in book.errands().map(errand => errand.puzzle) + [daily.puzzle, wordy_stranger()] {
    all_but_call = puzzle.route[..puzzle.route.size - 1]
    jump_to(tab, Kept { number: puzzle.number, presses: all_but_call, had_hint: true })
    expect_to_fit(tab, screen)
    tab.press("c")
    expect tab.count(css(".answer")) == 1
    expect_to_fit(tab, screen)
  }
}

test "the card fits after a long try with the book finished, and so does the operator's call" {
  set_time_limit(2m)
  screen = each(phones)
  tab = open_muted("/", device: screen)
  finish_the_book(tab)
  phone = dialing(number.written(wordy_stranger().number), "5" + "<".repeat(1200))
  rest = solver.shortest_route(phone) else panic("no route")
  all_but_call = phone.presses + rest[..rest.size - 1]
  jump_to(tab, Kept { number: phone.number, presses: all_but_call, had_hint: true })
  tab.press("c")
  wait(1s)
  expect tab.is_visible("You’ve called everyone in the book!")
  expect_to_fit(tab, screen)
  tab.tap("Watch it in par")
  expect_to_fit(tab, screen)
  wait(30s)
  expect tab.has_text(css(".answer"), "The operator took")
  expect_to_fit(tab, screen)
}

test "a try of any length fits, beside the notice, and its keypad never shifts" {
  set_time_limit(4m)
  (screen, length) = (each(phones), each(0, 1200))
  tab = open_muted("/", device: screen)
  tab.store(:local, records_key, "damaged")
  jump_to(tab, Kept {
    number: [8, 6, 7, 5, 3, 0, 9],
    presses: keys("5".repeat(length)),
    had_hint: false,
  })

  expect tab.is_visible(css(".notice"))
  before = key_boxes(tab)
  tab.tap("Ask the operator")
  var rng = random.new(length + (phones.find(screen) else panic("not a phone")))
  for _ in 0..8 {
    key = css(".spots :nth-child({1 + rng.below(12)})")
    for _ in 0..2 {
      expect_to_fit(tab, screen)
      tab.tap(key)
      expect key_boxes(tab) == before
    }
  }
}

test "the longest captions fit" {
  set_time_limit(2m)
  screen = each(phones)
  tab = open_muted("/?dial=8675309", device: screen)
  for key in ["5", "backspace", "backspace"] { tab.press(key) }
  expect caption(tab)[0] == "Nothing to erase, but it’s somewhere to put a finger."
  expect_to_fit(tab, screen)
  tab.press("7")
  tab.tap(button_for("Erase"))
  expect caption(tab)[0] == "Erase takes off a digit, and moves no keys."
  expect_to_fit(tab, screen)
}

test "a call is worked out in pencil on the one screen" {
  set_time_limit(2m)
  screen = each(phones)
  tab = open_muted("/?dial=747", device: screen)
  (before, pencil) = (key_boxes(tab), tab.bounding_box("Pencil"))
  tab.tap("Pencil")
  for label in ["7", "4", "5", "8", "Call"] { tab.tap(button_for(label)) }
  expect key_boxes(tab) == before and tab.bounding_box("Pencil") == pencil
  expect count(tab) == "0 + 5 / par 8" and tab.is_visible("At least 9 presses this way.")
  expect_to_fit(tab, screen)

  tab.tap("Rub out")
  tab.tap("Dial it")
  wait(1s)
  expect count(tab) == "4 / par 8" and key_boxes(tab) == before
  expect_to_fit(tab, screen)
}

test "the pencil's longest count and captions fit, after a try of any length" {
  set_time_limit(4m)
  (screen, length) = (each(phones), each(0, 1200))
  tab = open_muted("/", device: screen)
  tab.store(:local, records_key, "damaged")
  presses = keys("5".repeat(length))
  jump_to(tab, Kept { number: [8, 6, 7, 5, 3, 0, 9], presses, had_hint: true })
  before = key_boxes(tab)
  tab.tap("Pencil")
  expect_to_fit(tab, screen)
  for _ in 0..20 { tab.press("5") }

  // The finger is still in the middle, and the rim has come full circle, with Erase out of reach.
  for (key, news) in [
    ("backspace", "Your finger can’t reach Erase from there."),
    ("u", "In pencil, a press can be rubbed out."),
    ("5", "5 spins the rim clockwise."),
    ("5", "5 spins the rim clockwise."),
    ("backspace", "Erased. The keys stay where they are."),
  ] {
    tab.press(key)
    expect caption(tab)[0] == news and caption(tab).size == 3
    expect_to_fit(tab, screen)
  }

  tab.hover(button_for("Erase"))
  expect caption(tab)[0] == "Erase takes off a digit, and moves no keys."
  expect_to_fit(tab, screen)
  for _ in 0..18 { tab.press("backspace") }
  expect_to_fit(tab, screen)
  tab.press("backspace")
  expect count(tab).starts_with("{length} + 40 /") and caption(tab)[0] == "The page is full."
  expect_to_fit(tab, screen)
  expect key_boxes(tab) == before
}

test "the pencil's other long captions fit" {
  set_time_limit(2m)
  screen = each(phones)
  tab = open_muted("/?dial=589", device: screen)
  for key in ["p", "5", "backspace", "backspace"] { tab.press(key) }
  expect caption(tab)[0].starts_with("Nothing to erase") and caption(tab).size == 3
  expect_to_fit(tab, screen)
  for key in ["r", "p", "5", "8", "9", "c"] { tab.press(key) }
  expect caption(tab) == ["That would connect in 4 presses, for three stars."]
  expect_to_fit(tab, screen)
}

test "a link's longest plan fits, and can be copied without shifting the keys" {
  set_time_limit(2m)
  screen = each(phones)
  tab = open_muted("/?dial=8675309", device: screen)
  before = key_boxes(tab)
  address = "/?dial=8675309&plan={"5".repeat(40)}"
  tab.visit(address)
  expect count(tab).starts_with("0 + 40 /") and key_boxes(tab) == before
  expect_to_fit(tab, screen)

  button = tab.bounding_box("Copy my presses")
  expect not tab.bounding_boxes(css(".trail, .actions")).any(other => other.overlaps(button))
  tab.tap("Copy my presses")
  expect address_in(tab.copied() else "") == address
  scrolled = tab.bounding_box(css(".room")).y
  expect key_boxes(tab).map(key => BoundingBox { ..key, y: key.y - scrolled }) == before
}

// The message is on the first screen, and clear of the game and of every other button.
fn expect_the_failure_to_cover_nothing(tab: BrowserTab, screen: Device) {
  message = tab.bounding_box(css("[role=alert]", showing: failure_notice))
  expect holds(window_of(screen), message)
  parts = ".spots button, .display, .caption, .note, .actions button, nav button, .answer"
  expect not tab.bounding_boxes(css(parts)).any(part => part.overlaps(message))
  expect_to_fit(tab, screen)
}

test "the message that a record couldn't be saved covers nothing in the next call" {
  set_time_limit(2m)
  screen = each(phones)
  tab = open_muted("/?dial=589", device: screen)
  before = key_boxes(tab)
  tab.set_storage_full(true)
  for key in ["5", "8", "9", "c"] { tab.press(key) }
  wait(1s)
  tab.press("enter")
  wait(15s)
  expect count(tab) == "0 / par 5" and tab.is_visible(failure_notice) and key_boxes(tab) == before
  expect_the_failure_to_cover_nothing(tab, screen)
}

// These are all that may write to storage, as a claim in app.stet says. A try is kept silently.
type Saving = sound | record | both

test "whatever can't be saved, the player is told, and nothing is covered or moved" {
  set_time_limit(2m)
  (screen, saving, is_damaged) = (each(phones), each(Saving.all), each(false, true))
  tab = open_muted("/?dial=589", device: screen)
  before = key_boxes(tab)
  if is_damaged { tab.store(:local, records_key, "damaged") }
  tab.set_storage_full(true)
  if saving != :record { tab.tap("Turn the sound on") }
  if saving != :sound {
    for key in ["5", "8", "9", "c"] { tab.press(key) }
    wait(1s)
    expect_the_failure_to_cover_nothing(tab, screen)
    tab.press("r")
  }

  expect tab.is_visible(damage_notice) == is_damaged
  expect key_boxes(tab) == before
  expect_the_failure_to_cover_nothing(tab, screen)
}

test "the page fits a phone, a tablet and a laptop" {
  tab = open_tab("/?dial=8675309")
  for (width, height) in [(320, 640), (390, 750), (740, 900), (1090, 700), (1366, 680)] {
    tab.resize(width, height)
    expect not tab.overflows_horizontally(css("html"))
  }
}
