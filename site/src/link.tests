import ./attempt { Attempt }
import ./book
import ./phone { dialing, keys }
import ./worksheet { calling_the_airport }

fn open_747(plan: Str) -> Worksheet? { open(book.listings[5].errand(), plan) }

expect written(keys("0123456789<C")) == "0123456789EC"
expect read("0123456789ECec") == some(keys("0123456789<C<C"))

test "a link has the real presses and then the plan, wherever the pencil is" {
  (real, pencilled) = each(("", "7458<<7C"), ("74", "58<<7C"), ("7458<<7C", ""))
  var sheet = calling_the_airport(real, pencilled)
  if each(false, true) { sheet.toggle_pencil() }
  expect of(sheet) == some(Link { dial: "747", plan: "7458EE7C" })
}

test "there's a link for one press and for forty, but not for none or forty-one" {
  expect of(calling_the_airport("", "")) is none
  expect of(calling_the_airport("", "7"))?.plan == some("7")
  real = each(1, 30, 40)
  expect of(calling_the_airport("5".repeat(real), "5".repeat(40 - real)))?.plan
    == some("5".repeat(40))
  expect of(calling_the_airport("5".repeat(real), "5".repeat(41 - real))) is none
}

test "the operator's own call has no link" {
  var sheet = Worksheet(Attempt.by_operator(book.listings[5].errand()))
  while sheet.show_next_press() is not none { expect of(sheet) is none }
  expect sheet.attempt.phone.is_connected
}

test "a link opens in pencil, on a try that nobody has touched" {
  sheet = open_747("7458eE7c") else panic("refused")
  expect sheet.is_pencil_up and sheet.shown_phone() == dialing("747", "7458<<7C")
  expect sheet.attempt == Attempt(book.listings[5].errand())
}

test "none of a plan is used unless all of it can be dialed" {
  expect open_747("5".repeat(40)) is not none
  plan = each("", "79", "7458EE7C7", "5".repeat(41), "74x", "7 4", "7-4", "74<", "7a", "7４", "7é")
  expect open_747(plan) is none
}
