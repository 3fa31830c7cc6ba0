import ./book
import ./keypad { picture }
import ./phone { dialing, keys }

fn Worksheet.press_all(edit self, presses: Str) {
  for key in keys(presses) { _ = @press(key) }
}

// The airport's number is 747, and its par is 8. This leaves the pencil up.
pub fn calling_the_airport(real: Str, pencilled: Str) -> Worksheet {
  var sheet = Worksheet(Attempt(book.listings[5].errand()))
  sheet.press_all(real)
  sheet.toggle_pencil()
  sheet.press_all(pencilled)
  sheet
}

test "presses in pencil move the sketch, and leave the real telephone alone" {
  var sheet = calling_the_airport("74", "19")
  expect sheet.plan == keys("1") and picture(sheet.shown_phone().keypad) == "<23 715 489 60C"
  expect sheet.shown_press() == some(Press { key: :digit(9), outcome: :refused })
  sheet.toggle_pencil()
  expect sheet.plan == keys("1") and sheet.shown_phone() == dialing("747", "74")
  expect sheet.shown_press() == some(Press { key: :digit(4), outcome: :dialed })
}

test "rubbing out takes back a pencilled press, but never a real one" {
  var sheet = calling_the_airport("74", "58")
  for left in ["745", "74", "74"] {
    sheet.rub_out()
    expect sheet.shown_phone() == dialing("747", left) and sheet.shown_press() is none
  }
}

test "nothing is rubbed out while the pencil is down" {
  var sheet = calling_the_airport("", "74")
  sheet.toggle_pencil()
  sheet.rub_out()
  expect sheet.plan == keys("74")
}

fn plan_after(real: Str) -> List<Key> {
  var sheet = calling_the_airport("", "7458<<7C")
  sheet.toggle_pencil()
  sheet.press_all(real)
  sheet.plan
}

test "real presses use up the plan while they follow it, and one that counts and doesn't drops it" {
  expect plan_after("0") == keys("7458<<7C")
  expect plan_after("074") == keys("58<<7C")
  expect plan_after("4") == [] and plan_after("75") == [] and plan_after("7458<<7C") == []
}

test "the page holds forty pencilled presses, however many real ones came before" {
  var sheet = calling_the_airport(each("", "555"), "5".repeat(40))
  expect sheet.plan.size == 40 and sheet.last_stroke is some(:pressed(_))
  sheet.press_all(each("5", "3", "<"))
  expect sheet.plan.size == 40 and sheet.last_stroke is some(:page_full)
  sheet.rub_out()
  sheet.press_all("5")
  expect sheet.plan.size == 40 and sheet.last_stroke is some(:pressed(_))
}

test "a pencilled Call that would connect has no score, and ends the plan" {
  sheet = calling_the_airport("74", "58<<7C<C")
  expect sheet.plan == keys("58<<7C") and sheet.attempt.score() is none
}

test "the pencil can't be picked up once the call has connected, or while the operator dials" {
  connected = calling_the_airport("7458<<7C", "")
  var watched = Worksheet(Attempt.by_operator(connected.attempt.errand))
  watched.toggle_pencil()
  expect not connected.is_pencil_up and not watched.is_pencil_up
}

test "the operator advises on the real telephone, and that's hidden while the pencil is up" {
  var sheet = calling_the_airport("74", "11")
  sheet.ask_operator()
  expect not sheet.is_pencil_up and sheet.shown_advice() == some(:press(:digit(5), 6))
  sheet.toggle_pencil()
  sheet.press_all("1")
  expect sheet.plan == keys("111") and sheet.shown_advice() is none
  sheet.toggle_pencil()
  expect sheet.shown_advice() == some(:press(:digit(5), 6))
}

test "dialing a plan leaves the try just as pressing its keys by hand would" {
  (real, pencilled) = each(("", "745"), ("74", "58<<7C"), ("5", "555555"))
  var sheet = calling_the_airport(real, pencilled)
  shown = sheet.shown_phone()
  expect sheet.dial_plan()?.key == keys(pencilled).last()
  expect sheet.attempt.phone == shown and sheet.plan == [] and not sheet.is_pencil_up
  expect sheet.attempt == calling_the_airport("{real}{pencilled}", "").attempt
}

test "nothing is dialed without a plan, or while the pencil is down" {
  var empty = calling_the_airport("74", ""), put_down = calling_the_airport("", "74")
  put_down.toggle_pencil()
  expect empty.dial_plan() is none and empty.is_pencil_up
  expect put_down.dial_plan() is none and put_down.plan == keys("74")
}

test "the pencil counts every digit from the first wrong one, though a later one is in its place" {
  expect calling_the_airport("", "").forecast() is none
  expect calling_the_airport("7", "458").forecast() is none
  expect calling_the_airport("7", "458C").forecast() == some(:at_least(9))

  // The display is 544.
  expect calling_the_airport("5", "44").forecast() == some(:at_least(10))
}

test "the stars that the pencil promises allow for a hint" {
  var sheet = calling_the_airport("7458<", "")
  had_hint = each(false, true)
  if had_hint {
    sheet.ask_operator()
    sheet.toggle_pencil()
  }

  sheet.press_all("<7C")
  expect sheet.forecast()
    == some(:connects(Score { stars: if had_hint { 1 } else { 3 }, presses: 8 }))
}

test "a Call that fills the page still connects" {
  sheet = calling_the_airport("7458", "{"C".repeat(36)}<<7C<")
  expect sheet.plan.size == 40
  expect sheet.forecast() == some(:connects(Score { stars: 1, presses: 44 }))
}
