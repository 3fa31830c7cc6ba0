import ./number
import ./phone { keys }
import ./puzzle { Puzzle }

// Grandma's number is 589, and its par is 4.
fn calling_grandma(presses: Str) -> Attempt {
  var call = Attempt(book.listings[0].errand())
  for key in keys(presses) { _ = call.press(key) }
  call
}

fn calling(digits: Str, presses: Str) -> Attempt {
  wanted = number.read(digits) else panic("not a number")
  found = Puzzle.of(wanted) else panic("no route")
  var call = Attempt(Errand { name: "", reason: "", greeting: "", puzzle: found })
  for key in keys(presses) { _ = call.press(key) }
  call
}

test "only a connected call has a score, and a press that's out of reach isn't in it" {
  expect calling_grandma("589").score() is none
  expect calling_grandma("0589C5").score() == some(Score { stars: 3, presses: 4 })
}

test "a record is added once the call connects, under its own number" {
  var records = Records()
  calling_grandma("580<C9").add_score_to(edit records)
  expect records == Records()
  calling_grandma("580<C9C").add_score_to(edit records)
  expect records.get([5, 8, 9]) == some(Score { stars: 2, presses: 7 })
}

test "a hint stays counted, even if it's ignored and the call is made in par" {
  var call = calling_grandma("")
  call.ask_operator()
  _ = call.press(:digit(0))
  expect call.advice == some(:press(:digit(5), 4))
  for key in keys("589C") { _ = call.press(key) }
  expect call.advice is none and call.score() == some(Score { stars: 1, presses: 4 })
}

test "asking the operator after the answer costs nothing" {
  var call = calling_grandma("589C")
  call.ask_operator()
  expect call.score() == some(Score { stars: 3, presses: 4 })
}

test "being told to start over isn't a hint, and doesn't take back an earlier one" {
  had_hint = each(false, true)
  var call = Attempt(book.listings[17].errand())
  if had_hint { call.ask_operator() }
  for key in keys("76554616849173") { _ = call.press(key) }
  call.ask_operator()
  expect call.advice == some(:start_over)
  expect call.dialer == if had_hint { :player_with_help } else { :player }
}

// Par is 20, and the puzzle's own route begins with a 5. The search from the 3 is a long one.
test "a player who can still make par gets a hint, however hard the number" {
  set_time_limit(2m)
  var call = calling("3904277", "3")
  call.ask_operator()
  expect call.errand.puzzle.par() == 20 and call.advice is some(:press(_, 19))
}

// The search is longer after the Erase than it was before it.
test "a player who does as the operator says gets the next hint too" {
  set_time_limit(2m)
  var call = calling("3977014", "414")
  call.ask_operator()
  expect call.advice == some(:press(:erase, 21))
  _ = call.press(:erase)
  call.ask_operator()
  expect call.advice is some(:press(_, 20))
}

test "the operator and the player never press for each other" {
  var own = calling_grandma("5")
  expect own.show_next_press() is none and own.phone.presses == keys("5")

  var shown = Attempt.by_operator(own.errand)
  for key in keys("589C") {
    expect shown.press(key) is none
    expect shown.show_next_press()?.key == some(key)
  }

  expect shown.phone.is_connected and shown.score() is none and shown.show_next_press() is none
}

test "a kept try comes back with its telephone and its hint counted, but not the hint itself" {
  had_hint = each(false, true)
  var call = calling_grandma("580<C")
  if had_hint { call.ask_operator() }
  var back = after_a_reload(call) else panic("not kept")
  expect back.phone == call.phone and back.advice is none
  for key in keys("9C") { _ = back.press(key) }
  expect back.score() == some(Score { stars: if had_hint { 1 } else { 2 }, presses: 7 })
}

test "neither a connected call nor the operator's is kept" {
  call = calling_grandma("589C")
  expect call.kept() is none and Attempt.by_operator(call.errand).kept() is none
}

test "only an unfinished try at the same number is resumed" {
  errand = book.listings[0].errand()
  kept = Kept { number: [5, 8, 9], presses: keys("589"), had_hint: false }
  expect Attempt.resume(errand, kept) is not none
  expect Attempt.resume(errand, Kept { ..kept, number: [8, 6] }) is none
  for presses in ["0", "19", "195", "589C", "589C5"] {
    expect Attempt.resume(errand, Kept { ..kept, presses: keys(presses) }) is none
  }
}
