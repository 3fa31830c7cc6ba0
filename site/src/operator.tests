import ./book
import ./keypad { Spot }
import ./model { model_of }
import ./phone { dialing }

test "following the operator finishes in the presses that were promised" {
  (position, first) = (each(0..book.size), each(0, 4, 8))
  goal = book.listings[position].errand().puzzle
  var phone = Phone(goal.number)
  _ = phone.press(phone.keypad.keys[first])
  :press(_, promised) = advise(goal, phone) else panic("no advice")
  for left in reverse 1..=promised {
    :press(key, remaining) = advise(goal, phone) else panic("no advice")
    expect remaining == left and phone.press(key) != :refused
  }

  expect phone.is_connected
}

test "the advised key is in reach, wherever the player has wandered" (spots: List<Spot>) {
  goal = book.listings[each(1, 5)].errand().puzzle
  var phone = Phone(goal.number)
  for spot in spots[..min(spots.size, 12)] { _ = phone.press(phone.keypad.keys[spot]) }
  if phone.is_connected { return }
  :press(key, _) = advise(goal, phone) else panic("no advice")
  expect model_of(phone).after(phone.keypad.spot_of(key)) is not none
}

test "a tangle that would take too long to search gets the advice to start over" {
  goal = Puzzle.of([8, 6, 7, 5, 3, 0, 9]) else panic("no route")
  expect advise(goal, dialing("8675309", "76554616849173")) == :start_over
  expect advise(goal, dialing("8675309")) == :press(:digit(8), 14)
}
