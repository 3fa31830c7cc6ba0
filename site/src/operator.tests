import tasks
import ./book
import ./keypad { Spot }
import ./model { model_of }
import ./phone { dialing }
import ./puzzle { Puzzle }

// The advice for a player who hasn't asked before.
fn first_advice(goal: Puzzle, phone: Phone) -> Advice {
  var plan = copy goal.route
  advise(phone, goal.par(), edit plan)
}

test "following the operator finishes in the presses that were promised" {
  (position, first) = (each(0..book.size), each(0, 4, 8))
  goal = book.listings[position].errand().puzzle
  var phone = Phone(goal.number), plan = copy goal.route
  _ = phone.press(phone.keypad.keys[first])
  :press(_, promised) = advise(phone, goal.par(), edit plan) else panic("no advice")
  for left in reverse 1..=promised {
    :press(key, remaining) = advise(phone, goal.par(), edit plan) else panic("no advice")
    expect remaining == left and phone.press(key) != :refused
  }

  expect phone.is_connected
}

test "the advised key is in reach, wherever the player has wandered" (spots: List<Spot>) {
  goal = book.listings[each(1, 5)].errand().puzzle
  var phone = Phone(goal.number)
  for spot in spots[..min(spots.size, 12)] { _ = phone.press(phone.keypad.keys[spot]) }
  if phone.is_connected { return }
  :press(key, _) = first_advice(goal, phone) else panic("no advice")
  expect model_of(phone).after(phone.keypad.spot_of(key)) is not none
}

test "a tangle that would take too long to search gets the advice to start over" {
  goal = Puzzle.of([8, 6, 7, 5, 3, 0, 9]) else panic("no route")
  expect first_advice(goal, dialing("8675309", "76554616849173")) == :start_over
  expect first_advice(goal, dialing("8675309")) == :press(:digit(8), 14)
}

// A search's memory is the same on every machine, and its time goes with that.
const memory_for_asking = 320 << 20

fn advice_within_memory(goal: Puzzle, phone: Phone) -> Advice {
  tasks.isolated(
    limits: tasks.Limits { memory: memory_for_asking },
    () => first_advice(goal, phone),
  )
}

test "the operator answers after 2,000 presses, in the memory that a short try needs" {
  goal = Puzzle.of([8, 6, 7, 5, 3, 0, 9]) else panic("no route")
  expect advice_within_memory(goal, dialing("8675309", "2855")) == :press(:digit(8), 22)
  expect advice_within_memory(goal, dialing("8675309", "5".repeat(2000))) == :start_over
}
