import random
import tasks
import ./book
import ./keypad { Spot }
import ./model { Model, model_of }
import ./phone { dialing }
import ./puzzle { Puzzle }

// The advice for a player who hasn't asked before.
fn first_advice(goal: Puzzle, phone: Phone) -> Advice {
  var route = copy goal.route
  advise(phone, goal.par(), edit route)
}

test "following the operator finishes in the presses that were promised" {
  (position, first) = (each(0..book.size), each(0, 4, 8))
  goal = book.listings[position].errand().puzzle
  var phone = Phone(goal.number), route = copy goal.route
  _ = phone.press(phone.keypad.keys[first])
  :press(_, promised) = advise(phone, goal.par(), edit route) else panic("no advice")
  for left in reverse 1..=promised {
    :press(key, remaining) = advise(phone, goal.par(), edit route) else panic("no advice")
    expect remaining == left and phone.press(key) != :refused
  }

  expect phone.is_connected
}

test "the advised key is in reach, wherever the player has wandered" (spots: List<Spot>) {
  goal = book.listings[each(1, 5)].errand().puzzle
  var phone = Phone(goal.number)
  for spot in spots[..min(spots.size, 12)] { _ = phone.press(phone.keypad.keys[spot]) }
  if phone.is_connected { return }
  :press(key, _) = first_advice(goal, phone) else panic("no advice")
  expect model_of(phone).after(phone.keypad.spot_of(key)) is not none
}

test "a tangle that would take too long to search gets the advice to start over" {
  goal = Puzzle.of([8, 6, 7, 5, 3, 0, 9]) else panic("no route")
  expect first_advice(goal, dialing("8675309", "76554616849173")) == :start_over
  expect first_advice(goal, dialing("8675309")) == :press(:digit(8), 14)
}

// A hard try of four presses needs three quarters of this. Unlike time, memory is the same on every
// machine.
const memory_for_asking = 48 << 20

fn advice_within_memory(goal: Puzzle, phone: Phone) -> Advice {
  tasks.isolated(
    limits: tasks.Limits { memory: memory_for_asking },
    () => first_advice(goal, phone),
  )
}

test "the operator answers after 2,000 presses, in the memory that a short try needs" {
  goal = Puzzle.of([8, 6, 7, 5, 3, 0, 9]) else panic("no route")
  expect advice_within_memory(goal, dialing("8675309", "2855")) == :press(:digit(8), 22)
  expect advice_within_memory(goal, dialing("8675309", "5".repeat(2000))) == :start_over
}

// A try of just this many presses, which doesn't connect.
fn random_try(goal: Puzzle, length: Int, seed: Int) -> Phone {
  var rng = random.new(seed), phone = Phone(goal.number)

  // Some tries pile up wrong digits, and others erase them when they can.
  is_tidy = seed % 2 == 0
  while phone.presses.size < length {
    key = if is_tidy and rng.below(3) > 0 {
      phone.wanted_key()
    } else {
      phone.keypad.keys[rng.below(12)]
    }

    if key != :call or phone.display != phone.number { _ = phone.press(key) }
  }

  phone
}

test "however long the try, asking takes no more memory, and the hints lead to an answer" {
  set_time_limit(2m)
  (position, length, seed) = (each(0, 9, 17), each(41, 700, 5000), each(0, 1))
  goal = book.listings[position].errand().puzzle
  var phone = random_try(goal, length, seed), route = copy goal.route
  :press(_, promised) = advice_within_memory(goal, phone) else return
  var model = model_of(phone)
  for _ in 0..promised {
    :press(key, _) = advise(phone, goal.par(), edit route) else panic("no advice")
    model = model.after(phone.keypad.spot_of(key)) else panic("out of reach")
    _ = phone.press(key)
  }

  expect model.is_connected
}

// The search that README.md describes, on the plain telephone. It returns the presses that are left
// and the positions that it tried, or none if it gave up.
fn search_plainly(start: Model) -> (Int, Int)? {
  var seen = Set<(List<u8>, Int, Int, Int)>(), waiting = Map<Int, List<Model>>()
  var bound = 0
  waiting[bound] = [start]
  while seen.size < 50_000 {
    model = waiting.get_or_insert(bound, []).pop() else {
      bound += 1
      continue
    }

    if model.is_connected { return (model.press_count - start.press_count, seen.size) }
    position = (model.layout, model.finger, model.kept_count(), model.display.size)
    if seen.has(position) { continue }
    seen.add(position)
    for spot in 0..12 {
      next = model.after(spot) else continue
      digits_left = next.display.size + next.number.size - 2 * next.kept_count()
      total = next.press_count + (if next.is_connected { 0 } else { digits_left + 1 })
      waiting.get_or_insert(total, []).push(next)
    }
  }

  none
}

test "a try of up to 40 presses gets a hint whenever the plain search finds one" {
  set_time_limit(2m)
  (position, length, seed) = (each(0, 9, 13, 17), each(3, 12, 40), each(0, 1))
  goal = book.listings[position].errand().puzzle
  phone = random_try(goal, length, seed)
  (remaining, positions) = search_plainly(model_of(phone)) else return
  expect first_advice(goal, phone) is :press(_, promised) and promised == remaining

  // It needs no more positions, so it wouldn't give up sooner on a harder try either.
  expect solver.shortest_route(phone, budget: positions + 1) is not none
}
