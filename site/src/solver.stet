// Finds the fewest presses that complete a call, by an A* search.
import ./keypad { Digit, Key, Keypad, Spot }
import ./phone { Phone }

// A search gives up after this many positions, so that it can't hang the page.
const default_budget = 200_000

// All that matters about a telephone for what can happen next. Wrong digits are only counted, since
// each takes one press of Erase whatever it is.
type Position { keypad: Keypad, finger: Spot, right_count: Int, wrong_count: Int }

// Returns the presses that finish the call from here, or none if the search gave up.
pub fn shortest_route(start: Phone, budget: Int = default_budget) -> List<Key>? {
  var seen = Set<Position>()

  // The telephones still to be tried, by the fewest presses in which each could finish.
  var waiting = Map<Int, List<Phone>>()
  var bound = least_total(start)
  waiting[bound] = [start]
  while seen.size < budget and waiting.any((_, phones) => not phones.is_empty()) {
    phone = waiting.get_or_insert(bound, []).pop() else {
      bound += 1
      continue
    }

    if phone.is_connected { return phone.presses[start.presses.size..] }
    position = position_of(phone)
    if seen.has(position) { continue }
    seen.add(position)
    for key in phone.keypad.keys {
      if not phone.can_press(key) { continue }
      next = phone.after(key)
      waiting.get_or_insert(least_total(next), []).push(next)
    }
  }

  none
}

// What the whole call would take if every key were in reach from now on. No press lowers this, so
// the first call that the search connects is a shortest one.
fn least_total(phone: Phone) -> Int {
  if phone.is_connected { return phone.presses.size }
  missing_count = phone.number.size - phone.right_count()
  phone.presses.size + phone.wrong_count() + missing_count + 1
}

fn position_of(phone: Phone) -> Position {
  Position {
    keypad: phone.keypad,
    finger: phone.finger,
    right_count: phone.right_count(),
    wrong_count: phone.wrong_count(),
  }
}
