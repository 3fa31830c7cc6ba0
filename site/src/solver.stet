// Finds the fewest presses that complete a call, by an A* search.
import ./keypad { Digit, Key, Keypad, Spot }
import ./phone { Phone }
import ./rules { State, can_finish_in, dials, is_quickest_finish, played }

part proofs/solver

// A search gives up after this many positions, so that it can't hang the page.
const default_budget = 200_000

// All that matters about a telephone for what can happen next. Wrong digits are only counted, since
// each takes one press of Erase whatever it is.
type Position { keypad: Keypad, finger: Spot, right_count: Int, wrong_count: Int }

// Returns the presses that finish the call from here, or none if the search gave up. It goes over
// its budget if it has to, to try every way of making the whole call in `sure_within` presses.
pub fn shortest_route(
  start: Phone,
  budget: Int = default_budget,
  sure_within: Int = 0,
) -> List<Key>? {
  claim if result is some(route) { is_quickest_finish(start.number, start.presses, route) }
  claim if result is none { not can_finish_in(start.number, start.presses, sure_within) }

  var seen = Set<Position>()

  // The telephones still to be tried, by the fewest presses in which each could finish.
  var waiting = Map<Int, List<Phone>>()
  var bound = least_total(start)
  waiting[bound] = [start]

  // For the proof, the visits that have been gone on from, and all that have ever waited.
  spec var tried: List<Visit> = []
  spec var found: List<Visit> = [visit_of(start)]
  while bound <= sure_within
      or (seen.size < budget and waiting.any((_, phones) => not phones.is_empty())) {
    invariant is_filed(start, waiting, bound)
    invariant every position in seen {
      any visit in tried { visit.place == position.place() }
    }

    invariant found.has(visit_of(start))
    invariant none_is_lost(start.number, found, tried, waiting)
    invariant all_keys_are_tried(start.number, found, tried, bound)

    // Every lower total has been used up, so a call that connects now is a shortest one.
    proof nothing_beats_the_bound(start, tried, bound)
    phone = waiting.get_or_insert(bound, []).pop() else {
      bound += 1
      continue
    }

    if phone.is_connected { return phone.presses[start.presses.size..] }
    position = position_of(phone)
    if seen.has(position) { continue }
    seen.add(position)
    spec visit = visit_of(phone)
    spec found_before = found
    spec tried = tried + [visit]
    for at, key in phone.keypad.keys {
      invariant is_filed(start, waiting, bound)
      invariant none_is_lost(start.number, found, tried, waiting)
      invariant every earlier in found_before { found.has(earlier) }
      invariant every done in phone.keypad.keys[..at] {
        if visit.place.allows(done) { found.has(visit.after(start.number, done)) }
      }

      if not phone.can_press(key) { continue }
      next = phone.after(key)
      proof places_follow_states(start.number, phone.state(), key)
      proof no_press_lowers_the_total(start.number, visit, key)
      prove visit_of(next) == visit.after(start.number, key)
      spec found = found + [visit_of(next)]
      waiting.get_or_insert(least_total(next), []).push(next)
    }
  }

  // The bound has passed `sure_within`, and every lower total has been used up.
  proof nothing_beats_the_bound(start, tried, bound)
  none
}

// What the whole call would take if every key were in reach from now on. No press lowers this, so
// the first call that the search connects is a shortest one.
pub fn least_total(phone: Phone) -> Int {
  claim result == visit_of(phone).total(phone.number)

  if phone.is_connected { return phone.presses.size }
  missing_count = phone.number.size - phone.right_count()
  phone.presses.size + phone.wrong_count() + missing_count + 1
}

fn position_of(phone: Phone) -> Position {
  claim if not phone.is_connected { result.place() == visit_of(phone).place }

  Position {
    keypad: phone.keypad,
    finger: phone.finger,
    right_count: phone.right_count(),
    wrong_count: phone.wrong_count(),
  }
}
