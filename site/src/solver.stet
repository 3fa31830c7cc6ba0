// Finds the fewest presses that complete a call, by an A* search.
import ./habit { habit_of }
import ./keypad { Digit, Key, Keypad, Spot, reaches }
import ./phone { Phone }
import ./rules { State, can_finish_in, dials, is_quickest_finish, played }

part proofs/solver

// A search gives up after this many positions, so that it can't hang the page.
const default_budget = 200_000

// All that matters about a telephone for what can happen next. Wrong digits are only counted, since
// each takes one press of Erase whatever it is. So a position is no larger in a long try.
type Position {
  keypad: Keypad,
  finger: Spot,
  right_count: Int,
  wrong_count: Int,
  is_connected: Bool,
}

// The presses since the search began: none, or one at a spot after an earlier stop. Most branches
// are never tried, so where one ends isn't worked out until it is.
type Branch = empty | onward(Frozen<Stop>, Spot)

// A position that the search has gone on from, and how it got there.
type Stop { position: Position, branch: Branch }

// Returns the presses that finish the call from here, or none if the search gave up. It goes over
// its budget if it has to, to try every way of making the whole call in `sure_within` presses.
pub fn shortest_route(
  start: Phone,
  budget: Int = default_budget,
  sure_within: Int = 0,
) -> List<Key>? {
  claim if result is some(route) { is_quickest_finish(start.number, start.presses, route) }
  claim if result is none { not can_finish_in(start.number, start.presses, sure_within) }

  var seen = Set<Position>()

  // The branches still to be tried, by the fewest presses in which each could finish.
  var waiting = Map<Int, List<Branch>>()
  var bound = least_total(start)
  waiting[bound] = [:empty]

  // For the proof, the visits that have been gone on from, and all that have ever waited.
  spec var tried: List<Visit> = []
  spec var found: List<Visit> = [visit_of(start)]
  while bound <= sure_within
      or (seen.size < budget and waiting.any((_, branches) => not branches.is_empty())) {
    invariant is_filed(start, waiting, bound)
    invariant every position in seen {
      any visit in tried { visit.place == position.place() }
    }

    invariant found.has(visit_of(start))
    invariant none_is_lost(start, found, tried, waiting)
    invariant all_keys_are_tried(start.number, found, tried, bound)

    // Every lower total has been used up, so a call that connects now is a shortest one.
    proof nothing_beats_the_bound(start, tried, bound)
    branch = waiting.get_or_insert(bound, []).pop() else {
      bound += 1
      continue
    }

    spec visit = branch.visit(start)
    position = branch.end(start)
    if position.is_connected { return branch.keys() }
    if seen.has(position) { continue }
    seen.add(position)
    spec found_before = found
    spec tried = tried + [visit]
    stop = Frozen.of(Stop { position, branch })
    for spot, key in stop.position.keypad.keys {
      invariant is_filed(start, waiting, bound)
      invariant none_is_lost(start, found, tried, waiting)
      invariant every earlier in found_before { found.has(earlier) }
      invariant every done in stop.position.keypad.keys[..spot] {
        if visit.place.allows(done) { found.has(visit.after(start.number, done)) }
      }

      if not reaches(stop.position.finger, spot) { continue }
      next = Branch.onward(stop, spot)
      prove next.visit(start) == visit.after(start.number, key)
      spec found = found + [next.visit(start)]
      waiting.get_or_insert(bound + stop.position.detour(start.number, key), []).push(next)
    }
  }

  // The bound has passed `sure_within`, and every lower total has been used up.
  proof nothing_beats_the_bound(start, tried, bound)
  none
}

// What the whole call would take if every key were in reach from now on. No press lowers this, so
// the first call that the search connects is a shortest one.
pub fn least_total(phone: Phone) -> Int {
  claim result == visit_of(phone).total(phone.number)

  if phone.is_connected { return phone.presses.size }
  missing_count = phone.number.size - phone.right_count()
  phone.presses.size + phone.wrong_count() + missing_count + 1
}

fn position_of(phone: Phone) -> Position {
  claim result.place() == visit_of(phone).place

  Position {
    keypad: phone.keypad,
    finger: phone.finger,
    right_count: phone.right_count(),
    wrong_count: phone.wrong_count(),
    is_connected: phone.is_connected,
  }
}

fn Position.needs(self, number: [Digit], key: Key) -> Bool {
  match key {
    :digit(digit) => @wrong_count == 0 and number.get(@right_count) == some(digit)
    :erase => @wrong_count > 0
    :call => @wrong_count == 0 and @right_count == number.size
  }
}

// How much a press of this key adds to the least total. One that has to be made good counts twice.
fn Position.detour(self, number: [Digit], key: Key) -> Int {
  if @needs(number, key) { return 0 }
  if key is :digit(_) or (key is :erase and @right_count > 0) { 2 } else { 1 }
}

// The position after a press at this spot. This does the work of `Phone.press` over again, on
// purpose: a Phone carries its display and all of its presses, which is too much to copy at each
// step of a search. Proofs keep the two in step, so `stet prove` fails if only one is changed. The
// claim here ties this to `Place.after`, `places_follow_states` ties that to `State.after` in
// rules.stet, and Phone's own claim ties `Phone.press` to the same.
fn Position.after(self, number: [Digit], spot: Spot) -> Position {
  claim result.place() == @place().after(number, @keypad.keys[spot])

  key = @keypad.keys[spot]
  is_needed = @needs(number, key)
  var next = Position { ..self, finger: spot }
  match key {
    :digit(digit) => {
      habit_of(digit).perform(edit next.keypad, spot)
      if is_needed { next.right_count += 1 } else { next.wrong_count += 1 }
    }
    :erase if is_needed => next.wrong_count -= 1
    :erase => next.right_count = max(@right_count - 1, 0)
    :call => next.is_connected = is_needed
  }

  next
}

fn Branch.end(self, start: Phone) -> Position {
  claim result.place() == @visit(start).place

  :onward(stop, spot) = self else return position_of(start)
  stop.position.after(start.number, spot)
}

fn Branch.keys(self) -> List<Key> {
  claim result == @presses()

  var keys = List<Key>(), rest = copy self
  while rest is :onward(stop, spot) {
    invariant rest.presses() + keys.reversed() == @presses()

    keys.push(stop.position.keypad.keys[spot])
    rest = stop.branch
  }

  keys.reversed()
}
