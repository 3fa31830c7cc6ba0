// Why the solver's route is a shortest one.
//
// When the search connects a call in `bound` presses, it has tried every key from each position
// that could have done better. So any other sequence either stays among those positions, none of
// which is connected, or leaves them for one that can't finish in fewer than `bound`.
part of solver

// A Position, with no limit on its counts.
spec data Place { keypad: Keypad, finger: Spot, right: Int, wrong: Int, is_connected: Bool }

// A way of getting to a place, in this many presses from the start of the call.
spec data Visit { place: Place, presses: Int }

// How many digits at the start of a display are right.
spec fn right_in(number: [Digit], display: [Digit]) -> Int {
  claim 0 <= result <= min(display.size, number.size)
  claim every i in 0..result { display[i] == number[i] }
  claim result == min(display.size, number.size) or display[result] != number[result]

  last = display.last() else return 0
  before = right_in(number, display[..display.size - 1])
  if before == display.size - 1 and number.get(before) == some(last) { before + 1 } else { before }
}

spec fn place_of(number: [Digit], state: State) -> Place {
  right = right_in(number, state.display)
  Place {
    keypad: state.keypad,
    finger: state.finger,
    right,
    wrong: state.display.size - right,
    is_connected: state.is_connected,
  }
}

spec fn Position.place(self) -> Place {
  Place {
    keypad: @keypad,
    finger: @finger,
    right: @right_count,
    wrong: @wrong_count,
    is_connected: @is_connected,
  }
}

spec fn Branch.presses(self) -> [Key] {
  :onward(stop, spot) = self else return []
  stop.branch.presses() + [stop.position.keypad.keys[spot]]
}

spec fn Branch.visit(self, start: Phone) -> Visit {
  :onward(stop, spot) = self else return visit_of(start)
  Visit {
    place: stop.position.place().after(start.number, stop.position.keypad.keys[spot]),
    presses: start.presses.size + @presses().size,
  }
}

spec fn visit_of(phone: Phone) -> Visit {
  Visit { place: place_of(phone.number, phone.state()), presses: phone.presses.size }
}

spec fn Place.allows(self, key: Key) -> Bool {
  not @is_connected and rules.is_within_a_step(@finger, @keypad.spot_of(key))
}

spec fn Place.after(self, number: [Digit], key: Key) -> Place {
  finger = @keypad.spot_of(key)
  match key {
    :digit(digit) if @wrong == 0 and number.get(@right) == some(digit) => Place {
      ..self,
      finger,
      keypad: rules.rearranged(@keypad, digit),
      right: @right + 1,
    }
    :digit(digit) => Place {
      ..self,
      finger,
      keypad: rules.rearranged(@keypad, digit),
      wrong: @wrong + 1,
    }
    :erase if @wrong > 0 => Place { ..self, finger, wrong: @wrong - 1 }
    :erase => Place { ..self, finger, right: max(@right - 1, 0) }
    :call => Place { ..self, finger, is_connected: @wrong == 0 and @right == number.size }
  }
}

spec fn Visit.after(self, number: [Digit], key: Key) -> Visit {
  Visit { place: @place.after(number, key), presses: @presses + 1 }
}

// The same as `least_total`.
spec fn Visit.total(self, number: [Digit]) -> Int {
  if @place.is_connected { return @presses }
  @presses + @place.wrong + number.size - @place.right + 1
}

// It's enough to count the wrong digits: the next place never depends on which they are.
proof fn places_follow_states(number: [Digit], state: State, key: Key) {
  require not state.is_connected
  claim place_of(number, state.after(number, key)) == place_of(number, state).after(number, key)
}

proof fn no_press_lowers_the_total(number: [Digit], visit: Visit, key: Key) {
  require not visit.place.is_connected and visit.place.right >= 0
  claim visit.total(number) <= visit.after(number, key).total(number)
}

// Whether the search has already gone on from this place, after no more presses than this.
spec fn is_tried(tried: [Visit], visit: Visit) -> Bool {
  any earlier in tried {
    earlier.place == visit.place and earlier.presses <= visit.presses
  }
}

spec fn is_no_better(number: [Digit], tried: [Visit], bound: Int, visit: Visit) -> Bool {
  is_tried(tried, visit) or visit.total(number) >= bound
}

// Nothing that's one press from a tried place has been overlooked.
spec fn is_closed(number: [Digit], tried: [Visit], bound: Int) -> Bool {
  every visit in tried {
    not visit.place.is_connected and every key: Key {
      if visit.place.allows(key) { is_no_better(number, tried, bound, visit.after(number, key)) }
    }
  }
}

proof fn nothing_is_overlooked(start: Phone, tried: [Visit], bound: Int, rest: [Key]) {
  require is_closed(start.number, tried, bound)
  require is_no_better(start.number, tried, bound, visit_of(start))
  claim if played(start.number, start.presses + rest) is some(end) {
    is_no_better(start.number, tried, bound, Visit {
      place: place_of(start.number, end),
      presses: start.presses.size + rest.size,
    })
  }

  if rest.last() is some(key) {
    earlier = rest[..rest.size - 1]
    nothing_is_overlooked(start, tried, bound, earlier)
    prove (start.presses + rest)[..start.presses.size + rest.size - 1] == start.presses + earlier
    if played(start.number, start.presses + earlier) is some(before) and before.allows(key) {
      places_follow_states(start.number, before, key)
      visit = Visit {
        place: place_of(start.number, before),
        presses: start.presses.size + earlier.size,
      }

      no_press_lowers_the_total(start.number, visit, key)
    }
  }
}

proof fn nothing_beats_the_bound(start: Phone, tried: [Visit], bound: Int) {
  require is_closed(start.number, tried, bound)
  require is_no_better(start.number, tried, bound, visit_of(start))
  claim every rest: List<Key> {
    if dials(start.number, start.presses + rest) { start.presses.size + rest.size >= bound }
  } by {
    nothing_is_overlooked(start, tried, bound, rest)
  }
}

// The pencil's count is never too high.
pub proof fn nothing_beats_the_least_total(phone: Phone) {
  claim not can_finish_in(phone.number, phone.presses, least_total(phone) - 1)

  nothing_beats_the_bound(phone, [], least_total(phone))
}

spec fn is_waiting(start: Phone, waiting: Map<Int, List<Branch>>, visit: Visit) -> Bool {
  waiting.get(visit.total(start.number)) is some(branches)
    and any branch in branches { branch.visit(start) == visit }
}

// Each waiting branch carries on from the start, and is filed under its own total.
spec fn is_filed(start: Phone, waiting: Map<Int, List<Branch>>, bound: Int) -> Bool {
  every total, branches in waiting {
    every branch in branches {
      leads_to(start, branch.presses(), branch.visit(start))
        and branch.visit(start).total(start.number) == total
        and total >= bound
    }
  }
}

// Whether the telephone would accept these presses, and they'd make that visit.
spec fn leads_to(start: Phone, rest: [Key], visit: Visit) -> Bool {
  played(start.number, start.presses + rest) is some(end)
    and visit.place == place_of(start.number, end)
    and visit.presses == start.presses.size + rest.size
}

// `found` has every visit that has ever waited. None of them is lost.
spec fn none_is_lost(
  start: Phone,
  found: [Visit],
  tried: [Visit],
  waiting: Map<Int, List<Branch>>,
) -> Bool {
  every visit in found { is_tried(tried, visit) or is_waiting(start, waiting, visit) }
}

// Each key in reach of a tried place has led to a visit that was found.
spec fn all_keys_are_tried(number: [Digit], found: [Visit], tried: [Visit], bound: Int) -> Bool {
  every visit in tried {
    not visit.place.is_connected and visit.total(number) <= bound and every key: Key {
      if visit.place.allows(key) { found.has(visit.after(number, key)) }
    }
  }
}
