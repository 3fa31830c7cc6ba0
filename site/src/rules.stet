// The rules of a whole call, as the claims state them. None of this runs.
import ./habit { habit_of }
import ./keypad { Digit, Key, Keypad, Spot }

// All that a player can see of a telephone.
pub spec data State { keypad: Keypad, finger: Spot, display: List<Digit>, is_connected: Bool }

// Whether `rest` finishes a call that began with these presses, and nothing shorter would.
pub spec fn is_quickest_finish(number: [Digit], presses: [Key], rest: [Key]) -> Bool {
  dials(number, presses + rest) and every other: List<Key> {
    if dials(number, presses + other) { rest.size <= other.size }
  }
}

// Whether a call that began with these presses can connect in at most `total`, counting those.
pub spec fn can_finish_in(number: [Digit], presses: [Key], total: Int) -> Bool {
  any rest: List<Key> {
    dials(number, presses + rest) and presses.size + rest.size <= total
  }
}

// Whether a new telephone accepts each of these presses, and ends up connected.
pub spec fn dials(number: [Digit], presses: [Key]) -> Bool {
  played(number, presses) is some(end) and end.is_connected
}

// Where these presses leave a new telephone, or none if it would refuse one of them.
pub spec fn played(number: [Digit], presses: [Key]) -> State? {
  key = presses.last()
    else return State { keypad: Keypad(), finger: 4, display: [], is_connected: false }

  before = try played(number, presses[..presses.size - 1])
  if before.allows(key) { before.after(number, key) } else { none }
}

pub spec fn State.allows(self, key: Key) -> Bool {
  not @is_connected and is_within_a_step(@finger, @keypad.spot_of(key))
}

pub spec fn State.after(self, number: [Digit], key: Key) -> State {
  finger = @keypad.spot_of(key)
  match key {
    :digit(digit) => State {
      ..self,
      finger,
      keypad: rearranged(@keypad, digit),
      display: @display + [digit],
    }
    :erase => State { ..self, finger, display: @display[..max(@display.size - 1, 0)] }
    :call => State { ..self, finger, is_connected: @display == number }
  }
}

// The keypad after a press of this digit. Habit.perform's own claim says where each key goes.
pub spec fn rearranged(pad: Keypad, digit: Digit) -> Keypad {
  opaque

  var next = pad
  habit_of(digit).perform(edit next, pad.spot_of(:digit(digit)))
  next
}

// The reach, said without the code's own `reaches`.
pub spec fn is_within_a_step(from: Int, to: Int) -> Bool {
  -1 <= from / 3 - to / 3 <= 1 and -1 <= from % 3 - to % 3 <= 1
}

// If a telephone accepts some presses, it accepts the first few of them.
pub proof fn plays_each_part(number: [Digit], presses: [Key], count: Int) {
  require 0 <= count <= presses.size
  claim if played(number, presses) is not none { played(number, presses[..count]) is not none }

  if count < presses.size { plays_each_part(number, presses[..presses.size - 1], count) }
}
