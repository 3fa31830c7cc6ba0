// The twelve keys, and the grid that they move around in.
import json { Json }

pub const columns = 3
pub const rows = 4
pub const spot_count = columns * rows

pub type Digit = Int where 0 <= it <= 9
pub type Key = digit(Digit) | erase | call
pub Key is Json

// A place in the grid. They're numbered in reading order, from the top left.
pub type Spot = Int where 0 <= it < spot_count

pub fn Key.label(self) -> Text {
  match self {
    :digit(digit) => "{digit}"
    :erase => "Erase"
    :call => "Call"
  }
}

pub fn row_of(spot: Spot) -> Int { spot / columns }
pub fn column_of(spot: Spot) -> Int { spot % columns }

// A finger reaches its own spot, and those that touch it at a side or a corner.
pub fn reaches(finger: Spot, spot: Spot) -> Bool {
  (row_of(finger) - row_of(spot)).abs() <= 1 and (column_of(finger) - column_of(spot)).abs() <= 1
}

pub type Keypad { pub readonly keys: [Key; spot_count] }
  // The keypad always has each key exactly once.
  claim every key: Key { @keys.count_of(key) == 1 }

// The layout of an ordinary telephone, with Erase and Call on either side of the 0.
pub fn Keypad.new() -> Keypad {
  claim every digit in 1..=9 { result.keys[digit - 1] == :digit(digit) }
  claim result.keys[9] == :erase and result.keys[10] == :digit(0) and result.keys[11] == :call

  Keypad {
    keys: [
      :digit(1), :digit(2), :digit(3),
      :digit(4), :digit(5), :digit(6),
      :digit(7), :digit(8), :digit(9),
      :erase, :digit(0), :call,
    ],
  }
}

pub fn Keypad.spot_of(self, key: Key) -> Spot {
  claim @keys[result] == key
  claim never panics

  @keys.find(key) else panic("every key is on the keypad")
}

// This is the only way to change a keypad.
pub fn Keypad.swap(edit self, first: Spot, second: Spot) { @keys.swap(first, second) }

pub data Move { from: Spot, to: Spot }

// Where each key goes, leaving out those that stay put.
pub fn moves(before: Keypad, after: Keypad) -> List<Move> {
  var found = List<Move>()
  for from, key in before.keys {
    to = after.spot_of(key)
    if to != from { found.push(Move { from, to }) }
  }

  found
}
