// What each digit does to the keypad when it's pressed.
import ./keypad { Digit, Keypad, Spot, column_of, row_of, spot_count }

pub table Habit | nickname: Str    | description: Str {
  fetch_erase   | "The Apologist"  | "trades places with Erase"
  row_right     | "The Shover"     | "rotates its row to the right"
  flip_column   | "The Acrobat"    | "flips its column upside down"
  swap_corners  | "The Decorator"  | "swaps the opposite corners"
  column_down   | "The Anchor"     | "rotates its column downward"
  spin_rim      | "The Whirlwind"  | "spins the rim clockwise"
  row_left      | "The Contrarian" | "rotates its row to the left"
  leap          | "The Flea"       | "leaps to the opposite spot"
  column_up     | "The Balloon"    | "rotates its column upward"
  mirror        | "The Mirror"     | "swaps the outer columns"
}

pub table habit_of(digit: Digit) -> Habit {
  0 => :fetch_erase
  1 => :row_right
  2 => :flip_column
  3 => :swap_corners
  4 => :column_down
  5 => :spin_rim
  6 => :row_left
  7 => :leap
  8 => :column_up
  9 => :mirror
}

// Rearranges the keypad as a digit with this habit does, when it's pressed at this spot.
pub fn Habit.perform(self, edit pad: Keypad, pressed: Spot) {
  // Every key ends up where the habit's description says.
  claim every from in 0..spot_count {
    pad.keys[destination(self, pressed, (old pad).spot_of(:erase), from)] == (old pad).keys[from]
  }

  claim never panics

  left = row_of(pressed) * 3
  top = column_of(pressed)
  match self {
    :fetch_erase => pad.swap(pressed, pad.spot_of(:erase))
    :row_right => rotate(edit pad, [left, left + 1, left + 2])
    :row_left => rotate(edit pad, [left + 2, left + 1, left])
    :column_down => rotate(edit pad, [top, top + 3, top + 6, top + 9])
    :column_up => rotate(edit pad, [top + 9, top + 6, top + 3, top])
    :spin_rim => rotate(edit pad, [0, 1, 2, 5, 8, 11, 10, 9, 6, 3])
    :leap => pad.swap(pressed, 11 - pressed)
    :flip_column => {
      pad.swap(top, top + 9)
      pad.swap(top + 3, top + 6)
    }
    :swap_corners => {
      pad.swap(0, 11)
      pad.swap(2, 9)
    }
    :mirror => for first in [0, 3, 6, 9] { pad.swap(first, first + 2) }
  }
}

// Moves the key at each of these spots on to the next one, and the last key round to the first.
fn rotate(edit pad: Keypad, spots: [Spot]) {
  for i in 1..spots.size { pad.swap(spots[0], spots[i]) }
}

// Where a habit sends the key at `from`. This says it by rows and columns, apart from the swaps
// that do the work.
pub spec fn destination(habit: Habit, pressed: Int, erase: Int, from: Int) -> Int {
  (row, column) = (from / 3, from % 3)
  is_in_row = row == pressed / 3
  is_in_column = column == pressed % 3
  is_corner = row is 0 | 3 and column is 0 | 2
  is_opposite = row == 3 - pressed / 3 and column == 2 - pressed % 3
  match habit {
    :fetch_erase if from == pressed => erase
    :fetch_erase if from == erase => pressed
    :row_right if is_in_row => at(row, (column + 1) % 3)
    :row_left if is_in_row => at(row, (column + 2) % 3)
    :column_down if is_in_column => at((row + 1) % 4, column)
    :column_up if is_in_column => at((row + 3) % 4, column)
    :flip_column if is_in_column => at(3 - row, column)
    :swap_corners if is_corner => at(3 - row, 2 - column)
    :leap if from == pressed or is_opposite => at(3 - row, 2 - column)
    :mirror => at(row, 2 - column)
    :spin_rim if row == 0 and column < 2 => at(row, column + 1)
    :spin_rim if column == 2 and row < 3 => at(row + 1, column)
    :spin_rim if row == 3 and column > 0 => at(row, column - 1)
    :spin_rim if column == 0 => at(row - 1, column)
    else => from
  }
}

spec fn at(row: Int, column: Int) -> Int { row * 3 + column }
