// A number that's known to be dialable. The page offers no other kind.
import ./keypad { Key }
import ./number { Number }
import ./phone { Phone }
import ./rules { dials, is_quickest_finish }
import ./solver

pub type Puzzle { pub readonly number: Number, pub readonly route: List<Key> }
  // Every number comes with a sequence that dials it, and no shorter one does.
  claim is_quickest_finish(@number, [], @route)

// This is the only way to make a puzzle. The solver's route is played through before it's offered.
pub fn Puzzle.of(number: Number) -> Puzzle? {
  claim if result is some(puzzle) { puzzle.number == number }

  // A number is turned down only if the search gave up.
  claim (result is none) == (solver.shortest_route(Phone(number)) is none)

  route = try solver.shortest_route(Phone(number))
  if not connects(number, route) { return none }
  Puzzle { number, route }
}

// The fewest presses that the call can take.
pub fn Puzzle.par(self) -> Int {
  claim result == @route.size and dials(@number, @route)
  claim every presses: List<Key> {
    if dials(@number, presses) { result <= presses.size }
  }

  @route.size
}

// Whether a new telephone accepts each of these presses, and ends up connected.
fn connects(number: Number, route: [Key]) -> Bool {
  claim result == dials(number, route)

  Phone(number).after_all(route) is some(end) and end.is_connected
}
