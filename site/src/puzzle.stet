// A number that's known to be dialable. The page offers no other kind.
import ./keypad { Key }
import ./number { Number }
import ./phone { Phone }
import ./rules { dials }
import ./solver

pub type Puzzle { pub readonly number: Number, pub readonly route: List<Key> }
  // Every number comes with a sequence that dials it.
  claim dials(@number, @route)

// The solver only proposes a route, and `connects` decides.
pub fn Puzzle.of(number: Number) -> Puzzle? {
  claim if result is some(puzzle) { puzzle.number == number }

  Puzzle.checked(number, try solver.shortest_route(Phone(number)))
}

pub fn Puzzle.checked(number: Number, route: [Key]) -> Puzzle? {
  claim if result is some(puzzle) { puzzle.number == number }

  if not connects(number, route) { return none }
  Puzzle { number, route }
}

// The fewest presses that the call can take.
pub fn Puzzle.par(self) -> Int { @route.size }

// Whether a new telephone accepts each of these presses, and ends up connected.
fn connects(number: Number, route: [Key]) -> Bool {
  claim result == dials(number, route)

  var phone = Phone(number)
  for at, key in route {
    invariant phone.number == number and phone.presses == route[..at]

    if phone.press(key) == :refused {
      proof rules.plays_each_part(number, route, at + 1)
      return false
    }
  }

  phone.is_connected
}
