// A number that's known to be dialable. The page offers no other kind.
import ./keypad { Key }
import ./number { Number }
import ./phone { Phone }
import ./solver

pub type Puzzle { pub readonly number: Number, pub readonly route: List<Key> }
  // Every number comes with a dialing sequence that has been played through the rules.
  claim connects(@number, @route)

// The solver only proposes a route, and `connects` decides.
pub fn Puzzle.of(number: Number) -> Puzzle? {
  claim if result is some(puzzle) { puzzle.number == number }

  Puzzle.checked(number, try solver.shortest_route(Phone(number)))
}

pub fn Puzzle.checked(number: Number, route: [Key]) -> Puzzle? {
  claim if result is some(puzzle) { puzzle.number == number }

  if not connects(number, route) { return none }
  Puzzle { number, route }
}

// The fewest presses that the call can take.
pub fn Puzzle.par(self) -> Int { @route.size }

// Whether a new telephone accepts each of these presses, and ends up connected.
fn connects(number: Number, route: [Key]) -> Bool {
  var phone = Phone(number)
  for key in route {
    if phone.press(key) == :refused { return false }
  }

  phone.is_connected
}
