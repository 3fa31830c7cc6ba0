// What the operator tells a player who asks for help.
import ./keypad { Digit, Key }
import ./phone { Phone }
import ./rules { can_finish_in, dials, is_quickest_finish }
import ./solver

part proofs/operator

// A search of this many positions holds up the page only briefly, however long the try. The
// operator only looks any further for a player who may yet make par.
const budget = 50_000

// `remaining` counts this press too.
pub type Advice = press(key: Key, remaining: Int) | start_over

// The key is in reach, and begins a quickest way to finish, which takes just the presses promised.
pub spec fn Advice.is_right_for(self, phone: Phone) -> Bool {
  :press(key, remaining) = self else return true
  phone.can_press(key) and any rest: List<Key> {
    is_quickest_finish(phone.number, phone.presses, rest)
      and rest.first() == some(key)
      and rest.size == remaining
  }
}

// The operator's route is a whole call, from its first press. While the player keeps to it, no call
// that begins with their presses is quicker.
pub spec fn is_best_route_for(route: [Key], number: [Digit], presses: [Key]) -> Bool {
  dials(number, route) and every other: List<Key> {
    if keeps_to(route, presses) and keeps_to(other, presses) and dials(number, other) {
      route.size <= other.size
    }
  }
}

pub spec fn keeps_to(route: [Key], presses: [Key]) -> Bool {
  presses.size <= route.size and route[..presses.size] == presses
}

// The operator reads from their route, and only searches for a new one if the player has left it.
pub fn advise(phone: Phone, par: Int, edit route: List<Key>) -> Advice {
  proved require is_best_route_for(route, phone.number, phone.presses) and not phone.is_connected
  claim is_best_route_for(route, phone.number, phone.presses) and result.is_right_for(phone)
  claim if result is :press(key, _) { keeps_to(route, phone.presses + [key]) }
  claim if result == :start_over {
    not keeps_to(old route, phone.presses) and not can_finish_in(phone.number, phone.presses, par)
  }

  done = phone.presses.size
  if not route.starts_with(phone.presses) {
    rest = solver.shortest_route(phone, budget: budget, sure_within: par) else return :start_over
    proof quickest_finish_makes_a_best_route(phone.number, phone.presses, rest)
    route = phone.presses + rest
  }

  proof rest_of_route_is_quickest(route, phone.number, phone.presses)

  // The whole route is accepted, so its next key is in reach.
  proof rules.plays_each_part(phone.number, route, done + 1)
  :press(route[done], route.size - done)
}
