// What the operator tells a player who asks for help.
import ./keypad { Key }
import ./phone { Phone }
import ./puzzle { Puzzle }
import ./rules { is_quickest_finish }
import ./solver

// A search of this many positions takes under a second in a browser. Only a display that's full of
// wrong digits tends to need more, and then starting over is the better advice.
const budget = 50_000

// `remaining` counts this press too.
pub type Advice = press(key: Key, remaining: Int) | start_over

// The key is in reach, and begins a quickest way to finish, which takes just the presses promised.
pub spec fn Advice.is_right_for(self, phone: Phone) -> Bool {
  :press(key, remaining) = self else return true
  phone.can_press(key) and any rest: List<Key> {
    is_quickest_finish(phone.number, phone.presses, rest)
      and rest.first() == some(key)
      and rest.size == remaining
  }
}

pub fn advise(goal: Puzzle, phone: Phone) -> Advice {
  require phone.number == goal.number
  claim result.is_right_for(phone)

  // A player who takes the advice to start over is never told that again.
  claim if phone.presses == [] { result is :press(_, _) }

  route = route_from(goal, phone) else return :start_over
  key = route.first() else return :start_over

  // The whole route is accepted, so its first key is in reach.
  proof rules.plays_each_part(phone.number, phone.presses + route, phone.presses.size + 1)
  :press(key, route.size)
}

// A player who's still on the checked route needs no search, so starting over always gets help.
fn route_from(goal: Puzzle, phone: Phone) -> List<Key>? {
  require phone.number == goal.number
  claim if result is some(rest) { is_quickest_finish(phone.number, phone.presses, rest) }
  claim if phone.presses == [] { result == some(goal.route) }

  done = phone.presses.size
  if done <= goal.route.size and goal.route[..done] == phone.presses { return goal.route[done..] }
  solver.shortest_route(phone, budget: budget)
}
