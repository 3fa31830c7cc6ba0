// What the operator tells a player who asks for help.
import ./keypad { Key }
import ./phone { Phone }
import ./puzzle { Puzzle }
import ./solver

// A search of this many positions takes under a second in a browser. Only a display that's full of
// wrong digits tends to need more, and then starting over is the better advice.
const budget = 50_000

// `remaining` counts this press too.
pub type Advice = press(key: Key, remaining: Int) | start_over

pub fn advise(goal: Puzzle, phone: Phone) -> Advice {
  route = route_from(goal, phone) else return :start_over
  :press(route.first() else return :start_over, route.size)
}

// A player who's still on the checked route needs no search, so starting over always gets help.
fn route_from(goal: Puzzle, phone: Phone) -> List<Key>? {
  done = phone.presses.size
  if done <= goal.route.size and goal.route[..done] == phone.presses { return goal.route[done..] }
  solver.shortest_route(phone, budget: budget)
}
