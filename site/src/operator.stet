// What the operator tells a player who asks for help.
import ./keypad { Digit, Key }
import ./phone { Phone }
import ./rules { can_finish_in, dials, is_quickest_finish }
import ./solver

part proofs/operator

// A search of this many positions holds up the page only briefly, however long the try. The
// operator only looks any further for a player who may yet make par.
const budget = 50_000

// `remaining` counts this press too.
pub type Advice = press(key: Key, remaining: Int) | start_over

// The key is in reach, and begins a quickest way to finish, which takes just the presses promised.
pub spec fn Advice.is_right_for(self, phone: Phone) -> Bool {
  :press(key, remaining) = self else return true
  phone.can_press(key) and any rest: List<Key> {
    is_quickest_finish(phone.number, phone.presses, rest)
      and rest.first() == some(key)
      and rest.size == remaining
  }
}

// A plan is a whole call, from its first press. While the player keeps to it, no call that begins
// with their presses is quicker.
pub spec fn is_plan_for(plan: [Key], number: [Digit], presses: [Key]) -> Bool {
  dials(number, plan) and every other: List<Key> {
    if keeps_to(plan, presses) and keeps_to(other, presses) and dials(number, other) {
      plan.size <= other.size
    }
  }
}

pub spec fn keeps_to(plan: [Key], presses: [Key]) -> Bool {
  presses.size <= plan.size and plan[..presses.size] == presses
}

// The operator reads from the plan, and only searches for a new one if the player has left it.
pub fn advise(phone: Phone, par: Int, edit plan: List<Key>) -> Advice {
  proved require is_plan_for(plan, phone.number, phone.presses) and not phone.is_connected
  claim is_plan_for(plan, phone.number, phone.presses) and result.is_right_for(phone)
  claim if result is :press(key, _) { keeps_to(plan, phone.presses + [key]) }
  claim if result == :start_over {
    not keeps_to(old plan, phone.presses) and not can_finish_in(phone.number, phone.presses, par)
  }

  done = phone.presses.size
  if not plan.starts_with(phone.presses) {
    rest = solver.shortest_route(phone, budget: budget, sure_within: par) else return :start_over
    proof quickest_finish_makes_a_plan(phone.number, phone.presses, rest)
    plan = phone.presses + rest
  }

  proof rest_of_plan_is_quickest(plan, phone.number, phone.presses)

  // The whole plan is accepted, so its next key is in reach.
  proof rules.plays_each_part(phone.number, plan, done + 1)
  :press(plan[done], plan.size - done)
}
