// A best route and a quickest finish are the same thing, with and without the presses made so far.
part of operator

proof fn quickest_finish_makes_a_best_route(number: [Digit], presses: [Key], rest: [Key]) {
  require is_quickest_finish(number, presses, rest)
  claim is_best_route_for(presses + rest, number, presses)

  prove every other: List<Key> {
    if keeps_to(other, presses) and dials(number, other) { presses.size + rest.size <= other.size }
  } by {
    if keeps_to(other, presses) { prove presses + other[presses.size..] == other }
  }
}

proof fn rest_of_route_is_quickest(route: List<Key>, number: [Digit], presses: [Key]) {
  require is_best_route_for(route, number, presses) and keeps_to(route, presses)
  claim is_quickest_finish(number, presses, route[presses.size..])
}
