import ./model { model_of }
import ./number { Number }
import ./phone { dialing, keys }

// Tries every sequence of at most this many presses, with none of the solver's shortcuts.
fn can_finish_within(phone: Phone, presses: Int) -> Bool {
  if phone.is_connected { return true }
  presses > 0
    and phone.keypad.keys.any(
      key => phone.can_press(key) and can_finish_within(phone.after(key), presses - 1)
    )
}

// Takes each of these presses that happens to be in reach.
fn pressing_where_possible(number: Number, presses: [Key]) -> Phone {
  var phone = Phone(number)
  for key in presses { _ = phone.press(key) }
  phone
}

fn finishes(start: Phone, route: [Key]) -> Bool {
  var phone = copy start
  for key in route {
    if phone.press(key) == :refused { return false }
  }

  phone.is_connected
}

expect shortest_route(dialing("80")) == some(keys("80C"))
expect shortest_route(dialing("80", "809")).map(route => route.size) == some(2)
expect shortest_route(dialing("80", "80C")) == some([])
expect shortest_route(dialing("1234567"), budget: 5) is none

// The diner's par is 5.
expect shortest_route(dialing("86"), budget: 1, sure_within: 5) == some(keys("860<C"))
expect shortest_route(dialing("86"), budget: 1, sure_within: 4) is none

test "no sequence beats the solver's" {
  (first, second) = (each(0..=9), each(0..=9))
  phone = Phone([first, second])
  route = shortest_route(phone) else panic("no route")
  expect finishes(phone, route)
  expect not can_finish_within(phone, route.size - 1)
}

// This is where the operator uses it.
test "the plain telephone can't beat the solver from partway through a call" {
  number = each("80", "24", "589", "1066")
  phone = dialing(number, each("5", "8C", "55<", "580", "14", "7<<", "589", "241", "13"))
  route = shortest_route(phone) else panic("no route")
  expect finishes(phone, route)
  expect model_of(phone).can_finish_within(route.size)
  expect not model_of(phone).can_finish_within(route.size - 1)
}

test "a call can be finished after other presses" (number: Number, presses: List<Key>) {
  phone = pressing_where_possible(number, presses)
  route = shortest_route(phone) else panic("no route")
  expect finishes(phone, route)
}
