// Writes a keypad as its rows, with < for Erase and C for Call.
pub fn picture(keypad: Keypad) -> Text {
  keypad.keys.chunks(columns).map(row => row.map(symbol).join("")).join(" ")
}

pub fn symbol(key: Key) -> Text {
  match key {
    :digit(digit) => "{digit}"
    :erase => "<"
    :call => "C"
  }
}

fn reached_from(finger: Spot) -> List<Int> {
  var spots = List<Int>()
  for spot in 0..spot_count {
    if reaches(finger, spot) { spots.push(spot) }
  }

  spots
}

expect picture(Keypad()) == "123 456 789 <0C"

test "a finger reaches the spots around it, and never wraps round an edge" {
  expect reached_from(0) == [0, 1, 3, 4]
  expect reached_from(4) == [0, 1, 2, 3, 4, 5, 6, 7, 8]
  expect reached_from(5) == [1, 2, 4, 5, 7, 8]
  expect reached_from(6) == [3, 4, 6, 7, 9, 10]
  expect reached_from(11) == [7, 8, 10, 11]
}

test "a key is found where a swap has put it" {
  var keypad = Keypad()
  keypad.swap(0, 11)
  expect picture(keypad) == "C23 456 789 <01"
  expect keypad.spot_of(:call) == 0 and keypad.spot_of(:digit(1)) == 11
}
