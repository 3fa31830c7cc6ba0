import ./keypad { picture }

// The ordinary keypad, after this digit has been put at this spot and pressed there.
fn pressed_at(digit: Digit, spot: Spot) -> Text {
  var pad = Keypad()
  pad.swap(spot, pad.spot_of(:digit(digit)))
  habit_of(digit).perform(edit pad, spot)
  picture(pad)
}

test "each digit's habit, from its usual spot" {
  expect pressed_at(1, 0) == "312 456 789 <0C"
  expect pressed_at(2, 1) == "103 486 759 <2C"
  expect pressed_at(3, 2) == "C2< 456 789 301"
  expect pressed_at(4, 3) == "<23 156 489 70C"
  expect pressed_at(5, 4) == "412 753 <86 0C9"
  expect pressed_at(6, 5) == "123 564 789 <0C"
  expect pressed_at(7, 6) == "123 457 689 <0C"
  expect pressed_at(8, 7) == "153 486 709 <2C"
  expect pressed_at(9, 8) == "321 654 987 C0<"
  expect pressed_at(0, 10) == "123 456 789 0<C"
}

test "a habit goes with its digit, to whichever row or column that's in" {
  expect pressed_at(1, 10) == "023 456 789 C<1"
  expect pressed_at(4, 2) == "12C 354 786 <09"
  expect pressed_at(7, 1) == "103 456 289 <7C"
}

test "no two digits share a habit" {
  expect every habit in Habit.all {
    any digit in 0..=9 { habit_of(digit) == habit }
  }
}

test "every habit moves something, wherever it's pressed" (digit: Digit, spot: Spot) {
  var pad = Keypad()
  pad.swap(spot, pad.spot_of(:digit(digit)))
  expect pressed_at(digit, spot) != picture(pad)
}
