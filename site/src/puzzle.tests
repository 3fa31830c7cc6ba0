import ./phone { keys }

test "a route counts only if every press is allowed and the last one connects" {
  expect connects([8, 0], keys("80C"))
  expect not connects([8, 0], keys("80"))
  expect not connects([8, 0], keys("<80C"))
  expect not connects([8, 0], keys("80CC"))
  expect not connects([8, 1], keys("80C"))
}

test "par is the fewest presses, though a longer route connects too" {
  expect connects([8, 0], keys("809<C"))
  expect Puzzle.of([8, 0]).map(found => found.par()) == some(3)
}

test "every number of three digits has a route" {
  first = each(0..=9)
  for second in 0..=9 {
    for third in 0..=9 { expect Puzzle.of([first, second, third]) is not none }
  }
}

test "every number of four digits has a route" {
  (first, second) = (each(0..=9), each(0..=9))
  for third in 0..=9 {
    for fourth in 0..=9 { expect Puzzle.of([first, second, third, fourth]) is not none }
  }
}

// Of all the numbers of seven digits, these need the longest searches, at up to 107,108 positions.
// If the habits or the order of the search change, others may be harder.
test "the hardest numbers have routes" {
  set_time_limit(2m)
  (digits, par) = each(("4392377", 19), ("9902377", 19), ("3099477", 20))
  wanted = number.read(digits) else panic("not a number")
  expect Puzzle.of(wanted).map(found => found.par()) == some(par)
}

test "a number of any length has a route" (number: Number) { expect Puzzle.of(number) is not none }
