fn day(offset: Int) -> time.Date {
  first = time.Date.parse("2027-01-01") else panic("not a date")
  first.plus_days(offset) else panic("too late")
}

test "each day of a year has a hard number, and not yesterday's" {
  puzzles = List.filled_by(365, offset => daily_errand(day(offset)).puzzle)
  expect puzzles.all(found => found.number.size == 5 and found.par() >= 11)
  expect every i in 1..puzzles.size { puzzles[i].number != puzzles[i - 1].number }
}

test "a number is known by the book, then as the day's, and otherwise it's a stranger's" {
  daily = daily_errand(day(0))
  expect look_up([4, 0, 4], day(0))?.name == "Lost property"
  expect look_up(daily.puzzle.number, day(0)) == some(daily)
  expect look_up(daily.puzzle.number, day(1))?.name == "A stranger"
}

test "looking up a number gives a puzzle for that very number" (wanted: Number) {
  expect look_up(wanted, day(0))?.puzzle.number == some(wanted)
}
