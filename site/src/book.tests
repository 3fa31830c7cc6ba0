import ./model { Model }

pub fn errands() -> List<Errand> { listings.map(listing => listing.errand()) }

// These were worked out by a separate search, which shares no code with the solver.
test "each call's par" {
  expect errands().map(errand => errand.puzzle.par())
    == [4, 5, 5, 6, 6, 8, 7, 8, 8, 9, 10, 10, 10, 10, 11, 12, 14, 14]
  expect listings.map(listing => listing.par) == errands().map(errand => errand.puzzle.par())
}

test "the plain telephone needs just par for each call" {
  found = listings[each(0..size)].errand().puzzle
  start = Model { number: number.written(found.number) }
  expect start.can_finish_within(found.par()) and not start.can_finish_within(found.par() - 1)
}

test "no number is listed twice" {
  for i, errand in errands() { expect position_of(errand.puzzle.number) == some(i) }
}

test "only the first call can be made in par without erasing" {
  for i, errand in errands() { expect errand.puzzle.route.has(:erase) == (i > 0) }
}

test "the next call skips those that are done, and comes back for those that were missed" {
  var records = Records()
  for i, errand in errands() {
    if i is not 1 | 4 { records.add(errand.puzzle.number, score.rate(30, 9, false)) }
  }

  expect next_listing(records) == some(listings[1])
  expect next_listing(records, after: 1) == some(listings[4])
  expect next_listing(records, after: 17) == some(listings[1])
}
