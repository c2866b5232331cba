import ./samples { booked, hours, proposal }

test "spans that only touch don't overlap" {
  expect not hours(9, 12).overlaps(hours(12, 15))
  expect hours(9, 12).overlaps(hours(11, 15))
  expect hours(9, 12).overlaps(hours(10, 11))
}

test "a proposal clashes with another attempt at its booking, but not with itself" {
  first = proposal(0, 9, 12)
  expect not first.clashes_with(first)
  expect first.clashes_with(Proposal { ..first, attempt: 2 })
}

test "a move involves each calendar of either booking, once" {
  expect Plan.move(1, booked(0, 9, 12, [0, 1]), booked(1, 10, 13, [2, 0])).calendars == [2, 0, 1]
}

test "one calendar can abort a proposal, but it takes all of them to commit it" {
  expect outcome_of([:yes, :yes]) == :commit
  expect outcome_of([:yes, none]) is none
  expect outcome_of([none, :later]) == :abort
  expect outcome_of([:no, :yes]) == :abort
}
