import ./samples { booked, cancel_of, hours, morning, move_of, proposal }

test "spans that only touch don't overlap" {
  expect not hours(9, 12).overlaps(hours(12, 15))
  expect hours(9, 12).overlaps(hours(11, 15))
  expect hours(9, 12).overlaps(hours(10, 11))
}

test "a proposal clashes with another attempt at its booking, but not with itself" {
  first = proposal(0, 9, 12)
  expect not first.clashes_with(first, 0)
  expect first.clashes_with(Proposal { ..first, attempt: 2 }, 0)
}

test "a move involves each calendar of either booking, once" {
  expect Plan.move(1, booked(0, 9, 12, [0, 1]), booked(1, 10, 13, [2, 0])).calendars == [2, 0, 1]
}

test "a move clashes with other changes to its booking, but not with the booking" {
  moved = move_of(morning(), booked(1, 10, 13))
  expect not moved.clashes_with(morning(), 0) and not morning().clashes_with(moved, 0)
  expect moved.clashes_with(cancel_of(2, morning()), 0)
  expect moved.clashes_with(move_of(morning(), booked(2, 15, 16)), 0)
  expect cancel_of(2, morning()).clashes_with(cancel_of(3, morning()), 0)
}

test "a move wants time only in its new calendars" {
  moved = move_of(proposal(0, 9, 12, [0]), booked(1, 13, 15, [1]))
  afternoon = proposal(2, 14, 16, [0, 1])
  expect moved.clashes_with(afternoon, 1) and not moved.clashes_with(afternoon, 0)
}

test "one calendar can abort a proposal, but it takes all of them to commit it" {
  expect outcome_of([:yes, :yes]) == :commit
  expect outcome_of([:yes, none]) is none
  expect outcome_of([none, :later]) == :abort
  expect outcome_of([:no, :yes]) == :abort
}
