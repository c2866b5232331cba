import ./samples { proposal }

test "a held time gets try later, until its holder's outcome is applied" {
  morning = proposal(0, 9, 12)
  lunch = proposal(1, 11, 14)
  outcome = each(Outcome.all)
  var record = Record()
  record.vote(morning)
  expect record.entries[morning] == Entry { answer: :yes }
  expect record.check(lunch) == :later
  expect record.check(proposal(2, 12, 14)) == :yes

  record.note(morning, outcome)
  expect record.check(lunch) == :later

  record.apply(morning, outcome)
  expect record.check(lunch) == if outcome is :commit { :no } else { :yes }
}

test "a repeated proposal gets the same vote, even if the time has come free" {
  morning = proposal(0, 9, 12)
  lunch = proposal(1, 11, 14)
  var record = Record()
  record.vote(morning)
  record.vote(lunch)
  record.apply(morning, :abort)
  record.vote(lunch)
  expect record.entries[lunch].answer == :later
}

test "the calendar's answer replaces a vote, and then stays" {
  morning = proposal(0, 9, 12)
  var record = Record()
  record.vote(morning)
  record.settle(morning, :later)
  record.settle(morning, :yes)
  expect record.entries[morning] == Entry { answer: :later, is_settled: true }
  expect record.check(proposal(1, 11, 14)) == :yes
}
