import ./samples { booked, cancel_of, lunch, morning, move_of, proposal }

test "a held time gets try later, until its holder's outcome is applied" {
  outcome = each(Outcome.all)
  var record = Record(0)
  record.vote(morning())
  expect record.entries[morning()] == Entry { answer: :yes }
  expect record.check(lunch()) == :later
  expect record.check(proposal(2, 12, 14)) == :yes

  record.note(morning(), outcome)
  expect record.check(lunch()) == :later

  record.apply(morning(), outcome)
  expect record.check(lunch()) == if outcome is :commit { :no } else { :yes }
}

test "a repeated proposal gets the same vote, even if the time has come free" {
  var record = Record(0)
  record.vote(morning())
  record.vote(lunch())
  record.apply(morning(), :abort)
  record.vote(lunch())
  expect record.entries[lunch()].answer == :later
}

test "the calendar's answer replaces a vote, and then stays" {
  var record = Record(0)
  record.vote(morning())
  record.settle(morning(), :later)
  record.settle(morning(), :yes)
  expect record.entries[morning()] == Entry { answer: :later, is_settled: true }
  expect record.check(lunch()) == :yes
}

// The record of a replica that has voted on these proposals and applied their commits.
fn with_commits(proposals: [Proposal]) -> Record {
  var record = Record(0)
  for committed in proposals {
    record.vote(committed)
    record.apply(committed, :commit)
  }

  record
}

test "a change gets a yes only while its booking stands" {
  change = each(cancel_of(1, morning()), move_of(morning(), booked(1, 10, 13)))
  rival = cancel_of(2, morning())
  outcome = each(Outcome.all)
  var record = Record(0)
  expect record.check(change) == :no
  record.vote(morning())
  expect record.check(change) == :later
  record.apply(morning(), :commit)
  expect record.check(change) == :yes

  record.vote(rival)
  expect record.check(change) == :later
  record.apply(rival, outcome)
  expect record.check(change) == if outcome is :commit { :no } else { :yes }
}

test "the old time stays the family's until the change is applied" {
  early = proposal(2, 8, 10)
  change = each(cancel_of(1, morning()), move_of(morning(), booked(1, 10, 13)))
  outcome = each(Outcome.all)
  var record = with_commits([morning()])
  record.vote(change)
  record.note(change, outcome)
  expect record.check(early) == :no
  record.apply(change, outcome)
  expect record.check(early) == if outcome is :commit { :yes } else { :no }
}

test "a move needs its new time, but a calendar that it only joins needn't know its booking" {
  elsewhere = proposal(0, 9, 12, [1])
  record = with_commits([proposal(1, 14, 16)])
  expect record.check(move_of(elsewhere, booked(2, 9, 12))) == :yes
  expect record.check(move_of(elsewhere, booked(2, 13, 15))) == :no
}

test "a booking that has ended takes no time and gets no second commit, in any order of news" {
  canceled = cancel_of(1, morning())
  record = with_commits(each([morning(), canceled], [canceled, morning()]))
  expect record.check(proposal(2, 9, 12)) == :yes
  expect record.check(Proposal { ..morning(), attempt: 2 }) == :no
}
