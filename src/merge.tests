import ./samples { lunch, morning, morning_cancel }

// The record of a replica that got these proposals in this order.
fn voted_on(proposals: [Proposal]) -> Record {
  var record = Record(0)
  for next in proposals { record.vote(next) }
  record
}

fn settled_on(settled: Proposal, answer: Answer) -> Record {
  var record = voted_on([settled])
  record.settle(settled, answer)
  record
}

// Merges records of one view, in both orders.
fn merged(replicas: GroupSize, records: [Record]) -> Map<Proposal, Entry> {
  var offers = List<Offer>()
  for replica, record in records { offers.push(Offer { replica, view: 0, record }) }
  result = merge(replicas, 0, offers)
  expect result.entries == merge(replicas, 0, offers.reversed()).entries
  result.entries
}

test "votes that may have been a fast quorum are kept" {
  both = voted_on([morning(), lunch()])
  entries = merged(5, [voted_on([lunch(), morning()]), both, both])
  expect entries[morning()] == Entry { answer: :yes, is_settled: true }
  expect entries[lunch()] == Entry { answer: :later, is_settled: true }
}

test "votes that can't have been final become try later" {
  entries = merged(3, [voted_on([morning(), lunch()]), voted_on([lunch(), morning()])])
  expect entries[morning()].answer == :later and entries[lunch()].answer == :later
}

test "one settled answer outweighs any votes" {
  votes = voted_on([morning()])
  expect merged(5, [votes, votes, settled_on(morning(), :later)])[morning()].answer == :later
}

test "votes give way to a settled rival, unless it has aborted" {
  var votes = voted_on([lunch()])
  rival = settled_on(morning(), :yes)
  entries = merged(5, [rival, votes, votes])
  expect entries[morning()].answer == :yes and entries[lunch()].answer == :later

  votes.vote(morning())
  votes.note(morning(), :abort)
  after_abort = merged(5, [rival, votes, voted_on([lunch()])])
  expect after_abort[morning()]
    == Entry { answer: :yes, is_settled: true, ending: :applied(:abort) }
  expect after_abort[lunch()].answer == :yes
}

test "votes give way to a settled booking, unless a record knows that it was canceled" {
  canceled = morning_cancel()
  outcome = each(Outcome.all)
  var votes = voted_on([lunch(), canceled])
  votes.note(canceled, outcome)
  entries = merged(5, [settled_on(morning(), :yes), votes, voted_on([lunch()])])
  expect entries[lunch()].answer == if outcome is :commit { :yes } else { :later }
}

test "a proposal that aborted keeps its yes, though its time went to another" {
  var votes = voted_on([lunch()])
  votes.note(lunch(), :abort)
  expect merged(5, [settled_on(morning(), :yes), votes, votes])[lunch()].answer == :yes
}

test "a record from an earlier view is left out" {
  stale = Offer { replica: 0, view: 0, record: settled_on(morning(), :yes) }
  latest = Offer { replica: 1, view: 1, record: settled_on(lunch(), :yes) }
  expect merge(3, 0, [stale, latest]).entries.keys() == [lunch()]
}
