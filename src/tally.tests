fn tally_of(replicas: GroupSize, votes: [Answer]) -> Tally {
  var tally = Tally.new(replicas)
  for replica, answer in votes { tally.add(replica, 0, Entry { answer }) }
  tally
}

test "a large matching quorum is final at once" {
  answer = each(Answer.all)
  expect tally_of(3, [answer; 2]).fast_answer() is none
  expect tally_of(3, [answer; 3]).fast_answer() == answer
  expect tally_of(5, [answer; 3]).fast_answer() is none
  expect tally_of(5, [answer; 4]).fast_answer() == answer
}

test "mixed votes give the second round its answer" {
  expect tally_of(3, [:yes]).choice() is none
  expect tally_of(3, [:yes, :yes, :later]).choice() == :yes
  expect tally_of(3, [:yes, :later]).choice() == :later
  expect tally_of(3, [:yes, :yes, :no]).choice() == :no
}

test "a repeated reply counts once, and replies from different views don't add up" {
  settled = Entry { answer: :yes, is_settled: true }
  var tally = Tally.new(3)
  tally.add(0, 0, settled)
  tally.add(0, 0, settled)
  tally.add(1, 1, settled)
  tally.add(2, 0, settled)
  expect tally.confirmed_answer() is none
  tally.add(2, 1, settled)
  expect tally.confirmed_answer() == :yes
}

test "a vote that arrives late doesn't undo a confirmation" {
  var tally = Tally.new(1)
  tally.add(0, 0, Entry { answer: :yes, is_settled: true })
  tally.add(0, 0, Entry { answer: :later })
  expect tally.confirmed_answer() == :yes
}
