import ./record { Entry }
import ./samples { cancel_of, morning, proposal, quickest_pace }

fn new_replica(replicas: GroupSize, index: Int) -> Replica {
  Replica(replicas, 0, index, quickest_pace())
}

// The entry that a replica replies with, if it does.
fn Replica.ask(edit self, view: Int, step: Step) -> Entry? {
  var out = Outbox()
  @receive(:client(0), :request(view, morning(), step), edit out)
  out
    .filter_map(action => if action is :send(_, :reply(_, _, entry, _)) { entry } else { none })
    .first()
}

// Delivers what a replica sent, and all that follows from it, among the replicas that are listed.
fn exchange(edit group: List<Replica>, among: [Int], sender: Int, sent: Outbox) {
  for action in sent {
    if action is :send(:replica(_, to), message) and among.has(to) {
      var out = Outbox()
      group[to].receive(:replica(0, sender), message, edit out)
      exchange(edit group, among, to, out)
    }
  }
}

fn three_that_voted() -> List<Replica> {
  var group = List.filled_by(3, index => new_replica(3, index))
  for edit replica in group { expect replica.ask(0, :propose) == Entry { answer: :yes } }
  group
}

test "a restarted replica is silent until a merge gives it a record" {
  var group = three_that_voted(), out = Outbox()
  lost = each(0..3)
  group[lost].restart(edit out)
  expect group[lost].ask(0, :propose) is none

  exchange(edit group, [0, 1, 2], lost, out)
  for edit replica in group {
    expect replica.view == 1
    expect replica.ask(0, :propose) == Entry { answer: :yes, is_settled: true }
  }
}

test "a replica that lost its record doesn't count toward a merge" {
  var group = three_that_voted(), out = Outbox()
  group[0].restart(edit out)
  exchange(edit group, [0, 1], 0, out)
  expect not group[0].is_serving() and not group[1].is_serving()
}

test "a silent leader is passed over, and catches up later" {
  var group = List.filled_by(5, index => new_replica(5, index)), out = Outbox()
  group[0].restart(edit out)
  group[0].wake(:merge_overdue(1, leader_patience), edit out)
  exchange(edit group, [0, 2, 3, 4], 0, out)
  expect group.map(replica => replica.view) == [2, 0, 2, 2, 2]
  expect group.all(replica => replica.is_serving())

  out.clear()
  group[1].receive(:client(0), :request(2, morning(), :propose), edit out)
  exchange(edit group, [0, 1, 2, 3, 4], 1, out)
  expect group.all(replica => replica.view == 2 and replica.is_serving())
}

test "an answer or an outcome from an earlier view has no effect" {
  var replica = new_replica(3, 0), out = Outbox()
  replica.receive(:replica(0, 1), :start(1, Frozen.of(Record(0))), edit out)
  _ = replica.ask(0, :apply(:abort))
  expect replica.ask(0, :settle(:later)) == Entry { answer: :yes }
  expect replica.ask(1, :settle(:later)) == Entry { answer: :later, is_settled: true }
}

test "a repeated start doesn't wipe out the view's votes" {
  var replica = new_replica(3, 0), out = Outbox()
  start: Message = :start(1, Frozen.of(Record(0)))
  replica.receive(:replica(0, 1), start, edit out)
  _ = replica.ask(1, :settle(:later))
  replica.receive(:replica(0, 1), start, edit out)
  expect replica.ask(1, :propose) == Entry { answer: :later, is_settled: true }
}

test "a replica finishes an abandoned proposal, by a merge and not by counting votes" {
  var group = three_that_voted(), out = Outbox()
  group[0].wake(:outcome_overdue(morning()), edit out)
  exchange(edit group, [0, 1, 2], 0, out)
  expect group[1].ask(0, :propose) == Entry { answer: :yes }

  for _ in 0..2 {
    out.clear()
    group[0].wake(:replies_overdue(morning()), edit out)
    exchange(edit group, [0, 1, 2], 0, out)
  }

  for edit replica in group {
    expect replica.view == 1
    expect replica.ask(1, :propose)
      == Entry { answer: :yes, is_settled: true, ending: :applied(:commit) }
  }

  expect group[0].backups.is_empty()
}

test "a replica that takes over passes on an outcome that another has, with no merge" {
  var group = three_that_voted(), out = Outbox()
  _ = group[2].ask(0, :note(:abort))
  group[0].wake(:outcome_overdue(morning()), edit out)
  exchange(edit group, [0, 1, 2], 0, out)
  for edit replica in group {
    expect replica.view == 0
    expect replica.ask(0, :propose) == Entry { answer: :yes, ending: :applied(:abort) }
  }
}

test "a replica leaves a finished proposal alone" {
  var group = three_that_voted(), out = Outbox()
  _ = group[0].ask(0, :apply(:commit))
  group[0].wake(:outcome_overdue(morning()), edit out)
  expect out.is_empty()
}

test "a no comes with what the replica knows of the time, which may have changed since its vote" {
  var replica = new_replica(3, 0), out = Outbox()
  canceled = cancel_of(1, morning())
  for committed in [morning(), proposal(2, 15, 16)] {
    replica.receive(:client(0), :request(0, committed, :apply(:commit)), edit out)
  }

  for asked in [proposal(3, 11, 14), canceled, proposal(3, 11, 14)] {
    replica.receive(:client(0), :request(0, asked, :propose), edit out)
  }

  expect out.filter_map(action => {
    if action is :send(_, :reply(_, _, _, some(evidence))) { evidence.value.keys() } else { none }
  }) == [[morning()], [morning(), canceled]]
}

test "a record that arrives twice counts once toward a merge" {
  var leader = new_replica(3, 1), out = Outbox()
  offer = Frozen.of(Offer { replica: 0, view: 0, record: Record(0) })
  for _ in 0..2 { leader.receive(:replica(0, 0), :join(1, offer), edit out) }
  expect not leader.is_serving()
}

test "a replica goes on watching a proposal that it took over, in case its own apply is lost" {
  var group = three_that_voted()
  for _ in 0..2 {
    var out = Outbox()
    group[0].wake(:outcome_overdue(morning()), edit out)
    expect out.any(action => action is :wake(_, :outcome_overdue(_)))
  }
}

// How long it waits, once it has been called to a view and has then timed out this often.
fn Replica.wait_after(edit self, view: Int, timeouts: Int) -> Int {
  var out = Outbox()
  @receive(:replica(0, 1), :join(view, none), edit out)
  for _ in 0..timeouts {
    some(:wake(_, timer)) = out.pop() else panic("a call ends with a timer")
    @wake(timer, edit out)
  }

  some(:wake(wait, _)) = out.pop() else panic("a call ends with a timer")
  wait
}

test "calls to merge slow down once every leader has had a turn, until the replica serves again" {
  (timeouts, wait) = each((0, 1), (11, 1), (12, 2), (120, 11))
  var replica = new_replica(3, 0), out = Outbox()
  expect replica.wait_after(1, timeouts) == wait
  replica.receive(:replica(0, 1), :start(100, Frozen.of(Record(0))), edit out)
  expect replica.wait_after(101, 0) == 1
}

fn Replica.answer_on_outcome(edit self) -> Outbox {
  var out = Outbox()
  @receive(:client(0), :ask_outcome(morning()), edit out)
  out
}

test "a replica tells an outcome that it has, even in a merge and even if only its backup has it" {
  var replica = copy three_that_voted()[0], out = Outbox()
  is_noted = each(true, false)
  expect replica.answer_on_outcome() == []
  if is_noted { _ = replica.ask(0, :note(:abort)) }
  replica.receive(:replica(0, 1), :join(1, none), edit out)
  if not is_noted {
    replica.wake(:outcome_overdue(morning()), edit out)
    aborted = Entry { answer: :later, ending: :noted(:abort) }
    replica.receive(:replica(0, 2), :reply(0, morning(), aborted, none), edit out)
  }

  expect replica.answer_on_outcome() == [:send(:client(0), :outcome(morning(), :abort))]
}
