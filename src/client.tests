import ./booking { Answer, Outcome }
import ./message { Event, Step }
import ./record { Entries, Entry }
import ./samples { cancel_of, other_lunch, quickest_pace, shared_cancel, shared_morning }

fn idle_client(replicas: GroupSize) -> Client { Client(replicas, random.new(1), quickest_pace()) }

fn waiting_client(replicas: GroupSize) -> Client {
  var client = idle_client(replicas), out = Outbox()
  client.submit(shared_morning().plan, edit out)
  client
}

// What the client does when these replicas all reply with the same entry.
fn Client.hear(
  edit self,
  calendar: Int,
  replicas: [Int],
  entry: Entry,
  view: Int = 0,
  commits: [Proposal] = [],
) -> Outbox {
  var out = Outbox()
  known: Entries =
    Map.of(commits, other => (other, Entry { answer: :yes, ending: :applied(:commit) }))
  evidence = if commits.is_empty() { none } else { Frozen.of(known) }
  for replica in replicas {
    @receive(:replica(calendar, replica), :reply(view, shared_morning(), entry, evidence), edit out)
  }

  out
}

fn events(out: Outbox) -> List<Event> {
  out.filter_map(action => if action is :report(event) { event } else { none })
}

fn asks(out: Outbox, calendar: Int, step: Step) -> Bool {
  out.any(action => {
    action is :send(:replica(to, _), :request(_, _, asked)) and to == calendar and asked == step
  })
}

fn vote(answer: Answer) -> Entry { Entry { answer } }
fn settled(answer: Answer) -> Entry { Entry { answer, is_settled: true } }

test "a booking commits when the last calendar says yes, and is applied once a majority knows" {
  var client = waiting_client(3)
  expect events(client.hear(0, [0, 1, 2], vote(:yes)))
    == [:answered(shared_morning(), 0, 0, :yes, :fast([:yes, :yes, :yes]))]
  out = client.hear(1, [0, 1, 2], vote(:yes))
  expect events(out).has(:decided(shared_morning(), :commit))
  expect asks(out, 0, :note(:commit)) and asks(out, 1, :note(:commit))

  noted = Entry { answer: :yes, ending: :noted(:commit) }
  expect client.hear(0, [0], noted).is_empty()
  expect asks(client.hear(0, [1], noted), 0, :apply(:commit))
}

test "mixed votes are final only after a second round" {
  var client = waiting_client(3)
  _ = client.hear(0, [0, 2], vote(:yes))
  out = client.hear(0, [1], vote(:later))
  expect events(out).is_empty() and asks(out, 0, :settle(:yes))
  expect events(client.hear(0, [0, 1], settled(:yes)))
    == [:answered(shared_morning(), 0, 0, :yes, :second_round([:yes, :later, :yes]))]
}

test "late votes don't overrule a second round that has begun" {
  var client = waiting_client(5), out = Outbox()
  _ = client.hear(0, [0, 1], vote(:yes))
  _ = client.hear(0, [2], vote(:later))
  client.wake(:replies_overdue(shared_morning()), edit out)
  expect asks(out, 0, :settle(:later))
  expect client.hear(0, [3, 4], vote(:yes)).is_empty()
}

test "a merge's answer replaces a second round that it interrupted" {
  var client = waiting_client(3)
  _ = client.hear(0, [0, 1], vote(:yes))
  _ = client.hear(0, [2], vote(:later))
  expect events(client.hear(0, [1, 2], settled(:later), view: 1)) == [
    :answered(shared_morning(), 0, 1, :later, :already_settled),
    :decided(shared_morning(), :abort),
  ]
}

test "try later leads to another attempt, and no doesn't" {
  var client = waiting_client(3)
  answer = each(Answer.no, :later)
  out = client.hear(1, [0, 1, 2], vote(answer), commits: [other_lunch()])
  expect asks(out, 0, :note(:abort))
  expect events(out).has(:refused(shared_morning(), :time_taken)) == (answer is :no)
  expect out.any(action => action is :wake(_, :retry(next)) and next.attempt == 2)
    == (answer is :later)
}

test "a no that's out of date leads to another attempt, and its replica is told what it missed" {
  var client = waiting_client(3)
  canceled = cancel_of(2, other_lunch())
  _ = client.hear(1, [0], vote(:no), commits: [other_lunch()])
  _ = client.hear(1, [1, 2], vote(:yes))
  out = client.hear(1, [1, 2], settled(:no), commits: [other_lunch(), canceled])
  expect events(out).last() == :doubted(shared_morning())
  expect out.any(action => action is :wake(_, :retry(_)))

  noted = Entry { ..settled(:no), ending: :noted(:abort) }
  _ = client.hear(0, [0, 1], noted)
  expect client.hear(1, [0, 1], noted).last()
    == :send(:replica(1, 0), :request(0, canceled, :apply(:commit)))
  expect client.objections.is_empty()
}

test "the wait before another attempt doubles, up to about 4,000 round trips" {
  (attempt, longest) = each((1, 5), (2, 9), (11, 4097), (100, 4097))
  tried = Proposal { ..shared_morning(), attempt }
  var client = waiting_client(1), out = Outbox()
  _ = client.hear(0, [0], vote(:later))
  for _ in 0..100 {
    client.wake(:retry(tried), edit out)
    client.receive(:replica(0, 0), :reply(0, tried, vote(:later), none), edit out)
  }

  waits = out.filter_map(action => if action is :wake(wait, :retry(_)) { wait } else { none })
  expect waits.size == 100 and waits.all(wait => 2 <= wait <= longest)
  expect waits.any(wait => wait > longest * 3 / 4)
}

fn Client.woken(edit self, timer: Timer) -> Outbox {
  var out = Outbox()
  @wake(timer, edit out)
  out
}

fn second_attempt() -> Proposal { Proposal { ..shared_morning(), attempt: 2 } }

test "between attempts, a client gives up as soon as time is up, and makes no more" {
  var client = waiting_client(3)
  _ = client.hear(1, [0, 1, 2], vote(:later))
  expect client.woken(:time_up(other_lunch().plan.number)) == []
  expect client.woken(:time_up(0)) == [:report(:gave_up(shared_morning()))]
  expect client.woken(:retry(second_attempt())) == []
}

// A question to each of the six replicas about the attempt.
fn questions(attempt: Proposal) -> Outbox {
  List.filled_by(6, at => :send(:replica(at / 3, at % 3), :ask_outcome(attempt)))
}

test "a client that's out of time gives up once its attempt aborts, even with a reason to refuse" {
  var client = waiting_client(3)
  expect client.woken(:time_up(0)) == questions(shared_morning())
  out = client.hear(1, [0, 1, 2], vote(each(Answer.no, :later)), commits: [other_lunch()])
  expect events(out)[1..] == [:decided(shared_morning(), :abort), :gave_up(shared_morning())]
  expect asks(out, 0, :note(:abort)) and not out.any(action => action is :wake(_, :retry(_)))
}

test "an earlier attempt's abort is no reason to give up during a later one" {
  var client = waiting_client(3)
  _ = client.hear(1, [0, 1, 2], vote(:later))
  expect events(client.woken(:retry(second_attempt()))) == [:proposed(second_attempt())]
  expect client.woken(:time_up(0)) == questions(second_attempt())
  expect events(client.hear(1, [0, 1, 2], Entry { answer: :later, ending: :noted(:abort) })) == []
}

test "an attempt that's under way when time is up can still commit" {
  var client = waiting_client(3)
  _ = client.hear(0, [0, 1, 2], vote(:yes))
  expect client.woken(:time_up(0)) == questions(shared_morning())
  expect events(client.hear(1, [0, 1, 2], vote(:yes))).last() == :decided(shared_morning(), :commit)
}

test "only once time is up, a client asks for the outcome at each timeout, until it has that" {
  var client = waiting_client(3), out = Outbox()
  overdue = Timer.replies_overdue(shared_morning())
  expect not client.woken(overdue).any(action => action is :send(_, :ask_outcome(_)))
  _ = client.woken(:time_up(0))
  expect client.woken(overdue).last_items(6) == questions(shared_morning())

  outcome = each(Outcome.all)
  for _ in 0..2 {
    client.receive(:replica(0, 0), :outcome(shared_morning(), outcome), edit out)
  }

  expect events(out)[0] == :decided(shared_morning(), outcome)
  expect events(out)[1..] == if outcome is :abort { [:gave_up(shared_morning())] } else { [] }
  expect not client.woken(overdue).any(action => action is :send(_, :ask_outcome(_)))
}

// What the client does when a calendar's only replica has never heard of the booking to cancel.
fn Client.hear_unknown(edit self, calendar: Int) -> Outbox {
  var out = Outbox()
  @receive(
    :replica(calendar, 0),
    :reply(0, shared_cancel(), vote(:no), Frozen.of(Entries())),
    edit out,
  )
  out
}

test "a cancel is refused once every calendar says that it has no such booking, or else retried" {
  var client = idle_client(1), out = Outbox()
  client.submit(shared_cancel().plan, edit out)
  expect events(client.hear_unknown(0)).last() == :decided(shared_cancel(), :abort)
  out = client.woken(:replies_overdue(shared_cancel()))
  expect out.filter(action => action is :send(_, :ask_evidence(_)))
    == [:send(:replica(1, 0), :ask_evidence(shared_cancel()))]

  retry = Proposal { ..shared_cancel(), attempt: 2 }
  match each("unknown", "retry", "time up") {
    "unknown" => {
      expect events(client.hear_unknown(1)) == [:refused(shared_cancel(), :not_standing)]
      expect client.woken(:retry(retry)) == []
    }
    "retry" =>
      expect events(client.woken(:retry(retry))) == [:doubted(shared_cancel()), :proposed(retry)]
    else => expect events(client.woken(:time_up(2))) == [:gave_up(shared_cancel())]
  }

  expect events(client.hear_unknown(1)) == []
}

// How long it waits after a timeout of its first attempt.
fn Client.next_wait(edit self) -> Int {
  some(:wake(wait, _)) =
    @woken(:replies_overdue(shared_morning())).last() else panic("it sets a timer")
  wait
}

test "after a long silence, only a reply that's news brings back the usual wait" {
  var client = waiting_client(3)
  _ = client.hear(0, [0], vote(:yes))
  for _ in 0..3999 { _ = client.next_wait() }
  _ = client.hear(0, [0], vote(:yes))
  expect client.next_wait() > 1_000_000
  _ = client.hear(0, [1], vote(:yes))
  expect client.next_wait() == 1001
}

test "a client keeps nothing of a request that has ended, and ignores its timers" {
  var client = idle_client(1), out = Outbox()
  plan = shared_cancel().plan
  client.submit(plan, edit out)
  match each("committed", "refused", "given up") {
    "committed" => client.receive(:replica(0, 0), :outcome(shared_cancel(), :commit), edit out)
    "refused" => for calendar in 0..2 { out += client.hear_unknown(calendar) }
    else => {
      out += client.hear_unknown(0)
      out += client.woken(:time_up(plan.number))
    }
  }

  expect events(out).last()?.ended_plan() == plan.number
  expect client.woken(:retry(Proposal { ..shared_cancel(), attempt: 2 })) == []
  expect client.woken(:time_up(plan.number)) == []
  expect client.requests.is_empty()
}
