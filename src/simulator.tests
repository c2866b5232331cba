import ./booking { Outcome, Proposal }
import ./generate
import ./millis { Millis }
import ./outages { Cuts, Outage }
import ./samples { FewReplicas, broken_scenario, proposal, quickest_pace }
import ./scenario { parse }

// One booking of two nannies, on a network where every message takes 5 ms.
const setting = """
  delay 5ms 5ms
  calendars ana ben
  clients desk
  at 10ms book twins by desk from 2027-01-11T09:00 to 2027-01-11T12:00 with ana ben
  """

data Summary { is_quiet: Bool, decision: (Int, Address, Outcome)?, merges: Int, skipped: Int }

fn summary_with(lines: Str) -> Summary {
  var summary = Summary { is_quiet: false, decision: none, merges: 0, skipped: 0 }
  run = play(parse("{setting}\n{lines}"), (at, happening) => match happening {
    :event(node, :decided(_, outcome)) => if summary.decision is none {
      summary.decision = (at, node, outcome)
    }
    :event(_, :merged(_, _, _)) => summary.merges += 1
    :skipped(_) => summary.skipped += 1
    else => {}
  })

  expect run.violations == []
  Summary { ..summary, is_quiet: run.is_quiet }
}

test "with no faults, a booking commits in one round trip" {
  expect summary_with(each("", "repeated 100%"))
    == Summary { is_quiet: true, decision: (20, :client(0), :commit), merges: 0, skipped: 0 }
}

test "with a replica out of reach, a booking takes a timeout and a second round" {
  expect summary_with(each("at 0ms crash ana/2", "at 0ms cut ana/2 desk"))
    == Summary { is_quiet: true, decision: (31, :client(0), :commit), merges: 0, skipped: 0 }
  expect summary_with("at 0ms cut ana/2 desk\nat 1ms heal desk ana/2").decision?.0 == 20
}

test "a replica commits for a client that crashed, even if only one calendar had heard" {
  cuts = each("", "at 0ms cut desk ben/1\nat 0ms cut desk ben/2\nat 0ms cut desk ben/3")
  summary = summary_with("{cuts}\nat 11ms crash desk\nat 12ms restart desk")
  expect summary.is_quiet and summary.merges == 2
  expect summary.decision is some((_, :replica(_, 0), :commit))
}

test "a calendar that lost most of its records never answers again" {
  summary = summary_with(
    "at 0ms crash ana/1\nat 0ms crash ana/2\nat 1ms restart ana/1\nat 1ms restart ana/2\nstop 2s"
  )
  expect summary == Summary { is_quiet: false, decision: none, merges: 0, skipped: 0 }
}

test "a run ends by itself, even if no message gets through" {
  expect summary_with("lost 100%")
    == Summary { is_quiet: false, decision: none, merges: 0, skipped: 0 }
}

test "incidents that can't happen are skipped" {
  expect summary_with("at 0ms crash desk").skipped == 1
  expect summary_with("at 0ms restart ana/1\nat 0ms heal desk ana/1").skipped == 2
  expect summary_with("at 0ms crash ana/1 if spare\nat 0ms crash ana/2 if spare").skipped == 1
}

test "the audit hears what the nodes report" {
  expect play(broken_scenario(), (_, _) => {}).violations
    == [Violation { rule: :all_or_none, proposal: proposal(0, 9, 12) }]
}

test "the audit reads the records at the end, even of a run that's stopped early" {
  is_stopped = each(false, true)
  scenario = parse(if is_stopped { "{setting}\nstop 5ms" } else { setting })
  forged = proposal(1, 9, 12)
  var simulator = Simulator(scenario)
  simulator.schedule(0, :arrival(:client(0), :replica(0, 0), :request(0, forged, :apply(:commit))))
  run = simulator.play(scenario, (_, _) => {})
  expect run.is_quiet == not is_stopped
  expect run.violations == [Violation { rule: :all_or_none, proposal: forged }]
}

test "the audit is told when a run is quiet, so that it expects no holds" {
  scenario = parse("calendars ana\nclients desk")
  held = proposal(0, 9, 12)
  var simulator = Simulator(scenario)
  _ = simulator.cluster.step(:replica(0, 0), :receive(:client(0), :request(0, held, :propose)))
  expect simulator.play(scenario, (_, _) => {}).violations
    == [Violation { rule: :all_or_none, proposal: held }]
}

fn simulator_with(lines: Str) -> Simulator { Simulator(parse("{setting}\n{lines}")) }

const messages_sent = 2000

// Sends many messages at once, and gives the delay of each copy that's going to arrive.
fn Simulator.delays(
  take self,
  from: Address = :client(0),
  to: Address = :replica(0, 0),
) -> List<Int> {
  for _ in 0..messages_sent {
    @transmit(from, to, :join(1, none), _ => {})
  }

  @queue.unordered().map(due => due.at)
}

// Exact for 0% and 100%, and otherwise within 4% of all that were sent.
fn is_share(count: Int, percent: Int) -> Bool {
  (100 * count - percent * messages_sent).abs()
    <= if percent is 0 | 100 { 0 } else { 4 * messages_sent }
}

test "a message takes any time from the least delay to the most" {
  expect Set.of(simulator_with("delay 3ms 7ms").delays()) == Set.of([3, 4, 5, 6, 7])
}

test "the share of messages that's lost is the one that was asked for" {
  percent = each(0, 25, 100)
  expect is_share(messages_sent - simulator_with("lost {percent}%").delays().size, percent)
}

test "the share of messages that's repeated is the one that was asked for" {
  percent = each(0, 25, 100)
  expect is_share(simulator_with("repeated {percent}%").delays().size - messages_sent, percent)
}

test "the share of messages that was asked for is late, by up to 20 round trips" {
  percent = each(0, 25, 100)
  late = simulator_with("late {percent}%").delays().filter(delay => delay != 5)
  expect is_share(late.size, percent)
  if percent == 100 { expect late.min() == 5 + 1 and late.max() == 5 + 20 * 11 }
}

test "a repeated message has a delay of its own" {
  var simulator = simulator_with("repeated 100%\ndelay 1ms 1000s")
  simulator.transmit(:client(0), :replica(0, 0), :join(1, none), _ => {})
  expect Set.of(simulator.queue.unordered().map(due => due.at)).size == 2
}

test "a cut loses messages both ways, on that link alone, until it's healed" {
  var simulator = simulator_with("")
  simulator.stage(:cut(:client(0), :replica(0, 0)), _ => {})
  expect simulator.delays(:client(0), :replica(0, 0)) == []
  expect simulator.delays(:replica(0, 0), :client(0)) == []
  expect simulator.delays(:client(0), :replica(0, 1)).size == messages_sent

  simulator.stage(:heal(:client(0), :replica(0, 0)), _ => {})
  expect simulator.delays(:client(0), :replica(0, 0)).size == messages_sent
  expect simulator.delays(:replica(0, 0), :client(0)).size == messages_sent
}

// The times at which something happens that passes the test.
fn times_with(lines: Str, passes: fn(Happening) -> Bool) -> List<Int> {
  var times = List<Int>()
  _ = play(parse("{setting}\n{lines}"), (at, happening) => if passes(happening) { times.push(at) })
  times
}

test "the nodes get both copies of a repeated message" {
  expect times_with("repeated 100%", happening => {
    happening is :delivered(_, :replica(0, 0), :request(_, _, :propose))
  }) == [15, 15]
}

test "a crash cancels a client's timers, even if it restarts before they're due" {
  rival =
    "clients app\nat 9ms book picnic by app from 2027-01-11T11:00 to 2027-01-11T14:00 with ana"
  fault = each("", "at 21ms crash desk", "at 21ms crash desk\nat 22ms restart desk")
  attempts =
    times_with("{rival}\n{fault}", happening => happening is :event(:client(0), :proposed(_)))
  expect attempts.size == if fault == "" { 2 } else { 1 }
}

test "a timer goes off only in the life that set it" {
  restarts = each(0..3)
  later_restarts = each(0..3)
  var simulator = simulator_with("lost 100%"), woke = false
  for life in 0..=restarts + later_restarts {
    if life > 0 {
      for incident in [Incident.crash(:client(0), false), :restart(:client(0))] {
        simulator.stage(incident, _ => {})
      }
    }

    if life == restarts {
      simulator.stage(:submit(0, proposal(0, 9, 12).plan, none), _ => {})
    }
  }

  expect simulator.queue.unordered().size == 1
  if simulator.next_due(1000) is some(due) { simulator.do_job(due.job, _ => woke = true) }
  expect woke == (later_restarts == 0)
}

test "a run stops after what's due at its stop, or else after 10,000 round trips" {
  expect summary_with("stop 19ms").decision is none and summary_with("stop 20ms").decision?.0 == 20
  expect play(parse("{setting}\nlost 100%"), (_, _) => {}).ended_at == 10 + 10_000 * 11
}

test "a long script gets a tenth as long again" {
  expect play(parse("{setting}\nlost 100%\nat 10h crash ana/1"), (_, _) => {}).ended_at == 11h.ms()
}

// This test and the next are of what the proofs in rules.stet assume.
test "a message arrives as it was sent, from its sender, and at no other node" {
  var simulator = simulator_with("repeated 50%\nlate 50%\nlost 20%")
  message: Message = :request(3, proposal(0, 9, 12), :settle(:later))
  for _ in 0..20 {
    simulator.perform(:client(0), [:send(:replica(1, 2), message)], _ => {})
  }

  expect not simulator.queue.is_empty()
  for due in simulator.queue.unordered() {
    expect due.job == :arrival(:client(0), :replica(1, 2), message)
  }
}

test "no attempt is started twice, and none before the last has aborted" (seed: u64) {
  set_time_limit(120s)
  shape = generate.Shape { replicas: 3, calendars: 2, clients: 2, bookings: 12 }
  var attempts = Map<Int, Int>(), aborted = Set<(Int, Int)>()
  _ = play(parse(generate.scenario_text(shape, seed)), (_, happening) => match happening {
    :event(_, :proposed(started)) => {
      number = started.plan.number
      attempts.increment(number)
      expect started.attempt == attempts[number]
      expect started.attempt == 1 or aborted.has((number, started.attempt - 1))
    }
    :event(_, :decided(ended, :abort)) => _ = aborted.add((ended.plan.number, ended.attempt))
    else => {}
  })
}

// How many messages, timers and incidents a run has needed by a time.
fn Simulator.jobs_until(take self, scenario: Scenario, stop: Int) -> Int {
  @work_until(scenario, stop, _ => {}, (_, _) => {})
  @scheduled
}

test "an hour of waiting on a calendar that has stopped takes few jobs" {
  restarts = each("", "at 1ms restart ana/1\nat 1ms restart ana/2")
  scenario = parse("{setting}\nat 0ms crash ana/1\nat 0ms crash ana/2\n{restarts}")
  expect Simulator(scenario).jobs_until(scenario, 1h.ms()) < 100_000
}

// Whatever is stuck, its waits have to keep growing. Steady waits would take 100 times the jobs.
test "a run that's stuck for 100 times as long takes at most 20 times the jobs" (
  replicas: FewReplicas,
  seed: u64,
) {
  set_time_limit(120s)
  outage = Outage { replicas, seed, cuts: each(Cuts.all), has_crashes: true }
  scenario = parse("delay 5ms 5ms\n{outage.text()}")
  expect Simulator(scenario).jobs_until(scenario, 1000s.ms())
    <= 20 * Simulator(scenario).jobs_until(scenario, 10s.ms())
}

test "a booking commits when an outage of 90 days ends" {
  replicas = ["ana/1", "ana/2", "ana/3", "ben/1", "ben/2", "ben/3"]
  summary =
    summary_with(replicas.map(node => "at 0ms cut desk {node}\nat 90d heal desk {node}").join("\n"))
  expect summary.is_quiet and summary.decision is some((_, :client(0), :commit))
}

fn expect_commit_after(end: Duration, replicas: Int, seed: u64) {
  var has_committed = false
  outage = Outage { replicas, seed, cuts: :by_node, end: end.ms(), has_crashes: true }
  run = play(parse("delay 5ms 5ms\n{outage.text()}"), (_, happening) => {
    if happening is :event(:client(0), :decided(_, :commit)) { has_committed = true }
  })

  expect has_committed and run.is_quiet and run.violations == []
}

test "after any outage, the booking commits before the default stop" (
  replicas: FewReplicas,
  seed: u64,
) {
  set_time_limit(120s)
  expect_commit_after(each(190ms, 1m, 1h), replicas, seed)
}

// These take up to a few seconds each, so there are only a few seeds.
test "after an outage of a day or a year, the booking commits before the default stop" {
  set_time_limit(120s)
  expect_commit_after(each(24h, 24h * 365), each(1..=5), u64(each(0..3)))
}

test "once every node is down and no message is on its way, a run is quiet" (seed: u64) {
  set_time_limit(120s)
  var rng = random.new(seed)
  shape = generate.Shape { replicas: 3, calendars: 2, clients: 2, bookings: 6 }
  var scenario = parse(generate.scenario_text(shape, seed))
  end = rng.below(400)
  scenario.script.retain(((at, _)) => at <= end)
  for index in 0..2 {
    scenario.script.push((end, :crash(:client(index), false)))
    for replica in 0..3 {
      scenario.script.push((end, :crash(:replica(index, replica), false)))
    }
  }

  var last_happening = 0
  run = play(scenario, (at, _) => last_happening = at)
  expect run.is_quiet and run.ended_at == last_happening
  scenario.stop = last_happening
  expect play(scenario, (_, _) => {}).is_quiet
}

test "the rest of a wait isn't work left, once its plan is given up" {
  var simulator = simulator_with("")
  aborted = Proposal { ..proposal(0, 9, 12), attempt: each(1, 2, 12) }
  next = Proposal { ..aborted, attempt: aborted.attempt + 1 }
  simulator.perform(:client(0), [:wake(4000, :retry(next))], _ => {})
  expect simulator.next_due(1000) is none and not simulator.queue.is_empty()
  simulator.perform(:client(0), [:report(:gave_up(aborted))], _ => {})
  expect simulator.next_due(1000) is none and simulator.queue.is_empty()
}

// When each plan's client learned how it ended, in a run that has to keep the rules and go quiet.
fn answer_times(scenario: Scenario) -> List<Int> {
  var times = Map<Int, Int>()
  run = play(scenario, (at, happening) => {
    if happening is :event(:client(_), event) and event.ended_plan() is some(plan) {
      times[plan] = at
    }
  })

  expect run.violations == [] and run.is_quiet and times.size == scenario.plans
  times.values()
}

test "whichever links are cut, a change waits for its booking's attempt, and then ends" (
  replicas: FewReplicas,
  seed: u64,
) {
  outage = Outage { replicas, seed, cuts: each(Cuts.all), end: 2000, has_rivals: true }
  _ = answer_times(parse(outage.text()))
}

// For each attempt, the replicas that have its outcome at a time, in their records or as backups.
fn who_knows(take scenario: Scenario, at: Millis) -> List<(Proposal, Address)> {
  var known = List<(Proposal, Address)>()
  scenario.stop = at
  run = play(scenario, (_, happening) => match happening {
    :event(node, :decided(ended, _)) if node is :replica(_, _) => known.push((ended, node))
    :incident(:crash(node, _)) => known.retain(((_, other)) => other != node)
    else => {}
  })

  for calendar in 0..2 {
    for index in 0..scenario.replicas {
      record = run.cluster.record_of(calendar, index) else continue
      for ended, entry in record.entries {
        if entry.ending is not :open { known.push((ended, :replica(calendar, index))) }
      }
    }
  }

  known
}

// Links stay cut, and ana may get stuck in a merge. If a replica has an outcome as time is up, the
// client has to learn it in a round trip. If it gets one later, the client has until its next try.
test "past its limit, a client doesn't wait for an outcome that a replica in reach has" (
  replicas: FewReplicas,
  seed: u64,
) {
  set_time_limit(120s)
  (limit, stop): (Int, Millis) = each((1, 12_000), (10_000, 10_400 + 21))
  outage = Outage { replicas, seed, cuts: each(Cuts.all), has_rivals: true }
  var rng = random.new(seed), text = outage.text()
  for client in ["desk", "app"] {
    text = text.replace(" by {client}", " by {client} within {limit}ms")
  }

  if rng.below(2) == 0 {
    at = rng.between(100, 600)
    for number in replicas / 2 + 1..=replicas {
      text += "at {at}ms crash ana/{number}\nat {at}ms restart ana/{number}\n"
    }
  }

  scenario = parse("{text}stop {stop}ms")
  var open = Map<Proposal, Address>()
  _ = play(scenario, (_, happening) => match happening {
    :event(client, :proposed(started)) => open[started] = client
    :event(:client(_), :decided(ended, _)) => _ = open.swap_remove(ended)
    else => {}
  })

  for (ended, node) in who_knows(scenario, 10_000) {
    client = open.get(ended) else continue
    expect scenario.script.any(((_, fault)) => {
      fault == :cut(node, client) or fault == :cut(client, node)
    })
  }
}

// Then a stuck run's work depends on how often its length has doubled. Calls to merge aren't
// counted, as a replica makes as few however many requests are stuck.
test "as a long outage doubles in length, no request has a node try more than 120 times" {
  set_time_limit(120s)
  stopped = each("", "at 100ms crash ben/1")
  seed = u64(each(0..8))
  outage = Outage { replicas: each(1, 2), seed, cuts: :by_site, has_rivals: true }
  scenario = parse(outage.text() + stopped)
  var simulator = Simulator(scenario), tries = Map<(Address, Timer), Int>()
  simulator.work_until(
    scenario,
    12h.ms(),
    due => {
      :alarm(node, _, timer) = due.job else return
      if due.at < 6h.ms() { return }
      match timer {
        :retry(next) => tries.increment((node, :retry(Proposal.first(next.plan))))
        :replies_overdue(stuck) | :outcome_overdue(stuck) if stuck.attempt == 1 => {
          tries.increment((node, timer))
        }
        else => {}
      }
    },
    (_, _) => {},
  )

  expect tries.all((_, count) => count <= 120)
}

// Long outages are slow to play, so a test that calls this tries only twenty.
fn rivals_stuck_until(end: Int) -> Text {
  seed = u64(each(0..10))
  Outage { replicas: each(1, 3), seed, cuts: :by_site, end, has_rivals: true }.text()
}

test "after a long outage, every request is answered within a twentieth of its length" {
  set_time_limit(120s)
  end = 12h.ms()
  text = rivals_stuck_until(end)
  expect answer_times(parse("{text}lost {each(0, 20)}%")).all(at => at <= end + end / 20)
}

fn happenings(take simulator: Simulator, scenario: Scenario) -> List<(Int, Happening)> {
  var seen = List<(Int, Happening)>()
  _ = simulator.play(scenario, (at, happening) => {
    if happening is :event(_, _) { seen.push((at, happening)) }
  })

  seen
}

// Nodes that take a round trip to be a millisecond don't think that an outage is long for hours.
test "an outage of ten minutes is recovered from as if there were no slowing down for long ones" {
  set_time_limit(120s)
  scenario = parse(rivals_stuck_until(10m.ms() + 100))
  var unhurried = Simulator(scenario)
  unhurried.cluster = Cluster(scenario.replicas, 2, 2, scenario.seed, quickest_pace())
  expect happenings(Simulator(scenario), scenario) == happenings(unhurried, scenario)
}
