import ./booking { Outcome }
import ./samples { broken_scenario, proposal }
import ./scenario { parse }

// One booking of two nannies, on a network where every message takes 5 ms.
const setting = """
  delay 5ms 5ms
  calendars ana ben
  clients desk
  at 10ms book twins by desk from 2027-01-11T09:00 to 2027-01-11T12:00 with ana ben
  """

data Summary { is_quiet: Bool, decision: (Int, Address, Outcome)?, merges: Int, skipped: Int }

fn summary_with(lines: Str) -> Summary {
  var summary = Summary { is_quiet: false, decision: none, merges: 0, skipped: 0 }
  run = play(parse("{setting}\n{lines}"), (at, happening) => match happening {
    :event(node, :decided(_, outcome)) => if summary.decision is none {
      summary.decision = (at, node, outcome)
    }
    :event(_, :merged(_, _, _)) => summary.merges += 1
    :skipped(_) => summary.skipped += 1
    else => {}
  })

  expect run.violations == []
  Summary { ..summary, is_quiet: run.is_quiet }
}

test "with no faults, a booking commits in one round trip" {
  expect summary_with(each("", "repeated 100%"))
    == Summary { is_quiet: true, decision: (20, :client(0), :commit), merges: 0, skipped: 0 }
}

test "with a replica out of reach, it takes a timeout and a second round" {
  expect summary_with(each("at 0ms crash ana/2", "at 0ms cut ana/2 desk"))
    == Summary { is_quiet: true, decision: (31, :client(0), :commit), merges: 0, skipped: 0 }
  expect summary_with("at 0ms cut ana/2 desk\nat 1ms heal desk ana/2").decision?.0 == 20
}

test "a replica commits for a client that crashed, even if only one calendar had heard" {
  cuts = each("", "at 0ms cut desk ben/1\nat 0ms cut desk ben/2\nat 0ms cut desk ben/3")
  summary = summary_with("{cuts}\nat 11ms crash desk\nat 12ms restart desk")
  expect summary.is_quiet and summary.merges == 2
  expect summary.decision is some((_, :replica(_, 0), :commit))
}

test "a calendar that lost most of its records never answers again" {
  summary = summary_with(
    "at 0ms crash ana/1\nat 0ms crash ana/2\nat 1ms restart ana/1\nat 1ms restart ana/2\nstop 2s"
  )
  expect summary == Summary { is_quiet: false, decision: none, merges: 0, skipped: 0 }
}

test "a run ends by itself, even if no message gets through" {
  expect summary_with("lost 100%")
    == Summary { is_quiet: false, decision: none, merges: 0, skipped: 0 }
}

test "incidents that can't happen are skipped" {
  expect summary_with("at 0ms crash desk").skipped == 1
  expect summary_with("at 0ms restart ana/1\nat 0ms heal desk ana/1").skipped == 2
  expect summary_with("at 0ms crash ana/1 if spare\nat 0ms crash ana/2 if spare").skipped == 1
}

test "the audit hears what the nodes report" {
  expect play(broken_scenario(), (_, _) => {}).violations
    == [Violation { rule: :all_or_none, proposal: proposal(0, 9, 12) }]
}

test "the audit reads the records at the end, even of a run that's stopped early" {
  is_stopped = each(false, true)
  scenario = parse(if is_stopped { "{setting}\nstop 5ms" } else { setting })
  forged = proposal(1, 9, 12)
  var simulator = Simulator(scenario)
  simulator.schedule(0, :arrival(:client(0), :replica(0, 0), :request(0, forged, :apply(:commit))))
  run = simulator.play(scenario, (_, _) => {})
  expect run.is_quiet == not is_stopped
  expect run.violations == [Violation { rule: :all_or_none, proposal: forged }]
}

test "the audit is told when a run is quiet, so that it expects no holds" {
  scenario = parse("calendars ana\nclients desk")
  held = proposal(0, 9, 12)
  var simulator = Simulator(scenario)
  _ = simulator.cluster.step(:replica(0, 0), :receive(:client(0), :request(0, held, :propose)))
  expect simulator.play(scenario, (_, _) => {}).violations
    == [Violation { rule: :all_or_none, proposal: held }]
}
