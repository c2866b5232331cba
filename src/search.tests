import ./audit { Loss, Rule, Violation }
import ./samples { booked, broken_scenario, proposal }

fn shape() -> Shape {
  Shape { replicas: 3, calendars: 3, clients: 3, bookings: 12 }
}

test "a search takes every path, and finds nothing wrong" {
  found = search(shape(), 1, 20)
  expect found.failures == []
  expect found.commits > 0
    and found.refusals > 0
    and found.fast_answers > 0
    and found.second_rounds > 0
  expect found.crashes > 0 and found.merges > 0 and found.takeovers > 0
}

test "seeds go on past the largest" {
  expect search(shape(), u64.max_value(), 2).commits
    == search(shape(), u64.max_value(), 1).commits + search(shape(), 0, 1).commits
}

test "a run goes wrong by breaking a rule, by losing a booking or by staying busy" {
  run = play(scenario.parse(""), (_, _) => {})
  expect failure_of(run) is none
  expect failure_of(Run { ..run, is_quiet: false }) == "still busy at 0ms"
  violation = Violation { rule: :final_stays, proposal: proposal(0, 9, 12) }
  expect failure_of(Run { ..run, violations: [violation] })
    == "BROKEN: No answer that was final is reversed"
  loss = Loss { booking: booked(0, 9, 12), calendar: 0 }
  expect failure_of(Run { ..run, losses: [loss] }) == "LOST: {Rule.all_or_none.text}"
  expect failure_of(Run { ..run, losses: [Loss { ..loss, has_ended: true }] })
    == "LOST: {Rule.one_change.text}"
}

test "a run that goes wrong is listed by its seed" {
  var findings = Findings {}
  findings.add_run(7, broken_scenario())
  findings.add_run(8, scenario.parse(""))
  expect findings.failures == [(7, "BROKEN: {Rule.all_or_none.text}")]
  expect findings.text(2).starts_with("seed 7: BROKEN: ")
  expect findings.text(2).ends_with("1 of 2 runs went wrong\n")
}
