import ./report
import ./scenario { parse }

type Few = Int where 1 <= it <= 7
type Bookings = Int where 1 <= it <= 25
type FewChanges = Int where 1 <= it <= 25

test "a generated scenario goes quiet with every rule kept and no booking undecided" (
  replicas: Few,
  calendars: Few,
  clients: Few,
  bookings: Bookings,
  seed: u64,
) {
  set_time_limit(120s)
  (paths, run) =
    report.follow(parse(scenario_text(Shape { replicas, calendars, clients, bookings }, seed)))
  expect run.is_quiet and run.violations == [] and run.losses == []
  expect paths.statuses(run).size == bookings and not paths.statuses(run).has(:undecided)
}

test "generated changes alter no other line, and their run goes quiet with every rule kept" (
  replicas: Few,
  calendars: Few,
  bookings: Bookings,
  changes: FewChanges,
  seed: u64,
) {
  set_time_limit(120s)
  shape = Shape { replicas, calendars, clients: 3, bookings }
  text = scenario_text(Shape { ..shape, changes }, seed)
  expect text.lines().filter(line => not line.contains(" cancel ") and not line.contains(" move "))
    == scenario_text(shape, seed).lines()

  (paths, run) = report.follow(parse(text))
  expect run.is_quiet and run.violations == [] and run.losses == []
  expect paths.statuses(run).size == bookings + changes and not paths.statuses(run).has(:undecided)
}

test "some changes race their booking, and some race each other" {
  shape = Shape { replicas: 3, calendars: 3, clients: 3, bookings: 100, changes: 100 }
  plans = parse(scenario_text(shape, 1)).script.filter_map(((at, incident)) => {
    if incident is :submit(_, plan, _) { (at, plan) } else { none }
  })

  var with_booking = 0, with_change = 0
  for (at, plan) in plans.filter(((_, plan)) => plan.ends is not none) {
    near = plans.filter(((when, other)) => other != plan and (when - at).abs() < race_ms)
    with_booking += near.count(((_, other)) => other.makes == plan.ends)
    with_change += near.count(((_, other)) => other.ends == plan.ends)
  }

  expect with_booking >= 10 and with_change >= 10
}

test "names stay distinct when the lists of them run out" {
  scenario =
    parse(scenario_text(Shape { replicas: 3, calendars: 100, clients: 50, bookings: 1 }, 1))
  expect scenario.calendars.count() == 100 and scenario.clients.count() == 50
}
