import ./report
import ./scenario { parse }

type Few = Int where 1 <= it <= 7
type Bookings = Int where 1 <= it <= 25

test "a generated scenario goes quiet with every rule kept and no booking undecided" (
  replicas: Few,
  calendars: Few,
  clients: Few,
  bookings: Bookings,
  seed: u64,
) {
  set_time_limit(120s)
  (paths, run) =
    report.follow(parse(scenario_text(Shape { replicas, calendars, clients, bookings }, seed)))
  expect run.is_quiet and run.violations == [] and run.losses == []
  expect paths.statuses(run).size == bookings and not paths.statuses(run).has(:undecided)
}

test "names stay distinct when the lists of them run out" {
  scenario =
    parse(scenario_text(Shape { replicas: 3, calendars: 100, clients: 50, bookings: 1 }, 1))
  expect scenario.calendars.count() == 100 and scenario.clients.count() == 50
}
