import random
import ./audit { Rule, Violation }
import ./booking { Proposal }
import ./generate { Shape, scenario_text }
import ./millis { Millis }
import ./scenario { Limit, parse }

const setting = """
  delay 5ms 5ms
  calendars ana
  clients desk app
  at 10ms book twins by desk from 2027-01-11T09:00 to 2027-01-11T12:00 with ana
  """

const rival = "at 9ms book picnic by app from 2027-01-11T11:00 to 2027-01-11T14:00 with ana"

fn first_status(lines: Str) -> Status {
  (report, run) = follow(parse("{setting}\n{lines}"))
  report.statuses(run)[0]
}

test first_status {
  ""                                         => :committed
  "at 11ms crash desk"                       => :committed
  rival                                      => :refused
  "{rival}\nat 11ms crash desk"              => :abandoned
  "{rival}\nat 21ms crash desk\nstop 22ms"   => :abandoned
  "lost 100%\nat 11ms crash desk"            => :abandoned
  "lost 100%\nat 11ms crash desk\nstop 15ms" => :abandoned
  "at 0ms crash desk"                        => :not_taken
  "stop 5ms"                                 => :undecided
  "at 11ms crash desk\nstop 20ms"            => :undecided
}

fn text_of(source: Str) -> Text {
  scenario = parse(source)
  (report, run) = follow(scenario)
  report.text(scenario, run)
}

test "a calendar that can't go on says so, and shows what's stuck in it" {
  text = text_of("{setting}\nat 0ms crash ana/1\nat 0ms crash ana/2\nstop 1s")
  expect text.contains(
    "  ana (only 1 of 3 records left)\n    2027-01-11T09:00 to 2027-01-11T12:00  twins (only held)\n"
  )
  expect text.contains("Stopped with work left at 1000ms: 1 undecided\n")
}

test "an empty scenario has an empty report" {
  expect text_of("").starts_with("Calendars\n\nAll quiet at 0ms: no bookings\n")
}

test "a broken rule is reported with the proposal that broke it" {
  scenario = parse(setting)
  (report, run) = follow(scenario)
  proposal = Proposal { plan: Frozen.of(report.stories[0].plan), attempt: 2 }
  broken = Run { ..run, violations: [Violation { rule: :final_stays, proposal }] }
  expect report.text(scenario, broken)
    .contains("  BROKEN  No answer that was final is reversed: twins#2\n")
}

test "a commit that its client never heard of can be lost" {
  crashes = "at 11ms crash desk\nat 1s crash ana/1\nat 1s crash ana/2\nat 1s crash ana/3"
  text = text_of("{setting}\n{crashes}")
  expect text.contains("): committed, but its client never heard\n")
  expect text.contains("  LOST    {Rule.all_or_none.text}: twins from ana\n")
}

test "a heading says what became of a booking after it says that its client never heard" {
  text = text_of("{setting}\nat 11ms crash desk\nat 1s cancel twins by app\nat 1001ms crash app")
  expect text.contains("): committed, but its client never heard, then canceled\n")
  expect text.contains("\ncancel twins: committed, but its client never heard\n")
  expect text.contains("\nCalendars\n  ana\n\nAll quiet")
}

test "BROKEN takes the place of LOST, but only on its own line" {
  scenario = parse("replicas 1\n{setting}\nat 1s crash ana/1")
  (report, run) = follow(scenario)
  rule = each(Rule.all)
  proposal = Proposal { plan: Frozen.of(report.stories[0].plan), attempt: 1 }
  text = report.text(scenario, Run { ..run, violations: [Violation { rule, proposal }] })
  expect text.contains("  BROKEN  {rule.text}: twins#1\n")
  expect text.contains("  LOST    ") == (rule != :all_or_none)
}

type Hour = Int where 10 <= it <= 15
type Length = Int where 1 <= it <= 3
type Nannies = ana | ben | both
data Wish { start: Hour, length: Length, nannies: Nannies }
type Wishes = List<Wish> where it.size <= 12

test "bookings made one at a time get what a paper calendar would give them" (
  wishes: Wishes,
  seed: u64,
) {
  var source = "seed {seed}\nlost 10%\nrepeated 10%\ncalendars ana ben\nclients desk\n"
  var taken = Set<(Str, Int)>(), expected = List<Status>()
  for number, wish in wishes {
    names: List<Str> = if wish.nannies is :both { ["ana", "ben"] } else { [wish.nannies.name] }
    source += "at {number}m book care{number} by desk from 2027-01-11T{wish.start}:00"
    source += " to 2027-01-11T{wish.start + wish.length}:00 with {names.join(" ")}\n"
    source += "at {number * 60 + 1}s crash ana/{number % 3 + 1}\n"
    source += "at {number * 60 + 2}s restart ana/{number % 3 + 1}\n"

    slots = names.flat_map(name => List.filled_by(wish.length, hour => (name, wish.start + hour)))
    is_free = slots.all(slot => not taken.has(slot))
    if is_free { taken.extend(slots) }
    expected.push(if is_free { :committed } else { :refused })
  }

  (report, run) = follow(parse(source))
  expect report.statuses(run) == expected
}

type Errand = book(Wish) | cancel(target: u8) | move(target: u8, Wish)
type Errands = List<Errand> where it.size <= 12

// Each errand's client is cut off from a replica of each calendar, so replicas keep missing things.
test "changes made one at a time get the answers and listings that a paper calendar would" (
  errands: Errands,
  seed: u64,
) {
  var source = "seed {seed}\nlost 10%\nrepeated 10%\ncalendars ana ben\nclients desk\n"
  var names = List<Text>(), standing = Map<Text, List<(Str, Int)>>(), expected = List<Status>()
  for number, errand in errands {
    (target, wanted): (u8?, Wish?) = match errand {
      :book(wish) => (none, wish)
      :cancel(at) => (at, none)
      :move(at, wish) => (at, wish)
    }

    if target is not none and names.is_empty() { continue }
    ends = target.map(at => copy names[Int(at) % names.size])
    for nanny in ["ana", "ben"] {
      source += "at {number}m cut desk {nanny}/{number % 3 + 1}\n"
      source += "at {number * 60 + 50}s heal desk {nanny}/{number % 3 + 1}\n"
    }

    var paper = copy standing
    var is_granted = ends is not some(name) or paper.swap_remove(name) is not none
    if wanted is some(wish) {
      nannies: List<Str> = if wish.nannies is :both { ["ana", "ben"] } else { [wish.nannies.name] }
      verb = ends.map(name => "move {name} as") else "book"
      source += "at {number}m {verb} care{number} by desk from 2027-01-11T{wish.start}:00"
      source += " to 2027-01-11T{wish.start + wish.length}:00 with {nannies.join(" ")}\n"
      slots = nannies.flat_map(name => List.filled_by(wish.length, at => (name, wish.start + at)))
      if paper.any((_, taken) => slots.any(slot => taken.has(slot))) { is_granted = false }
      paper["care{number}"] = slots
      names.push("care{number}")
    } else if ends is some(name) {
      source += "at {number}m cancel {name} by desk\n"
    }

    if is_granted { standing = paper }
    expected.push(if is_granted { :committed } else { :refused })
  }

  scenario = parse(source)
  (report, run) = follow(scenario)
  expect report.statuses(run) == expected and run.is_quiet and run.violations == []
  for calendar, nanny in ["ana", "ben"] {
    listed = Listing(run.cluster, calendar).bookings()
    expect Set.of(listed.map(booking => "{scenario.bookings.name(booking.number)}"))
      == Set.of(standing.filter((_, slots) => slots.any(slot => slot.0 == nanny)).keys())
  }
}

// Twins has its try later at 20ms, from a rival that commits, and is due to try again at 64ms.
fn limited_twins(limit: Str, lines: Str = "") -> Text {
  text_of("{setting.replace("by desk", "by desk within {limit}")}\n{rival}\n{lines}")
}

// Its outcome, and its client's last line.
fn last_step(limit: Str, lines: Str) -> Text {
  path = limited_twins(limit, lines).cut_text("\n\n").0.lines()
  step = path.last_where(line => line.contains("ms  desk ")) else panic("desk has a line")
  "{path[0].cut_text("): ").1 else ""}: {step.trim()}"
}

test last_step {
  "1ms", ""                                         => "given up: 20ms  desk gives up"
  "11ms", ""                                        => "given up: 21ms  desk gives up"
  "54ms", ""                                        => "given up: 64ms  desk gives up"
  "55ms", ""                                        => "given up: 74ms  desk gives up"
  "64ms", ""                                        => "given up: 74ms  desk gives up"
  "65ms", ""                                        => "refused: 74ms  desk refuses the booking, as its time is taken"
  "20ms", "at 30ms crash desk"                      => "abandoned: 30ms  desk crashes"
  "20ms", "at 31ms crash desk"                      => "given up: 30ms  desk gives up"
  "20ms", "at 25ms crash desk\nat 26ms restart desk" => "abandoned: 25ms  desk crashes"
  "20ms", "at 0ms crash desk\nat 11ms restart desk" => "not taken: 10ms  desk is down"
}

test "a booking isn't given up while replicas may commit it, however long its client is cut off" {
  cut_off = "at 11ms cut desk ana/1\nat 1m heal desk ana/1"
  limited = setting.replace("by desk", "by desk within {each("1ms", "1s")}")
  (stop, status) = each(("", "committed"), ("stop 20ms", "undecided"))
  text = text_of("replicas 1\n{limited}\n{cut_off}\n{stop}")
  expect text.lines()[0].ends_with("): {status}")
  expect text == text_of("replicas 1\n{setting}\n{cut_off}\n{stop}")
}

fn busy_scenario(seed: u64) -> Scenario {
  shape = Shape { replicas: 1 + Int(seed % 5), calendars: 2, clients: 2, bookings: 8, changes: 6 }
  parse(scenario_text(shape, seed))
}

// `limit_of` is given each plan's number and the time of its line.
fn with_limits(take scenario: Scenario, limit_of: fn(Int, Int) -> Int) -> Scenario {
  for edit line in scenario.script {
    if line is (at, :submit(client, plan, _)) {
      line = (at, :submit(client, plan, Limit(limit_of(plan.number, at))))
    }
  }

  scenario
}

// All that `run` and `trace` would print.
fn printed(scenario: Scenario) -> Text {
  (report, run) = follow(scenario)
  var text = report.text(scenario, run)
  _ = simulator.play(scenario, (at, happening) => {
    text += timed_line(at, wording.of_happening(scenario, happening))
  })

  text
}

test "limits that are all met change nothing, whether they're tight or far past the stop" (
  seed: u64,
) {
  set_time_limit(120s)
  var plain = busy_scenario(seed), takers = Map<Int, Int>(), ended_at = Map<Int, Int>()
  run = simulator.play(plain, (at, happening) => match happening {
    :incident(:submit(client, plan, _)) => takers[plan.number] = client
    :skipped(:submit(_, plan, _)) => ended_at[plan.number] = at
    :incident(:crash(:client(client), _)) => for number, taker in takers {
      if taker == client { _ = ended_at.get_or_insert(number, at) }
    }
    :event(:client(_), event) => if event.ended_plan() is some(number) {
      _ = ended_at.get_or_insert(number, at)
    }
    else => {}
  })

  if each(true, false) { plain.stop = Millis(run.ended_at) }
  slack = each(1, 24h.ms())
  limited = with_limits(plain, (number, at) => ended_at[number] - at + slack)
  expect printed(limited) == printed(plain)
}

test "with any limits, no attempt begins late, and a client gives up as soon as it can" (
  seed: u64,
) {
  set_time_limit(120s)
  var rng = random.new(seed), time_up = Map<Int, Int>()
  scenario = with_limits(busy_scenario(seed), (number, at) => {
    limit = rng.between(1, 2 << rng.below(10))
    time_up[number] = at + limit
    limit
  })

  // For each plan that's between attempts, its client and when that has to give it up.
  var owed = Map<Int, (Address, Int)>(), given_up = Set<Int>()
  _ = simulator.play(scenario, (at, happening) => {
    expect owed.all((_, (_, due)) => at <= due)
    if happening is :incident(:crash(node, _)) { owed.retain((_, (client, _)) => client != node) }
    :event(node, event) = happening else return
    number = event.proposal()?.plan.number else return
    match event {
      :proposed(_) | :refused(_, _) => {
        expect at < time_up[number]
        owed.swap_remove(number)
      }
      :decided(_, :abort) if node is :client(_) => owed[number] = (node, max(at, time_up[number]))
      :gave_up(_) => {
        expect owed.swap_remove(number) == (node, at)
        given_up.add(number)
      }
      else => {}
    }
  })

  (report, run) = follow(scenario)
  expect owed.is_empty() and run.is_quiet and run.violations == []
  for number, status in report.statuses(run) {
    expect status != :undecided and (status == :given_up) == given_up.has(number)
    if status is :given_up and report.stories[number].plan.makes is some(made) {
      expect made.calendars.all(calendar => not Listing(run.cluster, calendar).has(made))
    }
  }
}

test "a change to a booking that never began is refused, however many calendars have to say so" {
  nannies = List.filled_by(40, number => "nanny{number}").join(" ")
  (replicas, lost) = each((1, 0), (1, 30), (3, 0), (3, 50))
  care = "by desk from 2027-01-11T09:00 to 2027-01-11T12:00 with"
  (report, run) = follow(parse("""
    replicas {replicas}
    lost {lost}%
    calendars {nannies}
    clients desk app
    at 0s crash desk
    at 0s book twins {care} {nannies}
    at 0s move twins as zoo {care} nanny0
    at 1s cancel {each("twins", "zoo")} by app
    """))

  expect report.statuses(run) == [:not_taken, :not_taken, :refused] and run.is_quiet
  if lost == 0 { expect report.stories[2].attempts == 1 }
}
