import ./audit { Violation }
import ./booking { Proposal }
import ./scenario { parse }

const setting = """
  delay 5ms 5ms
  calendars ana
  clients desk app
  at 10ms book twins by desk from 2027-01-11T09:00 to 2027-01-11T12:00 with ana
  """

const rival = "at 9ms book picnic by app from 2027-01-11T11:00 to 2027-01-11T14:00 with ana"

fn first_status(lines: Str) -> Status {
  (report, run) = follow(parse("{setting}\n{lines}"))
  report.statuses(run)[0]
}

test first_status {
  ""                                       => :committed
  "at 11ms crash desk"                     => :committed
  rival                                    => :refused
  "{rival}\nat 11ms crash desk"            => :abandoned
  "{rival}\nat 21ms crash desk\nstop 22ms" => :abandoned
  "lost 100%\nat 11ms crash desk"          => :abandoned
  "at 0ms crash desk"                      => :not_taken
  "stop 5ms"                               => :undecided
  "at 11ms crash desk\nstop 20ms"          => :undecided
}

fn text_of(source: Str) -> Text {
  scenario = parse(source)
  (report, run) = follow(scenario)
  report.text(scenario, run)
}

test "a calendar that can't go on says so, and shows what's stuck in it" {
  text = text_of("{setting}\nat 0ms crash ana/1\nat 0ms crash ana/2\nstop 1s")
  expect text.contains(
    "  ana (only 1 of 3 records left)\n    2027-01-11T09:00 to 2027-01-11T12:00  twins (only held)\n"
  )
  expect text.contains("Stopped with work left at 1000ms: 1 undecided\n")
}

test "an empty scenario has an empty report" {
  expect text_of("").starts_with("Calendars\n\nAll quiet at 0ms: no bookings\n")
}

test "a broken rule is reported with the proposal that broke it" {
  scenario = parse(setting)
  (report, run) = follow(scenario)
  proposal = Proposal { booking: report.stories[0].booking, attempt: 2 }
  broken = Run { ..run, violations: [Violation { rule: :final_stays, proposal }] }
  expect report.text(scenario, broken)
    .contains("  BROKEN  No answer that was final is reversed: twins#2\n")
}
