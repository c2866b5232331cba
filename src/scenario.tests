import ./samples { hours }

const every_line = """
  replicas 5  # A comment.
  seed 7
  stop 2s
  delay 2ms 4ms
  lost 1%
  repeated 2%
  late 3%

  calendars ana ben
  clients desk
  at 5ms book twins by desk from 1970-01-01T22:00 to 1970-01-02T06:00 with ben ana
  at 0ms crash ben/5 if spare
  at 1.5s crash desk
  at 2s restart desk
  at 3s cut desk ana/1
  at 4s heal ana/1 desk
  """

test "reads every kind of line" {
  scenario = parse(every_line)
  expect (scenario.replicas, scenario.seed, scenario.stop) == (5, 7, 2000)
  expect scenario.network == Network { min_delay: 2, max_delay: 4, lost: 1, repeated: 2, late: 3 }
  expect scenario.name_of(:replica(1, 4)) == "ben/5"
  expect scenario.script == [
    (5, :book(0, Booking { number: 0, span: hours(22, 30), calendars: [1, 0] })),
    (0, :crash(:replica(1, 4), true)),
    (1500, :crash(:client(0), false)),
    (2000, :restart(:client(0))),
    (3000, :cut(:client(0), :replica(0, 0))),
    (4000, :heal(:replica(0, 0), :client(0))),
  ]
}

fn problem_with(line: Str) -> Text {
  _ = parse("calendars ana\nclients desk\n{line}") catch e { return "{e.number}: {e.problem}" }
  "none"
}

test problem_with {
  "replicas 0"                    => "3: expected 1 to 255 replicas, but found `0`"
  "at 0ms crash desk\nreplicas 1" => "4: replicas has to come before the first `at` line"
  "calendars ana"                 => "3: the name ana is already in use"
  "clients a/1"                   => "3: expected a name with no slash or control character, but found `a/1`"
  "delay 2ms 1ms"                 => "3: the shorter delay has to come first"
  "lost 101%"                     => "3: expected 0% to 100%, but found `101%`"
  "seed -1"                       => "3: expected a whole number for the seed, but found `-1`"
  "hello"                         => "3: expected a setting or an `at` line, but found `hello`"
  "at 0ms crash ana"              => "3: no client named ana has been declared"
  "at 0ms crash ana/4"            => "3: expected a replica from ana/1 to ana/3, but found `ana/4`"
  "at 0ms cut desk desk"          => "3: a link needs two different nodes"
}

test "a time has to be whole milliseconds, and in range" {
  word = each("-1ms", "1500us", "8761h", "5", "99999999999999999999h")
  expect problem_with("stop {word}").starts_with("3: expected whole milliseconds")
}

fn problem_with_booking(end: Str, calendars: Str) -> Text {
  problem_with("at 0ms book x by desk from 2027-01-11T09:00 to {end} with {calendars}")
    .first_bytes(40)
}

test problem_with_booking {
  "2027-01-11T09:01", "ana"     => "none"
  "2027-01-11T09:00", "ana"     => "3: a booking has to end after it starts"
  "2027-02-30T09:00", "ana"     => "3: expected a time such as 2027-01-11T09"
  "2027-01-11T10:00", "ana ana" => "3: a calendar is named twice"
  "2027-01-11T10:00", "anna"    => "3: no calendar named anna has been decla"
  "2027-01-11T10:00", ""        => "3: expected book NAME by CLIENT from STA"
}

test "a damaged scenario is read or refused, and never panics" (position: u16, byte: u8?) {
  var damaged = copy every_line.bytes
  at = Int(position) % damaged.size
  if byte is some(new) { damaged[at] = new } else { damaged.truncate(at) }
  _ = parse(damaged.utf8_lossy()) catch e {
    expect e.number >= 1
    return
  }
}
