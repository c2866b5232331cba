import ./samples { booked }

const every_line = """
  replicas 5  # A comment.
  seed 7
  stop 2s
  delay 2ms 4ms
  lost 1%
  repeated 2%
  late 3%

  calendars ana ben
  clients desk
  at 5ms book twins by desk from 1970-01-01T22:00 to 1970-01-02T06:00 with ben ana
  at 0ms crash ben/5 if spare
  at 1.5s crash desk
  at 2s restart desk
  at 3s cut desk ana/1
  at 4s heal ana/1 desk
  at 5s cancel twins by desk
  at 0s move twins as zoo by desk from 1970-01-01T09:00 to 1970-01-01T12:00 with ana
  at 6s book swim by desk within 1ms from 1970-01-01T09:00 to 1970-01-01T12:00 with ana
  at 7s cancel twins by desk within 1.5s
  at 8s move twins as art by desk within 1y from 1970-01-01T09:00 to 1970-01-01T12:00 with ana
  """

test "reads every kind of line" {
  scenario = parse(every_line)
  twins = booked(0, 22, 30, [1, 0])
  expect (scenario.replicas, scenario.seed, scenario.stop) == (5, 7, 2000)
  expect scenario.network == Network { min_delay: 2, max_delay: 4, lost: 1, repeated: 2, late: 3 }
  expect scenario.name_of(:replica(1, 4)) == "ben/5"
  expect scenario.script == [
    (5, :submit(0, Frozen.of(Plan.book(0, twins)), none)),
    (0, :crash(:replica(1, 4), true)),
    (1500, :crash(:client(0), false)),
    (2000, :restart(:client(0))),
    (3000, :cut(:client(0), :replica(0, 0))),
    (4000, :heal(:replica(0, 0), :client(0))),
    (5000, :submit(0, Frozen.of(Plan.cancel(1, twins)), none)),
    (0, :submit(0, Frozen.of(Plan.move(2, twins, booked(1, 9, 12))), none)),
    (6000, :submit(0, Frozen.of(Plan.book(3, booked(2, 9, 12))), 1)),
    (7000, :submit(0, Frozen.of(Plan.cancel(4, twins)), 1500)),
    (8000, :submit(0, Frozen.of(Plan.move(5, twins, booked(3, 9, 12))), 31_536_000_000)),
  ]
}

fn problem_with(line: Str) -> Text {
  _ = parse("calendars ana\nclients desk\n{line}") catch e { return "{e.number}: {e.problem}" }
  "none"
}

test problem_with {
  "replicas 0"                    => "3: expected 1 to 255 replicas, but found `0`"
  "at 0ms crash desk\nreplicas 1" => "4: replicas has to come before the first `at` line"
  "calendars ana"                 => "3: the name ana is already in use"
  "clients a/1"                   => "3: expected a name with no slash or control character, but found `a/1`"
  "delay 2ms 1ms"                 => "3: the shorter delay has to come first"
  "lost 101%"                     => "3: expected 0% to 100%, but found `101%`"
  "seed -1"                       => "3: expected a whole number for the seed, but found `-1`"
  "hello"                         => "3: expected a setting or an `at` line, but found `hello`"
  "at 0ms crash ana"              => "3: no client named ana has been declared"
  "at 0ms crash ana/4"            => "3: expected a replica from ana/1 to ana/3, but found `ana/4`"
  "at 0ms cancel x"               => "3: expected cancel NAME by CLIENT, but found `cancel x`"
  "at 0ms cut desk desk"          => "3: a link needs two different nodes"
}

test "a time has to be whole milliseconds, and in range" {
  word = each("-1ms", "1500us", "8761h", "5", "99999999999999999999h")
  expect problem_with("stop {word}").starts_with("3: expected whole milliseconds")
}

test "a limit comes just after the client, and anything may still be named within" {
  care = "from 2027-01-11T09:00 to 2027-01-11T12:00 with within"
  named = "calendars within\nclients within\nat 0s book within by within {care}\nat 1s"
  for good in ["cancel within by within", "cancel within by within within 1s"] {
    expect problem_with("{named} {good}") == "none"
  }

  for bad in [
    "cancel within by desk within",
    "cancel within by desk within 1s within 1s",
    "cancel within within 1s by desk",
    "move within as x within 1s by desk {care}",
  ] {
    expect problem_with("{named} {bad}").ends_with(", but found `{bad}`")
  }
}

test "of a request's several problems, the one that's named comes first in a fixed order" {
  (line, problem) = each(
    ("move x as a/b by y within 0s from 9 to 8", "expected a limit that's more than zero"),
    ("move x as a/b by y within 1s from 9 to 8", "expected move NAME as NEW_NAME"),
    ("move x as a/b by y from 9 to 8 with z", "no booking named x"),
    ("book a/b by y from 9 to 8 with z", "expected a time such as"),
    ("book a/b by y from 2027-01-11T09:00 to 2027-01-11T12:00 with z", "no calendar named z"),
    ("book a/b by y from 2027-01-11T09:00 to 2027-01-11T12:00 with ana", "no client named y"),
  )

  expect problem_with("at 0s {line}").starts_with("3: {problem}")
}

fn problem_with_booking(end: Str, calendars: Str) -> Text {
  problem_with("at 0ms book x by desk from 2027-01-11T09:00 to {end} with {calendars}")
    .first_bytes(40)
}

test problem_with_booking {
  "2027-01-11T09:01", "ana"     => "none"
  "2027-01-11T09:00", "ana"     => "3: a booking has to end after it starts"
  "2027-02-30T09:00", "ana"     => "3: expected a time such as 2027-01-11T09"
  "2027-01-11T10:00", "ana ana" => "3: a calendar is named twice"
  "2027-01-11T10:00", "anna"    => "3: no calendar named anna has been decla"
  "2027-01-11T10:00", ""        => "3: expected book NAME by CLIENT from STA"
}

test "a damaged scenario is read or refused, and never panics" (position: u16, byte: u8?) {
  var damaged = copy every_line.bytes
  at = Int(position) % damaged.size
  if byte is some(new) { damaged[at] = new } else { damaged.truncate(at) }
  _ = parse(damaged.utf8_lossy()) catch e {
    expect e.number >= 1
    return
  }
}

// A time in this unit is `factor * 10^zeros` nanoseconds.
table Unit | before: Str | after: Str | factor: Int | zeros: Int {
  ns       | ""          | "ns"       | 1           | 0
  us       | ""          | "us"       | 1           | 3
  micro    | ""          | "µs"       | 1           | 3
  ms       | ""          | "ms"       | 1           | 6
  s        | ""          | "s"        | 1           | 9
  m        | ""          | "m"        | 6           | 10
  minutes  | "+"         | "minutes"  | 6           | 10
  h        | ""          | "h"        | 36          | 11
  d        | ""          | "d"        | 864         | 11
  w        | ""          | "w"        | 6048        | 11
  y        | ""          | "y"        | 31536       | 12
  iso_s    | "PT"        | "S"        | 1           | 9
  iso_m    | "PT"        | "M"        | 6           | 10
  iso_h    | "P0DT"      | "H"        | 36          | 11
  iso_d    | "P"         | "DT0S"     | 864         | 11
  iso_w    | "P"         | "W"        | 6048        | 11
}

fn ms_in(word: Str) -> Int? {
  parse("stop {word}").stop catch _ { none }
}

// Writes a count of 10^-places, with a point.
fn with_places(count: Int, places: Int) -> Text {
  digits = count.zero_pad(places + 1)
  "{digits[..digits.size - places]}.{digits[digits.size - places..]}"
}

type Digits = Int where 0 <= it <= 99_999
type Padding = Int where 0 <= it <= 40

test "a time is taken exactly as written or refused, in any unit" (
  count: Digits,
  padding: Padding,
) {
  for unit in Unit.all {
    for places in 0..=12 {
      // The time is exactly `top / bottom` milliseconds.
      top = i128(count) * unit.factor * 10.pow(unit.zeros)
      bottom = i128(10.pow(places + 6))
      is_good = top % bottom == 0 and top / bottom <= (24h * 365).ms()
      word = "{unit.before}{with_places(count, places)}{"0".repeat(padding)}"
      expect ms_in("{word}{unit.after}") == if is_good { Int(top / bottom) } else { none }

      // No unit is large enough to make this last digit a whole nanosecond.
      expect ms_in("{word}{"0".repeat(20)}1{unit.after}") is none
    }
  }
}

test "the parts of a time are added up exactly, and only their sum has to be whole" (
  ms: Digits,
  part: Digits,
) {
  places = each(0..=12)
  error = each(0, 1)

  // The second part makes up what the first lacks.
  first = with_places((ms + 1) * 10.pow(places) - part % 10.pow(places), places)
  for (unit, zeros) in [("us", 3), ("ns", 6)] {
    second = with_places(part % 10.pow(places) * 10.pow(zeros) + error, places)
    expect ms_in("{first}ms{second}{unit}") == if error == 0 { ms + 1 } else { none }
  }
}

test ms_in {
  "0"                                     => 0
  "-0s"                                   => 0
  "-0.1ns"                                => none
  ".5s"                                   => 500
  "P1DT"                                  => 86_400_000
  "P1W1DT1H1M1.001S"                      => 694_861_001
  "0.9999995ms0.5ns"                      => 1
  "0.0166666666666666666666666666666667m" => none
  "0000000000000000000000000000000001s"   => 1000
  "31536000000000000ns"                   => 31_536_000_000
  "1y0.1ns"                               => none
  "1y1ms"                                 => none
  "30000y"                                => none
  "-30000y"                               => none
}

table Gap | text: Str {
  space   | " "
  tab     | "\t"
  several | " \t "
}

table Ending | text: Str {
  lf         | "\n"
  cr         | "\r"
  cr_lf      | "\r\n"
}

type Hash = absent | first | twice | inside | last
data Line { words: List<(Hash, Gap)>, ending: Ending }

// Each line declares calendars, so a word that's dropped is a calendar that's missing.
test "each word is read or refused, unless a # has begun a word on its line" (lines: List<Line>) {
  var text = "", names = List<Text>(), refused: (Int, Text)? = none
  for index, line in lines {
    var is_comment = false
    for at, (hash, gap) in line.words {
      name = "nanny{index}_{at}"
      word = match hash {
        :absent => name
        :first => "#{name}"
        :twice => "#{name}#2"
        :inside => "{name}#2"
        :last => "{name}#"
      }

      if hash is :first | :twice { is_comment = true }
      if at == 0 and not is_comment { text += "calendars " }
      text += "{word}{gap.text}"
      if not is_comment {
        names.push(word)
        if hash is not :absent and refused is none { refused = (index + 1, word) }
      }
    }

    // Otherwise, the last line's carriage return and this one's line feed would be one ending.
    if text.ends_with("\r") and line.ending is :lf { text += " " }
    text += line.ending.text
  }

  scenario = parse(text) catch e {
    expect refused is some((number, word)) and e.number == number and e.problem.contains("`{word}`")
    return
  }

  expect refused is none and scenario.calendars.meanings.keys() == names
}
