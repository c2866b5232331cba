// These tests run the real main on a simulated machine.
import random
import server/scenarios { CommandResult, run_command, write_file }
import ./samples { FewReplicas, broken_scenario }

const one_booking = """
  replicas 1
  delay 5ms 5ms
  calendars ana
  clients desk
  at 0ms book twins by desk from 2027-01-11T09:00 to 2027-01-11T12:00 with ana
  """

const clean_audit = """
  Audit
    ok      No nanny has two committed bookings that overlap
    ok      A booking commits in every calendar or in none, and only once
    ok      No answer that was final is reversed
    ok      A booking is refused only if its time is taken
    ok      A booking is canceled or moved in every calendar or in none, and only once

  """

fn with_tool(scene: fn()) {
  scenarios.run(main, autostart: false, files: [("one", one_booking)], scene)
}

fn one_booking_trace() -> Text {
  lines = [
    "      0ms  desk takes twins",
    "      0ms  twins#1: desk proposes attempt 1",
    "      5ms  desk -> ana/1, view 0, twins#1: propose",
    "     10ms  ana/1 -> desk, view 0, twins#1: votes yes",
    "     10ms  twins#1: desk has a final yes from ana: fast quorum (yes)",
    "     10ms  twins#1: desk commits attempt 1",
    "     15ms  desk -> ana/1, view 0, twins#1: settle on yes",
    "     15ms  desk -> ana/1, view 0, twins#1: note commit",
    "     20ms  ana/1 -> desk, view 0, twins#1: settled on yes",
    "     20ms  ana/1 -> desk, view 0, twins#1: settled on yes, commit noted",
    "     25ms  desk -> ana/1, view 0, twins#1: apply commit",
  ]
  lines.join("\n") + "\n"
}

test "a trace shows every message, from a file or standard input" with scenarios {
  with_tool(() => {
    expected = CommandResult { stdout: "{one_booking_trace()}\n{clean_audit}" }
    expect run_command("trace one") == expected
    expect run_command("trace -", input: one_booking) == expected
  })
}

test "a summary leaves out the paths, the faults and the time of the end" with scenarios {
  heading = "twins (ana; 2027-01-11T09:00 to 2027-01-11T12:00)"
  calendars = "Calendars\n  ana\n    2027-01-11T09:00 to 2027-01-11T12:00  twins"
  (input, expected) = each(
    ("", "Calendars\n\nAll quiet: no bookings"),
    (
      "{one_booking}\nat 1s crash desk",
      "{heading}: committed\n\n{calendars}\n\nAll quiet: 1 committed",
    ),
    (
      "{one_booking}\nstop 6ms",
      "{heading}: undecided\n\n{calendars} (only held)\n\nStopped with work left: 1 undecided",
    ),
  )

  with_tool(() => {
    expect run_command("summary -", input: input)
      == CommandResult { stdout: "{expected}\n\n{clean_audit}" }
  })
}

test "input that can't be used exits with 2" with scenarios {
  with_tool(() => {
    expect run_command("trace x")
      == CommandResult { exit_code: 2, stderr: "nannies: \"x\": no such file or folder\n" }
    write_file("bad", "\nlost 5")
    expect run_command("trace bad") == CommandResult {
      exit_code: 2,
      stderr: "nannies: bad:2: expected 0% to 100%, but found `5`\n",
    }

    write_file("bytes", [u8(255)])
    expect run_command("trace bytes")
      == CommandResult { exit_code: 2, stderr: "nannies: bytes: the scenario isn't UTF-8\n" }
    expect run_command("").exit_code == 2
  })
}

// scenarios/ has the samples for a newcomer. test/fixtures/ has the other scenarios, and what the
// commands print for both: `nannies run race.txt` prints race.run, and so on.
const sample_files = embed "../scenarios/"
const fixture_files = embed "../test/fixtures/"

fn file_names() -> List<Text> { (sample_files[..] + fixture_files).map(file => "{file.0}") }

fn file_text(name: Str) -> Text {
  (_, bytes) = sample_files.first_where(file => file.0 == name)
    else fixture_files.first_where(file => file.0 == name)
    else panic("there's no such sample or fixture")
  bytes.utf8_lossy()
}

test "a scenario prints what its fixture has, and exits with 1 just if that has a loss"
    with scenarios {
  fixture = each(file_names().filter(name => not name.ends_with(".txt")))
  (name, some(command)) = fixture.cut('.') else panic("a fixture's name ends with its command")
  expected = file_text(fixture)
  with_tool(() => {
    write_file("scenario", file_text("{name}.txt"))
    expect run_command("{command} scenario")
      == CommandResult { exit_code: u8(expected.contains("\n  LOST ")), stdout: expected }
  })
}

test "every scenario has a fixture of what it prints" {
  name = each(file_names().filter_map(file => file.strip_suffix(".txt").map(stem => "{stem}")))
  expect ["run", "summary", "trace"].any(command => file_names().has("{name}.{command}"))
}

const readme: [u8] = embed "../README.md"

test "README.md shows its samples and their output as they are" {
  name = each("first.txt", "first.run", "every_line.txt")
  shown = file_text(name).lines().map(line => if line.is_empty() { "" } else { "    {line}" })
  expect readme.contains("\n\n{shown.join("\n")}\n\n")
}

test "a generated scenario can be run, and gives the same report each time" with scenarios {
  with_tool(() => {
    generated = run_command("generate --seed 5 --replicas 5").stdout
    expect generated.starts_with("seed 5\nreplicas 5\n")
    first = run_command("run -", input: generated)
    expect first.exit_code == 0 and first.stdout.ends_with(clean_audit)
    expect run_command("run -", input: generated) == first
    expect run_command("generate --seed 5 --replicas 5 --changes 0").stdout == generated
    expect run_command("generate --changes -1").exit_code == 2
    expect run_command("generate --calendars 0").exit_code == 2
  })
}

test "a seed always generates the same scenario" with scenarios {
  expected = """
    seed 3
    replicas 3
    delay 1ms 12ms
    lost 4%
    repeated 0%
    late 2%
    calendars ana ben
    clients desk app phone

    at 21ms book care1 by phone from 2027-01-11T18:00 to 2027-01-11T19:00 with ana ben
    at 31ms move care1 as moved3 by phone from 2027-01-11T14:00 to 2027-01-11T15:00 with ana ben
    at 57ms book care2 by phone from 2027-01-11T08:00 to 2027-01-11T12:00 with ben ana
    at 75ms book care3 by phone from 2027-01-11T18:00 to 2027-01-11T21:00 with ana ben
    at 86ms cut desk ben/3
    at 161ms cancel care2 by desk
    at 297ms cancel care2 by app
    at 348ms heal desk ben/3

    """

  with_tool(() => {
    expect run_command("generate --seed 3 --bookings 3 --changes 3 --calendars 2")
      == CommandResult { stdout: expected }
  })
}

test "a search counts what its runs went through" with scenarios {
  expected = """
    bookings: 210 committed, 97 refused
    answers:  312 by fast quorum, 207 by second round
    recovery: 53 crashes, 42 merges, 101 takeovers
    0 of 20 runs went wrong

    """

  with_tool(() => {
    expect run_command("search 20 --seed 3 --changes 6") == CommandResult { stdout: expected }
  })
}

test "a search says how many runs went wrong" with scenarios {
  with_tool(() => {
    result = run_command("search 2 --bookings 4")
    expect result.exit_code == 0 and result.stdout.ends_with("0 of 2 runs went wrong\n")
    changing = run_command("search 2 --bookings 4 --changes 6")
    expect changing.exit_code == 0 and changing.stdout.ends_with("0 of 2 runs went wrong\n")
    expect changing.stdout != result.stdout
    expect run_command("search 0").exit_code == 2
  })
}

test "a trace shows lost messages, merges and takeovers" with scenarios {
  with_tool(() => {
    trace = run_command("trace -", input: file_text("crashes.txt")).stdout
    for line in [
      "10ms  lost: desk -> ana/1, view 0, twins#1: settle on yes",
      "25ms  ana/3 -> ana/2, join view 1",
      "30ms  ana/1 -> ana/2, join view 1, with a record from view 0",
      "35ms  ana/2 -> ana/3, start view 1",
      "282ms  ana/1 -> ana/1, view 1, sleepover#1: merge to settle it",
    ] {
      expect trace.contains(" {line}\n")
    }
  })
}

test "a run or a trace that breaks a rule says so, and exits with 1" {
  broken = broken_scenario()
  expect (if each(true, false) { print_report(broken) } else { print_trace(broken) }) == 1
  expect Console.print.calls.any(call => {
    call.args.t.contains("BROKEN  A booking commits in every calendar or in none")
  })
}

test "a trace of a run that lost a committed booking names the loss, and exits with 1"
    with scenarios {
  audit = """
    Audit
      ok      No nanny has two committed bookings that overlap
      LOST    A booking commits in every calendar or in none, and only once: twins from ana
      ok      No answer that was final is reversed
      ok      A booking is refused only if its time is taken
      ok      A booking is canceled or moved in every calendar or in none, and only once

    """

  with_tool(() => {
    expect run_command("trace -", input: "{one_booking}\nat 1s crash ana/1") == CommandResult {
      exit_code: 1,
      stdout: "{one_booking_trace()}   1000ms  ana/1 crashes\n\n{audit}",
    }
  })
}

test "a change needs a name from an earlier line, and a move needs a new one too" with scenarios {
  care = "by desk from 2027-01-11T09:00 to 2027-01-11T12:00 with ana"
  (lines, problem) = each(
    (
      "at 1s cancel twins by desk\nat 0ms book twins {care}",
      "3: no booking named twins has been declared",
    ),
    ("at 1s move twins as twins {care}", "3: no booking named twins has been declared"),
    (
      "at 0ms book twins {care}\nat 1s move twins as twins {care}",
      "4: the name twins is already in use",
    ),
  )

  command = each("run", "summary")
  with_tool(() => {
    expect run_command("{command} -", input: "calendars ana\nclients desk\n{lines}\n")
      == CommandResult { exit_code: 2, stderr: "nannies: -:{problem}\n" }
  })
}

test "a path and a trace tell of changes, and why each was refused" with scenarios {
  (command, name, line) = each(
    ("run", "cancels", "desk refuses the cancel, as twins doesn't stand"),
    ("run", "failed_changes", "desk refuses the move, as its time is taken"),
    ("run", "failed_changes", "app refuses the move, as tea doesn't stand"),
    ("run", "missed_cancels", "app finds that the no may be out of date, and will try again"),
    ("trace", "cancels", "app takes cancel twins"),
    ("trace", "cancels", "app -> ben/1, view 0, cancel twins#1: propose"),
    ("trace", "moves", "app takes brunch, in place of twins"),
    ("trace", "cancel_waits_for_move", "app -> ana/1, cancel zoo#1: ask what bears on it"),
    (
      "trace",
      "cancel_waits_for_move",
      "ana/1 -> app, view 0, cancel zoo#1: 1 proposal bears on it",
    ),
    ("trace", "abort_heard", "app -> ana/1, park#1: ask for its outcome"),
    ("trace", "abort_heard", "ana/1 -> app, park#1: its outcome is abort"),
  )

  with_tool(() => {
    expect run_command("{command} -", input: file_text("{name}.txt")).stdout
      .contains("ms  {line}\n")
  })
}

test "a path and a trace say when a client gives up" with scenarios {
  input = file_text("giving_up_at_once.txt")
  with_tool(() => {
    expect run_command("run -", input: input).stdout.contains("\n  13000ms  app gives up\n\n")
    expect run_command("trace -", input: input).stdout.lines().any(line => {
      line.starts_with("  13000ms  park#") and line.ends_with(": app gives up")
    })
  })
}

test "a limit that's zero or isn't a time is refused, and quoted" with scenarios {
  (words, wanted) = each(
    ("0ms 0 -0s", "a limit that's more than zero"),
    ("1.5ms -1s 5 soon 1y1ms", "whole milliseconds up to a year, such as 20ms or 1.5s"),
  )

  care = "from 2027-01-11T09:00 to 2027-01-11T10:00 with ana"
  (before, after): (Str, Str) =
    each(("book park", care), ("cancel twins", ""), ("move twins as zoo", care))
  with_tool(() => {
    for word in words.words() {
      line = "at 1s {before} by desk within {word} {after}"
      expect run_command("summary -", input: "{one_booking}\n{line}") == CommandResult {
        exit_code: 2,
        stderr: "nannies: -:6: expected {wanted}, but found `{word}`\n",
      }
    }
  })
}

test "a limit that comes before its client is refused, with the file and the line" with scenarios {
  care = "by desk from 2027-01-11T09:00 to 2027-01-11T12:00 with ana"
  move = "move twins as zoo within 1s {care}"
  form = "move NAME as NEW_NAME by CLIENT from START to END with CALENDAR..."
  with_tool(() => {
    write_file("monday.txt", "calendars ana\nclients desk\nat 0s book twins {care}\nat 1s {move}\n")
    expect run_command("summary monday.txt") == CommandResult {
      exit_code: 2,
      stderr: "nannies: monday.txt:4: expected {form}, but found `{move}`\n",
    }
  })
}

// A generated scenario with crashes that spare nothing, which may stop with work under way.
fn reckless_scenario(replicas: GroupSize, changes: Changes, seed: u64) -> Text {
  var rng = random.new(seed)
  var text =
    generate.scenario_text(Shape { replicas, calendars: 2, clients: 2, bookings: 6, changes }, seed)
  for name in ["ana", "ben"] {
    for number in 1..=replicas {
      at = rng.below(400)
      if rng.below(2) == 0 { text += "at {at}ms crash {name}/{number}\n" }
      if rng.below(2) == 0 {
        text += "at {at + rng.below(100)}ms restart {name}/{number}\n"
      }
    }
  }

  text + "stop {rng.between(100, 1000)}ms\n"
}

// What a reader of a report would find missing, and what should have gone, going by its headings
// and its Calendars section.
fn losses_in(printed: Str) -> (List<Text>, List<Text>) {
  (paths, some(rest)) = printed.cut_text("\nCalendars\n") else panic("a report has calendars")
  var listed = Set<(Str, Str)>(), calendar: Str = ""
  for line in rest.cut_text("\n\n").0.lines() {
    words = line.words().list()
    if line.starts_with("    ") { listed.add((words[3], calendar)) } else { calendar = words[0] }
  }

  var missing = List<Text>(), lingering = List<Text>()
  for heading in paths.lines().filter(line => line.contains("): committed")) {
    words = heading.cut(';').0.words().list()
    for name in words[1..].map(word => word.trim_chars(ascii_set("(,"))) {
      if not heading.contains(", then ") {
        if not listed.has((words[0], name)) { missing.push("{words[0]} from {name}") }
      } else if listed.has((words[0], name)) and rest.contains("  {name} (only ") {
        lingering.push("{words[0]} in {name}")
      }
    }
  }

  (missing, lingering)
}

test "the audit and the exit code say just what the calendars lack, whatever crashed" (
  replicas: FewReplicas,
  seed: u64,
) with scenarios {
  set_time_limit(120s)
  input = reckless_scenario(replicas, each(0, 8), seed)
  with_tool(() => {
    reported = run_command("run -", input: input)
    (missing, lingering) = losses_in(reported.stdout)
    var audit: Text = clean_audit
    for (verb, losses) in [("commits", missing), ("is canceled or moved", lingering)] {
      rule = "A booking {verb} in every calendar or in none, and only once"
      if not losses.is_empty() {
        audit = audit.replace("ok      {rule}", "LOST    {rule}: {losses.join(", ")}")
      }
    }

    for command in ["run", "summary", "trace"] {
      result = run_command("{command} -", input: input)
      expect result.stdout.cut_text("\n\nAudit\n").1 == audit.strip_prefix("Audit\n")
      expect result.exit_code == u8(audit != clean_audit)
    }
  })
}

test "a time that isn't whole milliseconds is refused, however small the rest" with scenarios {
  word = each("1.001ms", "1.0001ms", "1000001ns", "0.0020000001s")
  line = each("at {word} crash desk", "delay {word} 5ms", "delay 1ms {word}", "stop {word}")
  wanted = "whole milliseconds up to a year, such as 20ms or 1.5s"
  with_tool(() => {
    expect run_command("run -", input: "calendars ana\nclients desk\n{line}\n") == CommandResult {
      exit_code: 2,
      stderr: "nannies: -:3: expected {wanted}, but found `{word}`\n",
    }
  })
}

test "a whole time is accepted however it's written" with scenarios {
  input = """
    calendars ana
    clients desk
    at 1.0000000ms crash desk
    at 0.002s restart desk
    at 3000000ns crash desk
    at 0.00001h restart desk
    at 1m0.5s crash desk
    """

  expected = """
    Faults and merges
          1ms  desk crashes
          2ms  desk restarts
          3ms  desk crashes
         36ms  desk restarts
      60500ms  desk crashes

    Calendars
      ana

    All quiet at 60500ms: no bookings

    {clean_audit}
    """

  with_tool(() => {
    expect run_command("run -", input: input) == CommandResult { stdout: expected }
  })
}

test "a word with a # inside it is refused, and quoted" with scenarios {
  (line, word) = each(
    ("at 0s book twins by desk from 2027-01-11T09:00 to 2027-01-11T12:00 with ana#2 ben", "ana#2"),
    ("calendars nanny#1 nanny#2", "nanny#1"),
    ("seed 7# lucky", "7#"),
  )

  with_tool(() => {
    expect run_command("summary -", input: "calendars ana ben\nclients desk\n{line}\n")
      == CommandResult {
        exit_code: 2,
        stderr: "nannies: -:3: expected a word with no # in it, but found `{word}`\n",
      }
  })
}

test "a carriage return ends a line, and its comment" with scenarios {
  care = "by desk from 2027-01-11T09:00 to 2027-01-11T12:00 with"
  input = "# Monday, family#7\rcalendars ana ben\t#both\r\nclients desk\r"
    + "at 0s book twins {care} ana #2 ben\rat 1s book park {care} ben\r"

  expected = """
    twins (ana; 2027-01-11T09:00 to 2027-01-11T12:00): committed
    park (ben; 2027-01-11T09:00 to 2027-01-11T12:00): committed

    Calendars
      ana
        2027-01-11T09:00 to 2027-01-11T12:00  twins
      ben
        2027-01-11T09:00 to 2027-01-11T12:00  park

    All quiet: 2 committed

    {clean_audit}
    """

  with_tool(() => {
    expect run_command("summary -", input: input) == CommandResult { stdout: expected }
  })
}
