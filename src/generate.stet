// Makes up a scenario with contested bookings, changes and every kind of fault. It's written as
// text, so any run can be saved, edited and played again. Every fault is mended in the end, and no
// crash takes a majority's records, so a run of it has to go quiet.
import random
import time
import ./quorum { GroupSize }
import ./scenario { format_moment }

// Enough for any run that fits in memory, and few enough that the dates stay in range.
pub type Count = Int where 1 <= it <= 1_000_000

pub type Changes = Int where 0 <= it <= 1_000_000

pub data Shape {
  replicas: GroupSize,
  calendars: Count,
  clients: Count,
  bookings: Count,
  changes: Changes = 0,
}

// A booking that a change can name. `near` is the generated booking whose day it shares.
data Target { name: Text, at: Int, near: Int }

const nannies: List<Text> = ["ana", "ben", "cleo", "dev", "eva", "femi", "gus", "hana"]
const agents: List<Text> = ["desk", "app", "phone", "web"]

// On average, a booking is taken this often, and a fault lasts half as long as the longest.
const booking_interval_ms = 25
const longest_fault_ms = 300

// A change in a race comes this soon after what it races, and any other this soon after its
// booking.
const race_ms = 10
const longest_notice_ms = 400

// About this many bookings want each calendar on each day, so that some clash and some don't.
const bookings_a_day = 3

pub fn scenario_text(shape: Shape, seed: u64) -> Text {
  var rng = random.new(seed)
  var lines: List<Text> = [
    "seed {seed}",
    "replicas {shape.replicas}",
    "delay 1ms {rng.between(5, 15)}ms",
    "lost {rng.below(3) * 4}%",
    "repeated {rng.below(3) * 2}%",
    "late {rng.below(3) * 2}%",
    "calendars {List.filled_by(shape.calendars, index => name(nannies, index)).join(" ")}",
    "clients {List.filled_by(shape.clients, index => name(agents, index)).join(" ")}",
    "",
  ]

  var script = List<(Int, Text)>(), targets = List<Target>()
  for number in 0..shape.bookings {
    at = number * booking_interval_ms + rng.below(booking_interval_ms * 2)
    target = Target { name: "care{number + 1}", at, near: number }
    script.push((at, "book {target.name} {care(shape, number, edit rng)}"))
    targets.push(target)
    if rng.below(2) == 0 {
      start = at + rng.below(booking_interval_ms)
      (fault, repair) = fault_and_repair(shape, edit rng)
      script.push((start, fault))
      script.push((start + rng.between(1, longest_fault_ms), repair))
    }
  }

  // These are drawn last, so that the rest is the same with any number of them.
  script.append(changes(shape, targets, edit rng))
  for (at, incident) in script.sorted_by(line => line.0) { lines.push("at {at}ms {incident}") }
  lines.join("\n") + "\n"
}

fn name(names: [Text], index: Int) -> Text {
  if index < names.size {
    names[index]
  } else {
    "{names[index % names.size]}{index / names.size + 1}"
  }
}

// No change comes before its booking, so sorting by time leaves each name on an earlier line.
fn changes(shape: Shape, take targets: List<Target>, edit rng: random.Rng) -> List<(Int, Text)> {
  var script = List<(Int, Text)>(), last: Target? = none
  for number in 0..shape.changes {
    // One in four races the last change, and one in four of the rest races its booking.
    var target = targets[rng.below(targets.size)]
    if last is some(rival) and rng.below(4) == 0 {
      target = Target { ..rival, at: rival.at + rng.below(race_ms) }
    } else {
      target.at += rng.below(if rng.below(4) == 0 { race_ms } else { longest_notice_ms })
    }

    if rng.below(2) == 0 {
      client = name(agents, rng.below(shape.clients))
      script.push((target.at, "cancel {target.name} by {client}"))
    } else {
      moved = Target { ..target, name: "moved{number + 1}" }
      script.push(
        (target.at, "move {target.name} as {moved.name} {care(shape, target.near, edit rng)}")
      )
      targets.push(moved)
    }

    last = target
  }

  script
}

// The end of a line that books or moves, for the day that goes with a booking's number.
fn care(shape: Shape, number: Int, edit rng: random.Rng) -> Text {
  var calendars = List<Text>()
  for _ in 0..rng.between(1, 3) {
    calendars.push_unique(name(nannies, rng.below(shape.calendars)))
  }

  first_day = time.Date { year: 2027, month: 1, day: 11 }.start_of_day()
  day = 2 * number / (bookings_a_day * shape.calendars)
  start = first_day + 24h * day + 1h * rng.between(7, 18)
  end = start + 1h * rng.between(1, 4)
  client = name(agents, rng.below(shape.clients))
  times = "from {format_moment(start)} to {format_moment(end)}"
  "by {client} {times} with {calendars.join(" ")}"
}

fn fault_and_repair(shape: Shape, edit rng: random.Rng) -> (Text, Text) {
  client = name(agents, rng.below(shape.clients))
  calendar = name(nannies, rng.below(shape.calendars))
  replica = "{calendar}/{rng.between(1, shape.replicas)}"
  peer = "{calendar}/{rng.between(1, shape.replicas)}"
  match rng.below(6) {
    0 => ("crash {client}", "restart {client}")
    1..=3 => ("crash {replica} if spare", "restart {replica}")
    4 if peer != replica => ("cut {peer} {replica}", "heal {peer} {replica}")
    else => ("cut {client} {replica}", "heal {client} {replica}")
  }
}
