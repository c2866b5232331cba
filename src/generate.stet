// Makes up a scenario with contested bookings and every kind of fault. It's written as text, so any
// run can be saved, edited and played again. Every fault is mended in the end, and no crash takes a
// majority's records, so a run of it has to go quiet.
import random
import time
import ./quorum { GroupSize }
import ./scenario { format_moment }

// Enough for any run that fits in memory, and few enough that the dates stay in range.
pub type Count = Int where 1 <= it <= 1_000_000

pub data Shape { replicas: GroupSize, calendars: Count, clients: Count, bookings: Count }

const nannies: List<Text> = ["ana", "ben", "cleo", "dev", "eva", "femi", "gus", "hana"]
const agents: List<Text> = ["desk", "app", "phone", "web"]

// On average, a booking is taken this often, and a fault lasts half as long as the longest.
const booking_interval_ms = 25
const longest_fault_ms = 300

// About this many bookings want each calendar on each day, so that some clash and some don't.
const bookings_a_day = 3

pub fn scenario_text(shape: Shape, seed: u64) -> Text {
  var rng = random.new(seed)
  var lines: List<Text> = [
    "seed {seed}",
    "replicas {shape.replicas}",
    "delay 1ms {rng.between(5, 15)}ms",
    "lost {rng.below(3) * 4}%",
    "repeated {rng.below(3) * 2}%",
    "late {rng.below(3) * 2}%",
    "calendars {List.filled_by(shape.calendars, index => name(nannies, index)).join(" ")}",
    "clients {List.filled_by(shape.clients, index => name(agents, index)).join(" ")}",
    "",
  ]

  var script = List<(Int, Text)>()
  for number in 0..shape.bookings {
    at = number * booking_interval_ms + rng.below(booking_interval_ms * 2)
    script.push((at, booking(shape, number, edit rng)))
    if rng.below(2) == 0 {
      start = at + rng.below(booking_interval_ms)
      (fault, repair) = fault_and_repair(shape, edit rng)
      script.push((start, fault))
      script.push((start + rng.between(1, longest_fault_ms), repair))
    }
  }

  for (at, incident) in script.sorted_by(line => line.0) { lines.push("at {at}ms {incident}") }
  lines.join("\n") + "\n"
}

fn name(names: [Text], index: Int) -> Text {
  if index < names.size {
    names[index]
  } else {
    "{names[index % names.size]}{index / names.size + 1}"
  }
}

fn booking(shape: Shape, number: Int, edit rng: random.Rng) -> Text {
  var calendars = List<Text>()
  for _ in 0..rng.between(1, 3) {
    calendars.push_unique(name(nannies, rng.below(shape.calendars)))
  }

  first_day = time.Date { year: 2027, month: 1, day: 11 }.start_of_day()
  day = 2 * number / (bookings_a_day * shape.calendars)
  start = first_day + 24h * day + 1h * rng.between(7, 18)
  end = start + 1h * rng.between(1, 4)
  client = name(agents, rng.below(shape.clients))
  times = "from {format_moment(start)} to {format_moment(end)}"
  "book care{number + 1} by {client} {times} with {calendars.join(" ")}"
}

fn fault_and_repair(shape: Shape, edit rng: random.Rng) -> (Text, Text) {
  client = name(agents, rng.below(shape.clients))
  calendar = name(nannies, rng.below(shape.calendars))
  replica = "{calendar}/{rng.between(1, shape.replicas)}"
  peer = "{calendar}/{rng.between(1, shape.replicas)}"
  match rng.below(6) {
    0 => ("crash {client}", "restart {client}")
    1..=3 => ("crash {replica} if spare", "restart {replica}")
    4 if peer != replica => ("cut {peer} {replica}", "heal {peer} {replica}")
    else => ("cut {client} {replica}", "heal {client} {replica}")
  }
}
