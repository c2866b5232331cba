// Makes up scenarios in which a booking named twins gets stuck, for the simulator's tests.
import random

// Whether links are cut between whole sites, or around a random part of the nodes.
pub type Cuts = by_site | by_node

pub data Outage {
  replicas: Int,
  seed: u64,
  cuts: Cuts,
  end: Int? = none,           // When every fault is mended, if ever.
  has_crashes: Bool = false,  // If the outage has an end, these spare a majority.
  has_rivals: Bool = false,   // If so, twins may come of a move, and has rivals and changes.
}

const booked_at = 100

// A site is one client, or all of one calendar's replicas.
type Site = List<Text>

data Cut { at: Int, from: Text, to: Text }

pub fn Outage.text(self) -> Text {
  var rng = random.new(@seed)
  var text = "seed {@seed}\nreplicas {@replicas}\ncalendars ana ben\nclients desk app\n"
  clients: List<Site> = [["desk"], ["app"]]
  calendars = ["ana", "ben"].map(name => List.filled_by(@replicas, index => "{name}/{index + 1}"))
  sites = clients + calendars
  cuts = match @cuts {
    :by_site => cut_sites(sites, edit rng)
    :by_node => cut_nodes(nodes_of(sites), edit rng)
  }

  for cut in cuts {
    text += "at {cut.at}ms cut {cut.from} {cut.to}\n"
    if @end is some(at) { text += "at {at}ms heal {cut.from} {cut.to}\n" }
  }

  if @has_crashes { text += @crashes(nodes_of(calendars), edit rng) }
  text + @requests(edit rng)
}

fn nodes_of(sites: [Site]) -> List<Text> { sites.flat_map(site => site) }

// From just before twins is booked until its first attempt would have ended.
fn moment_in_booking(edit rng: random.Rng) -> Int { booked_at - 10 + rng.below(30) }

// Cuts some pairs of sites apart, and a few other links, just as twins is booked.
fn cut_sites(sites: [Site], edit rng: random.Rng) -> List<Cut> {
  var cuts = List<Cut>()
  for index, site in sites {
    for other in sites[..index] {
      is_apart = rng.below(2) == 0
      for from in site {
        for to in other.filter(_ => is_apart or rng.below(10) == 0) {
          cuts.push(Cut { at: booked_at, from, to })
        }
      }
    }
  }

  cuts
}

// Cuts a random part of the nodes off from the rest, each at a moment of its own.
fn cut_nodes(nodes: [Text], edit rng: random.Rng) -> List<Cut> {
  var cuts = List<Cut>()
  apart = nodes.filter(_ => rng.below(3) == 0)
  for from in apart {
    at = moment_in_booking(edit rng)
    for to in nodes.filter(node => not apart.has(node)) { cuts.push(Cut { at, from, to }) }
  }

  cuts
}

// Crashes some of the replicas, a few of which soon restart.
fn Outage.crashes(self, replicas: [Text], edit rng: random.Rng) -> Text {
  var text = ""
  condition = if @end is none { "" } else { " if spare" }
  for replica in replicas.filter(_ => rng.below(3) == 0) {
    text += "at {moment_in_booking(edit rng)}ms crash {replica}{condition}\n"
    if rng.below(2) == 0 { text += "at {booked_at + 20}ms restart {replica}\n" }
    if @end is some(at) { text += "at {at}ms restart {replica}\n" }
  }

  text
}

fn Outage.requests(self, edit rng: random.Rng) -> Text {
  care = "from 2027-01-11T09:00 to 2027-01-11T12:00 with"
  var text = "at {booked_at}ms book twins by desk {care} ana ben\n"
  if not @has_rivals { return text }
  if rng.below(2) == 1 {
    text = "at 0ms book tea by desk {care} ana\n"
      + "at {booked_at}ms move tea as twins by desk {care} ben\n"
  }

  for number in 0..rng.between(1, 3) {
    client = if rng.below(4) == 0 { "desk" } else { "app" }
    nannies = ["ana", "ben", "ana ben"][rng.below(3)]
    text += "at {rng.between(booked_at, 400)}ms " + match rng.below(3) {
      0 => "cancel twins by {client}\n"
      1 => "move twins as care{number} by {client} {care} {nannies}\n"
      else => "book care{number} by {client} {care} {nannies}\n"
    }
  }

  text
}
