// How long each node waits, and how one that's stuck slows down. Safety depends on none of this.
// Every wait is a number of round trips, since a node has no clock.
import random
import ./quorum { GroupSize }

// The usual waits grow slowly or not at all, so they'd have a node try a hundred thousand times in
// a year, or more. A Pace lengthens them in a long outage, and is set up for the node's network.
pub type Pace { round_trip_ms: Int, waits_per_outage: Int }
  where round_trip_ms > 0 and waits_per_outage >= fewest_waits

// An outage of ten minutes has to be recovered from as usual, and this leaves time for that.
const usual_ms = 15 * 60 * 1000

// An answer may come a twentieth of an outage later than usual. It can take several waits in a
// row, as when a backup frees the time that a rival wants, so this leaves room for six.
const fewest_waits = 6 * 20

// A try and its reply both have to arrive. Where they may not, there are more tries by the square
// of how many it takes on average, which leaves room for a run of bad luck too.
pub fn Pace.new(round_trip_ms: Int, percent_lost: Int) -> Pace {
  require round_trip_ms > 0, 0 <= percent_lost <= 100

  // There's no answer to be late.
  if percent_lost == 100 {
    return Pace { round_trip_ms, waits_per_outage: fewest_waits }
  }

  Pace { round_trip_ms, waits_per_outage: fewest_waits * 100.pow(4) / (100 - percent_lost).pow(4) }
}

// How many round trips to add to the usual wait, for a node that has waited this many in vain.
fn Pace.extra(self, usual: Int, waited: Int) -> Int {
  require usual >= 0

  // Nothing changes in ten minutes, and six waits add no more than a twentieth of the outage.
  claim if waited * @round_trip_ms <= 10 * 60 * 1000 { result == 0 }
  claim result == 0 or 0 < 6 * 20 * result <= waited

  if waited <= usual_ms / @round_trip_ms { return 0 }
  max(waited / @waits_per_outage - usual, 0)
}

// How long a node has waited for one thing in vain. A coordinator's is since it last heard anything
// new, and a client's is all the time between its attempts at a request.
pub type Stall { waited: Int = 0 }

pub fn Stall.new() -> Stall { Stall {} }

// Makes a wait longer if this is a long outage, and counts it. A random wait's `usual` is its
// spread, so that it stays random.
fn Stall.lengthen(edit self, pace: Pace, wait: Int, usual: Int) -> Int {
  longer = wait + pace.extra(usual, @waited)
  @waited += longer
  longer
}

// How long a coordinator waits for replies at first.
pub const first_wait_for_replies = 1

// After this many timeouts, a coordinator waits a round trip longer between them. Otherwise a
// calendar that has stopped would be flooded by all who are waiting for it.
const timeouts_per_slowdown = 4

pub fn Stall.wait_for_replies(edit self, pace: Pace, timeouts: Int) -> Int {
  usual = first_wait_for_replies + timeouts / timeouts_per_slowdown
  @lengthen(pace, usual, usual)
}

// Long enough for an abort to be noted and applied, so that an attempt doesn't meet the last one.
const shortest_backoff = 2

// The wait stops doubling at about 4,000 round trips, which spreads out a few thousand rivals.
const max_backoff_doublings = 11

// How long a client waits after this many attempts have aborted. A random wait keeps bookings that
// blocked each other from doing so again.
pub fn Stall.wait_to_retry(edit self, pace: Pace, attempts: Int, edit jitter: random.Rng) -> Int {
  spread = 2 << min(attempts, max_backoff_doublings)
  @lengthen(pace, shortest_backoff + jitter.below(spread), usual: spread)
}

// How long the first replica waits for an outcome before it takes over from the client, and how
// much longer each other replica waits.
const client_patience = 6
const backup_patience = 4

// Once a replica has taken over, it looks no more often than its backup asks, so it slows down too.
pub fn wait_for_outcome(replica: Int, backup_wait: Int?) -> Int {
  max(client_patience + replica * backup_patience, backup_wait else 0)
}

// How many timeouts a view's leader gets before the next replica has a turn.
pub const leader_patience = 4

// How long a replica waits between calls to merge, which is a round trip longer each time that
// every leader has had a turn in vain. This takes no Pace. A replica makes the same calls however
// many requests are stuck, so they cost little. And it can take a whole turn of each leader to find
// one that's up, which is more waits in a row than a Pace leaves room for.
pub fn wait_for_merge(replicas: GroupSize, timeouts: Int) -> Int {
  1 + timeouts / (leader_patience * replicas)
}

// A run that's still busy gets at least this many round trips after its last incident.
const shortest_recovery = 10_000

// How many milliseconds the nodes get to recover from faults that lasted until this time. Their
// longest waits are a 120th of the outage, so a tenth of it leaves room for a dozen in a row.
pub fn recovery_ms(round_trip_ms: Int, outage_ms: Int) -> Int {
  max(shortest_recovery * round_trip_ms, outage_ms / 10)
}
