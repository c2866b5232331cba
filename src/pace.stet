// How a node that's stuck slows down in a long outage. Its usual waits grow slowly or not at all,
// so they'd have it try a hundred thousand times in a year, or more.

// An outage of ten minutes has to be recovered from as usual, and this leaves time for that.
const usual_ms = 15 * 60 * 1000

// An answer may come a twentieth of an outage later than usual. It can take several waits in a
// row, as when a backup frees the time that a rival wants, so this leaves room for six.
const fewest_waits = 6 * 20

// A node has no clock, but it's set up for its network. The default is the quickest there is.
pub data Pace { round_trip_ms: Int = 1, waits_per_outage: Int = fewest_waits }
  where round_trip_ms > 0 and waits_per_outage >= fewest_waits

// A try and its reply both have to arrive. Where they may not, there are more tries by the square
// of how many it takes on average, which leaves room for a run of bad luck too.
pub fn Pace.new(round_trip_ms: Int, percent_lost: Int) -> Pace {
  require round_trip_ms > 0, 0 <= percent_lost <= 100

  if percent_lost == 100 { return Pace { round_trip_ms } }  // There's no answer to be late.
  Pace { round_trip_ms, waits_per_outage: fewest_waits * 100.pow(4) / (100 - percent_lost).pow(4) }
}

// How many round trips to add to the usual wait, for a node that has waited this many in vain.
pub fn Pace.extra(self, usual: Int, waited: Int) -> Int {
  require usual >= 0

  // Nothing changes in ten minutes, and six waits add no more than a twentieth of the outage.
  claim if waited * @round_trip_ms <= 10 * 60 * 1000 { result == 0 }
  claim result == 0 or 0 < 6 * 20 * result <= waited

  if waited <= usual_ms / @round_trip_ms { return 0 }
  max(waited / @waits_per_outage - usual, 0)
}
