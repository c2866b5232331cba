// A calendar as its replicas' records have it, and not as the clients believe it to be. The report
// prints it, and the audit looks in it for the bookings that committed.
import ./booking { Booking, Calendar }
import ./cluster { Cluster }

pub data Listing { booked: Set<Booking> = Set(), held: Set<Booking> = Set() }

pub fn Listing.new(cluster: Cluster, calendar: Calendar) -> Listing {
  claim every booking: Booking { result.has(booking) == is_listed(cluster, calendar, booking) }

  var listing = Listing {}
  for index in 0..cluster.replicas {
    invariant listing.covers(cluster, calendar, index)

    record = cluster.record_of(calendar, index) else continue
    for proposal, entry in record.entries {
      invariant listing.covers(cluster, calendar, index)
      invariant every done, known in record.entries {
        if not _rest.has(done) and (known.is_booked() or known.is_held()) {
          done.plan.makes_in(calendar) is not some(made) or listing.has(made)
        }
      }

      booking = proposal.plan.makes_in(calendar) else continue
      if entry.is_booked() {
        listing.booked.add(booking)
      } else if entry.is_held() {
        listing.held.add(booking)
      }
    }
  }

  listing
}

pub fn Listing.has(self, booking: Booking) -> Bool { @booked.has(booking) or @held.has(booking) }

// Whether a record that the calendar still has keeps time for any attempt at the booking.
pub spec fn is_listed(cluster: Cluster, calendar: Calendar, booking: Booking) -> Bool {
  any index in 0..cluster.replicas {
    cluster.record_of(calendar, index) is some(record) and any proposal, entry in record.entries {
      proposal.plan.makes_in(calendar) == booking and (entry.is_booked() or entry.is_held())
    }
  }
}

// Whether it has all that the first few replicas' records keep time for.
spec fn Listing.covers(self, cluster: Cluster, calendar: Calendar, replicas: Int) -> Bool {
  every index in 0..replicas {
    cluster.record_of(calendar, index) is not some(record)
      or every proposal, entry in record.entries {
        if entry.is_booked() or entry.is_held() {
          proposal.plan.makes_in(calendar) is not some(made) or @has(made)
        }
      }
  }
}
