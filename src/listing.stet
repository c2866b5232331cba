// A calendar as its replicas' records have it, and not as the clients believe it to be. The report
// prints it, and the audit looks in it for the bookings that committed.
import ./booking { Booking, Calendar }
import ./cluster { Cluster }

pub data Listing { booked: Set<Booking> = Set(), held: Set<Booking> = Set() }

pub fn Listing.new(cluster: Cluster, calendar: Calendar) -> Listing {
  var listing = Listing {}
  for index in 0..cluster.replicas {
    record = cluster.record_of(calendar, index) else continue
    for proposal, entry in record.entries {
      if entry.is_booked() {
        listing.booked.add(proposal.booking)
      } else if entry.is_held() {
        listing.held.add(proposal.booking)
      }
    }
  }

  listing
}

pub fn Listing.has(self, booking: Booking) -> Bool { @booked.has(booking) or @held.has(booking) }
