// A calendar as its replicas' records have it, and not as the clients believe it to be. The report
// prints it, and the audit looks in it for the bookings that committed.
import ./booking { Booking, Calendar, Proposal }
import ./cluster { Cluster }
import ./record { Entry }

pub data Listing {
  booked: Set<Booking> = Set(),
  held: Set<Booking> = Set(),
  ended: Set<Booking> = Set(),  // A record that missed the change may still have one of these.
}

pub fn Listing.new(cluster: Cluster, calendar: Calendar) -> Listing {
  claim every booking: Booking { result.has(booking) == is_listed(cluster, calendar, booking) }

  var listing = Listing {}
  for index in 0..cluster.replicas {
    invariant listing.covers(cluster, calendar, index) and listing.is_sound(cluster, calendar)

    record = cluster.record_of(calendar, index) else continue
    for proposal, entry in record.entries {
      invariant listing.covers(cluster, calendar, index) and listing.is_sound(cluster, calendar)
      invariant every done, known in record.entries {
        _rest.has(done) or listing.reflects(calendar, done, known)
      }

      if entry.is_booked() and proposal.plan.ends is some(ended) { listing.ended.add(ended) }
      booking = proposal.plan.makes_in(calendar) else continue
      if entry.is_booked() {
        listing.booked.add(booking)
      } else if entry.is_held() {
        listing.held.add(booking)
      }
    }
  }

  listing
}

pub fn Listing.has(self, booking: Booking) -> Bool {
  (@booked.has(booking) or @held.has(booking)) and not @ended.has(booking)
}

pub fn Listing.bookings(self) -> List<Booking> {
  @booked.union(@held).keys().filter(booking => @has(booking))
}

// Whether a record that the calendar still has keeps time for any attempt at the booking, and none
// has applied a change to it.
pub spec fn is_listed(cluster: Cluster, calendar: Calendar, booking: Booking) -> Bool {
  is_kept(cluster, calendar, booking) and not is_ended(cluster, calendar, booking)
}

spec fn is_kept(cluster: Cluster, calendar: Calendar, booking: Booking) -> Bool {
  any index in 0..cluster.replicas {
    cluster.record_of(calendar, index) is some(record) and any proposal, entry in record.entries {
      proposal.plan.makes_in(calendar) == booking and (entry.is_booked() or entry.is_held())
    }
  }
}

spec fn is_ended(cluster: Cluster, calendar: Calendar, booking: Booking) -> Bool {
  any index in 0..cluster.replicas {
    cluster.record_of(calendar, index) is some(record) and any proposal, entry in record.entries {
      proposal.plan.ends == booking and entry.is_booked()
    }
  }
}

spec fn Listing.is_sound(self, cluster: Cluster, calendar: Calendar) -> Bool {
  every booking: Booking {
    (not (@booked.has(booking) or @held.has(booking)) or is_kept(cluster, calendar, booking))
      and (not @ended.has(booking) or is_ended(cluster, calendar, booking))
  }
}

// Whether it has all that the first few replicas' records have.
spec fn Listing.covers(self, cluster: Cluster, calendar: Calendar, replicas: Int) -> Bool {
  every index in 0..replicas {
    cluster.record_of(calendar, index) is not some(record)
      or every proposal, entry in record.entries { @reflects(calendar, proposal, entry) }
  }
}

spec fn Listing.reflects(self, calendar: Calendar, proposal: Proposal, entry: Entry) -> Bool {
  (proposal.plan.ends is not some(ended) or not entry.is_booked() or @ended.has(ended))
    and if proposal.plan.makes_in(calendar) is some(made)
        and (entry.is_booked() or entry.is_held()) {
          @booked.has(made) or @held.has(made)
        } else {
          true
        }
}
