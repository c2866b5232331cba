// What the claims on objections say: when they show a reason, and what a client may pass on.
part of objection

pub spec fn shows(
  replicas: GroupSize,
  asked: Proposal,
  heard: [Objection],
  reason: Reason,
) -> Bool {
  match reason {
    :time_taken => any objection in heard {
      any rival: Proposal { shows_rival(replicas, asked, heard, objection, rival) }
    }
    :not_standing => asked.plan.ends is some(booking)
      and (shows_end(asked, booking, heard) or shows_no_start(replicas, booking, heard))
  }
}

// Whether a majority holds no attempt at the booking, in each calendar that could.
pub spec fn shows_no_start(replicas: GroupSize, booking: Booking, heard: [Objection]) -> Bool {
  every calendar in booking.calendars + (booking.vacates?.value else []) {
    majority_lacks(replicas, calendar, heard, plan => plan.makes == booking)
  }
}

pub spec fn shows_end(asked: Proposal, booking: Booking, heard: [Objection]) -> Bool {
  any objection in heard {
    any change: Proposal {
      objection.has_booked(change) and change.plan.ends == booking and change != asked
    }
  }
}

// Whether the objection has the rival booked in the way, and a majority knows of no change to it.
pub spec fn shows_rival(
  replicas: GroupSize,
  asked: Proposal,
  heard: [Objection],
  objection: Objection,
  rival: Proposal,
) -> Bool {
  objection.has_booked(rival)
    and rival != asked
    and rival.plan.makes is some(booking)
    and asked.plan.wants_time_of(booking, objection.calendar)
    and asked.plan.ends != booking
    and not (any change: Proposal { objection.has_booked(change) and change.plan.ends == booking })
    and majority_lacks(replicas, objection.calendar, heard, plan => plan.ends == booking)
}

pub spec fn majority_lacks(
  replicas: GroupSize,
  calendar: Calendar,
  heard: [Objection],
  is_such: fn(Plan) -> Bool,
) -> Bool {
  range_list(0, replicas).count(replica => {
    any objection in heard {
      (objection.calendar, objection.replica) == (calendar, replica)
        and every other, _ in objection.evidence.value { not is_such(other.plan.value) }
    }
  }) >= majority(replicas)
}

// Whether the action has a calendar apply a commit in a view in which one of its replicas has.
pub spec fn passes_on(heard: [Objection], action: Action) -> Bool {
  action is :send(:replica(calendar, _), :request(view, news, :apply(:commit)))
    and any source in heard {
      (source.calendar, source.view) == (calendar, view) and source.has_booked(news)
    }
}
