// What a client makes of a no. A replica may have missed a change, or the booking that's to be
// changed, so even a no from every replica can be out of date. Each no comes with its evidence, and
// the client refuses a plan only if that shows a reason.
part objection_claims

import ./booking { Booking, Calendar, Plan, Proposal }
import ./message { Action, Address, Message, Outbox, Reason, adds_only, only_asks }
import ./quorum { GroupSize, majority }
import ./record { Entries, ended_in }

// What a replica knew as it said no, or when it was asked after a no.
pub data Objection { calendar: Calendar, replica: Int, view: Int, evidence: Frozen<Entries> }

pub fn objection_in(from: Address, message: Message) -> Objection? {
  :replica(calendar, replica) = from else return none
  match message {
    :reply(view, _, _, some(evidence)) | :evidence(view, _, evidence) => {
      Objection { calendar, replica, view, evidence }
    }
    else => none
  }
}

pub fn Objection.has_booked(self, proposal: Proposal) -> Bool {
  @evidence.value.get(proposal) is some(entry) and entry.is_booked()
}

// Why the proposal's plan can be refused, if it can.
pub fn reason_to_refuse(replicas: GroupSize, proposal: Proposal, heard: [Objection]) -> Reason? {
  claim if result is some(reason) { shows(replicas, proposal, heard, reason) }
  claim if result is none {
    every reason: Reason { not shows(replicas, proposal, heard, reason) }
  }

  if proposal.plan.ends is some(booking)
      and (has_ended(proposal, booking, heard) or never_began(replicas, booking, heard)) {
    return :not_standing
  }

  if heard.any(objection => is_time_taken(replicas, proposal, objection, heard)) {
    :time_taken
  } else {
    none
  }
}

// An end is for good, so one replica's word is enough.
fn has_ended(proposal: Proposal, booking: Booking, heard: [Objection]) -> Bool {
  claim result == shows_end(proposal, booking, heard)

  heard.any(objection => {
    objection.evidence.value.any((change, entry) => {
      entry.is_booked() and change.plan.ends == booking and change != proposal
    })
  })
}

// One calendar's word isn't enough, as an attempt that's yet to reach it may have another's yes.
fn never_began(replicas: GroupSize, booking: Booking, heard: [Objection]) -> Bool {
  claim result == shows_no_start(replicas, booking, heard)

  booking.involved().all(calendar => {
    is_unheard_of(replicas, calendar, heard, plan => plan.makes == booking)
  })
}

// Whether one of the booking's calendars hasn't heard of it, so that it's worth hearing the rest.
pub fn may_never_have_begun(replicas: GroupSize, booking: Booking, heard: [Objection]) -> Bool {
  booking.calendars.any(calendar => {
    is_unheard_of(replicas, calendar, heard, plan => plan.makes == booking)
  })
}

// Asks for evidence from each replica that could hold the change's booking, and has yet to give
// any.
pub fn ask_the_rest(replicas: GroupSize, change: Proposal, heard: [Objection], edit out: Outbox) {
  claim adds_only(old out, out, action => only_asks(action))

  booking = change.plan.ends else panic("only a change needs a booking to stand")
  answered = Set.of(heard.map(objection => (objection.calendar, objection.replica)))
  for calendar in booking.involved() {
    for replica in 0..replicas {
      if not answered.has((calendar, replica)) {
        out.push(:send(:replica(calendar, replica), :ask_evidence(change)))
      }
    }
  }
}

// Whether the objection names a booking that's in the way, and that no change had ended.
fn is_time_taken(
  replicas: GroupSize,
  proposal: Proposal,
  objection: Objection,
  heard: [Objection],
) -> Bool {
  claim result == any rival: Proposal { shows_rival(replicas, proposal, heard, objection, rival) }

  ended = ended_in(objection.evidence.value)
  objection.evidence.value.any((rival, entry) => {
    entry.is_booked()
      and rival != proposal
      and rival.plan.makes is some(booking)
      and proposal.plan.wants_time_of(booking, objection.calendar)
      and proposal.plan.ends != booking
      and not ended.has(booking)
      and is_unheard_of(replicas, objection.calendar, heard, plan => plan.ends == booking)
  })
}

// Whether a majority of the calendar's replicas had no such plan, even as only held. A commit takes
// a majority's yes, so none had committed when they were asked.
fn is_unheard_of(
  replicas: GroupSize,
  calendar: Calendar,
  heard: [Objection],
  is_such: fn(Plan) -> Bool,
) -> Bool {
  claim result == majority_lacks(replicas, calendar, heard, is_such)

  unaware = List.filled_by(replicas, replica => {
    heard.any(objection => {
      (objection.calendar, objection.replica) == (calendar, replica)
        and not objection.evidence.value.any((other, _) => is_such(other.plan.value))
    })
  })

  unaware.count(is_unaware => is_unaware) >= majority(replicas)
}

// Tells each replica that objected of the commits that it missed and another has applied, so that
// the next attempt gets a better answer. Nothing else would, short of a merge.
pub fn catch_up(plan: Plan, heard: [Objection], edit out: Outbox) {
  claim adds_only(old out, out, action => passes_on(heard, action))

  var passed = Set<(Calendar, Proposal)>()
  for source in heard {
    for news, entry in source.evidence.value {
      // A replica that only missed a booking in the plan's way isn't holding the plan up.
      matters = news.plan.ends is not none or news.plan.makes == plan.ends
      if entry.is_booked() and matters and passed.add((source.calendar, news)) {
        pass_on(source, news, heard, edit out)
      }
    }
  }
}

fn pass_on(source: Objection, news: Proposal, heard: [Objection], edit out: Outbox) {
  claim adds_only(old out, out, action => {
    action is :send(:replica(calendar, _), :request(view, told, :apply(:commit)))
      and (calendar, view, told) == (source.calendar, source.view, news)
  })

  var told = Set<Int>()
  for other in heard {
    if other.calendar == source.calendar
        and not other.has_booked(news)
        and told.add(other.replica) {
      out.push(
        :send(:replica(other.calendar, other.replica), :request(source.view, news, :apply(:commit)))
      )
    }
  }
}
