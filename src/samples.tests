// Sample values that several modules' tests share.
import ./booking { Booking, Calendar, Plan, Proposal, Span }
import ./cluster { Cluster }
import ./pace { Pace }
import ./quorum { GroupSize }
import ./scenario { Scenario }

pub type FewReplicas = Int where 1 <= it <= 5

pub fn hours(start: Int, end: Int) -> Span {
  Span { start: Moment.epoch() + 1h * start, end: Moment.epoch() + 1h * end }
}

pub fn booked(number: Int, start: Int, end: Int, calendars: List<Calendar> = [0]) -> Booking {
  Booking { number, span: hours(start, end), calendars }
}

// The first attempt at a booking from one hour to another.
pub fn proposal(number: Int, start: Int, end: Int, calendars: List<Calendar> = [0]) -> Proposal {
  Proposal.first(Plan.book(number, booked(number, start, end, calendars)))
}

// Two bookings that overlap, in the first calendar.
pub fn morning() -> Proposal { proposal(0, 9, 12) }
pub fn lunch() -> Proposal { proposal(1, 11, 14) }

// The same times, with the morning in both calendars and lunch in just the second.
pub fn shared_morning() -> Proposal { proposal(0, 9, 12, [0, 1]) }
pub fn other_lunch() -> Proposal { proposal(1, 11, 14, [1]) }

// A cancel of each of the mornings.
pub fn morning_cancel() -> Proposal { cancel_of(2, morning()) }
pub fn shared_cancel() -> Proposal { cancel_of(2, shared_morning()) }

fn made_by(proposal: Proposal) -> Booking { proposal.plan.makes else panic("it's a cancel") }

pub fn cancel_of(number: Int, target: Proposal) -> Proposal {
  Proposal.first(Plan.cancel(number, made_by(target)))
}

pub fn move_of(target: Proposal, to: Booking) -> Proposal {
  Proposal.first(Plan.move(to.number, made_by(target), to))
}

// For the quickest network there is, which loses nothing and has a round trip of a millisecond.
pub fn quickest_pace() -> Pace { Pace(1, 0) }

// Two calendars and two clients.
pub fn cluster_of(replicas: GroupSize) -> Cluster { Cluster(replicas, 2, 2, 0, quickest_pace()) }

// No scenario that can be read breaks a rule. This one does, by giving two bookings one number, so
// that the audit sees a booking commit twice.
pub fn broken_scenario() -> Scenario {
  var broken = scenario.parse("""
    calendars ana
    clients desk
    at 0s book twins by desk from 2027-01-11T09:00 to 2027-01-11T12:00 with ana
    """)

  broken.script.push((1000, :submit(0, proposal(0, 9, 12).plan, none)))
  broken
}
