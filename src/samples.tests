// Sample values that several modules' tests share.
import ./booking { Booking, Calendar, Plan, Proposal, Span }
import ./scenario { Scenario }

pub fn hours(start: Int, end: Int) -> Span {
  Span { start: Moment.epoch() + 1h * start, end: Moment.epoch() + 1h * end }
}

pub fn booked(number: Int, start: Int, end: Int, calendars: List<Calendar> = [0]) -> Booking {
  Booking { number, span: hours(start, end), calendars }
}

// The first attempt at a booking from one hour to another.
pub fn proposal(number: Int, start: Int, end: Int, calendars: List<Calendar> = [0]) -> Proposal {
  Proposal.first(Plan.book(number, booked(number, start, end, calendars)))
}

fn made_by(proposal: Proposal) -> Booking { proposal.plan.makes else panic("it's a cancel") }

pub fn cancel_of(number: Int, target: Proposal) -> Proposal {
  Proposal.first(Plan.cancel(number, made_by(target)))
}

pub fn move_of(target: Proposal, to: Booking) -> Proposal {
  Proposal.first(Plan.move(to.number, made_by(target), to))
}

// No scenario that can be read breaks a rule. This one does, by giving two bookings one number, so
// that the audit sees a booking commit twice.
pub fn broken_scenario() -> Scenario {
  var broken = scenario.parse("""
    calendars ana
    clients desk
    at 0s book twins by desk from 2027-01-11T09:00 to 2027-01-11T12:00 with ana
    """)

  broken.script.push((1000, :submit(0, proposal(0, 9, 12).plan, none)))
  broken
}
