// Sample values that several modules' tests share.
import ./booking { Booking, Calendar, Proposal, Span }

pub fn hours(start: Int, end: Int) -> Span {
  Span { start: Moment.epoch() + 1h * start, end: Moment.epoch() + 1h * end }
}

// The first attempt at a booking from one hour to another.
pub fn proposal(number: Int, start: Int, end: Int, calendars: List<Calendar> = [0]) -> Proposal {
  Proposal { booking: Booking { number, span: hours(start, end), calendars }, attempt: 1 }
}
