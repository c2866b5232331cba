// What the nodes talk about: bookings, the attempts to place them, and how those attempts end.

// Calendars are numbered from 0.
pub type Calendar = Int

// A stretch of care. It includes its start but not its end, so one may begin as another ends.
pub data Span { start: Moment, end: Moment } where start < end

pub fn Span.overlaps(self, other: Span) -> Bool {
  // Two spans overlap exactly when they share a moment.
  claim result == any moment: Moment { @includes(moment) and other.includes(moment) }

  @start < other.end and other.start < @end
}

spec fn Span.includes(self, moment: Moment) -> Bool { @start <= moment < @end }

pub data Booking { number: Int, span: Span, calendars: List<Calendar> }

// One attempt to place a booking. Each attempt is a transaction of its own, and a client makes the
// next one only when it knows that the last has aborted.
pub data Proposal { booking: Booking, attempt: Int }

// Whether the two can't both have the same nanny.
pub fn Proposal.clashes_with(self, other: Proposal) -> Bool {
  self != other and @booking.span.overlaps(other.booking.span)
}

pub table Answer | text: Str {
  yes            | "yes"
  no             | "no"
  later          | "try later"
}

pub type Outcome = commit | abort

// A proposal's outcome, given each calendar's final answer so far. Nothing else decides it, not
// even a timeout, so a client and any replicas that take over from it can't disagree.
pub fn outcome_of(answers: [Answer?]) -> Outcome? {
  claim (result == :commit) == every answer in answers { answer == :yes }
  claim (result == :abort) == any answer in answers { answer == :no or answer == :later }

  if answers.all(answer => answer == :yes) { return :commit }
  if answers.any(answer => answer is some(:no | :later)) { :abort } else { none }
}

// An outcome stays the same however many more final answers come in.
pub proof fn outcome_is_stable(early: [Answer?], late: [Answer?]) {
  require early.size == late.size
  require every i in 0..early.size { early[i] is none or early[i] == late[i] }
  claim outcome_of(early) is none or outcome_of(early) == outcome_of(late)
}
