// What the nodes talk about: bookings, plans for them, attempts at those plans, and how they end.

// Calendars are numbered from 0.
pub type Calendar = Int

// A stretch of care. It includes its start but not its end, so one may begin as another ends.
pub data Span { start: Moment, end: Moment } where start < end

pub fn Span.overlaps(self, other: Span) -> Bool {
  // Two spans overlap exactly when they share a moment.
  claim result == any moment: Moment { @includes(moment) and other.includes(moment) }

  @start < other.end and other.start < @end
}

spec fn Span.includes(self, moment: Moment) -> Bool { @start <= moment < @end }

pub data Booking {
  number: Int,
  span: Span,
  calendars: List<Calendar>,

  // The calendars that a move to it leaves, if any. Every lookup of a proposal hashes this and
  // every vote reads past it, so a plain list would slow a large run by a fifth.
  vacates: Frozen<List<Calendar>>? = none,
} where calendars.size > 0

// The calendars that have a say in attempts to make it.
pub fn Booking.involved(self) -> List<Calendar> { @calendars + (@vacates?.value else []) }

pub spec fn Booking.involves(self, calendar: Calendar) -> Bool {
  @calendars.has(calendar) or (@vacates is some(left) and left.value.has(calendar))
}

// What a client is asked to do: make a booking, cancel one, or move one, which ends it and makes
// another. Plans are numbered from 0, apart from bookings.
pub type Plan {
  pub readonly number: Int,
  pub readonly ends: Booking?,
  pub readonly makes: Booking?,
  pub readonly calendars: List<Calendar>,
}
  // A plan is one transaction over all the calendars of both bookings.
  claim @ends is not some(ended) or every calendar in ended.calendars { @calendars.has(calendar) }
  claim @makes is not some(made) or every calendar in made.calendars { @calendars.has(calendar) }

  // So a change to the booking that it makes knows where to look for it.
  claim @makes is not some(made) or every calendar in @calendars { made.involves(calendar) }

pub fn Plan.book(number: Int, booking: Booking) -> Plan {
  Plan { number, ends: none, makes: booking, calendars: booking.calendars }
}

pub fn Plan.cancel(number: Int, booking: Booking) -> Plan {
  Plan { number, ends: booking, makes: none, calendars: booking.calendars }
}

pub fn Plan.move(number: Int, from: Booking, to: Booking) -> Plan {
  left = from.calendars.filter(calendar => not to.calendars.has(calendar))
  made = Booking { ..to, vacates: if left.is_empty() { none } else { Frozen.of(left) } }
  Plan { number, ends: from, makes: made, calendars: to.calendars + left }
}

// The booking that it makes, unless that's only in other calendars.
pub fn Plan.makes_in(self, calendar: Calendar) -> read Booking? {
  if @makes is some(made) and made.calendars.has(calendar) { made } else { none }
}

// The booking that it ends, unless that's only in other calendars.
pub fn Plan.ends_in(self, calendar: Calendar) -> read Booking? {
  if @ends is some(ended) and ended.calendars.has(calendar) { ended } else { none }
}

// One attempt at a plan. Each attempt is a transaction of its own, and a client makes the next one
// only when it knows that the last has aborted. Every message and record has one, so they share the
// plan.
pub data Proposal { plan: Frozen<Plan>, attempt: Int }

pub fn Proposal.first(plan: Plan) -> Proposal { Proposal { plan: Frozen.of(plan), attempt: 1 } }

// Whether only one of the two may ever commit, as they make the same booking or end the same one.
pub fn Plan.excludes(self, other: Plan) -> Bool {
  (@makes is not none and @makes == other.makes) or (@ends is not none and @ends == other.ends)
}

// Whether the calendar can't say yes to both, unless a change lifts the clash. A move may overlap
// the booking that it replaces.
pub fn Proposal.clashes_with(self, other: Proposal, calendar: Calendar) -> Bool {
  overlaps = @plan.wants_time_of(other.plan.makes, calendar)
    and @plan.ends != other.plan.makes
    and other.plan.ends != @plan.makes
  (overlaps or @plan.excludes(other.plan)) and self != other
}

// Whether this plan's commit does away with a clash, by ending one of the two bookings.
pub spec fn Plan.lifts(self, first: Plan, second: Plan) -> Bool {
  @ends is not none
    and (@ends == first.makes or @ends == second.makes)
    and not first.excludes(second)
}

// Whether the two may both have a yes, given the bookings that are known to have ended.
pub fn is_lifted(first: Plan, second: Plan, ended: Set<Booking>) -> Bool {
  not first.excludes(second)
    and ((second.makes is some(b) and ended.has(b)) or (first.makes is some(a) and ended.has(a)))
}

// Whether the other's fate can matter to the calendar's answer to this plan. It does if it makes
// or ends a booking that's in this one's way, or the booking that this one ends.
pub fn Plan.depends_on(self, other: Plan, calendar: Calendar) -> Bool {
  @is_concerned_with(other.makes, calendar) or @is_concerned_with(other.ends, calendar)
}

fn Plan.is_concerned_with(self, booking: Booking?, calendar: Calendar) -> Bool {
  booking is not none
    and (@wants_time_of(booking, calendar) or booking == @ends or booking == @makes)
}

pub fn Plan.wants_time_of(self, booking: Booking?, calendar: Calendar) -> Bool {
  @makes is some(made)
    and booking is some(other)
    and made.span.overlaps(other.span)
    and made.calendars.has(calendar)
    and other.calendars.has(calendar)
}

pub table Answer | text: Str {
  yes            | "yes"
  no             | "no"
  later          | "try later"
}

pub type Outcome = commit | abort

// A proposal's outcome, given each calendar's final answer so far. Nothing else decides it, not
// even a timeout, so a client and any replicas that take over from it can't disagree.
pub fn outcome_of(answers: [Answer?]) -> Outcome? {
  claim (result == :commit) == every answer in answers { answer == :yes }
  claim (result == :abort) == any answer in answers { answer == :no or answer == :later }

  if answers.all(answer => answer == :yes) { return :commit }
  if answers.any(answer => answer is some(:no | :later)) { :abort } else { none }
}

// An outcome stays the same however many more final answers come in.
pub proof fn outcome_is_stable(early: [Answer?], late: [Answer?]) {
  require early.size == late.size
  require every i in 0..early.size { early[i] is none or early[i] == late[i] }
  claim outcome_of(early) is none or outcome_of(early) == outcome_of(late)
}
