// What one replica knows about one calendar. A record is a set and not a log: replicas get
// proposals in different orders, so their votes differ until a client or a merge settles them.
import ./booking { Answer, Booking, Calendar, Outcome, Plan, Proposal, is_lifted }

// An outcome is first noted, and takes effect only once a majority has noted it. If an abort freed
// the nanny's time any sooner, a merge could see that time given out twice, with no sign of which
// proposal had let go of it.
pub type Ending = open | noted(Outcome) | applied(Outcome)

pub fn Ending.outcome(self) -> Outcome? {
  match self {
    :open => none
    :noted(outcome) | :applied(outcome) => outcome
  }
}

pub data Entry {
  answer: Answer,
  is_settled: Bool = false,  // If not, the answer is only this replica's own vote.
  ending: Ending = :open,
}

// Whether the nanny's time is being kept for the proposal.
pub fn Entry.is_held(self) -> Bool { @answer == :yes and @ending != :applied(:abort) }

// Whether the plan has taken effect here, even if it's only a cancel.
pub fn Entry.is_booked(self) -> Bool { @ending == :applied(:commit) }

pub type Entries = Map<Proposal, Entry>

pub type Record { pub readonly calendar: Calendar, pub readonly entries: Entries = Map() }
  // A replica's own votes never promise the same time twice, unless it came free in between.
  claim every first, a in @entries {
    every second, b in @entries {
      if first.clashes_with(second, @calendar) and not a.is_settled and not b.is_settled {
        not (a.is_held() and b.is_held()) or has_lifted(@entries, first.plan, second.plan)
      }
    }
  }

pub fn Record.new(calendar: Calendar) -> Record { Record { calendar } }

// The record that a merge leaves, in which nothing is still a vote.
pub fn Record.of_settled(calendar: Calendar, take entries: Entries) -> Record {
  proved require every _, entry in entries { entry.is_settled }
  claim result.calendar == calendar and identical(result.entries, old entries)

  Record { calendar, entries }
}

// The conflict check. It's no if the time is booked, or if the booking that's to be changed doesn't
// stand. It's try later if either hangs on a proposal that's only held, and otherwise yes.
pub fn Record.check(self, proposal: Proposal) -> Answer {
  claim (result == :no)
    == (@is_blocked(proposal, entry => entry.is_booked())
      or not @has_basis(proposal, entry => entry.is_booked() or entry.is_held()))

  claim (result == :yes)
    == (not @is_blocked(proposal, entry => entry.is_booked() or entry.is_held())
      and @has_basis(proposal, entry => entry.is_booked()))

  evidence = @evidence(proposal.plan)
  ended = ended_in(evidence)
  rivals = evidence.filter((other, _) => {
    proposal.clashes_with(other, @calendar) and not is_lifted(proposal.plan, other.plan, ended)
  })

  if rivals.any((_, entry) => entry.is_booked()) { return :no }
  if proposal.plan.ends_in(@calendar) is some(booking) {
    attempts = evidence.filter((other, _) => other.plan.makes == booking)
    if attempts.is_empty() { return :no }
    if not attempts.any((_, entry) => entry.is_booked()) { return :later }
  }

  if rivals.is_empty() { :yes } else { :later }
}

// Whether a clashing proposal has an entry that counts, and no change has lifted that clash.
pub spec fn Record.is_blocked(self, proposal: Proposal, counts: fn(Entry) -> Bool) -> Bool {
  any other, entry in @entries {
    counts(entry)
      and proposal.clashes_with(other, @calendar)
      and not has_lifted(@entries, proposal.plan, other.plan)
  }
}

// Whether the booking that it ends has an entry that counts, if it ends one in this calendar.
pub spec fn Record.has_basis(self, proposal: Proposal, counts: fn(Entry) -> Bool) -> Bool {
  proposal.plan.ends_in(@calendar) is not some(booking)
    or any other, entry in @entries { counts(entry) and other.plan.makes == booking }
}

// Like an abort, a change frees time only once it's applied.
pub spec fn has_lifted(entries: Entries, first: Plan, second: Plan) -> Bool {
  any change, entry in entries { entry.is_booked() and change.plan.lifts(first, second) }
}

// The entries that an answer to the plan rests on: those that it depends on, if they're held or
// booked.
pub fn Record.evidence(self, plan: Plan) -> Entries {
  claim @has_evidence(plan, result)

  @entries.filter((other, entry) => {
    (entry.is_booked() or entry.is_held()) and plan.depends_on(other.plan, @calendar)
  })
}

pub spec fn Record.has_evidence(self, plan: Plan, evidence: Entries) -> Bool {
  every other: Proposal {
    matters = @entries.get(other) is some(entry)
      and (entry.is_booked() or entry.is_held())
      and plan.depends_on(other.plan, @calendar)
    evidence.get(other) == if matters { @entries.get(other) } else { none }
  }
}

// The bookings that the entries show to have ended.
pub fn ended_in(entries: Entries) -> Set<Booking> {
  claim every booking: Booking {
    result.has(booking)
      == any change, entry in entries { entry.is_booked() and change.plan.ends == booking }
  }

  var ended = Set<Booking>()
  for change, entry in entries {
    if entry.is_booked() and change.plan.ends is some(booking) { ended.add(booking) }
  }

  ended
}

// Votes on a proposal, unless the record has it already.
pub fn Record.vote(edit self, proposal: Proposal) {
  claim @entries.get(proposal)
    == ((old @entries).get(proposal) else Entry { answer: (old self).check(proposal) })
  claim @only_changed(old self, proposal)

  if @entries.has(proposal) { return }
  @entries[proposal] = Entry { answer: @check(proposal) }
}

// Replaces this replica's vote with the calendar's answer.
pub fn Record.settle(edit self, proposal: Proposal, answer: Answer) {
  require @entries.has(proposal)
  spec before = (old @entries)[proposal]
  claim @entries.get(proposal)
    == if before.is_settled { before } else { Entry { ..before, answer, is_settled: true } }
  claim @only_changed(old self, proposal)

  edit entry = @entries[proposal]
  if not entry.is_settled { entry = Entry { ..entry, answer, is_settled: true } }
}

pub fn Record.note(edit self, proposal: Proposal, outcome: Outcome) {
  require @entries.has(proposal)
  spec before = (old @entries)[proposal]
  claim @entries.get(proposal)
    == if before.ending is :open { Entry { ..before, ending: :noted(outcome) } } else { before }
  claim @only_changed(old self, proposal)

  edit entry = @entries[proposal]
  if entry.ending is :open { entry.ending = :noted(outcome) }
}

pub fn Record.apply(edit self, proposal: Proposal, outcome: Outcome) {
  require @entries.has(proposal)
  spec before = (old @entries)[proposal]
  claim @entries.get(proposal)
    == if before.ending is :applied(_) {
      before
    } else {
      Entry { ..before, ending: :applied(outcome) }
    }

  claim @only_changed(old self, proposal)

  edit entry = @entries[proposal]
  if entry.ending is not :applied(_) { entry.ending = :applied(outcome) }
}

pub spec fn Record.only_changed(self, before: Record, proposal: Proposal) -> Bool {
  @calendar == before.calendar and every other: Proposal {
    other == proposal or @entries.get(other) == before.entries.get(other)
  }
}
