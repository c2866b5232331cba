// What one replica knows about one calendar. A record is a set and not a log: replicas get
// proposals in different orders, so their votes differ until a client or a merge settles them.
import ./booking { Answer, Outcome, Proposal }

// An outcome is first noted, and takes effect only once a majority has noted it. If an abort freed
// the nanny's time any sooner, a merge could see that time given out twice, with no sign of which
// proposal had let go of it.
pub type Ending = open | noted(Outcome) | applied(Outcome)

pub fn Ending.outcome(self) -> Outcome? {
  match self {
    :open => none
    :noted(outcome) | :applied(outcome) => outcome
  }
}

pub data Entry {
  answer: Answer,
  is_settled: Bool = false,  // If not, the answer is only this replica's own vote.
  ending: Ending = :open,
}

// Whether the nanny's time is being kept for the proposal.
pub fn Entry.is_held(self) -> Bool { @answer == :yes and @ending != :applied(:abort) }

pub fn Entry.is_booked(self) -> Bool { @ending == :applied(:commit) }

pub type Record { pub readonly entries: Map<Proposal, Entry> = Map() }
  // A replica's own votes never promise the same time twice.
  claim every first, a in @entries {
    every second, b in @entries {
      if first.clashes_with(second) and not a.is_settled and not b.is_settled {
        not (a.is_held() and b.is_held())
      }
    }
  }

pub fn Record.new() -> Record { Record {} }

// The record that a merge leaves, in which nothing is still a vote.
pub fn Record.of_settled(take entries: Map<Proposal, Entry>) -> Record {
  proved require every _, entry in entries { entry.is_settled }
  claim identical(result.entries, old entries)

  Record { entries }
}

// The conflict check: no if the time is booked, try later if it's only held, and otherwise yes.
pub fn Record.check(self, proposal: Proposal) -> Answer {
  claim (result == :no)
    == any other, entry in @entries { entry.is_booked() and proposal.clashes_with(other) }

  claim (result == :yes) == every other, entry in @entries {
    not (proposal.clashes_with(other) and (entry.is_booked() or entry.is_held()))
  }

  if @entries.any((other, entry) => entry.is_booked() and proposal.clashes_with(other)) {
    :no
  } else if @entries.any((other, entry) => entry.is_held() and proposal.clashes_with(other)) {
    :later
  } else {
    :yes
  }
}

// Votes on a proposal, unless the record has it already.
pub fn Record.vote(edit self, proposal: Proposal) {
  claim @entries.get(proposal)
    == ((old @entries).get(proposal) else Entry { answer: (old self).check(proposal) })
  claim @only_changed(old self, proposal)

  if @entries.has(proposal) { return }
  @entries[proposal] = Entry { answer: @check(proposal) }
}

// Replaces this replica's vote with the calendar's answer.
pub fn Record.settle(edit self, proposal: Proposal, answer: Answer) {
  require @entries.has(proposal)
  spec before = (old @entries)[proposal]
  claim @entries.get(proposal)
    == if before.is_settled { before } else { Entry { ..before, answer, is_settled: true } }
  claim @only_changed(old self, proposal)

  edit entry = @entries[proposal]
  if not entry.is_settled { entry = Entry { ..entry, answer, is_settled: true } }
}

pub fn Record.note(edit self, proposal: Proposal, outcome: Outcome) {
  require @entries.has(proposal)
  spec before = (old @entries)[proposal]
  claim @entries.get(proposal)
    == if before.ending is :open { Entry { ..before, ending: :noted(outcome) } } else { before }
  claim @only_changed(old self, proposal)

  edit entry = @entries[proposal]
  if entry.ending is :open { entry.ending = :noted(outcome) }
}

pub fn Record.apply(edit self, proposal: Proposal, outcome: Outcome) {
  require @entries.has(proposal)
  spec before = (old @entries)[proposal]
  claim @entries.get(proposal)
    == if before.ending is :applied(_) {
      before
    } else {
      Entry { ..before, ending: :applied(outcome) }
    }

  claim @only_changed(old self, proposal)

  edit entry = @entries[proposal]
  if entry.ending is not :applied(_) { entry.ending = :applied(outcome) }
}

pub spec fn Record.only_changed(self, before: Record, proposal: Proposal) -> Bool {
  every other: Proposal {
    other == proposal or @entries.get(other) == before.entries.get(other)
  }
}
