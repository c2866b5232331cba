// What goes into a node and what comes out. A node has no clock and no network of its own: it's
// given a message or a timer, and adds what it wants done to an outbox.
import ./booking { Answer, Calendar, Outcome, Proposal }
import ./merge { Offer }
import ./record { Entries, Entry, Record }

// Clients are numbered from 0, and so are each calendar's replicas.
pub type Address = client(Int) | replica(Calendar, Int)

// What a coordinator asks of a replica. Each one is also a proposal, for a replica that missed it.
pub type Step = propose | settle(Answer) | note(Outcome) | apply(Outcome) | merge

// A view is the latest of the calendar that the sender knows, or for evidence, that of its record.
pub type Message =
  | request(view: Int, Proposal, Step)
  | reply(view: Int, Proposal, Entry, evidence: Frozen<Entries>?)  // A no comes with evidence.
  | join(view: Int, Frozen<Offer>?)  // Only the view's leader is sent the record.
  | start(view: Int, Frozen<Record>)  // The merged record that the view starts from.
  | ask_evidence(Proposal)  // This isn't a proposal, so it can go to any calendar.
  | evidence(view: Int, Proposal, Frozen<Entries>)
  | ask_outcome(Proposal)  // Only a replica that knows the outcome answers this.
  | outcome(Proposal, Outcome)

// The proposal, if the message is a replica's answer about one.
pub fn Message.answers(self) -> read Proposal? {
  match self {
    :reply(_, proposal, _, _) | :evidence(_, proposal, _) | :outcome(proposal, _) => proposal
    :request(_, _, _) | :join(_, _) | :start(_, _) | :ask_evidence(_) | :ask_outcome(_) => none
  }
}

pub spec fn Message.tells(self, proposal: Proposal, outcome: Outcome) -> Bool {
  self is :request(_, asked, :note(told) | :apply(told)) and (asked, told) == (proposal, outcome)
}

pub type Timer =
  | merge_overdue(view: Int, waits: Int)
  | replies_overdue(Proposal)
  | outcome_overdue(Proposal)
  | retry(Proposal)
  | time_up(plan: Int)  // The driver sets this one, for a plan that has a limit.

// How a calendar's answer became final, with the votes that led to it.
pub type Route = fast(votes: List<Answer?>) | second_round(votes: List<Answer?>) | already_settled

// Why a plan is refused: another booking has the time, or the booking that it would end doesn't
// stand.
pub type Reason = time_taken | not_standing

// What a node tells whoever is watching. No node learns anything from these.
pub type Event =
  | proposed(Proposal)
  | took_over(Proposal)
  | answered(Proposal, Calendar, view: Int, Answer, Route)  // The answer is final.
  | decided(Proposal, Outcome)
  | doubted(Proposal)          // It aborted on a no that may be out of date.
  | refused(Proposal, Reason)  // It aborted, and there will be no further attempt.
  | gave_up(Proposal)          // Likewise, because the plan's time is up.
  | merged(view: Int, heard: List<Int>, Frozen<Record>)

pub fn Event.proposal(self) -> read Proposal? {
  match self {
    :proposed(proposal) | :took_over(proposal) | :doubted(proposal) => proposal
    :refused(proposal, _) | :gave_up(proposal) => proposal
    :answered(proposal, _, _, _, _) | :decided(proposal, _) => proposal
    :merged(_, _, _) => none
  }
}

// The plan's number, if the event is the end of a plan and not just of one attempt.
pub fn Event.ended_plan(self) -> Int? {
  match self {
    :decided(proposal, :commit) | :refused(proposal, _) | :gave_up(proposal) => proposal.plan.number
    else => none
  }
}

pub type Action =
  | send(to: Address, Message)
  | wake(round_trips: Int, Timer)  // A crash cancels the node's timers.
  | report(Event)

pub type Outbox = List<Action>

// Whether a step left the outbox's actions alone, and added only those that pass the test.
pub spec fn adds_only(before: Outbox, after: Outbox, passes: fn(Action) -> Bool) -> Bool {
  before.size <= after.size and every i, action in after {
    if i < before.size { identical(action, before[i]) } else { passes(action) }
  }
}

// Whether the action is a question, which changes nothing at the replica that gets it.
pub spec fn only_asks(action: Action) -> Bool {
  action is :send(:replica(_, _), :ask_evidence(_) | :ask_outcome(_))
}
