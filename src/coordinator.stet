// Takes one proposal to its outcome: gets a final answer from each calendar, and then has every
// calendar note the outcome and apply it.
part coordinator_claims, safety/coordinator_proofs

import ./booking { Answer, Calendar, Outcome, Proposal, outcome_of }
import ./message { Action, Address, Message, Outbox, Route, Step, adds_only, only_asks }
import ./pace { Pace, Stall, first_wait_for_replies }
import ./quorum { GroupSize, fast_quorum, majority }
import ./record { Entry }
import ./tally { Tally }

// A backup is a replica that takes over when a proposal's client seems to have crashed. The client
// may only be slow, and could read the same votes differently, so a backup never judges votes. It
// accepts what's settled, and asks for a merge to settle the rest. Any number can then run at once.
pub type Role = client | backup

// How far one calendar has got.
type Progress {
  calendar: Calendar,
  tally: Tally,
  settling: (Answer, Route)? = none,  // What's being settled in the tally's view.
  final: Answer? = none,
  is_applied: Bool = false,
  // A step began since the last timeout, so its replies aren't overdue yet.
  is_fresh: Bool = false,
}

pub type Coordinator {
  pub readonly role: Role,
  pub readonly proposal: Proposal,
  calendars: List<Progress>,
  timeouts: Int = 0,
  pub readonly wait: Int = first_wait_for_replies,  // What it now leaves between timeouts.
  stall: Stall = Stall(),                           // Since it last heard anything new.
  pub readonly outcome: Outcome? = none,
}
  // An outcome is never taken back.
  claim every method { old @outcome is none or @outcome == old @outcome }

  // No calendar of the plan is left out.
  claim @calendars.size == @proposal.plan.calendars.size
  claim every i, progress in @calendars { progress.calendar == @proposal.plan.calendars[i] }

  claim @outcome is not none or every progress in @calendars { progress.has_missed_nothing() }

pub fn Coordinator.start(
  role: Role,
  replicas: GroupSize,
  proposal: Proposal,
  edit out: Outbox,
) -> Coordinator {
  claim result.is_new(role, replicas, proposal)
  claim adds_only(old out, out, action => result.may_do(action))

  calendars = proposal.plan.calendars.map(calendar => Progress { calendar, tally: Tally(replicas) })
  for progress in calendars { progress.send(proposal, :propose, edit out) }
  out.push(:wake(first_wait_for_replies, :replies_overdue(proposal)))
  Coordinator { role, proposal, calendars }
}

pub fn Coordinator.is_done(self) -> Bool { @calendars.all(progress => progress.is_applied) }

// Whether a calendar's final answer is no. The client has to check that it isn't out of date.
pub fn Coordinator.was_told_no(self) -> Bool { @calendars.any(progress => progress.final == :no) }

// Takes any of a replica's answers. Evidence is for the client itself to weigh.
pub fn Coordinator.receive(edit self, from: Address, message: Message, edit out: Outbox) {
  claim @follows(old self, (from, message))
  claim adds_only(old out, out, action => @may_do(action))

  outcome: Outcome? = match message {
    :reply(view, _, entry, _) => {
      :replica(calendar, replica) = from else panic("only replicas reply")
      edit progress = @calendars.first_where(other => other.calendar == calendar)
        else panic("only the plan's calendars were asked")
      if progress.count(replica, view, entry) { @stall = Stall() }
      if @outcome is some(decided) {
        progress.apply_if_safe(@proposal, decided, edit out)
        return
      }

      progress.advance(@role, @proposal, edit out)

      // Only a final answer can end the attempt, unless another coordinator has already.
      own = if progress.final is none { none } else { outcome_of(@finals()) }
      own else entry.ending.outcome()
    }
    :outcome(_, told) => told
    else => none
  }

  if @outcome is none and outcome is some(known) { @decide(known, edit out) }
}

// Asks every replica for the outcome, as a calendar that has answered may know it from a backup.
pub fn Coordinator.ask_outcome(self, edit out: Outbox) {
  claim adds_only(old out, out, action => only_asks(action))

  if @outcome is not none { return }
  for progress in @calendars {
    for replica in 0..progress.tally.replicas {
      out.push(:send(:replica(progress.calendar, replica), :ask_outcome(@proposal)))
    }
  }
}

fn Coordinator.finals(self) -> List<Answer?> { @calendars.map(progress => progress.final) }

fn Coordinator.decide(edit self, outcome: Outcome, edit out: Outbox) {
  proved require @outcome is none

  @outcome = outcome
  @stall = Stall()
  out.push(:report(:decided(@proposal, outcome)))
  for edit progress in @calendars {
    progress.send(@proposal, :note(outcome), edit out)
    progress.is_fresh = true
  }
}

// Time is up. Stops waiting for a fast quorum, and repeats what may have been lost.
pub fn Coordinator.wake(edit self, pace: Pace, edit out: Outbox) {
  claim @follows(old self, none)
  claim adds_only(old out, out, action => @may_do(action))

  for edit progress in @calendars {
    if progress.is_fresh {
      progress.is_fresh = false
    } else if @outcome is some(outcome) {
      if not progress.is_applied { progress.send(@proposal, :note(outcome), edit out) }
    } else if progress.final is none {
      progress.repeat(@role, @proposal, edit out)
    }
  }

  @timeouts += 1
  @wait = @stall.wait_for_replies(pace, @timeouts)
  out.push(:wake(@wait, :replies_overdue(@proposal)))
}

// Adds a reply to the tally, and returns whether it was news.
fn Progress.count(edit self, replica: Int, view: Int, entry: Entry) -> Bool {
  if view > @tally.view { @settling = none }
  known = (@tally.view, @tally.replies[replica])
  @tally.add(replica, view, entry)
  known != (@tally.view, @tally.replies[replica])
}

fn Progress.apply_if_safe(edit self, proposal: Proposal, outcome: Outcome, edit out: Outbox) {
  if @is_applied or not @tally.is_outcome_safe() { return }
  @is_applied = true
  @send(proposal, :apply(outcome), edit out)
}

// Acts on a new reply, if it's the one that was needed.
fn Progress.advance(edit self, role: Role, proposal: Proposal, edit out: Outbox) {
  // An answer is final only with a fast quorum of votes or a majority of confirmations, and a vote
  // that arrives after a second round has begun can't overrule that round.
  claim if old @final is not none { @final == old @final }
  claim if old @final is none and @final is some(answer) {
    @tally.confirmations_of(answer) >= majority(@tally.replicas)
      or (role is :client
        and old @settling is none
        and @tally.votes_for(answer) >= fast_quorum(@tally.replicas))
  }

  claim @calendar == old @calendar and @tally == old @tally
  claim @follows(old self, role) and @has_missed_nothing()
  claim adds_only(old out, out, action => @may_do(action, proposal, none))

  if @final is not none { return }
  if @settling is none and @tally.settled_answer() is some(answer) {
    @settling = (answer, :already_settled)
  }

  if @settling is some((answer, route)) {
    if @tally.confirmed_answer() == answer { @finish(proposal, answer, route, edit out) }
  } else if role is :backup {
    return
  } else if @tally.fast_answer() is some(answer) {
    route: Route = :fast(@tally.votes())
    @settling = (answer, route)
    @finish(proposal, answer, route, edit out)
    @send(proposal, :settle(answer), edit out)
  } else if @tally.heard() == @tally.replicas and @tally.choice() is some(answer) {
    @begin_second_round(proposal, answer, edit out)
    @is_fresh = true
  }
}

fn Progress.repeat(edit self, role: Role, proposal: Proposal, edit out: Outbox) {
  // A timeout never makes an answer final, and a backup never picks one.
  claim @final == old @final
  claim if role is :backup { @settling == old @settling }

  proved require @final is none and @has_missed_nothing()
  claim @calendar == old @calendar and @tally == old @tally
  claim @follows(old self, role) and @has_missed_nothing()
  claim adds_only(old out, out, action => @may_do(action, proposal, none))

  if @settling is some((answer, _)) {
    @send(proposal, :settle(answer), edit out)
  } else if @tally.choice() is some(answer) {
    match role {
      :client => @begin_second_round(proposal, answer, edit out)
      :backup => @send(proposal, :merge, edit out)
    }
  } else {
    @send(proposal, :propose, edit out)
  }
}

fn Progress.begin_second_round(edit self, proposal: Proposal, answer: Answer, edit out: Outbox) {
  // Only one answer is put forward in each view.
  proved require @settling is none

  @settling = (answer, :second_round(@tally.votes()))
  @send(proposal, :settle(answer), edit out)
}

fn Progress.finish(edit self, proposal: Proposal, answer: Answer, route: Route, edit out: Outbox) {
  @final = answer
  out.push(:report(:answered(proposal, @calendar, @tally.view, answer, route)))
}

fn Progress.send(self, proposal: Proposal, step: Step, edit out: Outbox) {
  claim adds_only(old out, out, action => {
    action is :send(:replica(calendar, _), :request(view, asked, sent))
      and (calendar, view, asked, sent) == (@calendar, @tally.view, proposal, step)
  })

  for replica in 0..@tally.replicas {
    out.push(:send(:replica(@calendar, replica), :request(@tally.view, proposal, step)))
  }
}
