// The rules that a client follows: it coordinates each of its plans, and tries again after a
// try later, or a no that may be out of date, until the plan's time is up. It keeps nothing on
// disk.
part safety/client_proofs

import random
import ./booking { Plan, Proposal }
import ./coordinator { Coordinator, Delivery, changes_only }
import ./message { Action, Address, Message, Outbox, Reason, Timer, adds_only, only_asks }
import ./objection {
  Objection, ask_the_rest, catch_up, may_never_have_begun, objection_in, passes_on,
  reason_to_refuse, shows,
}
import ./pace { Pace, Stall }
import ./quorum { GroupSize }

pub type Client {
  pub readonly replicas: GroupSize,
  jitter: random.Rng,
  pace: Pace,
  under_way: Map<Proposal, Coordinator> = Map(),
  objections: Map<Proposal, List<Objection>> = Map(),  // To the proposals that are under way.
  waiting: Map<Int, Proposal> = Map(),  // The last attempt at each plan that's between attempts.
  waited: Map<Int, Stall> = Map(),
  out_of_time: Set<Int> = Set(),  // The plans whose time is up.

  // The changes whose last attempt found that one calendar hasn't heard of their booking. If the
  // others say the same before the next attempt, the change is refused.
  unsure: Set<Int> = Set(),
}
  claim every method { @replicas == old @replicas }
  claim every proposal, coordinator in @under_way { coordinator.proposal == proposal }
  claim every plan, aborted in @waiting { aborted.plan.number == plan }

  // It never sits out a wait once time is up.
  claim every plan, _ in @waiting { not @out_of_time.has(plan) }

pub fn Client.new(replicas: GroupSize, jitter: random.Rng, pace: Pace) -> Client {
  Client { replicas, jitter, pace }
}

// Starts again after a crash. It doesn't resume a proposal, since it can't know which answers it
// had put to a second round.
pub fn Client.restart(edit self) {
  @under_way.clear()
  @objections.clear()
  @waiting.clear()
  @waited.clear()
  @out_of_time.clear()
  @unsure.clear()
}

pub fn Client.submit(edit self, plan: Plan, edit out: Outbox) {
  claim @proposes(old self, Proposal.first(plan), old out, out)
  claim @out_of_time == old @out_of_time

  @propose(Proposal.first(plan), edit out)
}

pub fn Client.receive(edit self, from: Address, message: Message, edit out: Outbox) {
  claim message.answers() is some(proposal)
    and @carries_on(old self, proposal, (from, message), objection_in(from, message), old out, out)

  claim @out_of_time == old @out_of_time
  claim adds_only(old out, out, action => @is_timely(action))

  proposal = message.answers() else panic("a client only gets answers")
  is_unsure = @is_unsure_of(proposal)
  edit coordinator = @under_way.get(proposal) else return
  if objection_in(from, message) is some(objection) {
    @objections.get_or_insert(proposal, []).push(objection)
  }

  was_open = coordinator.outcome is none
  coordinator.receive(from, message, edit out)
  is_done = coordinator.is_done()
  if coordinator.outcome == :abort and (was_open or is_unsure) {
    was_told_no = coordinator.was_told_no()
    if @out_of_time.has(proposal.plan.number) {
      out.push(:report(:gave_up(proposal)))
    } else if was_told_no
        and @objections.get(proposal) is some(heard)
        and reason_to_refuse(@replicas, proposal, heard) is some(reason) {
      out.push(:report(:refused(proposal, reason)))
      @waiting.swap_remove(proposal.plan.number)
    } else if was_open {
      if was_told_no { @doubt(proposal, edit out) }
      edit stall = @waited.get_or_insert(proposal.plan.number, Stall())
      wait = stall.wait_to_retry(@pace, proposal.attempt, edit @jitter)
      out.push(:wake(wait, :retry(Proposal { ..proposal, attempt: proposal.attempt + 1 })))
      @waiting[proposal.plan.number] = proposal
    }
  }

  if is_done and not @is_unsure_of(proposal) { @forget(proposal, edit out) }
}

// A no that other calendars may yet bear out isn't reported as out of date until the next attempt.
fn Client.doubt(edit self, aborted: Proposal, edit out: Outbox) {
  claim identical(self, Client { ..old self, unsure: @unsure })
  claim adds_only(
    old out,
    out,
    action => action is :report(:doubted(doubted)) and doubted == aborted,
  )

  if aborted.plan.ends is some(booking)
      and @objections.get(aborted) is some(heard)
      and may_never_have_begun(@replicas, booking, heard) {
    @unsure.add(aborted.plan.number)
  } else {
    out.push(:report(:doubted(aborted)))
  }
}

pub fn Client.wake(edit self, timer: Timer, edit out: Outbox) {
  claim match timer {
    :replies_overdue(proposal) => @carries_on(old self, proposal, none, none, old out, out)
    :retry(proposal) => if (old @waiting).has(proposal.plan.number) {
      @proposes(old self, proposal, old out, out)
    } else {
      identical(self, old self) and identical(out, old out)
    }
    :time_up(plan) => @runs_out_of_time(old self, plan, old out, out)
    else => false
  }

  claim every plan: Int {
    @out_of_time.has(plan) == ((old @out_of_time).has(plan) or timer == :time_up(plan))
  }

  claim adds_only(old out, out, action => @is_timely(action))

  match timer {
    :replies_overdue(proposal) => {
      is_unsure = @is_unsure_of(proposal)
      edit coordinator = @under_way.get(proposal) else return
      if coordinator.is_done() and not is_unsure {
        @forget(proposal, edit out)
      } else {
        coordinator.wake(@pace, edit out)
        if @out_of_time.has(proposal.plan.number) { coordinator.ask_outcome(edit out) }
        if is_unsure {
          ask_the_rest(@replicas, proposal, @objections[proposal], edit out)
        }
      }
    }
    :retry(proposal) => if @waiting.swap_remove(proposal.plan.number) is some(aborted) {
      if @unsure.swap_remove(proposal.plan.number) { out.push(:report(:doubted(aborted))) }
      @propose(proposal, edit out)
    }
    :time_up(plan) => {
      // An attempt that's under way has to end first, as replicas may commit it without the client.
      @out_of_time.add(plan)
      if @waiting.swap_remove(plan) is some(aborted) {
        out.push(:report(:gave_up(aborted)))
      } else {
        for proposal, coordinator in @under_way {
          if proposal.plan.number == plan { coordinator.ask_outcome(edit out) }
        }
      }
    }
    :merge_overdue(_, _) | :outcome_overdue(_) => panic("only a replica sets this timer")
  }
}

fn Client.propose(edit self, proposal: Proposal, edit out: Outbox) {
  out.push(:report(:proposed(proposal)))
  @under_way[proposal] = Coordinator.start(:client, @replicas, proposal, edit out)
}

// Drops an attempt that has ended everywhere, and that it's no longer weighing.
fn Client.forget(edit self, proposal: Proposal, edit out: Outbox) {
  @under_way.swap_remove(proposal)
  if @objections.swap_remove(proposal) is some(heard) { catch_up(proposal.plan, heard, edit out) }
}

fn Client.is_unsure_of(self, attempt: Proposal) -> Bool {
  @unsure.has(attempt.plan.number) and @waiting.get(attempt.plan.number) == attempt
}

// Once a plan's time is up, it's neither tried again nor refused. Until then, it isn't given up.
spec fn Client.is_timely(self, action: Action) -> Bool {
  match action {
    :report(:proposed(proposal) | :refused(proposal, _)) | :wake(_, :retry(proposal)) =>
      not @out_of_time.has(proposal.plan.number)
    :report(:gave_up(proposal)) => @out_of_time.has(proposal.plan.number)
    else => true
  }
}

pub spec fn Client.is_new(self, replicas: GroupSize) -> Bool {
  @replicas == replicas and @under_way.is_empty() and @objections.is_empty() and @waiting.is_empty()
}

// Whether a step gave the plan up if it was between attempts, and otherwise only asked questions.
pub spec fn Client.runs_out_of_time(
  self,
  before: Client,
  plan: Int,
  was: Outbox,
  out: Outbox,
) -> Bool {
  identical(@under_way, before.under_way)
    and identical(@objections, before.objections)
    and @adds_no_wait(before, except: none)
    and match before.waiting.get(plan) {
      some(aborted) => identical(out, was + [:report(:gave_up(aborted))])
      none => adds_only(was, out, action => only_asks(action))
    }
}

spec fn Client.adds_no_wait(self, before: Client, except: Proposal?) -> Bool {
  every plan, aborted in @waiting { before.waiting.get(plan) == aborted or aborted == except }
}

// Whether a step started a coordinator for the proposal, and did nothing else.
pub spec fn Client.proposes(
  self,
  before: Client,
  proposal: Proposal,
  was: Outbox,
  out: Outbox,
) -> Bool {
  @under_way.get(proposal) is some(next)
    and next.is_new(:client, @replicas, proposal)
    and changes_only(before.under_way, @under_way, next)
    and identical(@objections, before.objections)
    and @adds_no_wait(before, except: none)
    and adds_only(was, out, action => {
      next.may_do(action) or action is :report(:doubted(_) | :proposed(_))
    })
}

// Whether a step gave a reply or a timeout to the proposal's coordinator, if it has one.
pub spec fn Client.carries_on(
  self,
  before: Client,
  proposal: Proposal,
  heard: Delivery?,
  objection: Objection?,
  was: Outbox,
  out: Outbox,
) -> Bool {
  coordinator =
    before.under_way.get(proposal) else return identical(self, before) and identical(out, was)
  known = before.objections_with(proposal, objection)
  @only_knows(before, proposal, known) and any next: Coordinator {
    @made_coordinator(before, coordinator, heard, known, was, out, next)
  }
}

spec fn Client.objections_with(self, proposal: Proposal, objection: Objection?) -> List<Objection> {
  earlier = @objections.get(proposal) else []
  if objection is some(new) { earlier + [new] } else { earlier }
}

spec fn Client.only_knows(self, before: Client, proposal: Proposal, known: [Objection]) -> Bool {
  every other, kept in @objections {
    if other == proposal {
      identical(kept, known)
    } else {
      before.objections.get(other) is some(earlier) and identical(kept, earlier)
    }
  }
}

spec fn Client.made_coordinator(
  self,
  before: Client,
  coordinator: Coordinator,
  heard: Delivery?,
  known: [Objection],
  was: Outbox,
  out: Outbox,
  next: Coordinator,
) -> Bool {
  next.follows(coordinator, heard)
    and changes_only(before.under_way, @under_way, next)
    and @adds_no_wait(before, except: if next.outcome == :abort { next.proposal } else { none })
    and adds_only(was, out, action => {
      next.may_do(action)
        or may_end_attempt(@replicas, coordinator, next, known, action)
        or (before.is_unsure_of(next.proposal) and may_refuse(@replicas, next, known, action))
        or only_asks(action)
        or passes_on(known, action)
    })
}

// A client acts on an abort once, as it learns of it. Unless it gives up, it refuses just when it
// has a final no and the objections show a reason.
pub spec fn may_end_attempt(
  replicas: GroupSize,
  before: Coordinator,
  after: Coordinator,
  known: [Objection],
  action: Action,
) -> Bool {
  before.outcome is none and after.outcome == :abort and match action {
    :report(:doubted(proposal) | :gave_up(proposal)) => proposal == after.proposal
    :wake(_, :retry(next)) => next.plan == after.proposal.plan
      and next.attempt == after.proposal.attempt + 1
      and not (after.was_told_no()
        and any reason: Reason { shows(replicas, after.proposal, known, reason) })
    else => may_refuse(replicas, after, known, action)
  }
}

spec fn may_refuse(
  replicas: GroupSize,
  coordinator: Coordinator,
  known: [Objection],
  action: Action,
) -> Bool {
  action is :report(:refused(proposal, reason))
    and proposal == coordinator.proposal
    and coordinator.was_told_no()
    and shows(replicas, proposal, known, reason)
}
