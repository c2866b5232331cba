// The rules that a client follows: it coordinates each of its plans, and tries again after a
// try later, or a no that may be out of date, until the plan's time is up. It keeps nothing on
// disk.
part client_claims, safety/client_proofs

import random
import ./booking { Plan, Proposal }
import ./coordinator { Coordinator, Delivery, changes_only }
import ./message { Action, Address, Message, Outbox, Reason, Timer, adds_only, only_asks }
import ./objection {
  Objection, ask_the_rest, catch_up, may_never_have_begun, objection_in, passes_on,
  reason_to_refuse, shows,
}
import ./pace { Pace, Stall }
import ./quorum { GroupSize }

pub type Client {
  pub readonly replicas: GroupSize,
  jitter: random.Rng,
  pace: Pace,
  under_way: Map<Proposal, Coordinator> = Map(),
  objections: Map<Proposal, List<Objection>> = Map(),  // To the proposals that are under way.
  waiting: Map<Int, Proposal> = Map(),  // The last attempt at each plan that's between attempts.
  waited: Map<Int, Stall> = Map(),
  out_of_time: Set<Int> = Set(),  // The plans whose time is up.

  // The changes whose last attempt found that one calendar hasn't heard of their booking. If the
  // others say the same before the next attempt, the change is refused.
  unsure: Set<Int> = Set(),
}
  claim every method { @replicas == old @replicas }
  claim every proposal, coordinator in @under_way { coordinator.proposal == proposal }
  claim every plan, aborted in @waiting { aborted.plan.number == plan }

  // It never sits out a wait once time is up.
  claim every plan, _ in @waiting { not @out_of_time.has(plan) }

pub fn Client.new(replicas: GroupSize, jitter: random.Rng, pace: Pace) -> Client {
  Client { replicas, jitter, pace }
}

// Starts again after a crash. It doesn't resume a proposal, since it can't know which answers it
// had put to a second round.
pub fn Client.restart(edit self) {
  @under_way.clear()
  @objections.clear()
  @waiting.clear()
  @waited.clear()
  @out_of_time.clear()
  @unsure.clear()
}

pub fn Client.submit(edit self, plan: Plan, edit out: Outbox) {
  claim @proposes(old self, Proposal.first(plan), old out, out)
  claim @out_of_time == old @out_of_time

  @propose(Proposal.first(plan), edit out)
}

pub fn Client.receive(edit self, from: Address, message: Message, edit out: Outbox) {
  claim message.answers() is some(proposal)
    and @carries_on(old self, proposal, (from, message), objection_in(from, message), old out, out)

  claim @out_of_time == old @out_of_time
  claim adds_only(old out, out, action => @is_timely(action))

  proposal = message.answers() else panic("a client only gets answers")
  is_unsure = @is_unsure_of(proposal)
  edit coordinator = @under_way.get(proposal) else return
  if objection_in(from, message) is some(objection) {
    @objections.get_or_insert(proposal, []).push(objection)
  }

  was_open = coordinator.outcome is none
  coordinator.receive(from, message, edit out)
  is_done = coordinator.is_done()
  if coordinator.outcome == :abort and (was_open or is_unsure) {
    was_told_no = coordinator.was_told_no()
    if @out_of_time.has(proposal.plan.number) {
      out.push(:report(:gave_up(proposal)))
    } else if was_told_no
        and @objections.get(proposal) is some(heard)
        and reason_to_refuse(@replicas, proposal, heard) is some(reason) {
      out.push(:report(:refused(proposal, reason)))
      @waiting.swap_remove(proposal.plan.number)
    } else if was_open {
      if was_told_no { @doubt(proposal, edit out) }
      edit stall = @waited.get_or_insert(proposal.plan.number, Stall())
      wait = stall.wait_to_retry(@pace, proposal.attempt, edit @jitter)
      out.push(:wake(wait, :retry(Proposal { ..proposal, attempt: proposal.attempt + 1 })))
      @waiting[proposal.plan.number] = proposal
    }
  }

  if is_done and not @is_unsure_of(proposal) { @forget(proposal, edit out) }
}

// A no that other calendars may yet bear out isn't reported as out of date until the next attempt.
fn Client.doubt(edit self, aborted: Proposal, edit out: Outbox) {
  claim identical(self, Client { ..old self, unsure: @unsure })
  claim adds_only(
    old out,
    out,
    action => action is :report(:doubted(doubted)) and doubted == aborted,
  )

  if aborted.plan.ends is some(booking)
      and @objections.get(aborted) is some(heard)
      and may_never_have_begun(@replicas, booking, heard) {
    @unsure.add(aborted.plan.number)
  } else {
    out.push(:report(:doubted(aborted)))
  }
}

pub fn Client.wake(edit self, timer: Timer, edit out: Outbox) {
  claim match timer {
    :replies_overdue(proposal) => @carries_on(old self, proposal, none, none, old out, out)
    :retry(proposal) => if (old @waiting).has(proposal.plan.number) {
      @proposes(old self, proposal, old out, out)
    } else {
      identical(self, old self) and identical(out, old out)
    }
    :time_up(plan) => @runs_out_of_time(old self, plan, old out, out)
    else => false
  }

  claim every plan: Int {
    @out_of_time.has(plan) == ((old @out_of_time).has(plan) or timer == :time_up(plan))
  }

  claim adds_only(old out, out, action => @is_timely(action))

  match timer {
    :replies_overdue(proposal) => {
      is_unsure = @is_unsure_of(proposal)
      edit coordinator = @under_way.get(proposal) else return
      if coordinator.is_done() and not is_unsure {
        @forget(proposal, edit out)
      } else {
        coordinator.wake(@pace, edit out)
        if @out_of_time.has(proposal.plan.number) { coordinator.ask_outcome(edit out) }
        if is_unsure {
          ask_the_rest(@replicas, proposal, @objections[proposal], edit out)
        }
      }
    }
    :retry(proposal) => if @waiting.swap_remove(proposal.plan.number) is some(aborted) {
      if @unsure.swap_remove(proposal.plan.number) { out.push(:report(:doubted(aborted))) }
      @propose(proposal, edit out)
    }
    :time_up(plan) => {
      // An attempt that's under way has to end first, as replicas may commit it without the client.
      @out_of_time.add(plan)
      if @waiting.swap_remove(plan) is some(aborted) {
        out.push(:report(:gave_up(aborted)))
      } else {
        for proposal, coordinator in @under_way {
          if proposal.plan.number == plan { coordinator.ask_outcome(edit out) }
        }
      }
    }
    :merge_overdue(_, _) | :outcome_overdue(_) => panic("only a replica sets this timer")
  }
}

fn Client.propose(edit self, proposal: Proposal, edit out: Outbox) {
  out.push(:report(:proposed(proposal)))
  @under_way[proposal] = Coordinator.start(:client, @replicas, proposal, edit out)
}

// Drops an attempt that has ended everywhere, and that it's no longer weighing.
fn Client.forget(edit self, proposal: Proposal, edit out: Outbox) {
  @under_way.swap_remove(proposal)
  if @objections.swap_remove(proposal) is some(heard) { catch_up(proposal.plan, heard, edit out) }
}

fn Client.is_unsure_of(self, attempt: Proposal) -> Bool {
  @unsure.has(attempt.plan.number) and @waiting.get(attempt.plan.number) == attempt
}
