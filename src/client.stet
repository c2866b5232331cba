// The rules that a client follows: it coordinates each of its plans, and tries again after a
// try later, or a no that may be out of date, until the plan's time is up. It keeps nothing on
// disk.
part client_claims, safety/client_proofs

import random
import ./booking { Plan, Proposal }
import ./coordinator { Coordinator, Delivery, changes_only }
import ./message { Action, Address, Message, Outbox, Reason, Timer, adds_only, only_asks }
import ./objection {
  Objection, ask_the_rest, catch_up, may_never_have_begun, objection_in, passes_on,
  reason_to_refuse, shows,
}
import ./pace { Pace, Stall }
import ./quorum { GroupSize }

// How far a request has got with its latest attempt.
type Stage =
  | trying       // The attempt is under way.
  | out_of_time  // Likewise, but time is up. Replicas may still commit it, so it has to end first.
  | unsure       // It aborted on a no, which more evidence may yet turn into a refusal.
  | waiting      // It aborted, and the client is only waiting to try again.

// A plan that the client has taken, until it's committed, refused or given up.
type Request { latest: Proposal, stage: Stage = :trying, stall: Stall = Stall() }

fn Request.is_between_attempts(self) -> Bool { @stage is :unsure | :waiting }

// Stops looking for a reason to refuse. This is the only way that a no is reported as out of date.
fn Request.doubt_any_no(edit self, edit out: Outbox) {
  claim adds_only(old out, out, action => {
    action is :report(:doubted(doubted)) and doubted == @latest
  })

  if @stage is not :unsure { return }
  @stage = :waiting
  out.push(:report(:doubted(@latest)))
}

pub type Client {
  pub readonly replicas: GroupSize,
  jitter: random.Rng,
  pace: Pace,
  requests: Map<Int, Request> = Map(),  // By the plan's number.

  // An attempt stays here until every calendar has its outcome, even once its request has moved on.
  under_way: Map<Proposal, Coordinator> = Map(),
  objections: Map<Proposal, List<Objection>> = Map(),  // To the attempts that are under way.
}
  claim every method { @replicas == old @replicas }
  claim every proposal, coordinator in @under_way { coordinator.proposal == proposal }
  claim every plan, request in @requests { request.latest.plan.number == plan }

pub fn Client.new(replicas: GroupSize, jitter: random.Rng, pace: Pace) -> Client {
  Client { replicas, jitter, pace }
}

// Starts again after a crash. It doesn't resume a proposal, since it can't know which answers it
// had put to a second round.
pub fn Client.restart(edit self) {
  @requests.clear()
  @under_way.clear()
  @objections.clear()
}

pub fn Client.submit(edit self, plan: Plan, edit out: Outbox) {
  claim @proposes(old self, Proposal.first(plan), old out, out)
  claim every other: Int {
    @time_of(other)
      == if other == plan.number { TimeLeft.some_left } else { (old self).time_of(other) }
  }

  first = Proposal.first(plan)
  @requests[plan.number] = Request { latest: first }
  @propose(first, edit out)
}

pub fn Client.receive(edit self, from: Address, message: Message, edit out: Outbox) {
  claim message.answers() is some(proposal)
    and @carries_on(old self, proposal, (from, message), objection_in(from, message), old out, out)

  claim @keeps_time(old self, none, old out, out)

  proposal = message.answers() else panic("a client only gets answers")
  edit coordinator = @under_way.get(proposal) else return
  if objection_in(from, message) is some(objection) {
    @objections.get_or_insert(proposal, []).push(objection)
  }

  before = coordinator.outcome
  coordinator.receive(from, message, edit out)
  spec next = coordinator
  is_done = coordinator.is_done()
  match (before, coordinator.outcome) {
    (none, some(:commit)) => _ = @requests.swap_remove(proposal.plan.number)
    (none, some(:abort)) => @act_on_abort(proposal, edit out)
    (some(:abort), _) if @stage_of(proposal) == :unsure => _ = @refuse_if_shown(proposal, edit out)
    else => {}
  }

  if is_done and @stage_of(proposal) != :unsure { @forget(proposal, edit out) }

  // For the proof, as the coordinator may have just been forgotten.
  spec known = (old self).objections_with(proposal, objection_in(from, message))
  spec first = (old @under_way)[proposal]
  prove @made_coordinator(old self, first, (from, message), known, old out, out, next)
}

// Gives the request up, refuses it, or else waits to try again.
fn Client.act_on_abort(edit self, aborted: Proposal, edit out: Outbox) {
  require @under_way.has(aborted)
  claim @only_edits_requests(old self, may_wait_after: aborted)
  claim @keeps_time(old self, none, old out, out)
  claim adds_only(old out, out, action => {
    may_follow_abort(@replicas, @under_way[aborted], @objections_with(aborted, none), action)
  })

  request = @requests.get(aborted.plan.number) else panic("an open attempt has a request")
  if request.stage is :out_of_time { return @give_up(aborted, edit out) }
  if not @refuse_if_shown(aborted, edit out) { @back_off(aborted, edit out) }
}

fn Client.give_up(edit self, aborted: Proposal, edit out: Outbox) {
  @requests.swap_remove(aborted.plan.number)
  out.push(:report(:gave_up(aborted)))
}

// Refuses the request if it has had a final no, and the objections show a reason.
fn Client.refuse_if_shown(edit self, aborted: Proposal, edit out: Outbox) -> Bool {
  if not @under_way[aborted].was_told_no() { return false }
  heard = @objections.get(aborted) else return false
  reason = reason_to_refuse(@replicas, aborted, heard) else return false
  @requests.swap_remove(aborted.plan.number)
  out.push(:report(:refused(aborted, reason)))
  true
}

fn Client.back_off(edit self, aborted: Proposal, edit out: Outbox) {
  is_worth_asking = @may_lack_its_booking(aborted)
  edit request = @requests[aborted.plan.number]
  request.latest = aborted
  request.stage = if @under_way[aborted].was_told_no() { :unsure } else { :waiting }
  if not is_worth_asking { request.doubt_any_no(edit out) }

  wait = request.stall.wait_to_retry(@pace, aborted.attempt, edit @jitter)
  out.push(:wake(wait, :retry(Proposal { ..aborted, attempt: aborted.attempt + 1 })))
}

// Whether the attempt is at a change, and one calendar hasn't heard of its booking. If the others
// say the same before the next attempt, the change is refused.
fn Client.may_lack_its_booking(self, attempt: Proposal) -> Bool {
  attempt.plan.ends is some(booking)
    and @objections.get(attempt) is some(heard)
    and may_never_have_begun(@replicas, booking, heard)
}

pub fn Client.wake(edit self, timer: Timer, edit out: Outbox) {
  claim match timer {
    :replies_overdue(proposal) => @carries_on(old self, proposal, none, none, old out, out)
    :retry(proposal) => if (old self).waits_after(proposal.plan.number) is not none {
      @proposes(old self, proposal, old out, out)
    } else {
      identical(self, old self) and identical(out, old out)
    }
    :time_up(plan) => @runs_out_of_time(old self, plan, old out, out)
    else => false
  }

  claim @keeps_time(old self, timer, old out, out)

  match timer {
    :replies_overdue(proposal) => @ask_again(proposal, edit out)
    :retry(next) => @retry(next, edit out)
    :time_up(plan) => @run_out_of_time(plan, edit out)
    :merge_overdue(_, _) | :outcome_overdue(_) => panic("only a replica sets this timer")
  }
}

fn Client.ask_again(edit self, proposal: Proposal, edit out: Outbox) {
  stage = @stage_of(proposal)
  edit coordinator = @under_way.get(proposal) else return
  if coordinator.is_done() and stage != :unsure { return @forget(proposal, edit out) }

  coordinator.wake(@pace, edit out)
  if stage == :out_of_time { coordinator.ask_outcome(edit out) }
  if stage == :unsure {
    ask_the_rest(@replicas, proposal, @objections[proposal], edit out)
  }
}

fn Client.retry(edit self, next: Proposal, edit out: Outbox) {
  edit request = @requests.get(next.plan.number) else return
  if not request.is_between_attempts() { return }
  request.doubt_any_no(edit out)
  request = Request { ..request, latest: next, stage: :trying }
  @propose(next, edit out)
}

fn Client.run_out_of_time(edit self, plan: Int, edit out: Outbox) {
  edit request = @requests.get(plan) else return
  if request.is_between_attempts() { return @give_up(request.latest, edit out) }
  request.stage = :out_of_time
  @under_way[request.latest].ask_outcome(edit out)
}

fn Client.propose(edit self, proposal: Proposal, edit out: Outbox) {
  out.push(:report(:proposed(proposal)))
  @under_way[proposal] = Coordinator.start(:client, @replicas, proposal, edit out)
}

// Drops an attempt that has ended everywhere, and that it's no longer weighing.
fn Client.forget(edit self, proposal: Proposal, edit out: Outbox) {
  @under_way.swap_remove(proposal)
  if @objections.swap_remove(proposal) is some(heard) { catch_up(proposal.plan, heard, edit out) }
}

// The stage of the attempt's request, unless that has ended or gone on to another attempt.
fn Client.stage_of(self, attempt: Proposal) -> Stage? {
  request = try @requests.get(attempt.plan.number)
  if request.latest == attempt { request.stage } else { none }
}
