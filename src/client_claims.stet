// What a client's claims say: what it may make of an attempt's end, and when.
part of client

spec type TimeLeft = some_left | up

// This is none for a plan that the client hasn't taken, or is finished with.
spec fn Client.time_of(self, plan: Int) -> TimeLeft? {
  request = try @requests.get(plan)
  if request.stage is :out_of_time { :up } else { :some_left }
}

// Only a plan's own timer says that its time is up, and nothing takes that back. From then on, the
// plan is neither tried again nor refused. Until then, it isn't given up.
spec fn Client.keeps_time(self, before: Client, timer: Timer?, was: Outbox, out: Outbox) -> Bool {
  (every plan: Int {
    @time_of(plan) is none or @time_of(plan) == before.time_after(timer, plan)
  }) and adds_only(was, out, action => before.is_timely(timer, action))
}

spec fn Client.time_after(self, timer: Timer?, plan: Int) -> TimeLeft? {
  if timer == :time_up(plan) and @time_of(plan) is not none { :up } else { @time_of(plan) }
}

spec fn Client.is_timely(self, timer: Timer?, action: Action) -> Bool {
  match action {
    :report(:proposed(proposal) | :refused(proposal, _)) | :wake(_, :retry(proposal)) =>
      @time_after(timer, proposal.plan.number) == :some_left
    :report(:gave_up(proposal)) => @time_after(timer, proposal.plan.number) == :up
    else => true
  }
}

// The plan's last attempt, if it's between attempts.
spec fn Client.waits_after(self, plan: Int) -> Proposal? {
  request = try @requests.get(plan)
  if request.stage is :unsure | :waiting { request.latest } else { none }
}

pub spec fn Client.is_new(self, replicas: GroupSize) -> Bool {
  @replicas == replicas
    and @requests.is_empty()
    and @under_way.is_empty()
    and @objections.is_empty()
}

// Whether a step gave the plan up if it was between attempts, and otherwise only asked questions.
pub spec fn Client.runs_out_of_time(
  self,
  before: Client,
  plan: Int,
  was: Outbox,
  out: Outbox,
) -> Bool {
  @only_edits_requests(before, may_wait_after: none) and match before.waits_after(plan) {
    some(aborted) => identical(out, was + [:report(:gave_up(aborted))])
    none => adds_only(was, out, action => only_asks(action))
  }
}

spec fn Client.adds_no_wait(self, before: Client, except: Proposal?) -> Bool {
  every plan: Int {
    @waits_after(plan) is not some(aborted)
      or before.waits_after(plan) == aborted
      or aborted == except
  }
}

spec fn Client.only_edits_requests(self, before: Client, may_wait_after: Proposal?) -> Bool {
  identical(@under_way, before.under_way)
    and identical(@objections, before.objections)
    and @adds_no_wait(before, except: may_wait_after)
}

// Whether a step started a coordinator for the proposal, and left the others alone. It may also
// have reported a doubt about the attempt before.
pub spec fn Client.proposes(
  self,
  before: Client,
  proposal: Proposal,
  was: Outbox,
  out: Outbox,
) -> Bool {
  @under_way.get(proposal) is some(next)
    and next.is_new(:client, @replicas, proposal)
    and changes_only(before.under_way, @under_way, next)
    and identical(@objections, before.objections)
    and @adds_no_wait(before, except: none)
    and adds_only(was, out, action => {
      next.may_do(action) or action is :report(:doubted(_) | :proposed(_))
    })
}

// Whether a step gave a reply or a timeout to the proposal's coordinator, if it has one.
pub spec fn Client.carries_on(
  self,
  before: Client,
  proposal: Proposal,
  heard: Delivery?,
  objection: Objection?,
  was: Outbox,
  out: Outbox,
) -> Bool {
  coordinator =
    before.under_way.get(proposal) else return identical(self, before) and identical(out, was)
  known = before.objections_with(proposal, objection)
  @only_knows(before, proposal, known) and any next: Coordinator {
    @made_coordinator(before, coordinator, heard, known, was, out, next)
  }
}

spec fn Client.objections_with(self, proposal: Proposal, objection: Objection?) -> List<Objection> {
  earlier = @objections.get(proposal) else []
  if objection is some(new) { earlier + [new] } else { earlier }
}

spec fn Client.only_knows(self, before: Client, proposal: Proposal, known: [Objection]) -> Bool {
  every other, kept in @objections {
    if other == proposal {
      identical(kept, known)
    } else {
      before.objections.get(other) is some(earlier) and identical(kept, earlier)
    }
  }
}

spec fn Client.made_coordinator(
  self,
  before: Client,
  coordinator: Coordinator,
  heard: Delivery?,
  known: [Objection],
  was: Outbox,
  out: Outbox,
  next: Coordinator,
) -> Bool {
  next.follows(coordinator, heard)
    and changes_only(before.under_way, @under_way, next)
    and @adds_no_wait(before, except: if next.outcome == :abort { next.proposal } else { none })
    and adds_only(was, out, action => {
      next.may_do(action)
        or may_end_attempt(@replicas, coordinator, next, known, action)
        or (before.stage_of(next.proposal) == :unsure
          and may_refuse(@replicas, next, known, action))
        or only_asks(action)
        or passes_on(known, action)
    })
}

// What a client may do in the step in which it learns of an abort. Unless it gives up, it refuses
// just when it has a final no and the objections show a reason. If it's left unsure, it may still
// refuse in a later step.
pub spec fn may_end_attempt(
  replicas: GroupSize,
  before: Coordinator,
  after: Coordinator,
  known: [Objection],
  action: Action,
) -> Bool {
  before.outcome is none
    and after.outcome == :abort
    and may_follow_abort(replicas, after, known, action)
}

spec fn may_follow_abort(
  replicas: GroupSize,
  after: Coordinator,
  known: [Objection],
  action: Action,
) -> Bool {
  match action {
    :report(:doubted(proposal) | :gave_up(proposal)) => proposal == after.proposal
    :wake(_, :retry(next)) => next.plan == after.proposal.plan
      and next.attempt == after.proposal.attempt + 1
      and not (after.was_told_no()
        and any reason: Reason { shows(replicas, after.proposal, known, reason) })
    else => may_refuse(replicas, after, known, action)
  }
}

spec fn may_refuse(
  replicas: GroupSize,
  coordinator: Coordinator,
  known: [Objection],
  action: Action,
) -> Bool {
  action is :report(:refused(proposal, reason))
    and proposal == coordinator.proposal
    and coordinator.was_told_no()
    and shows(replicas, proposal, known, reason)
}
