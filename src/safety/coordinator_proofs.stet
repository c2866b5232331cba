// A coordinator that hears only real replies concludes only what the past bears out.
part of coordinator

import ./history {
  History, Number, extends_itself, has_outcome, picking_is_lawful, reply_is_explained, reply_lasts,
}
import ./past { Past, finals_last, stays_lawful }

pub spec fn Coordinator.fits(self, past: Past) -> Bool {
  (every progress in @calendars { progress.fits(past, @proposal) })
    and (@outcome is not some(outcome) or past.has_outcome(@proposal, outcome))
}

spec fn Progress.fits(self, past: Past, proposal: Proposal) -> Bool {
  @has_real_replies(past.of(@calendar), proposal)
    and (@backed() is not some(answer)
      or past.of(@calendar).ruling(@tally.view, proposal) == answer)
    and (@final is not some(answer) or past.has_final(@calendar, proposal, answer))
}

spec fn Progress.has_real_replies(self, history: History, proposal: Proposal) -> Bool {
  @tally.replicas == history.replicas and every replica, reply in @tally.replies {
    reply is not some(entry) or history.could_reply(replica, @tally.view, proposal, entry)
  }
}

pub spec fn is_real(heard: Delivery?, past: Past, proposal: Proposal) -> Bool {
  match heard {
    some((:replica(calendar, replica), :reply(view, _, entry, _))) =>
      past.of(calendar).could_reply(replica, view, proposal, entry)
    some((_, :outcome(_, outcome))) => past.has_outcome(proposal, outcome)
    else => true
  }
}

pub proof fn coordinator_still_fits(coordinator: Coordinator, past: Past, now: Past) {
  require past.is_lawful(), now.extends(past), coordinator.fits(past)
  claim coordinator.fits(now)

  finals_last(past, now)
  prove every progress in coordinator.calendars { progress.fits(now, coordinator.proposal) } by {
    replies_stay_real(
      progress,
      past.of(progress.calendar),
      now.of(progress.calendar),
      coordinator.proposal,
    )
  }
}

proof fn replies_stay_real(progress: Progress, past: History, now: History, proposal: Proposal) {
  require past.is_lawful(), now.extends(past), progress.has_real_replies(past, proposal)
  claim progress.has_real_replies(now, proposal)
}

// What holds of each reply that's counted holds of as many replicas.
proof fn count_replies(
  tally: Tally,
  history: History,
  counts: fn(Entry?) -> Bool,
  passes: fn(Number) -> Bool,
) {
  require tally.replicas == history.replicas
  require every replica, reply in tally.replies {
    if counts(reply) { passes(replica) }
  }

  claim tally.replies.count(reply => counts(reply)) <= history.count(passes)
}

proof fn quorum_is_final(progress: Progress, history: History, proposal: Proposal, answer: Answer) {
  spec view = progress.tally.view

  require history.is_lawful(), progress.has_real_replies(history, proposal)
  require progress.has_quorum(answer), history.ruling(view, proposal) == answer

  claim history.is_final(view, proposal, answer)

  count_replies(
    progress.tally,
    history,
    reply => reply is some(entry) and entry.is_settled and entry.answer == answer,
    replica => history.entry(replica, view, proposal)?.is_settled == true,
  )
  count_replies(
    progress.tally,
    history,
    reply => reply is some(entry) and entry.answer == answer,
    replica => history.entry(replica, view, proposal)?.answer == answer,
  )
}

// The answers that it backs after a step are their views' rulings, if they weren't before.
spec fn Coordinator.backs_rulings(self, past: Past) -> Bool {
  every progress in @calendars {
    progress.backed() is not some(answer)
      or past.of(progress.calendar).ruling(progress.tally.view, @proposal) == answer
  }
}

proof fn step_fits(before: Coordinator, after: Coordinator, heard: Delivery?, past: Past) {
  require past.is_lawful(), before.fits(past), is_real(heard, past, before.proposal)
  require after.follows(before, heard), after.backs_rulings(past)
  claim after.fits(past)

  prove every i, progress in after.calendars { progress.fits(past, after.proposal) } by {
    if progress.final is some(answer) and progress.final != before.calendars[i].final {
      quorum_is_final(progress, past.of(progress.calendar), after.proposal, answer)
    }
  }

  if heard is some((:replica(calendar, replica), :reply(view, _, entry, _))) {
    reply_is_explained(past.of(calendar), replica, view, after.proposal, entry)
  }
}

proof fn confirmed_is_ruling(
  progress: Progress,
  history: History,
  proposal: Proposal,
  answer: Answer,
) {
  require history.is_lawful(), progress.has_real_replies(history, proposal)
  claim if progress.tally.confirmations_of(answer) > 0 {
    history.ruling(progress.tally.view, proposal) == answer
  }
}

// A backup never picks an answer, so its steps leave the past as it was.
pub proof fn backup_step_fits(
  before: Coordinator,
  after: Coordinator,
  heard: Delivery?,
  past: Past,
) {
  require past.is_lawful(), before.fits(past), is_real(heard, past, before.proposal)
  require after.follows(before, heard), before.role is :backup
  claim after.fits(past)

  prove every progress in after.calendars {
    progress.backed() is not some(answer)
      or past.of(progress.calendar).ruling(progress.tally.view, after.proposal) == answer
  } by {
    if progress.backed() is some(answer) {
      confirmed_is_ruling(progress, past.of(progress.calendar), after.proposal, answer)
    }
  }

  step_fits(before, after, heard, past)
}

pub proof fn coordinator_action_is_allowed(
  coordinator: Coordinator,
  past: Past,
  node: Address,
  action: Action,
) {
  spec proposal = coordinator.proposal

  require past.is_lawful(), coordinator.fits(past), coordinator.may_do(action)

  claim past.allows(node, action)

  if coordinator.calendars.first_where(
    progress => progress.may_do(action, proposal, coordinator.outcome)
  ) is some(progress) {
    history = past.of(progress.calendar)
    prove progress.fits(past, proposal) and proposal.plan.calendars.has(progress.calendar)
    if action is :report(:answered(_, _, _, answer, _)) {
      quorum_is_final(progress, history, proposal, answer)
    } else {
      count_replies(
        progress.tally,
        history,
        reply => reply is some(entry) and entry.ending.outcome() is not none,
        replica => has_outcome(history.entry(replica, progress.tally.view, proposal)),
      )
    }
  }
}

pub proof fn new_coordinator_fits(
  coordinator: Coordinator,
  role: Role,
  past: Past,
  proposal: Proposal,
) {
  require past.is_lawful(), coordinator.is_new(role, past.replicas, proposal)
  claim coordinator.fits(past)
}

// A client knows of any answer that has been picked for its proposal, in the views that it may
// still hear from. So it picks no second one.
pub spec fn Coordinator.knows_picks(self, past: Past) -> Bool {
  names_each_calendar_once(@proposal)
    and every progress in @calendars { progress.knows_picks(past.of(progress.calendar), @proposal) }
}

pub spec fn names_each_calendar_once(proposal: Proposal) -> Bool {
  calendars = proposal.plan.calendars
  every i in 0..calendars.size {
    every j in 0..i { calendars[i] != calendars[j] }
  }
}

spec fn Progress.knows_picks(self, history: History, proposal: Proposal) -> Bool {
  every view: Number {
    if history.picks.has((view, proposal)) {
      view < @tally.view or (view == @tally.view and @backed() is not none)
    }
  }
}

spec fn Progress.add_pick(self, history: History, proposal: Proposal) -> History {
  if @backed() is some(answer) and history.ruling(@tally.view, proposal) is none {
    history.picked(@tally.view, proposal, answer)
  } else {
    history
  }
}

proof fn pick_is_lawful(before: Progress, after: Progress, past: History, proposal: Proposal) {
  spec now = after.add_pick(past, proposal)

  require past.is_lawful(),
    after.has_real_replies(past, proposal),
    before.knows_picks(past, proposal)
  require before.backed() is not some(answer) or past.ruling(before.tally.view, proposal) == answer
  require after.follows(before, :client), after.tally.view >= before.tally.view

  claim now.extends(past) and now.is_lawful() and now.only_picked(past, proposal)
  claim after.knows_picks(now, proposal)
  claim after.backed() is not some(answer) or now.ruling(after.tally.view, proposal) == answer

  view = after.tally.view
  if after.backed() is some(answer)
      and not (view == before.tally.view and before.backed() == answer) {
    confirmed_is_ruling(after, past, proposal, answer)
    if after.tally.confirmations_of(answer) == 0 {
      votes_support(after, past, proposal, answer)
      picking_is_lawful(past, view, proposal, answer)
    }
  }
}

proof fn votes_support(progress: Progress, history: History, proposal: Proposal, answer: Answer) {
  spec view = progress.tally.view

  require history.is_lawful(), progress.has_real_replies(history, proposal)
  require progress.tally.supports(answer), not history.picks.has((view, proposal))

  claim history.supports(view, proposal, answer)

  prove any reply in progress.tally.replies { reply is not none }
  prove history.starts.has(view) and history.inherited(view, proposal) is none
  prove every replica, reply in progress.tally.replies {
    reply is not some(entry)
      or (history.entry(replica, view, proposal) is some(now)
        and not now.is_settled
        and now.answer == entry.answer)
  }

  count_replies(
    progress.tally,
    history,
    reply => reply is some(entry) and entry.answer == :yes,
    replica => history.promises.has((replica, view, proposal)),
  )
}

// The past, with the answers that a client has just picked for its first `count` calendars.
pub spec fn Coordinator.add_picks(self, past: Past, count: Int) -> Past {
  if not (0 < count <= @calendars.size) { return past }
  progress = @calendars[count - 1]
  @add_picks(past, count - 1)
    .with_history(progress.calendar, progress.add_pick(past.of(progress.calendar), @proposal))
}

proof fn picks_are_apart(coordinator: Coordinator, past: Past, count: Int) {
  spec now = coordinator.add_picks(past, count)

  require names_each_calendar_once(coordinator.proposal), 0 <= count <= coordinator.calendars.size

  claim now.replicas == past.replicas
  claim every i in 0..count {
    progress = coordinator.calendars[i]
    identical(
      now.of(progress.calendar),
      progress.add_pick(past.of(progress.calendar), coordinator.proposal),
    )
  }

  claim every calendar: Number {
    identical(now.of(calendar), past.of(calendar))
      or any i in 0..count { coordinator.calendars[i].calendar == calendar }
  }

  decreases count

  if count > 0 { picks_are_apart(coordinator, past, count - 1) }
}

pub proof fn client_step_fits(
  before: Coordinator,
  after: Coordinator,
  heard: Delivery?,
  past: Past,
) {
  spec proposal = before.proposal
  spec now = after.add_picks(past, proposal.plan.calendars.size)

  require past.is_lawful(),
    before.fits(past),
    before.knows_picks(past),
    is_real(heard, past, proposal)
  require after.follows(before, heard), before.role is :client

  claim now.extends(past) and now.is_lawful() and now.only_picked(past, proposal)
  claim after.fits(now) and after.knows_picks(now)

  picks_are_apart(after, past, after.calendars.size)
  prove every i, progress in after.calendars {
    history = now.of(progress.calendar)
    history.extends(past.of(progress.calendar))
      and history.is_lawful()
      and history.only_picked(past.of(progress.calendar), proposal)
      and progress.knows_picks(history, proposal)
      and (progress.backed() is not some(answer)
        or history.ruling(progress.tally.view, proposal) == answer)
  } by {
    prove progress.has_real_replies(past.of(progress.calendar), proposal)
    pick_is_lawful(before.calendars[i], progress, past.of(progress.calendar), proposal)
  }

  prove every calendar: Number {
    history = now.of(calendar)
    history.extends(past.of(calendar))
      and history.is_lawful()
      and history.only_picked(past.of(calendar), proposal)
  } by {
    extends_itself(past.of(calendar))
  }

  stays_lawful(past, now)
  coordinator_still_fits(before, past, now)
  finals_last(past, now)
  if heard is some((:replica(calendar, replica), :reply(view, _, entry, _))) {
    reply_lasts(past.of(calendar), now.of(calendar), replica, view, proposal, entry)
  }

  step_fits(before, after, heard, now)
}
