// Each of a replica's steps is one that its calendar's history allows.
part of replica

import ../coordinator {
  backup_step_fits, coordinator_action_is_allowed, coordinator_still_fits, is_real,
  new_coordinator_fits,
}
import ./history {
  History, Number, extends_itself, extends_twice, final_is_kept, joining_is_lawful,
  learning_is_lawful, merging_is_lawful, offers_last, own_commits_are_real, own_entry_is_real,
  safe_outcomes_last, serving_is_lawful, starting_is_lawful,
}
import ./past { Past, action_stays_allowed, has_one_outcome, stays_lawful }
import ./refusals { has_let_go, is_frank, vouches }

// Whether the past agrees with all that the replica holds.
pub spec fn Replica.fits(self, past: Past) -> Bool {
  @fits_history(past.of(@calendar)) and @backups_fit(past)
}

spec fn Replica.backups_fit(self, past: Past) -> Bool {
  every _, backup in @backups { backup.role is :backup and backup.fits(past) }
}

spec fn Replica.fits_history(self, history: History) -> Bool {
  @replicas == history.replicas
    and @calendar == history.calendar
    and 0 <= @index < @replicas
    and history.view_of(@index) == @view
    and @has_last_record(history)
    and (every offer in @offers { @leads(@view) and history.was_handed_in(@view, offer) })
    and every view: Number {
      // So it never merges twice for one view.
      if history.starts.has(view) and @leads(view) {
        view < @view or (view == @view and @is_serving())
      }
    }
}

spec fn Replica.leads(self, view: Int) -> Bool { view % @replicas == @index }

spec fn Replica.has_last_record(self, history: History) -> Bool {
  match @memory {
    some(memory) => history.began_with(memory.view, memory.start.value)
      and history.had(@index, memory.view, memory.record)
      and memory.record.calendar == @calendar
      and every view: Number {
        if history.records.has((@index, view)) { view <= memory.view }
      }
    none => every view: Number {
      if history.records.has((@index, view)) { view < @view }
    }
  }
}

// Whether the history grew only by what one replica did.
pub spec fn is_own_work(now: History, past: History, index: Number) -> Bool {
  identical(now.picks, past.picks)
    and (every other: Number {
      other == index
        or (now.view_of(other) == past.view_of(other) and every view: Number {
          identical(now.records.get((other, view)), past.records.get((other, view)))
        })
    })
    and every view: Number {
      now.starts.has(view) == past.starts.has(view) or view % past.replicas == index
    }
}

// Whether `now` is the history with this replica's step added.
spec fn Replica.has_moved(self, before: Replica, past: History, now: History) -> Bool {
  now.extends(past)
    and now.is_lawful()
    and is_own_work(now, past, @index)
    and @fits_history(now)
    and every offer: Offer {
      if @may_offer(before, offer) { now.was_handed_in(@view, offer) }
    }
}

pub spec fn Replica.is_later(self, before: Replica) -> Bool {
  (@replicas, @calendar, @index) == (before.replicas, before.calendar, before.index)
    and @view >= before.view
}

// Any step that leaves its record alone, or loses it in a crash.
proof fn waiting_is_lawful(before: Replica, after: Replica, past: History) {
  spec now = past.joined(after.index, after.view)

  require past.is_lawful(), before.fits_history(past), after.is_later(before)
  require identical(after.memory, before.memory)
    or (after.memory is none and after.view > before.view)
  require every offer in after.offers {
    after.leads(after.view) and past.was_handed_in(after.view, offer)
  }

  claim after.has_moved(before, past, now)

  joining_is_lawful(past, after.index, after.view)
}

spec fn Replica.after_serving(self, past: History, proposal: Proposal, step: Step) -> History {
  memory = @memory else return past
  told = if step is :note(outcome) | :apply(outcome) {
    past.learned(proposal, outcome)
  } else {
    past
  }

  told.served(@index, memory.view, proposal, memory.record).joined(@index, @view)
}

proof fn serving_fits(
  before: Replica,
  after: Replica,
  past: History,
  view: Number,
  proposal: Proposal,
  step: Step,
) {
  spec now = after.after_serving(past, proposal, step)

  require past.is_lawful(), before.fits_history(past), after.is_later(before)
  require before.is_serving(), after.has_served(before, view, proposal, step)
  require every offer in after.offers {
    after.leads(after.view) and past.was_handed_in(after.view, offer)
  }

  require step is not :settle(answer) or past.ruling(view, proposal) == answer
  require step is not :apply(_) or past.is_outcome_safe(view, proposal)
  require if step is :note(outcome) | :apply(outcome) {
    (past.outcomes.get(proposal) else outcome) == outcome
  }

  claim after.has_moved(before, past, now)

  told = if step is :note(outcome) | :apply(outcome) {
    past.learned(proposal, outcome)
  } else {
    past
  }

  if step is :note(outcome) | :apply(outcome) { learning_is_lawful(past, proposal, outcome) }
  safe_outcomes_last(past, told)
  if before.memory is some(was) and after.memory is some(memory) {
    entry = entry_after(was.record, proposal, step, view == before.view)
    served = told.served(after.index, memory.view, proposal, memory.record)
    if was.record.entries.get(proposal) is some(first) {
      own_entry_is_real(past, after.index, was.view, was.record, proposal, first)
    }

    serving_is_lawful(told, after.index, memory.view, proposal, was.record, memory.record, entry)
    joining_is_lawful(served, after.index, after.view)
    offers_last(past, now)
    prove after.fits_history(now)
  }
}

// Starts a view, whose first record is in `known`, whether this replica merged it or another did.
proof fn starting_fits(
  before: Replica,
  after: Replica,
  past: History,
  known: History,
  start: Record,
) {
  spec joined = known.joined(after.index, after.view)
  spec now = joined.started(after.index, after.view, start)

  require past.is_lawful(), before.fits_history(past), after.is_later(before)
  require after.has_started(before, after.view, start)
  require every offer in after.offers {
    after.leads(after.view) and past.was_handed_in(after.view, offer)
  }

  require known.is_lawful(), known.extends(past), known.began_with(after.view, start)
  require identical(known, History { ..past, starts: known.starts, sources: known.sources })
  require every view: Number {
    known.starts.has(view) == past.starts.has(view) or (view == after.view and after.leads(view))
  }

  claim after.has_moved(before, past, now)

  joining_is_lawful(known, after.index, after.view)
  starting_is_lawful(joined, after.index, after.view, start)
  offers_last(past, now)
}

// The calendar's history, once the replica has had a message, or else a timeout or a restart.
pub spec fn Replica.history_after(
  self,
  before: Replica,
  message: Message?,
  past: History,
) -> History {
  opaque
  if identical(@memory, before.memory) { return past.joined(@index, @view) }
  match (message, @memory) {
    (some(:request(_, proposal, step)), _) => @after_serving(past, proposal, step)
    (some(:join(_, some(offer))), some(memory)) => past.merged(
      @view,
      @offers_kept(before) + [offer.value],
      memory.record,
    )
      .joined(@index, @view)
      .started(@index, @view, memory.record)
    (some(:start(_, record)), _) => past.joined(@index, @view).started(@index, @view, record.value)
    else => past.joined(@index, @view)
  }
}

proof fn message_fits(
  before: Replica,
  after: Replica,
  from: Address,
  message: Message,
  past: Past,
) {
  spec history = past.of(before.calendar)
  spec now = after.history_after(before, message, history)

  require past.is_lawful(), before.fits_history(history), after.is_later(before)
  require past.allows_message(from, :replica(before.calendar, before.index), message)
  require after.keeps_record_rules(before, message), after.keeps_offer_rules(before, message)

  claim after.has_moved(before, history, now)
  claim every proposal: Proposal {
    now.outcomes.get(proposal) is not some(outcome)
      or history.outcomes.get(proposal) == outcome
      or message.tells(proposal, outcome)
  }

  if identical(after.memory, before.memory) {
    waiting_is_lawful(before, after, history)
  } else {
    match message {
      :request(view, proposal, step) => {
        has_one_outcome(past, proposal)
        serving_fits(before, after, history, view, proposal, step)
      }
      :join(_, enclosed) => if enclosed is some(offer) and after.memory is some(memory) {
        offers = after.offers_kept(before) + [offer.value]
        merging_is_lawful(history, after.view, offers, memory.record)
        starting_fits(
          before,
          after,
          history,
          history.merged(after.view, offers, memory.record),
          memory.record,
        )
      }
      :start(_, record) => { extends_itself(history) }
      else => {}
    }
  }
}

pub spec fn Replica.past_after(self, before: Replica, message: Message?, past: Past) -> Past {
  past.with_history(@calendar, @history_after(before, message, past.of(@calendar)))
}

// Whether the replica's step, with a message or else a timeout or a restart, met its claims.
pub spec fn Replica.has_stepped(self, before: Replica, delivery: Delivery?, out: Outbox) -> Bool {
  @is_later(before) and match delivery {
    some((from, message)) => @keeps_record_rules(before, message)
      and @keeps_offer_rules(before, message)
      and @acts_on(before, from, message, [], out)
    none => (identical(@memory, before.memory) or (@memory is none and @view > before.view))
      and identical(@offers, @offers_kept(before))
      and (@keeps_to_itself(before, none, out)
        or any proposal: Proposal { @acts_as_backup(before, none, proposal, [], out) })
  }
}

// A restart drops the backups.
spec fn Replica.keeps_to_itself(self, before: Replica, asker: Address?, out: Outbox) -> Bool {
  (identical(@backups, before.backups) or @backups.is_empty())
    and every action in out { @may_do(before, asker, action) }
}

pub proof fn replica_step_fits(
  before: Replica,
  after: Replica,
  delivery: Delivery?,
  out: Outbox,
  past: Past,
) {
  spec node = before.address()
  spec message = if delivery is some((_, delivered)) { delivered } else { none }
  spec now = after.past_after(before, message, past)

  require past.is_lawful(), before.fits(past), after.has_stepped(before, delivery, out)
  require delivery is not some((from, delivered)) or past.allows_message(from, node, delivered)

  claim now.extends(past) and now.is_lawful() and before.did_all(past, now)
  claim after.fits(now) and every action in out { now.allows(node, action) }
  claim every proposal: Proposal {
    now.of(before.calendar).outcomes.get(proposal) is not some(outcome)
      or past.of(before.calendar).outcomes.get(proposal) == outcome
      or (message is some(told) and told.tells(proposal, outcome))
  }

  history = past.of(before.calendar)
  match delivery {
    some((from, delivered)) => message_fits(before, after, from, delivered, past)
    none => waiting_is_lawful(before, after, history)
  }

  prove after.has_moved(before, history, now.of(before.calendar))
  prove every calendar: Number { now.of(calendar).extends(past.of(calendar)) }

  stays_lawful(past, now)
  backups_still_fit(before, past, now)
  match delivery {
    some((from, delivered)) => {
      action_stays_allowed(past, now, from, :send(node, delivered))
      if delivered is :reply(_, proposal, _, _) and before.backups.has(proposal) {
        backing_up_fits(before, after, delivery, proposal, out, now)
      } else {
        acting_alone_fits(
          before,
          after,
          if delivered is :join(_, _) { from } else { none },
          out,
          now,
        )
      }
    }
    none => if after.keeps_to_itself(before, none, out) {
      acting_alone_fits(before, after, none, out, now)
    } else {
      prove every proposal: Proposal {
        if after.acts_as_backup(before, none, proposal, [], out) {
          after.backups_fit(now) and every action in out { now.allows(node, action) }
        }
      } by {
        backing_up_fits(before, after, none, proposal, out, now)
      }
    }
  }
}

pub spec fn Replica.address(self) -> Address { :replica(@calendar, @index) }

// Whether the past grew only by what this replica did.
pub spec fn Replica.did_all(self, past: Past, now: Past) -> Bool {
  is_own_work(now.of(@calendar), past.of(@calendar), @index) and every other: Number {
    other == @calendar or identical(now.of(other), past.of(other))
  }
}

// Whether `now` has the replica's own step, so that only its backups and its actions are left.
spec fn Replica.is_ready(self, before: Replica, now: Past) -> Bool {
  now.is_lawful()
    and @fits_history(now.of(@calendar))
    and before.backups_fit(now)
    and every offer: Offer {
      if @may_offer(before, offer) { now.of(@calendar).was_handed_in(@view, offer) }
    }
}

proof fn own_action_is_allowed(
  before: Replica,
  after: Replica,
  asker: Address?,
  action: Action,
  now: Past,
) {
  require after.is_ready(before, now), after.may_do(before, asker, action)
  require asker is not some(peer) or (peer is :replica(calendar, _) and calendar == after.calendar)
  claim now.allows(after.address(), action)

  if action is :send(_, message)
      and message.answers() is some(proposal)
      and after.memory is some(memory) {
    history = now.of(after.calendar)
    own_commits_are_real(history, after.index, memory.view, memory.record)
    if memory.record.entries.get(proposal) is some(entry) {
      own_entry_is_real(history, after.index, memory.view, memory.record, proposal, entry)
    }
  }
}

proof fn acting_alone_fits(
  before: Replica,
  after: Replica,
  asker: Address?,
  out: Outbox,
  now: Past,
) {
  require after.is_ready(before, now), after.keeps_to_itself(before, asker, out)
  require asker is not some(peer) or (peer is :replica(calendar, _) and calendar == after.calendar)
  claim after.backups_fit(now) and every action in out { now.allows(after.address(), action) }

  prove every action in out { now.allows(after.address(), action) } by {
    own_action_is_allowed(before, after, asker, action, now)
  }
}

proof fn backing_up_fits(
  before: Replica,
  after: Replica,
  heard: Delivery?,
  proposal: Proposal,
  out: Outbox,
  now: Past,
) {
  require after.is_ready(before, now),
    after.acts_as_backup(before, heard, proposal, [], out),
    is_real(heard, now, proposal)
  claim after.backups_fit(now) and every action in out { now.allows(after.address(), action) }

  prove every next: Coordinator {
    if after.made_backup(before, heard, proposal, [], out, next) {
      after.backups_fit(now) and every action in out { now.allows(after.address(), action) }
    }
  } by {
    match before.backups.get(proposal) {
      some(backup) => backup_step_fits(backup, next, heard, now)
      none => new_coordinator_fits(next, :backup, now, proposal)
    }

    prove every action in out { now.allows(after.address(), action) } by {
      if next.may_do(action) {
        coordinator_action_is_allowed(next, now, after.address(), action)
      } else {
        own_action_is_allowed(before, after, none, action, now)
      }
    }
  }
}

proof fn backups_still_fit(replica: Replica, past: Past, now: Past) {
  require past.is_lawful(), now.extends(past), replica.backups_fit(past)
  claim replica.backups_fit(now)

  prove every _, backup in replica.backups { backup.fits(now) } by {
    coordinator_still_fits(backup, past, now)
  }
}

// A replica isn't disturbed by what another replica does, or by what a client picks.
pub proof fn replica_still_fits(replica: Replica, past: Past, now: Past) {
  require past.is_lawful(), now.extends(past), replica.fits(past), replica.is_left_alone(past, now)
  claim replica.fits(now)

  backups_still_fit(replica, past, now)
}

pub spec fn Replica.is_left_alone(self, past: Past, now: Past) -> Bool {
  was = past.of(@calendar)
  history = now.of(@calendar)
  history.view_of(@index) == was.view_of(@index) and every view: Number {
    identical(history.records.get((@index, view)), was.records.get((@index, view)))
      and (history.starts.has(view) == was.starts.has(view) or not @leads(view))
  }
}

// Neither a replica nor its backups refuse a plan, and its evidence is from the record that it has.
pub proof fn replica_only_testifies(
  before: Replica,
  after: Replica,
  delivery: Delivery?,
  out: Outbox,
) {
  require after.has_stepped(before, delivery, out)
  claim every action in out {
    action is not :report(:refused(_, _)) and after.has_evidence(action)
  }
}

pub spec fn Replica.has_evidence(self, action: Action) -> Bool {
  action is not :send(_, :reply(_, asked, _, some(evidence)) | :evidence(_, asked, evidence))
    or (@memory is some(memory) and memory.record.has_evidence(asked.plan, evidence.value))
}

pub proof fn evidence_is_frank(replica: Replica, action: Action, past: Past) {
  require past.is_lawful(), replica.fits(past), replica.has_evidence(action)
  claim is_frank(past, replica.address(), action)

  history = past.of(replica.calendar)
  if replica.memory is some(memory) {
    prove every promised: Proposal {
      every view: Number {
        if not has_let_go(past, replica.calendar, promised)
            and history.is_final(view, promised, :yes)
            and history.entry(replica.index, view, promised)?.answer == :yes {
          memory.record.entries.get(promised) is some(entry) and entry.is_held()
        }
      }
    } by {
      final_is_kept(history, replica.index, view, promised, :yes, memory.view)
      if memory.record.entries.get(promised) is some(entry) {
        own_entry_is_real(history, replica.index, memory.view, memory.record, promised, entry)
      }
    }
  }
}
