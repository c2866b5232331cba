// What a replica's claims say: how a message may change what it holds.
part of replica

pub spec fn Replica.is_new(self, replicas: GroupSize, calendar: Calendar, index: Int) -> Bool {
  (@replicas, @calendar, @index, @view) == (replicas, calendar, index, 0)
    and @began_with(0, Record(calendar))
    and @memory is some(memory)
    and identical(memory.record, Record(calendar))
    and @offers.is_empty()
    and @backups.is_empty()
}

// A request is the only message that changes a record within a view. A record is replaced only to
// start a view that the replica has yet to serve.
pub spec fn Replica.keeps_record_rules(self, before: Replica, message: Message) -> Bool {
  match message {
    :request(view, proposal, step) => if before.is_serving() and view <= before.view {
      @has_served(before, view, proposal, step)
    } else {
      identical(@memory, before.memory)
    }
    :join(view, some(offer)) => identical(@memory, before.memory)
      or (@memory is some(memory)
        and @has_started(before, view, memory.record)
        and is_merge(@replicas, @calendar, @offers_kept(before) + [offer.value], memory.record))
    :start(view, record) =>
      identical(@memory, before.memory) or @has_started(before, view, record.value)
    else => identical(@memory, before.memory)
  }
}

pub spec fn Replica.has_served(
  self,
  before: Replica,
  view: Int,
  proposal: Proposal,
  step: Step,
) -> Bool {
  before.memory is some(was)
    and @memory is some(now)
    and now.view == was.view
    and identical(now.start, was.start)
    and now.record.only_changed(was.record, proposal)
    and now.record.entries.get(proposal)
      == entry_after(was.record, proposal, step, view == before.view)
}

// A settle or an apply from another view counts only as a proposal.
pub spec fn entry_after(
  record: Record,
  proposal: Proposal,
  step: Step,
  is_same_view: Bool,
) -> Entry {
  entry = record.entries.get(proposal) else Entry { answer: record.check(proposal) }
  match step {
    :settle(answer) if is_same_view and not entry.is_settled => Entry {
      ..entry,
      answer,
      is_settled: true,
    }
    :note(outcome) if entry.ending is :open => Entry { ..entry, ending: :noted(outcome) }
    :apply(outcome) if is_same_view and entry.ending is not :applied(_) => Entry {
      ..entry,
      ending: :applied(outcome),
    }
    else => entry
  }
}

pub spec fn Replica.has_started(self, before: Replica, view: Int, record: Record) -> Bool {
  @view == view
    and (view > before.view or not before.is_serving())
    and @memory is some(memory)
    and memory.view == view
    and identical(memory.start.value, record)
    and identical(memory.record, record)
}

// A leader has only the records that were handed in for the view that it's in. One that was handed
// in for an earlier view may lack later votes.
pub spec fn Replica.keeps_offer_rules(self, before: Replica, message: Message) -> Bool {
  @offers.is_empty()
    or identical(@offers, @offers_kept(before))
    or (message is :join(view, some(offer))
      and view == @view
      and identical(@offers, @offers_kept(before) + [offer.value]))
}

pub spec fn Replica.offers_kept(self, before: Replica) -> List<Offer> {
  if @view == before.view { before.offers } else { [] }
}

// Whether it has grounds for an action of its own, which isn't a backup's.
pub spec fn Replica.may_do(self, before: Replica, asker: Address?, action: Action) -> Bool {
  match action {
    :send(_, :reply(view, proposal, entry, evidence)) => @memory is some(memory)
      and memory.view == view
      and memory.record.entries.get(proposal) == entry
      and (evidence is not some(shown)
        or memory.record.has_evidence(proposal.plan.value, shown.value))
    :send(_, :evidence(view, proposal, shown)) => @memory is some(memory)
      and memory.view == view
      and memory.record.has_evidence(proposal.plan.value, shown.value)
    :send(_, :outcome(proposal, outcome)) => before.backups.get(proposal)?.outcome == outcome
      or (@memory is some(memory)
        and memory.record.entries.get(proposal)?.ending.outcome() == outcome)

    // A record goes only to the view's leader, once the replica has stopped changing it.
    :send(:replica(calendar, peer), :join(view, offer)) => calendar == @calendar
      and (offer is not some(offered)
        or (view == @view and peer == view % @replicas and @may_offer(before, offered.value)))
    :send(to, :start(view, record)) => @began_with(view, record.value)
      and (to == asker or (to is :replica(calendar, _) and calendar == @calendar))
    :report(:merged(view, _, record)) => @began_with(view, record.value)
    :report(:took_over(_)) | :wake(_, _) => true
    else => false
  }
}

// A leader with no need of other records may start the view in the step in which it joins.
pub spec fn Replica.may_offer(self, before: Replica, offer: Offer) -> Bool {
  offer.replica == @index
    and offer.view < @view
    and (if @is_serving() { before.memory } else { @memory }) is some(memory)
    and offer.view == memory.view
    and identical(offer.record, memory.record)
}

pub spec fn Replica.began_with(self, view: Int, record: Record) -> Bool {
  @memory is some(memory) and memory.view == view and identical(memory.start.value, record)
}

// A reply goes to the proposal's backup, if there is one. The replica handles the rest itself.
pub spec fn Replica.acts_on(
  self,
  before: Replica,
  from: Address,
  message: Message,
  was: Outbox,
  out: Outbox,
) -> Bool {
  if message is :reply(_, proposal, _, _) and before.backups.has(proposal) {
    @acts_as_backup(before, (from, message), proposal, was, out)
  } else {
    @acts_alone(before, if message is :join(_, _) { from } else { none }, was, out)
  }
}

// Whether a step left its backups alone, and did only what the replica itself has grounds
// for.
pub spec fn Replica.acts_alone(
  self,
  before: Replica,
  asker: Address?,
  was: Outbox,
  out: Outbox,
) -> Bool {
  identical(@backups, before.backups)
    and adds_only(was, out, action => @may_do(before, asker, action))
}

// Whether a step started a backup, or gave one a reply or a timeout. A replica never has the role
// of a client.
pub spec fn Replica.acts_as_backup(
  self,
  before: Replica,
  heard: Delivery?,
  proposal: Proposal,
  was: Outbox,
  out: Outbox,
) -> Bool {
  any next: Coordinator { @made_backup(before, heard, proposal, was, out, next) }
}

spec fn Replica.made_backup(
  self,
  before: Replica,
  heard: Delivery?,
  proposal: Proposal,
  was: Outbox,
  out: Outbox,
  next: Coordinator,
) -> Bool {
  is_next = match before.backups.get(proposal) {
    some(backup) => next.follows(backup, heard)
    none => next.is_new(:backup, @replicas, proposal)
  }

  is_next
    and changes_only(before.backups, @backups, next)
    and adds_only(was, out, action => next.may_do(action) or @may_do(before, none, action))
}
