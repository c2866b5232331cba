// What a replica's claims say: how a message may change what it holds.
part of replica

// A request is the only message that changes a record within a view. A record is replaced only to
// start a view that the replica has yet to serve.
pub spec fn Replica.keeps_record_rules(self, before: Replica, message: Message) -> Bool {
  match message {
    :request(view, proposal, step) => if before.is_serving() and view <= before.view {
      @has_served(before, view, proposal, step)
    } else {
      identical(@memory, before.memory)
    }
    :reply(_, _, _) | :join(_, none) => identical(@memory, before.memory)
    :join(view, some(offer)) => identical(@memory, before.memory)
      or (@memory is some(memory)
        and @has_started(before, view, memory.record)
        and is_merge(@replicas, @offers_kept(before) + [offer.value], memory.record))
    :start(view, record) =>
      identical(@memory, before.memory) or @has_started(before, view, record.value)
  }
}

pub spec fn Replica.has_served(
  self,
  before: Replica,
  view: Int,
  proposal: Proposal,
  step: Step,
) -> Bool {
  before.memory is some(was)
    and @memory is some(now)
    and now.view == was.view
    and identical(now.start, was.start)
    and now.record.only_changed(was.record, proposal)
    and now.record.entries.get(proposal)
      == entry_after(was.record, proposal, step, view == before.view)
}

// A settle or an apply from another view counts only as a proposal.
pub spec fn entry_after(
  record: Record,
  proposal: Proposal,
  step: Step,
  is_same_view: Bool,
) -> Entry {
  entry = record.entries.get(proposal) else Entry { answer: record.check(proposal) }
  match step {
    :settle(answer) if is_same_view and not entry.is_settled => Entry {
      ..entry,
      answer,
      is_settled: true,
    }
    :note(outcome) if entry.ending is :open => Entry { ..entry, ending: :noted(outcome) }
    :apply(outcome) if is_same_view and entry.ending is not :applied(_) => Entry {
      ..entry,
      ending: :applied(outcome),
    }
    else => entry
  }
}

pub spec fn Replica.has_started(self, before: Replica, view: Int, record: Record) -> Bool {
  @view == view
    and (view > before.view or not before.is_serving())
    and @memory is some(memory)
    and memory.view == view
    and identical(memory.start.value, record)
    and identical(memory.record, record)
}

// A leader has only the records that were handed in for the view that it's in. One that was handed
// in for an earlier view may lack later votes.
pub spec fn Replica.keeps_offer_rules(self, before: Replica, message: Message) -> Bool {
  @offers.is_empty()
    or identical(@offers, @offers_kept(before))
    or (message is :join(view, some(offer))
      and view == @view
      and identical(@offers, @offers_kept(before) + [offer.value]))
}

pub spec fn Replica.offers_kept(self, before: Replica) -> List<Offer> {
  if @view == before.view { before.offers } else { [] }
}
