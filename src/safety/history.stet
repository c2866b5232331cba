// All that one calendar's replicas have ever held, and the laws that it obeys. This is only for
// proofs, and nothing in it runs. No node has this picture, and a crash takes nothing from it.
part history_steps, history_theorems

import ../booking { Answer, Outcome, Proposal }
import ../merge {
  Offer, are_from_different_replicas, held_clash_was_live, is_live_rival, merged_entry_has_sources,
  is_merge, knows_lifted, merge_keeps_answer, merge_keeps_outcomes,
}
import ../quorum { GroupSize, fast_quorum, majority, witnesses }
import ../record { Entry, Record }

// An Int that code could hold. A proof's own have no limit.
pub type Number = Int where -9223372036854775808 <= it <= 9223372036854775807

pub spec data History {
  replicas: GroupSize,
  calendar: Number,
  views: SpecMap<Int, Int>,                 // The view that each replica has reached.
  records: SpecMap<(Int, Int), Record>,     // The last that each replica had, in each view.
  starts: SpecMap<Int, Record>,             // What each view began with.
  sources: SpecMap<Int, List<Offer>>,       // What that was merged from.
  promises: SpecSet<(Int, Int, Proposal)>,  // Each vote of yes, by replica and view.
  picks: SpecMap<(Int, Proposal), Answer>,  // What a client put forward, in each view.
  outcomes: SpecMap<Proposal, Outcome>,     // Those that have reached any replica.
}

pub spec fn History.view_of(self, replica: Number) -> Int { @views.get(replica) else 0 }

pub spec fn History.entry(self, replica: Number, view: Number, proposal: Proposal) -> Entry? {
  record = try @records.get((replica, view))
  record.entries.get(proposal)
}

// The entry that the view began with.
pub spec fn History.inherited(self, view: Number, proposal: Proposal) -> Entry? {
  start = try @starts.get(view)
  start.entries.get(proposal)
}

pub spec fn History.had(self, replica: Number, view: Number, record: Record) -> Bool {
  @records.get((replica, view)) is some(known) and identical(known, record)
}

// A view has one answer for a proposal. It's the merge's, or else the client's.
pub spec fn History.ruling(self, view: Number, proposal: Proposal) -> Answer? {
  @inherited(view, proposal)?.answer else @picks.get((view, proposal))
}

pub spec fn History.count(self, passes: fn(Number) -> Bool) -> Int {
  range_list(0, @replicas).count(replica => passes(replica))
}

// A view's ruling is final once it has a quorum, whether or not anyone has counted it yet.
pub spec fn History.is_final(self, view: Number, proposal: Proposal, answer: Answer) -> Bool {
  @ruling(view, proposal) == answer
    and (@count(replica => @entry(replica, view, proposal)?.is_settled == true)
        >= majority(@replicas)
      or @count(replica => @entry(replica, view, proposal)?.answer == answer)
        >= fast_quorum(@replicas))
}

// Whether no merge of the view can miss the proposal's outcome.
pub spec fn History.is_outcome_safe(self, view: Number, proposal: Proposal) -> Bool {
  has_outcome(@inherited(view, proposal))
    or @count(replica => has_outcome(@entry(replica, view, proposal))) >= majority(@replicas)
}

pub spec fn has_outcome(known: Entry?) -> Bool {
  known is some(entry) and entry.ending is not :open
}

spec fn is_held(known: Entry?) -> Bool { known is some(entry) and entry.is_held() }

// Whether the proposal's commit may take effect in the view.
pub spec fn History.has_committed(self, view: Number, proposal: Proposal) -> Bool {
  @outcomes.get(proposal) == :commit and @is_outcome_safe(view, proposal)
}

// Whether a change has ended one of the two's bookings, in a way that no merge can miss.
spec fn History.is_lifted(self, view: Number, first: Proposal, second: Proposal) -> Bool {
  any change: Proposal {
    @has_committed(view, change) and change.plan.lifts(first.plan, second.plan)
  }
}

// Whether the booking that the proposal ends has committed, if it ends one in this calendar.
pub spec fn History.has_basis(self, proposal: Proposal) -> Bool {
  proposal.plan.ends_in(@calendar) is not some(booking) or any other: Proposal {
    @outcomes.get(other) == :commit and other.plan.makes == booking
  }
}

// Whether the record is the last that its replica had before it joined the view.
pub spec fn History.was_handed_in(self, view: Number, offer: Offer) -> Bool {
  0 <= offer.replica < @replicas
    and offer.view < view <= @view_of(offer.replica)
    and @had(offer.replica, offer.view, offer.record)
    and every between: Number {
      if offer.view < between < view { not @records.has((offer.replica, between)) }
    }
}

// Whether the replica's entry has been this, as far as anyone could tell.
pub spec fn History.could_reply(
  self,
  replica: Number,
  view: Number,
  proposal: Proposal,
  entry: Entry,
) -> Bool {
  grew_from(@entry(replica, view, proposal), entry)
    and (entry.is_settled or @inherited(view, proposal) is none)
}

pub spec fn History.is_lawful(self) -> Bool {
  @records_have_starts()
    and @entries_are_lawful()
    and @starts_are_inherited()
    and @promises_are_kept()
    and @picks_are_supported()
    and @starts_are_settled()
    and @starts_are_merges()
    and @starts_are_its_own()
}

spec fn History.records_have_starts(self) -> Bool {
  every replica: Number {
    every view: Number {
      if @records.has((replica, view)) { @starts.has(view) and view <= @view_of(replica) }
    }
  }
}

spec fn History.entries_are_lawful(self) -> Bool {
  every replica: Number {
    every view: Number {
      every proposal: Proposal {
        if @entry(replica, view, proposal) is some(entry) {
          @explains(view, proposal, entry)
            and (entry.is_settled
              or entry.answer != :yes
              or @promises.has((replica, view, proposal)))
        }
      }
    }
  }
}

// A settled answer is the view's, a yes has a basis, and an outcome is applied only once it's safe.
spec fn History.explains(self, view: Number, proposal: Proposal, entry: Entry) -> Bool {
  (not entry.is_settled or @ruling(view, proposal) == entry.answer)
    and (entry.answer != :yes or @has_basis(proposal))
    and (entry.ending is :open or @outcomes.get(proposal) == entry.ending.outcome())
    and (entry.ending is not :applied(_) or @is_outcome_safe(view, proposal))
}

spec fn History.starts_are_inherited(self) -> Bool {
  every replica: Number {
    every view: Number {
      every proposal: Proposal {
        if @records.has((replica, view)) and @inherited(view, proposal) is some(first) {
          grew_from(@entry(replica, view, proposal), first)
        }
      }
    }
  }
}

// Within a view, a replica's entry only moves forward.
pub spec fn grew_from(now: Entry?, was: Entry) -> Bool {
  now is some(entry)
    and (if was.is_settled {
      entry.is_settled and entry.answer == was.answer
    } else {
      entry.is_settled or entry.answer == was.answer
    })
    and (was.ending is :open or entry.ending.outcome() == was.ending.outcome())
    and (was.ending is not :applied(_) or entry.ending == was.ending)
}

// A replica that promised a time twice had let go of it in between.
spec fn History.promises_are_kept(self) -> Bool {
  every replica: Number {
    every view: Number {
      every proposal: Proposal {
        if @promises.has((replica, view, proposal)) {
          @entry(replica, view, proposal) is some(entry)
            and (entry.is_settled or entry.answer == :yes)
            and every rival: Proposal {
              if proposal.clashes_with(rival, @calendar)
                  and (@promises.has((replica, view, rival))
                    or @inherited(view, rival) is not none) {
                not (entry.is_held() and is_held(@entry(replica, view, rival)))
                  or @is_lifted(view, proposal, rival)
              }
            }
        }
      }
    }
  }
}

spec fn History.picks_are_supported(self) -> Bool {
  every view: Number {
    every proposal: Proposal {
      if @picks.get((view, proposal)) is some(answer) { @supports(view, proposal, answer) }
    }
  }
}

// Whether a client may pick the answer. It never picks one for a proposal that was merged.
pub spec fn History.supports(self, view: Number, proposal: Proposal, answer: Answer) -> Bool {
  @starts.has(view) and @inherited(view, proposal) is none and match answer {
    :yes => @count(replica => @promises.has((replica, view, proposal))) >= majority(@replicas)
      and @has_basis(proposal)
    :no | :later => true
  }
}

// A view begins with no votes, and with no time held twice.
spec fn History.starts_are_settled(self) -> Bool {
  every view: Number {
    every proposal: Proposal {
      if @inherited(view, proposal) is some(entry) {
        entry.is_settled
          and entry.ending is not :noted(_)
          and @explains(view, proposal, entry)
          and every rival: Proposal {
            not (proposal.clashes_with(rival, @calendar)
                and entry.is_held()
                and is_held(@inherited(view, rival)))
              or @is_lifted(view, proposal, rival)
          }
      }
    }
  }
}

spec fn History.starts_are_its_own(self) -> Bool {
  every view: Number {
    @starts.get(view) is not some(start) or start.calendar == @calendar
  }
}

spec fn History.starts_are_merges(self) -> Bool {
  every view: Number {
    if view != 0 and @starts.get(view) is some(start) {
      view > 0 and @sources.get(view) is some(offers) and @may_merge(view, offers, start)
    }
  }
}

pub spec fn History.may_merge(self, view: Number, offers: [Offer], start: Record) -> Bool {
  is_merge(@replicas, @calendar, offers, start)
    and every offer in offers { @was_handed_in(view, offer) }
}
