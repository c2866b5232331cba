// The counting arguments behind the merge.
part of merge

import ../record { has_lifted }

spec fn is_merged(
  replicas: GroupSize,
  calendar: Calendar,
  offers: [Offer],
  proposal: Proposal,
  entry: Entry,
) -> Bool {
  merged_entry(replicas, calendar, offers, proposal) returns _
    and entry == merged_entry(replicas, calendar, offers, proposal)
}

// If two clashing proposals both had enough witnesses, one replica would have voted for both, which
// a Record rules out unless it knows why the time came free.
proof fn only_settled_holds_clash(
  replicas: GroupSize,
  calendar: Calendar,
  offers: [Offer],
  first: Proposal,
  a: Entry,
  second: Proposal,
  b: Entry,
) {
  require offers.size <= majority(replicas)
  require is_merged(replicas, calendar, offers, first, a),
    is_merged(replicas, calendar, offers, second, b)
  require are_for(calendar, offers)
  claim if is_live_clash(calendar, offers, first, second) and a.is_held() and b.is_held() {
    is_settled_yes(offers, first) and is_settled_yes(offers, second)
  }

  if is_live_clash(calendar, offers, first, second) and a.is_held() and b.is_held() {
    prove is_live_clash(calendar, offers, second, first)
    prove is_settled_yes(offers, first) == is_settled_yes(offers, second)
    if not is_settled_yes(offers, first) {
      counts_overlap(offers, offer => offer.gave(first, :yes), offer => offer.gave(second, :yes))
      prove every offer in offers {
        not has_lifted(offer.record.entries, first.plan, second.plan)
      }

      prove every offer in offers { not (offer.gave(first, :yes) and offer.gave(second, :yes)) }
    }
  }
}

// A fast quorum's answer has enough witnesses in a merge of its view, whichever majority is heard.
pub proof fn fast_quorum_is_witnessed(
  replicas: GroupSize,
  group: [Offer],
  heard: Set<Int>,
  view: Int,
  proposal: Proposal,
  answer: Answer,
) {
  spec offers = group.filter(offer => heard.has(offer.replica))

  require group.size == replicas, offers.size == majority(replicas)
  require every offer in offers { offer.view <= view }
  require group.count(offer => offer.view == view and offer.gave(proposal, answer))
    >= fast_quorum(replicas)

  claim in_latest_view(offers).count(offer => offer.gave(proposal, answer)) >= witnesses(replicas)
}

// The lemmas below put a merge's claims in terms of one proposal, given the latest view.
pub spec fn Offer.entry_in(self, view: Int, proposal: Proposal) -> Entry? {
  if @view == view { @record.entries.get(proposal) } else { none }
}

pub spec fn is_latest(offers: [Offer], view: Int) -> Bool {
  (every offer in offers { offer.view <= view }) and any offer in offers { offer.view == view }
}

proof fn latest_is(offers: [Offer], view: Int) {
  require offers.size <= 255, is_latest(offers, view)
  claim every offer in offers {
    if offer.view == view {
      any same in in_latest_view(offers) { identical(same, offer) }
    }
  }

  claim every offer in in_latest_view(offers) {
    offer.view == view and any same in offers { identical(same, offer) }
  }
}

pub spec fn is_live_rival(
  calendar: Calendar,
  offers: [Offer],
  view: Int,
  proposal: Proposal,
  rival: Proposal,
) -> Bool {
  proposal.clashes_with(rival, calendar)
    and (any offer in offers {
      offer.entry_in(view, rival) is some(entry) and entry.is_settled and entry.answer == :yes
    })
    and every offer in offers {
      offer.entry_in(view, proposal)?.ending.outcome() != :abort
        and offer.entry_in(view, rival)?.ending.outcome() != :abort
    }
    and not knows_lifted(offers, view, proposal, rival)
}

pub spec fn knows_lifted(offers: [Offer], view: Int, first: Proposal, second: Proposal) -> Bool {
  any offer in offers {
    any change: Proposal {
      offer.entry_in(view, change)?.ending.outcome() == :commit
        and change.plan.lifts(first.plan, second.plan)
    }
  }
}

pub proof fn merge_keeps_answer(
  replicas: GroupSize,
  calendar: Calendar,
  offers: [Offer],
  record: Record,
  view: Int,
  proposal: Proposal,
  answer: Answer,
) {
  require is_merge(replicas, calendar, offers, record), is_latest(offers, view)
  claim if any offer in offers { offer.entry_in(view, proposal)?.is_settled == true } {
    any offer in offers {
      offer.entry_in(view, proposal) is some(entry)
        and entry.is_settled
        and record.entries.get(proposal)?.answer == entry.answer
    }
  } else if offers.count(offer => offer.entry_in(view, proposal)?.answer == answer)
      >= witnesses(replicas) {
    record.entries.get(proposal)?.answer == answer
      or (answer == :yes
        and any rival: Proposal { is_live_rival(calendar, offers, view, proposal, rival) })
  }

  prove in_latest_view(offers).count(offer => offer.gave(proposal, answer))
    == offers.count(offer => offer.entry_in(view, proposal)?.answer == answer)

  latest = in_latest_view(offers)
  latest_is(offers, view)
  if any offer in offers { offer.entry_in(view, proposal)?.is_settled == true } {
    prove any offer in latest { offer.has_settled(proposal) }
    prove record.entries.has(proposal)
    prove any offer in latest {
      offer.has_settled(proposal) and offer.gave(proposal, record.entries[proposal].answer)
    }
  } else if latest.count(offer => offer.gave(proposal, answer)) >= witnesses(replicas) {
    prove any offer in latest { offer.gave(proposal, answer) }
    prove record.entries.has(proposal)
    prove every offer in latest { not offer.has_settled(proposal) }
    prove keeps_witnessed(replicas, calendar, latest, proposal, record.entries[proposal])
    prove every rival: Proposal {
      if is_settled_yes(latest, rival) and is_live_clash(calendar, latest, proposal, rival) {
        is_live_rival(calendar, offers, view, proposal, rival)
      }
    }
  }
}

pub proof fn merged_entry_has_sources(
  replicas: GroupSize,
  calendar: Calendar,
  offers: [Offer],
  record: Record,
  view: Int,
  proposal: Proposal,
  entry: Entry,
) {
  require is_merge(replicas, calendar, offers, record),
    is_latest(offers, view),
    record.entries.get(proposal) == entry
  claim entry.is_settled and entry.ending is not :noted(_)
  claim entry.answer == :later
    or any offer in offers { offer.entry_in(view, proposal)?.answer == entry.answer }
  claim entry.ending is :open or any offer in offers {
    offer.entry_in(view, proposal)?.ending.outcome() == entry.ending.outcome()
  }

  latest_is(offers, view)
  prove entry.answer == :later
    or any offer in in_latest_view(offers) { offer.gave(proposal, entry.answer) }
}

pub proof fn held_clash_was_live(
  replicas: GroupSize,
  calendar: Calendar,
  offers: [Offer],
  record: Record,
  view: Int,
  first: Proposal,
  a: Entry,
  second: Proposal,
  b: Entry,
) {
  require is_merge(replicas, calendar, offers, record),
    is_latest(offers, view),
    first.clashes_with(second, calendar)
  require record.entries.get(first) == a, record.entries.get(second) == b, a.is_held(), b.is_held()
  require not knows_lifted(offers, view, first, second)
  claim is_live_rival(calendar, offers, view, first, second)
    and is_live_rival(calendar, offers, view, second, first)

  latest = in_latest_view(offers)
  latest_is(offers, view)
  prove is_live_clash(calendar, latest, first, second)
  prove is_settled_yes(latest, first) and is_settled_yes(latest, second)
}

pub proof fn merge_keeps_outcomes(
  replicas: GroupSize,
  calendar: Calendar,
  offers: [Offer],
  record: Record,
  view: Int,
) {
  require is_merge(replicas, calendar, offers, record), is_latest(offers, view)
  claim every offer in offers {
    every proposal: Proposal {
      if offer.entry_in(view, proposal)?.ending.outcome() is not none {
        record.entries.get(proposal)?.ending.outcome() is not none
      }
    }
  }

  latest_is(offers, view)
}
