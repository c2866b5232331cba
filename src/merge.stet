// Merges a majority's records into the one that starts the next view.
//
// A client may have been told an answer that no surviving replica knows to be final, so the merge
// keeps every answer that could have been. It doesn't depend on the order of records or proposals.
part safety/merge_proofs

import ./booking { Answer, Booking, Calendar, Outcome, Proposal, is_lifted }
import ./quorum { GroupSize, fast_quorum, majority, witnesses }
import ./record { Entry, Record }

// A replica's record, and the last view in which it answered anyone.
pub data Offer { replica: Int, view: Int, record: Record }

pub fn merge(replicas: GroupSize, calendar: Calendar, offers: [Offer]) -> Record {
  require offers.size == majority(replicas), are_for(calendar, offers)
  proved require are_from_different_replicas(offers)
  spec latest = in_latest_view(offers)

  claim result.calendar == calendar

  // Every proposal is kept and settled, and none is made up.
  claim every offer in latest {
    every proposal, _ in offer.record.entries { result.entries.has(proposal) }
  }

  claim every proposal, entry in result.entries {
    entry.is_settled and any offer in latest { offer.record.entries.has(proposal) }
  }

  // An answer that was settled stays, unless another record had settled on a different one.
  claim every proposal, entry in result.entries {
    if any offer in latest { offer.has_settled(proposal) } {
      any offer in latest {
        offer.has_settled(proposal) and offer.gave(proposal, entry.answer)
      }
    }
  }

  // An answer that could have had a fast quorum stays, except a yes whose time is another's.
  claim every proposal, entry in result.entries {
    keeps_witnessed(replicas, calendar, latest, proposal, entry)
  }

  // A yes or a no is never made up. It was settled, or could have had a fast quorum.
  claim every proposal, entry in result.entries {
    comes_from_offers(replicas, latest, proposal, entry)
  }

  // Outcomes are kept, and none is made up.
  claim every proposal, entry in result.entries {
    match entry.ending.outcome() {
      some(outcome) => any offer in latest { offer.knows(proposal, outcome) }
      none => every offer in latest {
        not offer.knows(proposal, :commit) and not offer.knows(proposal, :abort)
      }
    }
  }

  // Every replica of the new view starts with those outcomes, so they can all take effect.
  claim every _, entry in result.entries { entry.ending is not :noted(_) }

  // It holds no time for a proposal that any of the records knows to have aborted.
  claim every proposal, entry in result.entries {
    if entry.is_held() {
      every offer in latest { not offer.knows(proposal, :abort) }
    }
  }

  // A merge never gives out the same time twice, unless a change freed it. It could only pass on a
  // clash that was settled.
  claim every first, a in result.entries {
    every second, b in result.entries {
      if is_live_clash(calendar, latest, first, second) and a.is_held() and b.is_held() {
        is_settled_yes(latest, first) and is_settled_yes(latest, second)
      }
    }
  }

  current = in_latest_view(offers)
  var entries = Map<Proposal, Entry>()
  for at, offer in current {
    invariant every known, entry in entries { is_merged(replicas, calendar, current, known, entry) }

    // The first record's proposals are all new, and are nearly all that there are.
    if at == 0 { entries.reserve(offer.record.entries.size) }
    for proposal, _ in offer.record.entries {
      if at == 0 or not entries.has(proposal) {
        entries[proposal] = merged_entry(replicas, calendar, current, proposal)
      }
    }
  }

  prove every first, a in entries {
    every second, b in entries {
      if is_live_clash(calendar, current, first, second) and a.is_held() and b.is_held() {
        is_settled_yes(current, first) and is_settled_yes(current, second)
      }
    }
  } by {
    only_settled_holds_clash(replicas, calendar, current, first, a, second, b)
  }

  Record.of_settled(calendar, entries)
}

pub spec fn is_merge(
  replicas: GroupSize,
  calendar: Calendar,
  offers: [Offer],
  record: Record,
) -> Bool {
  offers.size == majority(replicas)
    and are_from_different_replicas(offers)
    and are_for(calendar, offers)
    and merge(replicas, calendar, offers) returns _
    and identical(merge(replicas, calendar, offers), record)
}

fn are_for(calendar: Calendar, offers: [Offer]) -> Bool {
  offers.all(offer => offer.record.calendar == calendar)
}

pub spec fn are_from_different_replicas(offers: [Offer]) -> Bool {
  every i in 0..offers.size {
    every j in 0..i { offers[i].replica != offers[j].replica }
  }
}

spec fn keeps_witnessed(
  replicas: GroupSize,
  calendar: Calendar,
  offers: [Offer],
  proposal: Proposal,
  entry: Entry,
) -> Bool {
  every answer: Answer {
    if (every offer in offers { not offer.has_settled(proposal) })
        and offers.count(offer => offer.gave(proposal, answer)) >= witnesses(replicas)
        and not (answer == :yes and has_settled_rival(calendar, offers, proposal)) {
      entry.answer == answer
    }
  }
}

spec fn comes_from_offers(
  replicas: GroupSize,
  offers: [Offer],
  proposal: Proposal,
  entry: Entry,
) -> Bool {
  entry.answer == :later
    or offers.count(offer => offer.gave(proposal, entry.answer)) >= witnesses(replicas)
    or any offer in offers {
      offer.has_settled(proposal) and offer.gave(proposal, entry.answer)
    }
}

// Older records are left out, since the latest view began with all that was final in theirs.
fn in_latest_view(offers: [Offer]) -> List<Offer> {
  claim every offer in offers {
    result.has(offer) == not any other in offers { other.view > offer.view }
  }

  offers.filter(offer => offers.all(other => other.view <= offer.view))
}

fn merged_entry(
  replicas: GroupSize,
  calendar: Calendar,
  offers: [Offer],
  proposal: Proposal,
) -> Entry {
  require offers.size <= majority(replicas)
  claim keeps_witnessed(replicas, calendar, offers, proposal, result)
  claim comes_from_offers(replicas, offers, proposal, result)

  // Looking a proposal up is most of a merge's work, so each record is asked just once.
  known = offers.filter_map(offer => offer.record.entries.get(proposal))
  Entry {
    answer: settled_answer(known) else answer_from_votes(replicas, calendar, offers, proposal),
    is_settled: true,
    ending: if known.any(entry => entry.ending.outcome() == :abort) {
      :applied(:abort)
    } else if known.any(entry => entry.ending.outcome() == :commit) {
      :applied(:commit)
    } else {
      :open
    },
  }
}

fn settled_answer(known: [Entry]) -> Answer? {
  Answer.all.first_where(answer => known.any(entry => entry.is_settled and entry.answer == answer))
}

// Votes that can't have been final become try later, which promises nothing.
fn answer_from_votes(
  replicas: GroupSize,
  calendar: Calendar,
  offers: [Offer],
  proposal: Proposal,
) -> Answer {
  if is_witnessed(replicas, offers, proposal, :no) { return :no }
  if is_witnessed(replicas, offers, proposal, :yes)
      and not has_settled_rival(calendar, offers, proposal) {
    return :yes
  }

  :later
}

fn is_witnessed(replicas: GroupSize, offers: [Offer], proposal: Proposal, answer: Answer) -> Bool {
  offers.count(offer => offer.gave(proposal, answer)) >= witnesses(replicas)
}

// Whether a clashing proposal has a settled yes, and nothing has freed the time since. A majority
// voted for that rival, which left too few replicas to give this one a fast quorum.
fn has_settled_rival(calendar: Calendar, offers: [Offer], proposal: Proposal) -> Bool {
  claim result == any rival: Proposal {
    is_settled_yes(offers, rival) and is_live_clash(calendar, offers, proposal, rival)
  }

  if is_known(offers, proposal, :abort) { return false }
  ended = known_to_have_ended(offers)
  offers.any(offer => {
    offer.record.entries.any((rival, entry) => {
      entry.is_settled
        and entry.answer == :yes
        and proposal.clashes_with(rival, calendar)
        and not is_known(offers, rival, :abort)
        and not is_lifted(proposal.plan, rival.plan, ended)
    })
  })
}

// Whether the two clash, and no record knows of an abort or a change that would end that.
spec fn is_live_clash(
  calendar: Calendar,
  offers: [Offer],
  first: Proposal,
  second: Proposal,
) -> Bool {
  first.clashes_with(second, calendar) and every offer in offers {
    not offer.knows(first, :abort) and not offer.knows(second, :abort) and every change: Proposal {
      not (offer.knows(change, :commit) and change.plan.lifts(first.plan, second.plan))
    }
  }
}

// A change counts even if it's only noted. A replica that applied it may not be among those heard.
fn known_to_have_ended(offers: [Offer]) -> Set<Booking> {
  claim every booking: Booking {
    result.has(booking) == any offer in offers { offer.knows_end_of(booking) }
  }

  var ended = Set<Booking>()
  for at, offer in offers {
    invariant every done in offers[..at] { done.adds_nothing_to(ended) }
    invariant every booking in ended {
      any known in offers { known.knows_end_of(booking) }
    }

    for change, entry in offer.record.entries {
      invariant every done in offers[..at] { done.adds_nothing_to(ended) }
      invariant every booking in ended {
        any known in offers { known.knows_end_of(booking) }
      }

      invariant every done, _ in offer.record.entries {
        if not _rest.has(done) and offer.knows(done, :commit) and done.plan.ends is some(booking) {
          ended.has(booking)
        }
      }

      if entry.ending.outcome() == :commit and change.plan.ends is some(booking) {
        ended.add(booking)
      }
    }
  }

  ended
}

spec fn Offer.knows_end_of(self, booking: Booking) -> Bool {
  any change: Proposal { @knows(change, :commit) and change.plan.ends == booking }
}

spec fn Offer.adds_nothing_to(self, ended: Set<Booking>) -> Bool {
  every booking: Booking { ended.has(booking) or not @knows_end_of(booking) }
}

fn is_known(offers: [Offer], proposal: Proposal, outcome: Outcome) -> Bool {
  offers.any(offer => offer.knows(proposal, outcome))
}

spec fn is_settled_yes(offers: [Offer], proposal: Proposal) -> Bool {
  any offer in offers { offer.has_settled(proposal) and offer.gave(proposal, :yes) }
}

fn Offer.gave(self, proposal: Proposal, answer: Answer) -> Bool {
  @record.entries.get(proposal) is some(entry) and entry.answer == answer
}

fn Offer.has_settled(self, proposal: Proposal) -> Bool {
  @record.entries.get(proposal) is some(entry) and entry.is_settled
}

fn Offer.knows(self, proposal: Proposal, outcome: Outcome) -> Bool {
  @record.entries.get(proposal) is some(entry) and entry.ending.outcome() == outcome
}
