// What follows from a calendar's laws: a final answer lasts, and no time is given out twice.
part of history

// Two clashing proposals have a view's yes only if one of them has safely aborted or ended.
proof fn one_gave_way(history: History, view: Number, first: Proposal, second: Proposal) {
  require history.is_lawful(), first.clashes_with(second, history.calendar)
  require history.ruling(view, first) == :yes, history.ruling(view, second) == :yes
  claim history.is_resolved(view, first, second)

  if history.inherited(view, first) is some(a) and history.inherited(view, second) is some(b) {
    prove history.explains(view, first, a) and history.explains(view, second, b)
  } else {
    yes_has_majority(history, view, first)
    yes_has_majority(history, view, second)
    counts_overlap(
      range_list(0, history.replicas),
      replica => history.stands_for(replica, view, first),
      replica => history.stands_for(replica, view, second),
    )

    if range_list(0, history.replicas).first_where(replica => {
      history.stands_for(replica, view, first) and history.stands_for(replica, view, second)
    }) is some(replica) {
      // This replica stood for both, and voted on at least one.
      if history.inherited(view, first) is none {
        promise_was_let_go(history, replica, view, first, second)
      } else {
        promise_was_let_go(history, replica, view, second, first)
      }
    }
  }
}

spec fn History.stands_for(self, replica: Number, view: Number, proposal: Proposal) -> Bool {
  @inherited(view, proposal) is not none or @promises.has((replica, view, proposal))
}

proof fn yes_has_majority(history: History, view: Number, proposal: Proposal) {
  require history.picks_are_supported(), history.ruling(view, proposal) == :yes
  claim range_list(0, history.replicas)
      .count(replica => history.stands_for(replica, view, proposal))
    >= majority(history.replicas)
}

proof fn promise_was_let_go(
  history: History,
  replica: Number,
  view: Number,
  first: Proposal,
  second: Proposal,
) {
  require history.is_lawful(), first.clashes_with(second, history.calendar)
  require history.ruling(view, first) == :yes, history.ruling(view, second) == :yes
  require history.promises.has((replica, view, first)), history.stands_for(replica, view, second)
  claim history.is_resolved(view, first, second)

  if history.entry(replica, view, first) is some(a)
      and history.entry(replica, view, second) is some(b) {
    prove history.explains(view, first, a) and history.explains(view, second, b)
    prove a.answer == :yes and b.answer == :yes
    prove a.ending == :applied(:abort)
      or b.ending == :applied(:abort)
      or history.is_lifted(view, first, second)
  }
}

spec fn History.is_resolved(self, view: Number, first: Proposal, second: Proposal) -> Bool {
  @has_aborted(view, first) or @has_aborted(view, second) or @is_lifted(view, first, second)
}

spec fn History.has_aborted(self, view: Number, proposal: Proposal) -> Bool {
  @outcomes.get(proposal) == :abort and @is_outcome_safe(view, proposal)
}

// Different replicas that pass a test are no more than all who do.
proof fn count_offers(offers: [Offer], below: Size, passes: fn(Number) -> Bool) {
  require are_from_different_replicas(offers)
  claim offers.count(offer => 0 <= offer.replica < below and passes(offer.replica))
    <= range_list(0, below).count(replica => passes(replica))
  decreases below

  if below > 0 {
    count_offers(offers, below - 1, passes)
    is_heard_once(offers, below - 1)
    prove offers.count(offer => 0 <= offer.replica < below and passes(offer.replica))
      <= offers.count(offer => 0 <= offer.replica < below - 1 and passes(offer.replica))
        + offers.count(offer => offer.replica == below - 1 and passes(below - 1))
  }
}

proof fn is_heard_once(offers: [Offer], replica: Int) {
  require are_from_different_replicas(offers)
  claim offers.count(offer => offer.replica == replica) <= 1
}

// A merge hears all but a minority of the replicas that pass a test.
proof fn merge_hears(
  history: History,
  view: Number,
  offers: [Offer],
  start: Record,
  passes: fn(Number) -> Bool,
) {
  require history.may_merge(view, offers, start)
  claim offers.count(offer => passes(offer.replica))
    >= history.count(passes) + majority(history.replicas) - history.replicas

  count_offers(offers, history.replicas, replica => not passes(replica))
  prove offers.count(offer => not passes(offer.replica))
    <= offers.count(offer => 0 <= offer.replica < history.replicas and not passes(offer.replica))
}

// The latest view that any of the records is from.
spec fn latest_view(offers: [Offer]) -> Number {
  claim every offer in offers { offer.view <= result }
  claim offers.is_empty() or any offer in offers { offer.view == result }

  offers.map(offer => offer.view).max() else 0
}

// A merge hears of an outcome that was safe in the latest view among its records.
proof fn safe_outcome_is_heard(
  history: History,
  view: Number,
  offers: [Offer],
  start: Record,
  proposal: Proposal,
  outcome: Outcome,
) {
  spec latest = latest_view(offers)

  require history.is_lawful(), history.may_merge(view, offers, start)
  require history.outcomes.get(proposal) == outcome, history.is_outcome_safe(latest, proposal)

  claim any offer in offers {
    offer.entry_in(latest, proposal)?.ending.outcome() == outcome
  }

  merge_hears(
    history,
    view,
    offers,
    start,
    replica => has_outcome(history.entry(replica, latest, proposal)),
  )
  offers_are_records(history, view, offers, start)
}

// So if two clashing proposals both had that view's yes, the merge hears why.
proof fn rival_is_not_live(
  history: History,
  view: Number,
  offers: [Offer],
  start: Record,
  proposal: Proposal,
  rival: Proposal,
) {
  spec latest = latest_view(offers)

  require history.is_lawful(), history.may_merge(view, offers, start)
  require history.ruling(latest, proposal) == :yes

  claim not is_live_rival(history.calendar, offers, latest, proposal, rival)

  offers_are_records(history, view, offers, start)
  if is_live_rival(history.calendar, offers, latest, proposal, rival) {
    one_gave_way(history, latest, proposal, rival)
    if history.has_aborted(latest, proposal) {
      safe_outcome_is_heard(history, view, offers, start, proposal, :abort)
    } else if history.has_aborted(latest, rival) {
      safe_outcome_is_heard(history, view, offers, start, rival, :abort)
    } else {
      prove every change: Proposal {
        if history.has_committed(latest, change) and change.plan.lifts(proposal.plan, rival.plan) {
          knows_lifted(offers, latest, proposal, rival)
        }
      } by {
        safe_outcome_is_heard(history, view, offers, start, change, :commit)
      }
    }
  }
}

// Each replica that's heard hands in all that it had in the latest view.
proof fn offers_are_records(history: History, view: Number, offers: [Offer], start: Record) {
  spec latest = latest_view(offers)

  require history.may_merge(view, offers, start)

  claim latest < view
  claim every offer in offers {
    every proposal: Proposal {
      offer.entry_in(latest, proposal) == history.entry(offer.replica, latest, proposal)
    }
  }
}

// A merge keeps the answers that were final in the latest view among its records.
proof fn merge_keeps_final(
  history: History,
  view: Number,
  offers: [Offer],
  start: Record,
  proposal: Proposal,
  answer: Answer,
) {
  spec latest = latest_view(offers)

  require history.is_lawful(), history.may_merge(view, offers, start)
  require history.is_final(latest, proposal, answer)
    or history.inherited(latest, proposal)?.answer == answer

  claim start.entries.get(proposal)?.answer == answer

  offers_are_records(history, view, offers, start)
  merge_keeps_answer(history.replicas, history.calendar, offers, start, latest, proposal, answer)

  // A settled answer is the view's ruling. If the merge hears none, there was a fast quorum.
  if not any offer in offers { offer.entry_in(latest, proposal)?.is_settled == true } {
    prove history.inherited(latest, proposal) is none
    merge_hears(
      history,
      view,
      offers,
      start,
      replica => history.entry(replica, latest, proposal)?.is_settled == true,
    )
    merge_hears(
      history,
      view,
      offers,
      start,
      replica => history.entry(replica, latest, proposal)?.answer == answer,
    )
    prove every offer in offers {
      history.entry(offer.replica, latest, proposal)?.is_settled != true
    }

    prove history.count(replica => history.entry(replica, latest, proposal)?.is_settled == true)
      < majority(history.replicas)
    count_same(
      offers,
      offer => offer.entry_in(latest, proposal)?.answer == answer,
      offer => history.entry(offer.replica, latest, proposal)?.answer == answer,
    )
    prove offers.count(offer => offer.entry_in(latest, proposal)?.answer == answer)
      >= witnesses(history.replicas)
    prove every rival: Proposal {
      not (answer == :yes and is_live_rival(history.calendar, offers, latest, proposal, rival))
    } by {
      if answer == :yes {
        rival_is_not_live(history, view, offers, start, proposal, rival)
      }
    }
  }
}

pub proof fn final_has_majority(
  history: History,
  view: Number,
  proposal: Proposal,
  answer: Answer,
) {
  require history.is_lawful(), history.is_final(view, proposal, answer)
  claim history.count(replica => history.entry(replica, view, proposal)?.answer == answer)
    >= majority(history.replicas)
  claim history.count(replica => history.records.has((replica, view))) >= majority(history.replicas)

  prove every replica: Number {
    if history.entry(replica, view, proposal)?.is_settled == true {
      history.entry(replica, view, proposal)?.answer == answer
    }
  }
}

// Every later view begins with an answer that was final.
pub proof fn final_is_inherited(
  history: History,
  view: Number,
  proposal: Proposal,
  answer: Answer,
  later: Number,
) {
  require history.is_lawful(), history.is_final(view, proposal, answer)
  require later > view, history.starts.has(later)
  claim history.inherited(later, proposal)?.answer == answer
  decreases later - view

  prove view >= 0

  if history.sources.get(later) is some(offers) and history.starts.get(later) is some(start) {
    latest = latest_view(offers)
    prove history.may_merge(later, offers, start)
    merge_hears(history, later, offers, start, replica => history.records.has((replica, view)))
    final_has_majority(history, view, proposal, answer)
    prove view <= latest < later
    if view < latest { final_is_inherited(history, view, proposal, answer, latest) }
    merge_keeps_final(history, later, offers, start, proposal, answer)
  }
}

// A replica that helped to make an answer final has it in each record from then on.
pub proof fn final_is_kept(
  history: History,
  replica: Number,
  view: Number,
  proposal: Proposal,
  answer: Answer,
  later: Number,
) {
  require history.is_lawful(), history.is_final(view, proposal, answer)
  require history.entry(replica, view, proposal)?.answer == answer
  require later >= view, history.records.has((replica, later))
  claim history.entry(replica, later, proposal)?.answer == answer

  if view < later { final_is_inherited(history, view, proposal, answer, later) }
}

pub proof fn finals_agree(
  history: History,
  proposal: Proposal,
  view: Number,
  answer: Answer,
  other_view: Number,
  other: Answer,
) {
  require history.is_lawful()
  require history.is_final(view, proposal, answer), history.is_final(other_view, proposal, other)
  claim answer == other

  if view < other_view {
    final_is_inherited(history, view, proposal, answer, other_view)
  }

  if other_view < view {
    final_is_inherited(history, other_view, proposal, other, view)
  }
}

// Of two clashing proposals that each have a final yes, one has aborted or its booking has ended.
pub proof fn clash_is_resolved(
  history: History,
  first: Proposal,
  view: Number,
  second: Proposal,
  other_view: Number,
) {
  require history.is_lawful(), first.clashes_with(second, history.calendar)
  require history.is_final(view, first, :yes), history.is_final(other_view, second, :yes)
  claim history.outcomes.get(first) == :abort
    or history.outcomes.get(second) == :abort
    or history.has_heard_lifted(first, second)

  // Whichever view is later has both answers.
  if view < other_view { final_is_inherited(history, view, first, :yes, other_view) }
  if other_view < view { final_is_inherited(history, other_view, second, :yes, view) }
  one_gave_way(history, max(view, other_view), first, second)
}

pub spec fn History.has_heard_lifted(self, first: Proposal, second: Proposal) -> Bool {
  any change: Proposal {
    @outcomes.get(change) == :commit and change.plan.lifts(first.plan, second.plan)
  }
}

pub proof fn reply_is_explained(
  history: History,
  replica: Number,
  view: Number,
  proposal: Proposal,
  entry: Entry,
) {
  require history.is_lawful(), history.could_reply(replica, view, proposal, entry)
  claim entry.ending is :open or history.outcomes.get(proposal) == entry.ending.outcome()
}

pub proof fn own_commits_are_real(history: History, replica: Number, view: Number, record: Record) {
  require history.is_lawful(), history.had(replica, view, record)
  claim every proposal, entry in record.entries {
    if entry.is_booked() { history.has_committed(view, proposal) }
  }

  prove every proposal, entry in record.entries { history.entry(replica, view, proposal) == entry }
}

pub proof fn own_entry_is_real(
  history: History,
  replica: Number,
  view: Number,
  record: Record,
  proposal: Proposal,
  entry: Entry,
) {
  require history.is_lawful(),
    history.had(replica, view, record),
    record.entries.get(proposal) == entry
  claim history.could_reply(replica, view, proposal, entry)
  claim entry.ending is :open or history.outcomes.get(proposal) == entry.ending.outcome()
}
