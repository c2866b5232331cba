// The ways in which a calendar's history grows. Each keeps the laws, and undoes nothing.
part of history

// Every replica begins in view 0, with an empty record.
pub spec fn History.new(replicas: GroupSize, calendar: Number) -> History {
  History {
    replicas,
    calendar,
    views: SpecMap<Int, Int>(),
    records: empty_records(replicas, calendar),
    starts: SpecMap<Int, Record>().with_entry(0, Record(calendar)),
    sources: SpecMap<Int, List<Offer>>(),
    promises: SpecSet<(Int, Int, Proposal)>(),
    picks: SpecMap<(Int, Proposal), Answer>(),
    outcomes: SpecMap<Proposal, Outcome>(),
  }
}

spec fn empty_records(count: Size, calendar: Number) -> SpecMap<(Int, Int), Record> {
  claim every replica: Number {
    every view: Number {
      match result.get((replica, view)) {
        some(record) => view == 0 and identical(record, Record(calendar))
        none => not (view == 0 and 0 <= replica < count)
      }
    }
  }

  if count == 0 { return SpecMap<(Int, Int), Record>() }
  empty_records(count - 1, calendar).with_entry((count - 1, 0), Record(calendar))
}

pub proof fn beginning_is_lawful(replicas: GroupSize, calendar: Number) {
  claim History.new(replicas, calendar).is_lawful()
}

// Whether it keeps all of `past`. A replica's records for the views that it has left never change.
pub spec fn History.extends(self, past: History) -> Bool {
  @replicas == past.replicas
    and @calendar == past.calendar
    and (every replica: Number { @view_of(replica) >= past.view_of(replica) })
    and (every replica: Number {
      every view: Number {
        if view < past.view_of(replica) {
          identical(@records.get((replica, view)), past.records.get((replica, view)))
        }
      }
    })
    and (every replica: Number {
      every view: Number {
        every proposal: Proposal {
          (past.entry(replica, view, proposal) is not some(was)
              or grew_from(@entry(replica, view, proposal), was))
            and (not past.promises.has((replica, view, proposal))
              or @promises.has((replica, view, proposal)))
        }
      }
    })
    and (every view: Number {
      not past.starts.has(view) or identical(@starts.get(view), past.starts.get(view))
    })
    and (every view: Number {
      every proposal: Proposal {
        past.ruling(view, proposal) is none
          or @ruling(view, proposal) == past.ruling(view, proposal)
      }
    })
    and every proposal: Proposal {
      not past.outcomes.has(proposal) or @outcomes.get(proposal) == past.outcomes.get(proposal)
    }
}

pub proof fn extends_itself(history: History) { claim history.extends(history) }

pub proof fn extends_twice(a: History, b: History, c: History) {
  require b.extends(a), c.extends(b)
  claim c.extends(a)
}

pub proof fn safe_outcomes_last(past: History, now: History) {
  require now.extends(past)
  claim every view: Number {
    every proposal: Proposal {
      if past.is_outcome_safe(view, proposal) { now.is_outcome_safe(view, proposal) }
    }
  }
}

pub proof fn offers_last(past: History, now: History) {
  require now.extends(past)
  claim every view: Number {
    every offer: Offer {
      if past.was_handed_in(view, offer) { now.was_handed_in(view, offer) }
    }
  }
}

pub proof fn reply_lasts(
  past: History,
  now: History,
  replica: Number,
  view: Number,
  proposal: Proposal,
  entry: Entry,
) {
  require past.is_lawful(), now.extends(past), past.could_reply(replica, view, proposal, entry)
  claim now.could_reply(replica, view, proposal, entry)
}

proof fn reasons_last(past: History, now: History) {
  require now.extends(past)
  claim every proposal: Proposal {
    if past.has_basis(proposal) { now.has_basis(proposal) }
  }

  claim every view: Number {
    every first: Proposal {
      every second: Proposal {
        if past.is_lifted(view, first, second) { now.is_lifted(view, first, second) }
      }
    }
  }

  claim every view: Number {
    every proposal: Proposal {
      every entry: Entry {
        if past.explains(view, proposal, entry) { now.explains(view, proposal, entry) }
      }
    }
  }

  claim every view: Number {
    every proposal: Proposal {
      every answer: Answer {
        if past.supports(view, proposal, answer) { now.supports(view, proposal, answer) }
      }
    }
  }

  safe_outcomes_last(past, now)
}

pub proof fn final_lasts(
  past: History,
  now: History,
  view: Number,
  proposal: Proposal,
  answer: Answer,
) {
  require now.extends(past), now.is_lawful(), past.is_final(view, proposal, answer)
  claim now.is_final(view, proposal, answer)

  prove every replica: Number {
    if past.entry(replica, view, proposal)?.answer == answer {
      now.entry(replica, view, proposal)?.answer == answer
    }
  }

  prove every replica: Number {
    if past.entry(replica, view, proposal)?.is_settled == true {
      now.entry(replica, view, proposal)?.is_settled == true
    }
  }

  prove now.count(replica => now.entry(replica, view, proposal)?.is_settled == true)
    >= past.count(replica => past.entry(replica, view, proposal)?.is_settled == true)
  prove now.count(replica => now.entry(replica, view, proposal)?.answer == answer)
    >= past.count(replica => past.entry(replica, view, proposal)?.answer == answer)
}

// The laws that every step keeps for the same reason, unless it starts a view or picks an answer.
proof fn old_laws_last(past: History, now: History) {
  require past.is_lawful(), now.extends(past)
  claim if identical(now.picks, past.picks) { now.picks_are_supported() }
  claim if identical(now.starts, past.starts) { now.starts_are_settled() }
  claim if identical(now.starts, past.starts) and identical(now.sources, past.sources) {
    now.starts_are_merges()
  }

  claim if identical(now.records, past.records) { now.entries_are_lawful() }

  reasons_last(past, now)
}

// A replica moves on to a view, and stops serving.
pub spec fn History.joined(self, replica: Number, view: Number) -> History {
  History { ..self, views: @views.with_entry(replica, view) }
}

pub proof fn joining_is_lawful(past: History, replica: Number, view: Number) {
  spec now = past.joined(replica, view)

  require past.is_lawful(), view >= past.view_of(replica)

  claim now.extends(past)
  claim now.is_lawful()

  old_laws_last(past, now)
}

// A client puts an answer forward.
pub spec fn History.picked(self, view: Number, proposal: Proposal, answer: Answer) -> History {
  History { ..self, picks: @picks.with_entry((view, proposal), answer) }
}

// Whether all that's new is answers that were picked for the proposal.
pub spec fn History.only_picked(self, past: History, proposal: Proposal) -> Bool {
  identical(self, History { ..past, picks: @picks }) and every view: Number {
    every other: Proposal {
      other == proposal or @picks.has((view, other)) == past.picks.has((view, other))
    }
  }
}

pub proof fn picking_is_lawful(past: History, view: Number, proposal: Proposal, answer: Answer) {
  spec now = past.picked(view, proposal, answer)

  require past.is_lawful(),
    past.supports(view, proposal, answer),
    not past.picks.has((view, proposal))

  claim now.extends(past)
  claim now.is_lawful()

  old_laws_last(past, now)
}

// An outcome reaches the calendar.
pub spec fn History.learned(self, proposal: Proposal, outcome: Outcome) -> History {
  History { ..self, outcomes: @outcomes.with_entry(proposal, outcome) }
}

pub proof fn learning_is_lawful(past: History, proposal: Proposal, outcome: Outcome) {
  spec now = past.learned(proposal, outcome)

  require past.is_lawful(), (past.outcomes.get(proposal) else outcome) == outcome

  claim now.extends(past)
  claim now.is_lawful()

  old_laws_last(past, now)
}

// A replica starts to serve a view.
pub spec fn History.started(self, replica: Number, view: Number, start: Record) -> History {
  History { ..self, records: @records.with_entry((replica, view), start) }
}

pub proof fn starting_is_lawful(past: History, replica: Number, view: Number, start: Record) {
  spec now = past.started(replica, view, start)

  require past.is_lawful(), past.began_with(view, start)
  require view == past.view_of(replica), not past.records.has((replica, view))

  claim now.extends(past)
  claim now.is_lawful()

  old_laws_last(past, now)
  reasons_last(past, now)
  prove now.records_have_starts()
  prove now.entries_are_lawful()
  prove now.starts_are_inherited()
  prove now.promises_are_kept()
}

pub spec fn History.began_with(self, view: Number, record: Record) -> Bool {
  @starts.get(view) is some(start) and identical(start, record)
}

// A replica's entry for one proposal is added, or moves forward.
pub spec fn History.served(
  self,
  replica: Number,
  view: Number,
  proposal: Proposal,
  record: Record,
) -> History {
  is_promise =
    record.entries.get(proposal) is some(entry) and not entry.is_settled and entry.answer == :yes
  History {
    ..self,
    records: @records.with_entry((replica, view), record),
    promises: if is_promise { @promises.with_key((replica, view, proposal)) } else { @promises },
  }
}

pub proof fn serving_is_lawful(
  past: History,
  replica: Number,
  view: Number,
  proposal: Proposal,
  was: Record,
  record: Record,
  entry: Entry,
) {
  spec now = past.served(replica, view, proposal, record)
  spec first = was.entries.get(proposal) else Entry { answer: was.check(proposal) }

  require past.is_lawful(), view == past.view_of(replica)
  require past.had(replica, view, was), was.calendar == past.calendar
  require record.only_changed(was, proposal), record.entries.get(proposal) == entry
  require grew_from(entry, first)
  require entry.is_settled == first.is_settled or past.ruling(view, proposal) == entry.answer
  require entry.ending == first.ending
    or (past.outcomes.get(proposal) == entry.ending.outcome()
      and (entry.ending is not :applied(_) or past.is_outcome_safe(view, proposal)))

  claim now.extends(past)
  claim now.is_lawful()

  prove every other: Number {
    every at: Number {
      every asked: Proposal {
        now.entry(other, at, asked)
          == if (other, at, asked) == (replica, view, proposal) {
            entry
          } else {
            past.entry(other, at, asked)
          }
      }
    }
  }

  old_laws_last(past, now)
  reasons_last(past, now)
  vote_is_explained(past, replica, view, proposal, was)
  prove past.explains(view, proposal, entry)
  prove now.records_have_starts()
  prove now.entries_are_lawful()
  prove now.starts_are_inherited()
  prove now.promises_are_kept()
}

proof fn vote_is_explained(
  history: History,
  replica: Number,
  view: Number,
  proposal: Proposal,
  record: Record,
) {
  require history.is_lawful()
  require history.had(replica, view, record), record.calendar == history.calendar
  claim history.explains(view, proposal, record.entries.get(proposal)
    else Entry { answer: record.check(proposal) })
  claim every rival: Proposal {
    if record.check(proposal) == :yes
        and proposal.clashes_with(rival, history.calendar)
        and is_held(history.entry(replica, view, rival)) {
      history.is_lifted(view, proposal, rival) and history.is_lifted(view, rival, proposal)
    }
  }

  prove every other, entry in record.entries {
    history.entry(replica, view, other) == entry and history.explains(view, other, entry)
  }
}

pub proof fn ruling_is_explained(history: History, view: Number, proposal: Proposal) {
  require history.is_lawful()
  claim if history.ruling(view, proposal) == :yes { history.has_basis(proposal) }
}

// A view's leader merges records.
pub spec fn History.merged(self, view: Number, offers: List<Offer>, start: Record) -> History {
  History {
    ..self,
    starts: @starts.with_entry(view, start),
    sources: @sources.with_entry(view, offers),
  }
}

pub proof fn merging_is_lawful(past: History, view: Number, offers: List<Offer>, start: Record) {
  spec now = past.merged(view, offers, start)

  require past.is_lawful(), past.may_merge(view, offers, start), not past.starts.has(view)

  claim now.extends(past)
  claim now.is_lawful()

  old_laws_last(past, now)
  reasons_last(past, now)
  offers_last(past, now)
  prove now.starts_are_inherited()
  prove now.promises_are_kept()
  prove view > 0
  prove every proposal, entry in start.entries {
    entry.is_settled and entry.ending is not :noted(_) and now.explains(view, proposal, entry)
  } by {
    merged_entry_is_explained(past, view, offers, start, proposal, entry)
  }

  prove every first, a in start.entries {
    every second, b in start.entries {
      if first.clashes_with(second, past.calendar) and a.is_held() and b.is_held() {
        now.is_lifted(view, first, second)
      }
    }
  } by {
    merge_holds_no_clash(past, view, offers, start, first, a, second, b)
  }

  prove now.starts_are_settled()
}

proof fn merged_entry_is_explained(
  history: History,
  view: Number,
  offers: [Offer],
  start: Record,
  proposal: Proposal,
  entry: Entry,
) {
  require history.is_lawful(),
    history.may_merge(view, offers, start),
    start.entries.get(proposal) == entry
  claim entry.is_settled and entry.ending is not :noted(_)
  claim entry.answer != :yes or history.has_basis(proposal)
  claim entry.ending is :open or history.outcomes.get(proposal) == entry.ending.outcome()

  offers_are_records(history, view, offers, start)
  merged_entry_has_sources(
    history.replicas,
    history.calendar,
    offers,
    start,
    latest_view(offers),
    proposal,
    entry,
  )
}

proof fn merge_holds_no_clash(
  history: History,
  view: Number,
  offers: [Offer],
  start: Record,
  first: Proposal,
  a: Entry,
  second: Proposal,
  b: Entry,
) {
  spec latest = latest_view(offers)

  require history.is_lawful(),
    history.may_merge(view, offers, start),
    first.clashes_with(second, history.calendar)
  require start.entries.get(first) == a, start.entries.get(second) == b, a.is_held(), b.is_held()

  claim any change: Proposal {
    history.outcomes.get(change) == :commit
      and has_outcome(start.entries.get(change))
      and change.plan.lifts(first.plan, second.plan)
  }

  offers_are_records(history, view, offers, start)
  if not knows_lifted(offers, latest, first, second) {
    held_clash_was_live(
      history.replicas, history.calendar, offers, start, latest, first, a, second, b,
    )
    rival_is_not_live(history, view, offers, start, first, second)
  }

  merge_keeps_outcomes(history.replicas, history.calendar, offers, start, latest)
}
