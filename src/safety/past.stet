// The histories of all the calendars, and the messages and reports that they justify. Like
// history.stet, this is only for proofs.
import ../booking { Answer, Outcome, Proposal }
import ./history {
  History, Number, final_lasts, finals_agree, clash_is_resolved, reply_lasts, offers_last,
  safe_outcomes_last,
}
import ../message { Action, Address, Event, Message }
import ../objection { Objection, objection_in }
import ../quorum { GroupSize }

pub spec data Past { replicas: GroupSize, calendars: SpecMap<Int, History> }

pub spec fn Past.of(self, calendar: Number) -> History {
  @calendars.get(calendar) else History.new(@replicas, calendar)
}

pub spec fn Past.with_history(self, calendar: Number, history: History) -> Past {
  claim result.replicas == @replicas
  claim every other: Number {
    identical(result.of(other), if other == calendar { history } else { @of(other) })
  }

  Past { ..self, calendars: @calendars.with_entry(calendar, history) }
}

pub spec fn Past.has_final(self, calendar: Number, proposal: Proposal, answer: Answer) -> Bool {
  any view: Number { @of(calendar).is_final(view, proposal, answer) }
}

// Whether the calendars' final answers give the outcome, whether or not anyone knows it yet.
pub spec fn Past.has_outcome(self, proposal: Proposal, outcome: Outcome) -> Bool {
  match outcome {
    :commit => every calendar in proposal.plan.calendars { @has_final(calendar, proposal, :yes) }
    :abort => any calendar in proposal.plan.calendars {
      @has_final(calendar, proposal, :no) or @has_final(calendar, proposal, :later)
    }
  }
}

pub spec fn Past.may_tell(self, calendar: Number, proposal: Proposal, outcome: Outcome) -> Bool {
  proposal.plan.calendars.has(calendar) and @has_outcome(proposal, outcome)
}

pub spec fn Past.is_lawful(self) -> Bool {
  every calendar: Number {
    history = @of(calendar)
    history.replicas == @replicas
      and history.calendar == calendar
      and history.is_lawful()
      and every proposal: Proposal {
        history.outcomes.get(proposal) is not some(outcome)
          or @may_tell(calendar, proposal, outcome)
      }
  }
}

pub spec fn Past.extends(self, earlier: Past) -> Bool {
  @replicas == earlier.replicas and every calendar: Number {
    @of(calendar).extends(earlier.of(calendar)) and @of(calendar).is_lawful()
  }
}

pub spec fn Past.only_picked(self, earlier: Past, proposal: Proposal) -> Bool {
  every calendar: Number { @of(calendar).only_picked(earlier.of(calendar), proposal) }
}

pub spec fn Past.has_picks(self, proposal: Proposal) -> Bool {
  any calendar: Number {
    any view: Number { @of(calendar).picks.has((view, proposal)) }
  }
}

pub spec fn Past.has_same_picks(self, earlier: Past, proposal: Proposal) -> Bool {
  every calendar: Number {
    every view: Number {
      @of(calendar).picks.has((view, proposal)) == earlier.of(calendar).picks.has((view, proposal))
    }
  }
}

// Whether the action tells the truth. If it does, it always will, so a message can be any age.
pub spec fn Past.allows(self, node: Address, action: Action) -> Bool {
  match action {
    :send(to, message) => @allows_message(node, to, message)
    :report(event) => @allows_event(node, event)
    :wake(_, _) => true
  }
}

pub spec fn Past.allows_message(self, from: Address, to: Address, message: Message) -> Bool {
  match (to, message) {
    (_, :reply(view, proposal, entry, _)) => from is :replica(calendar, replica)
      and @of(calendar).could_reply(replica, view, proposal, entry)
      and (objection_in(from, message) is not some(objection) or @bears_out(objection))
    (_, :evidence(_, _, _)) =>
      objection_in(from, message) is not some(objection) or @bears_out(objection)
    (_, :outcome(proposal, outcome)) => @has_outcome(proposal, outcome)
    (:client(_), _) | (_, :ask_evidence(_) | :ask_outcome(_)) => true
    (:replica(calendar, _), :request(view, proposal, step)) => match step {
      :propose | :merge => true
      :settle(answer) => @of(calendar).ruling(view, proposal) == answer
      :note(outcome) => @may_tell(calendar, proposal, outcome)
      :apply(outcome) =>
        @may_tell(calendar, proposal, outcome) and @of(calendar).is_outcome_safe(view, proposal)
    }
    (:replica(calendar, index), :join(view, offer)) => from is :replica(home, _)
      and home == calendar
      and (offer is not some(offered)
        or (index == view % @replicas and @of(calendar).was_handed_in(view, offered.value)))
    (:replica(calendar, _), :start(view, record)) => @of(calendar).began_with(view, record.value)
  }
}

pub spec fn Past.bears_out(self, objection: Objection) -> Bool {
  every proposal: Proposal {
    if objection.has_booked(proposal) {
      @of(objection.calendar).has_committed(objection.view, proposal)
    }
  }
}

pub proof fn objections_last(past: Past, now: Past, objection: Objection) {
  require now.extends(past), past.bears_out(objection)
  claim now.bears_out(objection)

  safe_outcomes_last(past.of(objection.calendar), now.of(objection.calendar))
}

pub spec fn Past.allows_event(self, node: Address, event: Event) -> Bool {
  match event {
    :proposed(_) | :took_over(_) | :doubted(_) => true
    :answered(proposal, calendar, view, answer, _) => @of(calendar).is_final(view, proposal, answer)
    :decided(proposal, outcome) => @has_outcome(proposal, outcome)
    :gave_up(proposal) => @has_outcome(proposal, :abort)
    :refused(proposal, _) => any calendar in proposal.plan.calendars {
      @has_final(calendar, proposal, :no)
    }
    :merged(view, _, record) =>
      node is :replica(calendar, _) and @of(calendar).began_with(view, record.value)
  }
}

pub proof fn past_extends_itself(past: Past) {
  require past.is_lawful()
  claim past.extends(past)
}

pub proof fn finals_last(past: Past, now: Past) {
  require now.extends(past)
  claim every calendar: Number {
    every proposal: Proposal {
      every answer: Answer {
        if past.has_final(calendar, proposal, answer) { now.has_final(calendar, proposal, answer) }
      }
    }
  }

  claim every proposal: Proposal {
    every outcome: Outcome {
      if past.has_outcome(proposal, outcome) { now.has_outcome(proposal, outcome) }
    }
  }

  prove every calendar: Number {
    every view: Number {
      every proposal: Proposal {
        every answer: Answer {
          if past.of(calendar).is_final(view, proposal, answer) {
            now.of(calendar).is_final(view, proposal, answer)
          }
        }
      }
    }
  } by {
    final_lasts(past.of(calendar), now.of(calendar), view, proposal, answer)
  }
}

pub proof fn action_stays_allowed(past: Past, now: Past, node: Address, action: Action) {
  require past.is_lawful(), now.extends(past), past.allows(node, action)
  claim now.allows(node, action)

  finals_last(past, now)
  match action {
    :send(_, :reply(view, proposal, entry, _)) => if node is :replica(calendar, replica) {
      reply_lasts(past.of(calendar), now.of(calendar), replica, view, proposal, entry)
      safe_outcomes_last(past.of(calendar), now.of(calendar))
    }
    :send(_, :evidence(_, _, _)) => if node is :replica(calendar, _) {
      safe_outcomes_last(past.of(calendar), now.of(calendar))
    }
    :send(:replica(calendar, _), _) => safe_outcomes_last(past.of(calendar), now.of(calendar))
    :report(:answered(proposal, calendar, view, answer, _)) =>
      final_lasts(past.of(calendar), now.of(calendar), view, proposal, answer)
    else => {}
  }
}

pub proof fn has_one_final(
  past: Past,
  calendar: Number,
  proposal: Proposal,
  answer: Answer,
  other: Answer,
) {
  require past.is_lawful()
  claim if past.has_final(calendar, proposal, answer)
      and past.has_final(calendar, proposal, other) {
    answer == other
  }

  history = past.of(calendar)
  prove every view: Number {
    every other_view: Number {
      if history.is_final(view, proposal, answer)
          and history.is_final(other_view, proposal, other) {
        answer == other
      }
    }
  } by {
    finals_agree(history, proposal, view, answer, other_view, other)
  }
}

pub proof fn has_one_outcome(past: Past, proposal: Proposal) {
  require past.is_lawful()
  claim not (past.has_outcome(proposal, :commit) and past.has_outcome(proposal, :abort))

  prove every calendar in proposal.plan.calendars {
    not (past.has_final(calendar, proposal, :yes)
      and (past.has_final(calendar, proposal, :no) or past.has_final(calendar, proposal, :later)))
  } by {
    has_one_final(past, calendar, proposal, :yes, :no)
    has_one_final(past, calendar, proposal, :yes, :later)  // Either would abort it.
  }
}

pub proof fn clash_was_lifted(past: Past, calendar: Number, first: Proposal, second: Proposal) {
  require past.is_lawful(),
    past.may_tell(calendar, first, :commit),
    past.may_tell(calendar, second, :commit)
  require first.clashes_with(second, calendar)
  claim past.of(calendar).has_heard_lifted(first, second)

  has_one_outcome(past, first)
  has_one_outcome(past, second)
  prove every view: Number {
    every other_view: Number {
      if past.of(calendar).is_final(view, first, :yes)
          and past.of(calendar).is_final(other_view, second, :yes) {
        past.of(calendar).has_heard_lifted(first, second)
      }
    }
  } by {
    clash_is_resolved(past.of(calendar), first, view, second, other_view)
  }
}

// The past stays lawful if each history does, and has heard of no outcome without grounds.
pub proof fn stays_lawful(past: Past, now: Past) {
  require past.is_lawful(), now.extends(past)
  require every calendar: Number {
    every proposal: Proposal {
      now.of(calendar).outcomes.get(proposal) is not some(outcome)
        or past.of(calendar).outcomes.get(proposal) == outcome
        or past.may_tell(calendar, proposal, outcome)
    }
  }

  claim now.is_lawful()

  finals_last(past, now)
}
