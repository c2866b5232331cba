// What a coordinator's claims say: what it may conclude from replies, and what it may then send.
part of coordinator

// A message and its sender.
pub type Delivery = (Address, Message)

spec fn outcome_told(heard: Delivery?) -> Outcome? {
  match heard {
    some((:replica(_, _), :reply(_, _, entry, _))) => entry.ending.outcome()
    some((_, :outcome(_, outcome))) => outcome
    else => none
  }
}

// Whether one step, with a reply or else a timeout, may lead from `before` to this.
pub spec fn Coordinator.follows(self, before: Coordinator, heard: Delivery?) -> Bool {
  @role == before.role
    and @proposal == before.proposal
    and @calendars.size == before.calendars.size
    and (every i, progress in @calendars {
      progress.counts_only(before.calendars[i], heard)
        and progress.follows(before.calendars[i], @role)
    })
    and (@outcome == before.outcome or (@outcome is some(outcome) and @may_decide(outcome, heard)))
}

// An outcome comes from the calendars' final answers, or from a replica that has it already.
pub spec fn Coordinator.may_decide(self, outcome: Outcome, heard: Delivery?) -> Bool {
  outcome_told(heard) == outcome or match outcome {
    :commit => every progress in @calendars { progress.final == :yes }
    :abort => any progress in @calendars { progress.final is some(:no | :later) }
  }
}

// A tally has only what its own calendar's replicas said, and all from one view.
spec fn Progress.counts_only(self, before: Progress, heard: Delivery?) -> Bool {
  @calendar == before.calendar
    and @tally.replicas == before.tally.replicas
    and @tally.view >= before.tally.view
    and every replica, reply in @tally.replies {
      reply is not some(entry)
        or (@tally.view == before.tally.view and reply == before.tally.replies[replica])
        or (heard is some((:replica(calendar, sender), :reply(view, _, new, _)))
          and (calendar, sender, view, new) == (@calendar, replica, @tally.view, entry))
    }
}

// It backs one answer in a view, which a replica has settled or else the client picks. It takes
// that as final only with a quorum.
spec fn Progress.follows(self, before: Progress, role: Role) -> Bool {
  kept = if @tally.view == before.tally.view { before.backed() } else { none }
  may_back = @backed() == kept
    or (kept is none
      and @backed() is some(answer)
      and (@tally.confirmations_of(answer) > 0 or (role is :client and @tally.supports(answer))))

  may_back and (@final == before.final or (@final is some(answer) and @has_quorum(answer)))
}

spec fn Progress.backed(self) -> Answer? {
  if @settling is some((answer, _)) { answer } else { none }
}

spec fn Progress.has_quorum(self, answer: Answer) -> Bool {
  @backed() == answer
    and (@tally.confirmations_of(answer) >= majority(@tally.replicas)
      or @tally.votes_for(answer) >= fast_quorum(@tally.replicas))
}

// Until it backs an answer, it has seen none that's settled.
spec fn Progress.has_missed_nothing(self) -> Bool {
  @final is not none or @settling is not none or @tally.has_only_votes()
}

pub spec fn Coordinator.is_new(self, role: Role, replicas: GroupSize, proposal: Proposal) -> Bool {
  @role == role and @proposal == proposal and @outcome is none and every progress in @calendars {
    progress.tally.replicas == replicas
      and progress.settling is none
      and progress.final is none
      and every reply in progress.tally.replies { reply is none }
  }
}

// Whether it has grounds for an action.
pub spec fn Coordinator.may_do(self, action: Action) -> Bool {
  match action {
    :wake(_, timer) => timer == :replies_overdue(@proposal)
    :report(:decided(proposal, outcome)) => proposal == @proposal and @outcome == outcome
    else => any progress in @calendars { progress.may_do(action, @proposal, @outcome) }
  }
}

spec fn Progress.may_do(self, action: Action, proposal: Proposal, outcome: Outcome?) -> Bool {
  match action {
    :send(:replica(calendar, _), :request(view, asked, step)) => (calendar, view, asked)
        == (@calendar, @tally.view, proposal)
      and match step {
        :propose | :merge => true
        :settle(answer) => @backed() == answer
        :note(noted) => outcome == noted

        // An outcome is applied only in a view in which a majority has noted it.
        :apply(applied) =>
          outcome == applied and @tally.outcomes_known() >= majority(@tally.replicas)
      }
    :report(:answered(asked, calendar, view, answer, _)) =>
      (calendar, view, asked) == (@calendar, @tally.view, proposal) and @has_quorum(answer)
    else => false
  }
}

// Whether a node's coordinators are as they were, but for one that has become `next`. A node may
// drop that one, as it does once it's done.
pub spec fn changes_only(
  before: Map<Proposal, Coordinator>,
  after: Map<Proposal, Coordinator>,
  next: Coordinator,
) -> Bool {
  every proposal, coordinator in after {
    if proposal == next.proposal {
      identical(coordinator, next)
    } else {
      before.get(proposal) is some(was) and identical(coordinator, was)
    }
  }
}
