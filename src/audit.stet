// Watches a whole run for a broken rule. It sees every node, and uses none of their reasoning.
import ./booking { Answer, Booking, Calendar, Outcome, Proposal }
import ./cluster { Cluster }
import ./listing { Listing, is_listed }
import ./message { Address, Event }
import ./record { Record }

pub table Rule | text: Str {
  no_overlap   | "No nanny has two committed bookings that overlap"
  all_or_none  | "A booking commits in every calendar or in none, and only once"
  final_stays  | "No answer that was final is reversed"
  fair_refusal | "A booking is refused only if its time is taken"
}

pub data Violation { rule: Rule, proposal: Proposal }

// A committed booking that went with a calendar's records. No node did anything wrong, but the
// booking is no longer in all of its calendars.
pub data Loss { booking: Booking, calendar: Calendar }

data Final { view: Int, answer: Answer }
data Merged { view: Int, record: Frozen<Record> }

// What has been said of one calendar.
data History {
  finals: Map<Proposal, Final> = Map(),
  committed: List<Proposal> = [],
  standing: List<Booking> = [],
  latest_merge: Merged? = none,
}

pub type Audit {
  calendars: List<History>,
  outcomes: Map<Proposal, Outcome> = Map(),
  ended: Set<Int> = Set(),  // The plans that were committed or refused.
  pub readonly violations: List<Violation> = [],
}

pub fn Audit.new(calendars: Size) -> Audit {
  Audit { calendars: List.filled(calendars, History {}) }
}

pub fn Audit.observe(edit self, node: Address, event: Event) {
  match event {
    :proposed(_) | :took_over(_) | :doubted(_) => {}
    :answered(proposal, calendar, view, answer, _) => {
      @check_final(proposal, calendar, Final { view, answer })
    }
    :decided(proposal, outcome) => @check_outcome(proposal, outcome)
    :refused(proposal, _) => {
      is_taken = proposal.plan.calendars.any(calendar => @is_taken(calendar, proposal))
      @confirm(:fair_refusal, proposal, is_taken)
      @confirm(:all_or_none, proposal, @ended.add(proposal.plan.number))
    }
    :merged(view, _, record) => {
      :replica(calendar, _) = node else panic("only replicas merge")
      @check_merge(calendar, Merged { view, record })
    }
  }
}

// Compares the replicas' records with what was decided. Once a run is quiet, with no message or
// timer left, every record must also have applied every outcome.
pub fn Audit.inspect(edit self, cluster: Cluster, is_quiet: Bool) {
  for calendar in 0..@calendars.size {
    var reserved = Set<Proposal>()
    for index in 0..cluster.replicas {
      record = cluster.record_of(calendar, index) else continue
      for proposal, entry in record.entries {
        @confirm(:all_or_none, proposal, match entry.ending {
          :open => not is_quiet
          :noted(outcome) => not is_quiet and @outcomes.get(proposal) == outcome
          :applied(outcome) => @outcomes.get(proposal) == outcome
        })

        if entry.answer == :yes { reserved.add(proposal) }
      }
    }

    // What any other calendar has forgotten is among the `losses`.
    if has_majority(cluster, calendar) {
      for proposal in copy @calendars[calendar].committed {
        @confirm(:all_or_none, proposal, reserved.has(proposal))
      }
    }
  }
}

// The committed bookings that calendars with no majority of their records don't list. They come in
// the scenario's order, and a booking's calendars in the order that it names them.
pub fn Audit.losses(self, cluster: Cluster) -> List<Loss> {
  // A calendar with a majority of its records loses nothing, and nor does a booking that it lists.
  claim every loss in result { @is_lost(cluster, loss) }

  // No loss is left out.
  claim every calendar in 0..@calendars.size { @lists_losses(cluster, calendar, result) }

  var losses = List<Loss>()
  for calendar, history in @calendars {
    invariant every done in 0..calendar { @lists_losses(cluster, done, losses) }

    if has_majority(cluster, calendar) { continue }
    listing = Listing(cluster, calendar)
    for at, booking in history.standing {
      invariant every done in 0..calendar { @lists_losses(cluster, done, losses) }
      invariant every done in history.standing[..at] {
        listing.has(done) or losses.has(Loss { booking: done, calendar })
      }

      if not listing.has(booking) { losses.push(Loss { booking, calendar }) }
    }
  }

  losses.sorted_by(loss => (loss.booking.number, loss.position()))
}

spec fn Audit.is_lost(self, cluster: Cluster, loss: Loss) -> Bool {
  @calendars.get(loss.calendar) is some(history)
    and history.standing.has(loss.booking)
    and not has_majority(cluster, loss.calendar)
    and not is_listed(cluster, loss.calendar, loss.booking)
}

spec fn Audit.lists_losses(self, cluster: Cluster, calendar: Calendar, losses: [Loss]) -> Bool {
  has_majority(cluster, calendar) or every booking in @calendars[calendar].standing {
    is_listed(cluster, calendar, booking) or losses.has(Loss { booking, calendar })
  }
}

fn Loss.position(self) -> Int {
  @booking.calendars.find(@calendar) else panic("a booking commits only in its own calendars")
}

fn has_majority(cluster: Cluster, calendar: Calendar) -> Bool {
  2 * cluster.records_left(calendar) > cluster.replicas
}

fn Audit.check_final(edit self, proposal: Proposal, calendar: Calendar, final: Final) {
  edit history = @calendars[calendar]
  edit first = history.finals.get_or_insert(proposal, final)
  first.view = min(first.view, final.view)

  // Late replies can make an answer final after the merge that had to keep it.
  is_kept = first.answer == final.answer
    and (history.latest_merge is not some(merged) or merged.keeps(proposal, final))
  @confirm(:final_stays, proposal, is_kept)
}

fn Audit.check_merge(edit self, calendar: Calendar, merged: Merged) {
  edit history = @calendars[calendar]
  if history.latest_merge is not some(latest) or latest.view < merged.view {
    history.latest_merge = merged
  }

  reversed = history.finals.filter((proposal, final) => not merged.keeps(proposal, final))
  for proposal, _ in reversed { @confirm(:final_stays, proposal, false) }
}

fn Merged.keeps(self, proposal: Proposal, final: Final) -> Bool {
  @view <= final.view or @record.entries.get(proposal)?.answer == final.answer
}

fn Audit.check_outcome(edit self, proposal: Proposal, outcome: Outcome) {
  if @outcomes.get(proposal) is some(earlier) {
    @confirm(:all_or_none, proposal, earlier == outcome)
    return
  }

  @outcomes[proposal] = outcome
  if outcome is :abort { return }
  @confirm(:all_or_none, proposal, @ended.add(proposal.plan.number))
  for calendar in proposal.plan.calendars {
    @confirm(:all_or_none, proposal, @calendars[calendar].finals.get(proposal)?.answer == :yes)
    @confirm(:no_overlap, proposal, not @is_taken(calendar, proposal))
    edit history = @calendars[calendar]
    history.committed.push(proposal)
    if proposal.plan.makes_in(calendar) is some(made) { history.standing.push(made) }
  }
}

fn Audit.is_taken(self, calendar: Calendar, proposal: Proposal) -> Bool {
  wanted = proposal.plan.makes_in(calendar) else return false
  @calendars[calendar].standing.any(other => {
    not (other.span.end <= wanted.span.start or wanted.span.end <= other.span.start)
  })
}

fn Audit.confirm(edit self, rule: Rule, proposal: Proposal, holds: Bool) {
  if not holds { @violations.push_unique(Violation { rule, proposal }) }
}
