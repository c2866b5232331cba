// Watches a whole run for a broken rule. It sees every node, and uses none of their reasoning.
import ./booking { Answer, Booking, Calendar, Outcome, Plan, Proposal }
import ./cluster { Cluster }
import ./listing { Listing, is_listed }
import ./message { Address, Event, Reason }
import ./record { Record }

pub table Rule | text: Str {
  no_overlap   | "No nanny has two committed bookings that overlap"
  all_or_none  | "A booking commits in every calendar or in none, and only once"
  final_stays  | "No answer that was final is reversed"
  fair_refusal | "A booking is refused only if its time is taken"
  one_change   | "A booking is canceled or moved in every calendar or in none, and only once"
}

pub data Violation { rule: Rule, proposal: Proposal }

// A commit that went with a calendar's records. No node did anything wrong, but the calendar lacks
// a standing booking, or still lists one that has ended.
pub data Loss { booking: Booking, calendar: Calendar, has_ended: Bool = false }

pub fn Loss.rule(self) -> Rule {
  if @has_ended { :one_change } else { :all_or_none }
}

data Final { view: Int, answer: Answer }
data Merged { view: Int, record: Frozen<Record> }

// What has been said of one calendar.
data CalendarFacts {
  finals: Map<Proposal, Final> = Map(),
  committed: List<Proposal> = [],
  bookings: List<Booking> = [],  // Those that have ever stood in it.
  latest_merge: Merged? = none,
}

// The audit tells the time by the count of commits, since nothing else starts or ends a booking.
data BookingFacts {
  promised: Proposal? = none,  // The latest attempt at it that has had a final yes.
  made_at: Int? = none,
  ended_at: Int? = none,
}

// How things stood as a plan was taken.
data PlanFacts {
  taken_at: Int,
  awaited: Proposal?,  // For a change, its booking's `promised` attempt.
}

pub type Audit {
  // Each of these three is by the number of the thing that it's about.
  calendars: List<CalendarFacts>,
  bookings: Map<Int, BookingFacts> = Map(),
  plans: Map<Int, PlanFacts> = Map(),

  outcomes: Map<Proposal, Outcome> = Map(),
  finished: Set<Int> = Set(),  // The plans that were committed, refused or given up.
  commits: Int = 0,
  pub readonly violations: List<Violation> = [],
}

pub fn Audit.new(calendars: Size) -> Audit {
  Audit { calendars: List.filled(calendars, CalendarFacts {}) }
}

pub fn Audit.observe(edit self, node: Address, event: Event) {
  match event {
    :proposed(proposal) => if not @plans.has(proposal.plan.number) {
      @plans[proposal.plan.number] = @facts_if_taken_now(proposal.plan)
    }
    :took_over(_) | :doubted(_) => {}
    :answered(proposal, calendar, view, answer, _) => {
      @check_final(proposal, calendar, Final { view, answer })
      if answer is :yes and proposal.plan.makes is some(booking) {
        edit facts = @facts_of(booking)
        if facts.promised is not some(latest) or latest.attempt < proposal.attempt {
          facts.promised = proposal
        }
      }
    }
    :decided(proposal, outcome) => @check_outcome(proposal, outcome)
    :refused(proposal, reason) => {
      @confirm(:fair_refusal, proposal, @is_fair(proposal.plan, reason))
      @confirm_whole(proposal, @finished.add(proposal.plan.number))
    }
    :gave_up(proposal) => {
      @confirm_whole(proposal, @outcomes.get(proposal) == :abort)
      @confirm_whole(proposal, @finished.add(proposal.plan.number))
    }
    :merged(view, _, record) => {
      :replica(calendar, _) = node else panic("only replicas merge")
      @check_merge(calendar, Merged { view, record })
    }
  }
}

// Compares the replicas' records with what was decided. Once a run is quiet, with no message or
// timer left, every record must also have applied every outcome.
pub fn Audit.inspect(edit self, cluster: Cluster, is_quiet: Bool) {
  for calendar in 0..@calendars.size {
    var reserved = Set<Proposal>()
    for index in 0..cluster.replicas {
      record = cluster.record_of(calendar, index) else continue
      for proposal, entry in record.entries {
        @confirm_whole(proposal, match entry.ending {
          :open => not is_quiet
          :noted(outcome) => not is_quiet and @outcomes.get(proposal) == outcome
          :applied(outcome) => @outcomes.get(proposal) == outcome
        })

        if entry.answer == :yes { reserved.add(proposal) }
      }
    }

    // What any other calendar has forgotten is among the `losses`.
    if has_majority(cluster, calendar) {
      for proposal in copy @calendars[calendar].committed {
        @confirm_whole(proposal, reserved.has(proposal))
      }
    }
  }
}

// What calendars with no majority of their records have wrong. It comes in the scenario's order of
// bookings, and a booking's calendars in the order that it names them.
pub fn Audit.losses(self, cluster: Cluster) -> List<Loss> {
  // A calendar with a majority of its records loses nothing, and nor does one that lists a standing
  // booking, or leaves out one that has ended.
  claim every loss in result { @is_lost(cluster, loss) }

  // No loss is left out.
  claim every calendar in 0..@calendars.size { @lists_losses(cluster, calendar, result) }

  var losses = List<Loss>()
  for calendar, facts in @calendars {
    invariant every loss in losses { @is_lost(cluster, loss) }
    invariant every done in 0..calendar { @lists_losses(cluster, done, losses) }

    if has_majority(cluster, calendar) { continue }
    listing = Listing(cluster, calendar)
    for at, booking in facts.bookings {
      invariant every loss in losses { @is_lost(cluster, loss) }
      invariant every done in 0..calendar { @lists_losses(cluster, done, losses) }
      invariant every done in facts.bookings[..at] {
        listing.has(done) != @has_ended(done)
          or losses.has(Loss { booking: done, calendar, has_ended: @has_ended(done) })
      }

      has_ended = @has_ended(booking)
      if listing.has(booking) == has_ended { losses.push(Loss { booking, calendar, has_ended }) }
    }
  }

  losses.sorted_by(loss => (loss.booking.number, loss.position()))
}

spec fn Audit.is_lost(self, cluster: Cluster, loss: Loss) -> Bool {
  @calendars.get(loss.calendar) is some(facts)
    and facts.bookings.has(loss.booking)
    and not has_majority(cluster, loss.calendar)
    and loss.has_ended == @has_ended(loss.booking)
    and loss.has_ended == is_listed(cluster, loss.calendar, loss.booking)
}

spec fn Audit.lists_losses(self, cluster: Cluster, calendar: Calendar, losses: [Loss]) -> Bool {
  has_majority(cluster, calendar) or every booking in @calendars[calendar].bookings {
    is_listed(cluster, calendar, booking) != @has_ended(booking)
      or losses.has(Loss { booking, calendar, has_ended: @has_ended(booking) })
  }
}

fn Loss.position(self) -> Int {
  @booking.calendars.find(@calendar) else panic("a booking commits only in its own calendars")
}

fn has_majority(cluster: Cluster, calendar: Calendar) -> Bool {
  2 * cluster.records_left(calendar) > cluster.replicas
}

fn Audit.check_final(edit self, proposal: Proposal, calendar: Calendar, final: Final) {
  edit facts = @calendars[calendar]
  edit first = facts.finals.get_or_insert(proposal, final)
  first.view = min(first.view, final.view)

  // Late replies can make an answer final after the merge that had to keep it.
  is_kept = first.answer == final.answer
    and (facts.latest_merge is not some(merged) or merged.keeps(proposal, final))
  @confirm(:final_stays, proposal, is_kept)
}

fn Audit.check_merge(edit self, calendar: Calendar, merged: Merged) {
  edit facts = @calendars[calendar]
  if facts.latest_merge is not some(latest) or latest.view < merged.view {
    facts.latest_merge = merged
  }

  reversed = facts.finals.filter((proposal, final) => not merged.keeps(proposal, final))
  for proposal, _ in reversed { @confirm(:final_stays, proposal, false) }
}

fn Merged.keeps(self, proposal: Proposal, final: Final) -> Bool {
  @view <= final.view or @record.entries.get(proposal)?.answer == final.answer
}

fn Audit.check_outcome(edit self, proposal: Proposal, outcome: Outcome) {
  if @outcomes.get(proposal) is some(earlier) {
    @confirm_whole(proposal, earlier == outcome)
    return
  }

  @outcomes[proposal] = outcome
  if outcome is :abort { return }
  plan = proposal.plan.value
  @confirm_whole(proposal, @finished.add(plan.number))
  for calendar in plan.calendars {
    @confirm_whole(proposal, @calendars[calendar].finals.get(proposal)?.answer == :yes)
    @confirm(:no_overlap, proposal, not @was_taken(calendar, plan, @commits))
    edit facts = @calendars[calendar]
    facts.committed.push(proposal)
    if plan.makes_in(calendar) is some(made) { facts.bookings.push(made) }
  }

  if plan.ends is some(ended) {
    @confirm(:one_change, proposal, @has_stood(ended, @commits))
    @facts_of(ended).ended_at = @commits
  }

  if plan.makes is some(made) { @facts_of(made).made_at = @commits }
  @commits += 1
}

// Whether the reason has been true at any moment since the plan was taken.
fn Audit.is_fair(self, plan: Plan, reason: Reason) -> Bool {
  facts = @plans.get(plan.number) else @facts_if_taken_now(plan)
  match reason {
    :time_taken => plan.calendars.any(calendar => @was_taken(calendar, plan, facts.taken_at))
    :not_standing => plan.ends is some(booking)
      and not @has_stood(booking, facts.taken_at)
      and (@has_ended(booking) or not @has_to_wait(facts))
  }
}

fn Audit.facts_if_taken_now(self, plan: Plan) -> PlanFacts {
  awaited = if plan.ends is some(booking) { @bookings.get(booking.number)?.promised } else { none }
  PlanFacts { taken_at: @commits, awaited }
}

// Whether an attempt at the change's booking had a final yes before it was taken, and hasn't
// aborted.
fn Audit.has_to_wait(self, change: PlanFacts) -> Bool {
  change.awaited is some(attempt) and @outcomes.get(attempt) != :abort
}

// Whether a standing booking has had the time that the plan wants, other than one that it replaces.
fn Audit.was_taken(self, calendar: Calendar, plan: Plan, since: Int) -> Bool {
  wanted = plan.makes_in(calendar) else return false
  @calendars[calendar].bookings.any(other => {
    not (other.span.end <= wanted.span.start or wanted.span.end <= other.span.start)
      and plan.ends != other
      and (@bookings.get(other.number)?.ended_at is not some(end) or end >= since)
  })
}

// Whether the booking has stood all the while.
fn Audit.has_stood(self, booking: Booking, since: Int) -> Bool {
  @bookings.get(booking.number)?.made_at is some(start)
    and start < since
    and not @has_ended(booking)
}

fn Audit.has_ended(self, booking: Booking) -> Bool {
  @bookings.get(booking.number)?.ended_at is not none
}

fn Audit.facts_of(edit self, booking: Booking) -> edit BookingFacts {
  @bookings.get_or_insert(booking.number, BookingFacts {})
}

// Confirms something that it takes for a plan to commit everywhere or nowhere, and only once.
fn Audit.confirm_whole(edit self, proposal: Proposal, holds: Bool) {
  if proposal.plan.makes is not none { @confirm(:all_or_none, proposal, holds) }
  if proposal.plan.ends is not none { @confirm(:one_change, proposal, holds) }
}

fn Audit.confirm(edit self, rule: Rule, proposal: Proposal, holds: Bool) {
  if not holds { @violations.push_unique(Violation { rule, proposal }) }
}
