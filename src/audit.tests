// Each test makes up a run that breaks a rule, to show that the audit would notice.
import ./message { Step }
import ./samples {
  booked, cancel_of, cluster_of, morning, move_of, other_lunch, proposal, shared_cancel,
  shared_morning,
}

fn said(answer: Answer, to: Proposal, calendar: Calendar) -> Event {
  :answered(to, calendar, 0, answer, :already_settled)
}

fn commits(committed: Proposal) -> List<Event> {
  var events = committed.plan.calendars.map(calendar => said(:yes, committed, calendar))
  events.push(:decided(committed, :commit))
  events
}

fn audit_of(events: [Event]) -> Audit {
  var audit = Audit(2)
  for event in events { audit.observe(:replica(0, 0), event) }
  audit
}

fn Audit.broken(self) -> List<Rule> { @violations.map(violation => violation.rule) }

test "overlapping commits are noticed, in a calendar that they share" {
  expect audit_of(commits(shared_morning()) + commits(other_lunch())).broken() == [:no_overlap]
  expect audit_of(commits(shared_morning()) + commits(proposal(1, 12, 14, [1]))).broken() == []
  expect audit_of(commits(proposal(0, 9, 12, [0])) + commits(proposal(1, 9, 12, [1]))).broken()
    == []
}

test "a commit that lacks a yes, is also aborted or is made twice is noticed" {
  expect audit_of([said(:yes, shared_morning(), 0), :decided(shared_morning(), :commit)]).broken()
    == [:all_or_none]
  expect audit_of(commits(shared_morning()) + [:decided(shared_morning(), :abort)]).broken()
    == [:all_or_none]
  again = Proposal { ..shared_morning(), attempt: 2 }
  expect audit_of(commits(shared_morning()) + commits(again)).broken().has(:all_or_none)
}

test "a commit that a calendar doesn't have is noticed" {
  var audit = audit_of(commits(shared_morning()))
  audit.inspect(cluster_of(3), false)
  expect audit.broken() == [:all_or_none]
  expect audit.losses(cluster_of(3)) == []
}

test "a hold that's left when all is quiet is noticed" {
  var audit = Audit(2), cluster = cluster_of(3)
  _ = cluster.step(:replica(0, 0), :receive(:client(0), :request(0, shared_morning(), :propose)))
  audit.inspect(cluster, false)
  expect audit.broken() == []
  audit.inspect(cluster, true)
  expect audit.broken() == [:all_or_none]
}

test "a final answer that changes, or that a merge loses, is noticed" {
  yes = said(:yes, shared_morning(), 0)
  empty_merge: Event = :merged(1, [0, 1], Frozen.of(Record(0)))
  expect audit_of([yes, said(:later, shared_morning(), 0)]).broken() == [:final_stays]
  expect audit_of([yes, empty_merge]).broken() == [:final_stays]
  expect audit_of([empty_merge, yes]).broken() == [:final_stays]
}

test "a refusal of free time is noticed" {
  expect audit_of([:refused(shared_morning(), :time_taken)]).broken() == [:fair_refusal]
}

test "giving up needs nothing in the way, but is noticed if the booking can still commit" {
  given_up: List<Event> = [:decided(shared_morning(), :abort), :gave_up(shared_morning())]
  expect audit_of(given_up).broken() == []
  expect audit_of([:gave_up(shared_morning())]).broken() == [:all_or_none]
  expect audit_of(given_up + commits(Proposal { ..shared_morning(), attempt: 2 })).broken()
    == [:all_or_none]
}

test "a booking that's both committed and refused is noticed" {
  again = Proposal { ..shared_morning(), attempt: 2 }
  expect audit_of(commits(shared_morning()) + [:refused(again, :time_taken)]).broken()
    == [:all_or_none]
}

fn merge_with(view: Int, answer: Answer) -> Event {
  var record = Record(0)
  record.vote(shared_morning())
  record.settle(shared_morning(), answer)
  :merged(view, [0, 1], Frozen.of(record))
}

test "a merge that changes a final answer is noticed, if it's for a later view" {
  yes_in_0 = said(:yes, shared_morning(), 0)
  yes_in_2: Event = :answered(shared_morning(), 0, 2, :yes, :already_settled)
  expect audit_of([yes_in_0, merge_with(1, :yes)]).broken() == []
  expect audit_of([yes_in_0, merge_with(1, :later)]).broken() == [:final_stays]
  expect audit_of([yes_in_2, merge_with(1, :later)]).broken() == []
  expect audit_of([yes_in_0, yes_in_2, merge_with(1, :later)]).broken() == [:final_stays]
  expect audit_of([merge_with(1, :yes), merge_with(2, :later), yes_in_0]).broken() == [:final_stays]
}

// What the audit makes of a lone replica that took these steps for a booking that committed.
fn broken_by(steps: List<Step>, is_quiet: Bool) -> List<Rule> {
  committed = morning()
  var audit = audit_of(commits(committed)), cluster = cluster_of(1)
  for step in steps {
    _ = cluster.step(:replica(0, 0), :receive(:client(0), :request(0, committed, step)))
  }

  audit.inspect(cluster, is_quiet)
  audit.broken()
}

test broken_by {
  [:apply(:commit)], true  => []
  [:apply(:abort)], true   => [:all_or_none]
  [:note(:commit)], false  => []
  [:note(:commit)], true   => [:all_or_none]
  [:note(:abort)], false   => [:all_or_none]
  [:settle(:later)], false => [:all_or_none]
}

// Whether a booking whose second attempt committed is lost, when just one replica of two is left,
// and it took these steps for one of the attempts.
fn is_lost_after(attempt: Int, steps: List<Step>) -> Bool {
  committed = Proposal { ..morning(), attempt: 2 }
  var cluster = cluster_of(2)
  cluster.crash(:replica(0, 1))
  for step in steps {
    asked = Proposal { ..committed, attempt }
    _ = cluster.step(:replica(0, 0), :receive(:client(0), :request(0, asked, step)))
  }

  audit_of(commits(committed)).losses(cluster) == [Loss { booking: booked(0, 9, 12), calendar: 0 }]
}

test is_lost_after {
  2, []                                 => true
  2, [:propose]                         => false
  2, [:settle(:later)]                  => true
  2, [:settle(:later), :note(:commit)]  => true
  2, [:settle(:later), :apply(:commit)] => false
  1, [:propose]                         => false
  1, [:apply(:abort)]                   => true
}

test "only standing bookings can overlap" {
  expect audit_of(commits(shared_morning()) + commits(shared_cancel()) + commits(other_lunch()))
      .broken()
    == []
  moved = commits(shared_morning()) + commits(move_of(shared_morning(), booked(3, 10, 13, [1])))
  expect audit_of(moved).broken() == []
  expect audit_of(moved + commits(other_lunch())).broken() == [:no_overlap]
}

test "a change that commits when its booking doesn't stand, or lacks a yes, is noticed" {
  expect audit_of(
    each(
      commits(shared_cancel()),
      commits(shared_morning())
        + commits(shared_cancel())
        + commits(move_of(shared_morning(), booked(3, 9, 12))),
      commits(shared_morning())
        + [said(:yes, shared_cancel(), 0), :decided(shared_cancel(), :commit)],
      commits(shared_morning()) + commits(shared_cancel()) + [:decided(shared_cancel(), :abort)],
    )
  ).broken() == [:one_change]
}

// What the audit makes of a refusal, given what committed before the plan was taken and after.
fn is_fair_after(before: [Proposal], after: [Proposal], refused: Proposal, reason: Reason) -> Bool {
  retry = Proposal { ..refused, attempt: 2 }
  events = before.flat_map(commits) + [:proposed(refused)] + after.flat_map(commits)
  audit_of(events + [:proposed(retry), :refused(retry, reason)]).broken() != [:fair_refusal]
}

test "a refusal needs a reason that was true at some moment since the plan was taken" {
  expect is_fair_after([shared_morning()], [shared_cancel()], other_lunch(), :time_taken)
  expect not is_fair_after([shared_morning(), shared_cancel()], [], other_lunch(), :time_taken)

  moved = move_of(shared_morning(), booked(3, 10, 13, [1]))
  expect is_fair_after([], [shared_morning()], moved, :not_standing)
  expect is_fair_after([shared_morning()], [shared_cancel()], moved, :not_standing)
  expect not is_fair_after([shared_morning()], [], moved, each(Reason.all))
  expect is_fair_after([shared_morning(), proposal(2, 12, 14, [1])], [], moved, :time_taken)
}

// The losses after a cancel, when one replica of two is left and it has applied these commits.
fn losses_with(applied: [Proposal]) -> List<Loss> {
  var cluster = cluster_of(2)
  cluster.crash(:replica(0, 1))
  for known in applied {
    _ = cluster.step(:replica(0, 0), :receive(:client(0), :request(0, known, :apply(:commit))))
  }

  audit_of(commits(shared_morning()) + commits(shared_cancel())).losses(cluster)
}

test "a booking that has ended can't be lost, but its end can" {
  expect losses_with([]) == [] and losses_with([shared_morning(), shared_cancel()]) == []
  expect losses_with([shared_morning()])
    == [Loss { booking: booked(0, 9, 12, [0, 1]), calendar: 0, has_ended: true }]
}

// What the audit makes of a change that's refused, given the events before it was taken and after.
fn is_fair_to_refuse(change: Proposal, before: List<Event>, after: List<Event>) -> Bool {
  retry = Proposal { ..change, attempt: 2 }
  refusal: List<Event> = [:proposed(retry), :refused(retry, :not_standing)]
  audit_of(before + [:proposed(change)] + after + refusal).broken() == []
}

test "a change isn't refused while an attempt that had an earlier final yes can still commit" {
  change = each(shared_cancel(), move_of(shared_morning(), booked(3, 10, 13, [1])))
  yes = said(:yes, shared_morning(), 0)
  aborted: Event = :decided(shared_morning(), :abort)
  expect not is_fair_to_refuse(change, [yes], [])
  expect not is_fair_to_refuse(change, [yes], commits(shared_morning()))
  expect not is_fair_to_refuse(
    change,
    [aborted, said(:yes, Proposal { ..shared_morning(), attempt: 2 }, 0), yes],
    [],
  )

  expect is_fair_to_refuse(change, [], [yes])
  expect is_fair_to_refuse(change, [yes], [aborted])
  expect is_fair_to_refuse(
    change,
    [yes],
    commits(shared_morning()) + commits(cancel_of(4, shared_morning())),
  )
}
