// The agency's rules, for all of the nodes together and at every point of every run. They assume
// only `Diary.may_give`, and speak only of what nodes have reported, sent or have in their records.
//
// The proof is in safety/. history.stet has laws for one calendar's records, past.stet joins the
// calendars, and each kind of node has a file that shows its steps keep those laws. refusals.stet
// has what it takes to show that a refusal wasn't out of date.
import ./booking { Answer, Booking, Calendar, Outcome, Proposal }
import ./cluster { Cluster }
import ./safety/history {
  Number, final_has_majority, final_is_inherited, final_is_kept, own_entry_is_real,
  ruling_is_explained,
}
import ./safety/past { Past, clash_was_lifted, has_one_final, has_one_outcome }
import ./message { Reason }
import ./objection { Objection, majority_lacks, shows, shows_end, shows_rival }
import ./safety/refusals { Grounds, has_grounds, lacked_is_not_earlier, were_sent }
import ./quorum { majority }
import ./record { Record }
import ./replica { Replica }

pub proof fn no_nanny_is_double_booked(
  cluster: Cluster,
  nanny: Number,
  first: Booking,
  second: Booking,
) {
  require cluster.diary.is_genuine, stands(cluster, first), stands(cluster, second)
  require first.calendars.has(nanny), second.calendars.has(nanny)
  claim first == second or not first.span.overlaps(second.span)

  prove every a: Proposal {
    every b: Proposal {
      if was_decided(cluster, a, :commit)
          and was_decided(cluster, b, :commit)
          and a.plan.makes == first
          and b.plan.makes == second {
        first == second or not first.span.overlaps(second.span)
      }
    }
  } by {
    commits_clash_only_if_lifted(cluster, nanny, a, b)
  }
}

// So a booking that has ended can't be made again.
pub proof fn no_booking_commits_twice(
  cluster: Cluster,
  nanny: Number,
  booking: Booking,
  first: Proposal,
  second: Proposal,
) {
  require cluster.diary.is_genuine, booking.calendars.has(nanny)
  require was_decided(cluster, first, :commit), was_decided(cluster, second, :commit)
  require first.plan.makes == booking, second.plan.makes == booking
  claim first == second

  commits_clash_only_if_lifted(cluster, nanny, first, second)
}

// This holds from the moment of the change's commit, so its booking stood until then.
pub proof fn a_change_commits_only_while_its_booking_stands(
  cluster: Cluster,
  nanny: Number,
  booking: Booking,
  change: Proposal,
  rival: Proposal,
) {
  require cluster.diary.is_genuine, booking.calendars.has(nanny)
  require was_decided(cluster, change, :commit), change.plan.ends == booking
  claim was_made(cluster, booking)
  claim if was_decided(cluster, rival, :commit) and rival.plan.ends == booking { rival == change }

  if was_decided(cluster, rival, :commit) and rival.plan.ends == booking {
    commits_clash_only_if_lifted(cluster, nanny, change, rival)
  }

  prove every past: Past {
    if cluster.has_past(past) { was_made(cluster, booking) }
  } by {
    ending_is_real(cluster, past, change, :commit)
    prove past.has_final(nanny, change, :yes)
    prove every view: Number {
      if past.of(nanny).ruling(view, change) == :yes { past.of(nanny).has_basis(change) }
    } by {
      ruling_is_explained(past.of(nanny), view, change)
    }
  }
}

pub proof fn no_commit_is_also_an_abort(cluster: Cluster, proposal: Proposal) {
  require cluster.diary.is_genuine, was_decided(cluster, proposal, :commit)
  claim not was_decided(cluster, proposal, :abort)

  prove every past: Past {
    if cluster.has_past(past) { not was_decided(cluster, proposal, :abort) }
  } by {
    ending_is_real(cluster, past, proposal, :commit)
    if was_decided(cluster, proposal, :abort) { ending_is_real(cluster, past, proposal, :abort) }
    has_one_outcome(past, proposal)
  }
}

pub proof fn every_calendar_keeps_a_commit(cluster: Cluster, nanny: Size, proposal: Proposal) {
  require cluster.diary.is_genuine, was_decided(cluster, proposal, :commit)
  require proposal.plan.calendars.has(nanny), nanny < cluster.calendars.size
  claim is_remembered(cluster, nanny, proposal, :yes)

  prove every past: Past {
    if cluster.has_past(past) { is_remembered(cluster, nanny, proposal, :yes) }
  } by {
    ending_is_real(cluster, past, proposal, :commit)
    final_is_remembered(cluster, past, nanny, proposal, :yes)
  }
}

pub proof fn no_merge_reverses_a_final_answer(
  cluster: Cluster,
  nanny: Number,
  proposal: Proposal,
  answer: Answer,
  view: Number,
  later: Number,
  record: Record,
) {
  require cluster.diary.is_genuine, was_told(cluster, nanny, view, proposal, answer)
  require was_merged(cluster, nanny, later, record), later > view
  claim record.entries.get(proposal)?.answer == answer

  prove every past: Past {
    if cluster.has_past(past) { record.entries.get(proposal)?.answer == answer }
  } by {
    final_is_inherited(past.of(nanny), view, proposal, answer, later)
  }
}

pub proof fn a_final_answer_stays(
  cluster: Cluster,
  nanny: Size,
  proposal: Proposal,
  view: Number,
  answer: Answer,
  other_view: Number,
  other: Answer,
) {
  require cluster.diary.is_genuine, nanny < cluster.calendars.size
  require was_told(cluster, nanny, view, proposal, answer),
    was_told(cluster, nanny, other_view, proposal, other)
  claim other == answer and is_remembered(cluster, nanny, proposal, answer)

  prove every past: Past {
    if cluster.has_past(past) {
      other == answer and is_remembered(cluster, nanny, proposal, answer)
    }
  } by {
    has_one_final(past, nanny, proposal, answer, other)
    final_is_remembered(cluster, past, nanny, proposal, answer)
  }
}

// This holds from the moment of the refusal, so what it says has committed did so before then.
pub proof fn a_refusal_has_its_reason(cluster: Cluster, proposal: Proposal, reason: Reason) {
  require cluster.diary.is_genuine, was_refused(cluster, proposal, reason)
  claim match reason {
    :time_taken => was_taken(cluster, proposal)
    :not_standing => was_not_standing(cluster, proposal)
  }

  prove every past: Past {
    every grounds: Grounds {
      if cluster.has_past(past)
          and were_sent(cluster.diary, proposal, grounds.heard)
          and shows(cluster.replicas, proposal, grounds.heard, reason) {
        if reason is :time_taken {
          was_taken(cluster, proposal)
        } else {
          was_not_standing(cluster, proposal)
        }
      }
    }
  } by {
    if reason is :time_taken {
      rival_stood(cluster, past, proposal, grounds.heard)
    } else {
      booking_did_not_stand(cluster, past, proposal, grounds.heard)
    }
  }
}

// This holds from the moment of the refusal, so the attempt had ended by then, or the booking had.
pub proof fn a_change_waits_for_an_attempt_with_a_final_yes(
  cluster: Cluster,
  change: Proposal,
  booking: Booking,
  attempt: Proposal,
  nanny: Number,
) {
  require cluster.diary.is_genuine, was_refused(cluster, change, :not_standing)
  require change.plan.ends == booking, attempt.plan.makes == booking
  require attempt.plan.calendars.has(nanny), cluster.diary.promised_before(nanny, attempt, change)
  claim was_decided(cluster, attempt, :abort) or was_ended_by_another(cluster, booking, change)

  prove every past: Past {
    every grounds: Grounds {
      if cluster.has_past(past)
          and were_sent(cluster.diary, change, grounds.heard)
          and shows(cluster.replicas, change, grounds.heard, :not_standing) {
        was_decided(cluster, attempt, :abort) or was_ended_by_another(cluster, booking, change)
      }
    }
  } by {
    if shows_end(change, booking, grounds.heard) {
      end_is_real(cluster, past, change, booking, grounds.heard)
    } else {
      lacked_is_not_earlier(
        cluster.diary,
        past,
        nanny,
        attempt,
        change,
        grounds.heard,
        plan => plan.makes == booking,
      )
    }
  }
}

// This holds at every later point too, so no replica ever commits it behind the client's back.
pub proof fn an_attempt_that_is_given_up_never_commits(cluster: Cluster, proposal: Proposal) {
  require cluster.diary.is_genuine, was_given_up(cluster, proposal)
  claim not was_decided(cluster, proposal, :commit)

  prove every past: Past {
    if cluster.has_past(past) { not was_decided(cluster, proposal, :commit) }
  } by {
    if was_decided(cluster, proposal, :commit) { ending_is_real(cluster, past, proposal, :commit) }
    has_one_outcome(past, proposal)
  }
}

// A booking stands from its commit until a change to it commits.
pub spec fn stands(cluster: Cluster, booking: Booking) -> Bool {
  was_made(cluster, booking) and not any change: Proposal {
    was_decided(cluster, change, :commit) and change.plan.ends == booking
  }
}

pub spec fn was_made(cluster: Cluster, booking: Booking) -> Bool {
  any proposal: Proposal {
    was_decided(cluster, proposal, :commit) and proposal.plan.makes == booking
  }
}

// Whether any node has ever reported or sent the attempt's outcome, or any replica has it now.
pub spec fn was_decided(cluster: Cluster, proposal: Proposal, outcome: Outcome) -> Bool {
  cluster.diary.has_outcome(proposal, outcome) or any group in cluster.calendars {
    any replica in group {
      replica.memory is some(memory)
        and memory.record.entries.get(proposal)?.ending.outcome() == outcome
    }
  }
}

// Whether a client, or a replica that took over, has taken the calendar's answer as final.
pub spec fn was_told(
  cluster: Cluster,
  nanny: Calendar,
  view: Int,
  proposal: Proposal,
  answer: Answer,
) -> Bool {
  any deed in cluster.diary.deeds {
    deed.action is :report(:answered(asked, calendar, at, told, _))
      and asked == proposal
      and calendar == nanny
      and at == view
      and told == answer
  }
}

pub spec fn was_merged(cluster: Cluster, nanny: Calendar, view: Int, record: Record) -> Bool {
  any deed in cluster.diary.deeds {
    (deed.node, deed.action) is (:replica(calendar, _), :report(:merged(at, _, merged)))
      and calendar == nanny
      and at == view
      and identical(merged.value, record)
  }
}

pub spec fn was_refused(cluster: Cluster, proposal: Proposal, reason: Reason) -> Bool {
  any deed in cluster.diary.deeds {
    deed.action is :report(:refused(refused, given)) and refused == proposal and given == reason
  }
}

pub spec fn was_given_up(cluster: Cluster, proposal: Proposal) -> Bool {
  any deed in cluster.diary.deeds { deed.action is :report(:gave_up(last)) and last == proposal }
}

// Whether a majority of the calendar's replicas have the answer, or else have no record at all. So
// any majority of records includes it.
pub spec fn is_remembered(
  cluster: Cluster,
  nanny: Int,
  proposal: Proposal,
  answer: Answer,
) -> Bool {
  cluster.calendars.get(nanny) is some(group)
    and group.count(replica => remembers(replica, proposal, answer)) >= majority(cluster.replicas)
}

pub spec fn remembers(replica: Replica, proposal: Proposal, answer: Answer) -> Bool {
  replica.memory is not some(memory) or memory.record.entries.get(proposal)?.answer == answer
}

// Whether another booking has had the proposal's time, and stood at some moment since the first
// reply to the proposal.
pub spec fn was_taken(cluster: Cluster, proposal: Proposal) -> Bool {
  proposal.plan.makes is some(wanted) and any rival: Proposal {
    was_decided(cluster, rival, :commit)
      and rival != proposal
      and rival.plan.makes is some(booking)
      and proposal.plan.ends != booking
      and booking.span.overlaps(wanted.span)
      and (any nanny in wanted.calendars { booking.calendars.has(nanny) })
      and every change: Proposal {
        not (change.plan.ends == booking and cluster.diary.committed_before(change, proposal))
      }
  }
}

// Whether another change has ended the proposal's booking, or that had yet to commit at the first
// reply to the proposal.
pub spec fn was_not_standing(cluster: Cluster, proposal: Proposal) -> Bool {
  booking = proposal.plan.ends else return false
  was_ended_by_another(cluster, booking, proposal) or every attempt: Proposal {
    not (attempt.plan.makes == booking and cluster.diary.committed_before(attempt, proposal))
  }
}

pub spec fn was_ended_by_another(cluster: Cluster, booking: Booking, proposal: Proposal) -> Bool {
  any change: Proposal {
    was_decided(cluster, change, :commit) and change.plan.ends == booking and change != proposal
  }
}

proof fn rival_stood(cluster: Cluster, past: Past, asked: Proposal, heard: [Objection]) {
  require cluster.has_past(past), were_sent(cluster.diary, asked, heard)
  require shows(cluster.replicas, asked, heard, :time_taken)
  claim was_taken(cluster, asked)

  prove every objection in heard {
    every rival: Proposal {
      if shows_rival(cluster.replicas, asked, heard, objection, rival) { was_taken(cluster, asked) }
    }
  } by {
    evidence_is_real(cluster, past, asked, objection)
    if rival.plan.makes is some(booking) {
      prove every change: Proposal {
        if change.plan.ends == booking { not cluster.diary.committed_before(change, asked) }
      } by {
        lacked_is_not_earlier(
          cluster.diary,
          past,
          objection.calendar,
          change,
          asked,
          heard,
          plan => plan.ends == booking,
        )
      }
    }
  }
}

proof fn booking_did_not_stand(cluster: Cluster, past: Past, asked: Proposal, heard: [Objection]) {
  require cluster.has_past(past), were_sent(cluster.diary, asked, heard)
  require shows(cluster.replicas, asked, heard, :not_standing)
  claim was_not_standing(cluster, asked)

  if asked.plan.ends is some(booking) {
    if shows_end(asked, booking, heard) {
      end_is_real(cluster, past, asked, booking, heard)
    } else {
      prove every calendar in booking.calendars {
        every attempt: Proposal {
          if majority_lacks(cluster.replicas, calendar, heard, plan => plan.makes == booking)
              and attempt.plan.makes == booking {
            not cluster.diary.committed_before(attempt, asked)
          }
        }
      } by {
        lacked_is_not_earlier(
          cluster.diary,
          past,
          calendar,
          attempt,
          asked,
          heard,
          plan => plan.makes == booking,
        )
      }
    }
  }
}

proof fn end_is_real(
  cluster: Cluster,
  past: Past,
  asked: Proposal,
  booking: Booking,
  heard: [Objection],
) {
  require cluster.has_past(past),
    were_sent(cluster.diary, asked, heard),
    shows_end(asked, booking, heard)
  claim was_ended_by_another(cluster, booking, asked)

  prove every objection in heard {
    every change: Proposal {
      if objection.has_booked(change) { was_decided(cluster, change, :commit) }
    }
  } by {
    evidence_is_real(cluster, past, asked, objection)
  }
}

proof fn evidence_is_real(cluster: Cluster, past: Past, asked: Proposal, objection: Objection) {
  require cluster.has_past(past), cluster.diary.has_objection(asked, objection)
  claim every proposal: Proposal {
    if objection.has_booked(proposal) { was_decided(cluster, proposal, :commit) }
  }
}

proof fn commits_clash_only_if_lifted(
  cluster: Cluster,
  nanny: Number,
  first: Proposal,
  second: Proposal,
) {
  require cluster.diary.is_genuine
  require was_decided(cluster, first, :commit), was_decided(cluster, second, :commit)
  require first.plan.calendars.has(nanny), second.plan.calendars.has(nanny)
  claim not first.clashes_with(second, nanny) or was_lifted(cluster, first, second)

  prove every past: Past {
    if cluster.has_past(past) and first.clashes_with(second, nanny) {
      was_lifted(cluster, first, second)
    }
  } by {
    ending_is_real(cluster, past, first, :commit)
    ending_is_real(cluster, past, second, :commit)  // Each has a final yes from the nanny.
    clash_was_lifted(past, nanny, first, second)
  }
}

spec fn was_lifted(cluster: Cluster, first: Proposal, second: Proposal) -> Bool {
  any change: Proposal {
    was_decided(cluster, change, :commit) and change.plan.lifts(first.plan, second.plan)
  }
}

proof fn ending_is_real(cluster: Cluster, past: Past, proposal: Proposal, outcome: Outcome) {
  require cluster.has_past(past), was_decided(cluster, proposal, outcome)
  claim past.has_outcome(proposal, outcome)

  prove every calendar, group in cluster.calendars {
    every index, replica in group {
      if replica.memory is some(memory)
          and memory.record.entries.get(proposal)?.ending.outcome() == outcome {
        past.has_outcome(proposal, outcome)
      }
    }
  } by {
    if replica.memory is some(memory) and memory.record.entries.get(proposal) is some(entry) {
      own_entry_is_real(past.of(calendar), index, memory.view, memory.record, proposal, entry)
    }
  }
}

proof fn final_is_remembered(
  cluster: Cluster,
  past: Past,
  nanny: Size,
  proposal: Proposal,
  answer: Answer,
) {
  require cluster.has_past(past),
    nanny < cluster.calendars.size,
    past.has_final(nanny, proposal, answer)
  claim is_remembered(cluster, nanny, proposal, answer)

  history = past.of(nanny)
  group = cluster.calendars[nanny]
  prove every view: Number {
    if history.is_final(view, proposal, answer) { is_remembered(cluster, nanny, proposal, answer) }
  } by {
    final_has_majority(history, view, proposal, answer)
    prove every index, replica in group {
      if history.entry(index, view, proposal)?.answer == answer {
        remembers(replica, proposal, answer)
      }
    } by {
      if replica.memory is some(memory) {
        prove history.had(index, memory.view, memory.record) and view <= memory.view
        final_is_kept(history, index, view, proposal, answer, memory.view)
      }
    }

    prove group.count(replica => remembers(replica, proposal, answer))
      >= history.count(index => history.entry(index, view, proposal)?.answer == answer)
  }
}
