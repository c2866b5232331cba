// Why a refusal is fair. A client refuses only on objections that replicas really sent, and any
// majority of those tells of each final yes that came before them all, unless it has aborted.
import ../booking { Plan, Proposal }
import ./diary { Diary }
import ./history { History, Number, final_has_majority, final_lasts }
import ../message { Action, Address, Outbox, Reason }
import ../objection { Objection, majority_lacks, shows }
import ./past { Past, has_one_outcome }
import ../quorum { GroupSize, majority }

pub spec data Grounds { heard: List<Objection> }

pub spec fn were_sent(diary: Diary, asked: Proposal, heard: [Objection]) -> Bool {
  every objection in heard { diary.has_objection(asked, objection) }
}

pub spec fn has_grounds(
  diary: Diary,
  replicas: GroupSize,
  asked: Proposal,
  reason: Reason,
) -> Bool {
  any grounds: Grounds {
    were_sent(diary, asked, grounds.heard) and shows(replicas, asked, grounds.heard, reason)
  }
}

pub proof fn grounds_last(
  diary: Diary,
  next: Diary,
  node: Address,
  out: Outbox,
  replicas: GroupSize,
) {
  require identical(next.deeds, diary.with_deeds(node, out).deeds)
  claim every asked: Proposal {
    every objection: Objection {
      if diary.has_objection(asked, objection) { next.has_objection(asked, objection) }
    }
  }

  claim every asked: Proposal {
    every reason: Reason {
      if has_grounds(diary, replicas, asked, reason) { has_grounds(next, replicas, asked, reason) }
    }
  }
}

// Whether the replica is one of those that made the calendar's yes final.
pub spec fn vouches(history: History, replica: Number, proposal: Proposal) -> Bool {
  any view: Number {
    history.is_final(view, proposal, :yes)
      and history.entry(replica, view, proposal)?.answer == :yes
  }
}

// Whether any evidence in the action has every proposal that matters and that its sender vouches
// for, unless that has aborted. This is true of new evidence, but needn't stay true.
pub spec fn is_frank(past: Past, node: Address, action: Action) -> Bool {
  (node, action)
      is not (
        :replica(calendar, replica),
        :send(_, :reply(_, asked, _, some(evidence)) | :evidence(_, asked, evidence)),
      )
    or every promised: Proposal {
      if not has_let_go(past, calendar, promised)
          and asked.plan.depends_on(promised.plan, calendar)
          and vouches(past.of(calendar), replica, promised) {
        evidence.value.has(promised)
      }
    }
}

// Whether any of the calendar's replicas has heard that the proposal aborted.
pub spec fn has_let_go(past: Past, calendar: Number, proposal: Proposal) -> Bool {
  past.of(calendar).outcomes.get(proposal) == :abort
}

// A majority has never left an earlier yes out of its evidence, and won't unless it aborts.
pub spec fn promises_are_heard(diary: Diary, past: Past) -> Bool {
  opaque
  every calendar: Number {
    every promised: Proposal {
      every asked: Proposal {
        if bears_on(diary, calendar, promised, asked) and not has_let_go(past, calendar, promised) {
          is_heard(diary, past, calendar, promised, asked)
        }
      }
    }
  }
}

// Whether the proposal matters to the one that's asked, and had the calendar's final yes before it.
spec fn bears_on(diary: Diary, calendar: Number, promised: Proposal, asked: Proposal) -> Bool {
  (diary.committed_before(promised, asked) or diary.promised_before(calendar, promised, asked))
    and promised.plan.calendars.has(calendar)
    and asked.plan.depends_on(promised.plan, calendar)
}

spec fn is_heard(
  diary: Diary,
  past: Past,
  calendar: Number,
  promised: Proposal,
  asked: Proposal,
) -> Bool {
  past.of(calendar).count(replica => is_witness(diary, past, calendar, replica, promised, asked))
    >= majority(past.replicas)
}

spec fn is_witness(
  diary: Diary,
  past: Past,
  calendar: Number,
  replica: Number,
  promised: Proposal,
  asked: Proposal,
) -> Bool {
  vouches(past.of(calendar), replica, promised)
    and not has_left_out(diary, calendar, replica, promised, asked)
}

spec fn has_left_out(
  diary: Diary,
  calendar: Number,
  replica: Number,
  promised: Proposal,
  asked: Proposal,
) -> Bool {
  any deed in diary.deeds {
    deed.node == :replica(calendar, replica)
      and deed.action
        is :send(_, :reply(_, about, _, some(evidence)) | :evidence(_, about, evidence))
      and about == asked
      and not evidence.value.has(promised)
  }
}

pub proof fn nothing_is_unheard_at_first(past: Past) { claim promises_are_heard(Diary.new(), past) }

pub proof fn promises_stay_heard(
  diary: Diary,
  next: Diary,
  node: Address,
  out: Outbox,
  past: Past,
  now: Past,
) {
  require past.is_lawful(), now.is_lawful(), now.extends(past), promises_are_heard(diary, past)
  require identical(next.deeds, diary.with_deeds(node, out).deeds)
  require every deed in next.deeds { now.allows(deed.node, deed.action) }
  require every action in out { is_frank(now, node, action) }
  claim promises_are_heard(next, now)

  prove every calendar: Number {
    every promised: Proposal {
      every asked: Proposal {
        if bears_on(next, calendar, promised, asked) and not has_let_go(now, calendar, promised) {
          is_heard(next, now, calendar, promised, asked)
        }
      }
    }
  } by {
    history = now.of(calendar)
    prove now.has_final(calendar, promised, :yes)  // Either it committed, or a node was told.
    prove not has_let_go(past, calendar, promised)

    // The new evidence is frank, so no replica that vouches for the proposal has just left it out.
    prove every replica: Number {
      if vouches(history, replica, promised)
          and has_left_out(next, calendar, replica, promised, asked) {
        has_left_out(diary, calendar, replica, promised, asked)
      }
    }

    if bears_on(diary, calendar, promised, asked) {
      vouching_lasts(past.of(calendar), history, promised)
      count_grows(
        past.replicas,
        replica => is_witness(diary, past, calendar, replica, promised, asked),
        replica => is_witness(next, now, calendar, replica, promised, asked),
      )
    } else {
      // The yes is new, so nobody had replied about the one that's asked.
      prove every deed in diary.deeds { not deed.answers(asked) }
      majority_vouches(now, calendar, promised)
      count_grows(
        past.replicas,
        replica => vouches(history, replica, promised),
        replica => is_witness(next, now, calendar, replica, promised, asked),
      )
    }
  }
}

proof fn count_grows(replicas: GroupSize, was: fn(Number) -> Bool, now: fn(Number) -> Bool) {
  require every replica: Number {
    if was(replica) { now(replica) }
  }

  claim range_list(0, replicas).count(replica => was(replica))
    <= range_list(0, replicas).count(replica => now(replica))
}

proof fn vouching_lasts(past: History, now: History, proposal: Proposal) {
  require now.extends(past), now.is_lawful()
  claim every replica: Number {
    if vouches(past, replica, proposal) { vouches(now, replica, proposal) }
  }

  prove every replica: Number {
    every view: Number {
      if past.is_final(view, proposal, :yes)
          and past.entry(replica, view, proposal)?.answer == :yes {
        now.is_final(view, proposal, :yes) and now.entry(replica, view, proposal)?.answer == :yes
      }
    }
  } by {
    final_lasts(past, now, view, proposal, :yes)
  }
}

proof fn majority_vouches(past: Past, calendar: Number, proposal: Proposal) {
  spec history = past.of(calendar)

  require past.is_lawful(), past.has_final(calendar, proposal, :yes)

  claim history.count(replica => vouches(history, replica, proposal)) >= majority(past.replicas)

  prove every view: Number {
    if history.is_final(view, proposal, :yes) {
      history.count(replica => vouches(history, replica, proposal)) >= majority(past.replicas)
    }
  } by {
    final_has_majority(history, view, proposal, :yes)
  }
}

// A proposal that a majority's evidence lacks had no final yes before they were asked, or else has
// aborted.
pub proof fn lacked_is_not_earlier(
  diary: Diary,
  past: Past,
  calendar: Number,
  promised: Proposal,
  asked: Proposal,
  heard: [Objection],
  is_such: fn(Plan) -> Bool,
) {
  require past.is_lawful(), promises_are_heard(diary, past), were_sent(diary, asked, heard)
  require every deed in diary.deeds { past.allows(deed.node, deed.action) }
  require majority_lacks(past.replicas, calendar, heard, is_such), is_such(promised.plan)
  require promised.plan.calendars.has(calendar), asked.plan.depends_on(promised.plan, calendar)
  claim not diary.committed_before(promised, asked)
  claim not diary.promised_before(calendar, promised, asked) or has_let_go(past, calendar, promised)

  has_one_outcome(past, promised)
  if bears_on(diary, calendar, promised, asked) and not has_let_go(past, calendar, promised) {
    prove is_heard(diary, past, calendar, promised, asked)
    prove range_list(0, past.replicas)
        .count(replica => has_left_out(diary, calendar, replica, promised, asked))
      >= majority(past.replicas)
    counts_overlap(
      range_list(0, past.replicas),
      replica => is_witness(diary, past, calendar, replica, promised, asked),
      replica => has_left_out(diary, calendar, replica, promised, asked),
    )
  }
}
