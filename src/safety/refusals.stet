// Why a refusal is fair. A client refuses only on objections that replicas really sent, and any
// majority of those tells of each commit that came before them all.
import ../booking { Plan, Proposal }
import ./diary { Diary }
import ./history { History, Number, final_has_majority, final_lasts }
import ../message { Action, Address, Outbox, Reason }
import ../objection { Objection, majority_lacks, shows }
import ./past { Past }
import ../quorum { GroupSize, majority }

pub spec data Grounds { heard: List<Objection> }

pub spec fn were_sent(diary: Diary, asked: Proposal, heard: [Objection]) -> Bool {
  every objection in heard { diary.has_objection(asked, objection) }
}

pub spec fn has_grounds(
  diary: Diary,
  replicas: GroupSize,
  asked: Proposal,
  reason: Reason,
) -> Bool {
  any grounds: Grounds {
    were_sent(diary, asked, grounds.heard) and shows(replicas, asked, grounds.heard, reason)
  }
}

pub proof fn grounds_last(
  diary: Diary,
  next: Diary,
  node: Address,
  out: Outbox,
  replicas: GroupSize,
) {
  require identical(next.deeds, diary.with_deeds(node, out).deeds)
  claim every asked: Proposal {
    every objection: Objection {
      if diary.has_objection(asked, objection) { next.has_objection(asked, objection) }
    }
  }

  claim every asked: Proposal {
    every reason: Reason {
      if has_grounds(diary, replicas, asked, reason) { has_grounds(next, replicas, asked, reason) }
    }
  }
}

// Whether the replica is one of those that made the calendar's yes final.
pub spec fn vouches(history: History, replica: Number, proposal: Proposal) -> Bool {
  any view: Number {
    history.is_final(view, proposal, :yes)
      and history.entry(replica, view, proposal)?.answer == :yes
  }
}

// Whether any evidence in the action has every commit that matters and that its sender vouches for.
// This is true of a new reply, but needn't stay true.
pub spec fn is_frank(past: Past, node: Address, action: Action) -> Bool {
  (node, action) is not (:replica(calendar, replica), :send(_, :reply(_, asked, _, some(evidence))))
    or every commit: Proposal {
      if past.has_outcome(commit, :commit)
          and asked.plan.depends_on(commit.plan, calendar)
          and vouches(past.of(calendar), replica, commit) {
        evidence.value.has(commit)
      }
    }
}

// A majority has never left an earlier commit out of its evidence, and never will.
pub spec fn commits_are_heard(diary: Diary, past: Past) -> Bool {
  opaque
  every calendar: Number {
    every commit: Proposal {
      every asked: Proposal {
        if bears_on(diary, calendar, commit, asked) {
          is_heard(diary, past, calendar, commit, asked)
        }
      }
    }
  }
}

spec fn bears_on(diary: Diary, calendar: Number, commit: Proposal, asked: Proposal) -> Bool {
  diary.committed_before(commit, asked)
    and commit.plan.calendars.has(calendar)
    and asked.plan.depends_on(commit.plan, calendar)
}

spec fn is_heard(
  diary: Diary,
  past: Past,
  calendar: Number,
  commit: Proposal,
  asked: Proposal,
) -> Bool {
  past.of(calendar).count(replica => is_witness(diary, past, calendar, replica, commit, asked))
    >= majority(past.replicas)
}

spec fn is_witness(
  diary: Diary,
  past: Past,
  calendar: Number,
  replica: Number,
  commit: Proposal,
  asked: Proposal,
) -> Bool {
  vouches(past.of(calendar), replica, commit)
    and not has_left_out(diary, calendar, replica, commit, asked)
}

spec fn has_left_out(
  diary: Diary,
  calendar: Number,
  replica: Number,
  commit: Proposal,
  asked: Proposal,
) -> Bool {
  any deed in diary.deeds {
    deed.node == :replica(calendar, replica)
      and deed.action is :send(_, :reply(_, about, _, some(evidence)))
      and about == asked
      and not evidence.value.has(commit)
  }
}

pub proof fn nothing_is_unheard_at_first(past: Past) { claim commits_are_heard(Diary.new(), past) }

pub proof fn commits_stay_heard(
  diary: Diary,
  next: Diary,
  node: Address,
  out: Outbox,
  past: Past,
  now: Past,
) {
  require past.is_lawful(), now.is_lawful(), now.extends(past), commits_are_heard(diary, past)
  require identical(next.deeds, diary.with_deeds(node, out).deeds)
  require every deed in next.deeds { now.allows(deed.node, deed.action) }
  require every action in out { is_frank(now, node, action) }
  claim commits_are_heard(next, now)

  prove every calendar: Number {
    every commit: Proposal {
      every asked: Proposal {
        if bears_on(next, calendar, commit, asked) { is_heard(next, now, calendar, commit, asked) }
      }
    }
  } by {
    history = now.of(calendar)
    prove now.has_outcome(commit, :commit)

    // The new replies are frank, so no replica that vouches for the commit has just left it out.
    prove every replica: Number {
      if vouches(history, replica, commit)
          and has_left_out(next, calendar, replica, commit, asked) {
        has_left_out(diary, calendar, replica, commit, asked)
      }
    }

    if diary.committed_before(commit, asked) {
      vouching_lasts(past.of(calendar), history, commit)
      count_grows(
        past.replicas,
        replica => is_witness(diary, past, calendar, replica, commit, asked),
        replica => is_witness(next, now, calendar, replica, commit, asked),
      )
    } else {
      // The commit is new, so nobody had replied about the proposal.
      prove every deed in diary.deeds { not deed.answers(asked) }
      majority_vouches(now, calendar, commit)
      count_grows(
        past.replicas,
        replica => vouches(history, replica, commit),
        replica => is_witness(next, now, calendar, replica, commit, asked),
      )
    }
  }
}

proof fn count_grows(replicas: GroupSize, was: fn(Number) -> Bool, now: fn(Number) -> Bool) {
  require every replica: Number {
    if was(replica) { now(replica) }
  }

  claim range_list(0, replicas).count(replica => was(replica))
    <= range_list(0, replicas).count(replica => now(replica))
}

proof fn vouching_lasts(past: History, now: History, proposal: Proposal) {
  require now.extends(past), now.is_lawful()
  claim every replica: Number {
    if vouches(past, replica, proposal) { vouches(now, replica, proposal) }
  }

  prove every replica: Number {
    every view: Number {
      if past.is_final(view, proposal, :yes)
          and past.entry(replica, view, proposal)?.answer == :yes {
        now.is_final(view, proposal, :yes) and now.entry(replica, view, proposal)?.answer == :yes
      }
    }
  } by {
    final_lasts(past, now, view, proposal, :yes)
  }
}

proof fn majority_vouches(past: Past, calendar: Number, proposal: Proposal) {
  spec history = past.of(calendar)

  require past.is_lawful(), past.has_final(calendar, proposal, :yes)

  claim history.count(replica => vouches(history, replica, proposal)) >= majority(past.replicas)

  prove every view: Number {
    if history.is_final(view, proposal, :yes) {
      history.count(replica => vouches(history, replica, proposal)) >= majority(past.replicas)
    }
  } by {
    final_has_majority(history, view, proposal, :yes)
  }
}

// A plan that a majority's evidence lacks hadn't committed before they were asked.
pub proof fn lacked_is_not_earlier(
  diary: Diary,
  past: Past,
  calendar: Number,
  commit: Proposal,
  asked: Proposal,
  heard: [Objection],
  is_such: fn(Plan) -> Bool,
) {
  require past.is_lawful(), commits_are_heard(diary, past), were_sent(diary, asked, heard)
  require majority_lacks(past.replicas, calendar, heard, is_such), is_such(commit.plan)
  require commit.plan.calendars.has(calendar), asked.plan.depends_on(commit.plan, calendar)
  claim not diary.committed_before(commit, asked)

  if diary.committed_before(commit, asked) {
    prove is_heard(diary, past, calendar, commit, asked)
    prove range_list(0, past.replicas)
        .count(replica => has_left_out(diary, calendar, replica, commit, asked))
      >= majority(past.replicas)
    counts_overlap(
      range_list(0, past.replicas),
      replica => is_witness(diary, past, calendar, replica, commit, asked),
      replica => has_left_out(diary, calendar, replica, commit, asked),
    )
  }
}
