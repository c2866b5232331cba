// What the nodes have been given and have done, for claims about a whole run. It's never worked
// out.
import ../booking { Calendar, Outcome, Plan, Proposal }
import ../client { Owners }
import ../cluster { Input }
import ../coordinator { names_each_calendar_once }
import ../message { Action, Address, Outbox }
import ../objection { Objection, objection_in }

pub data Deed { node: Address, action: Action }

pub spec data Diary {
  deeds: List<Deed>,
  owners: Owners,
  is_genuine: Bool,  // Whether every input so far passed `may_give`.
}

pub spec fn Diary.new() -> Diary { Diary { deeds: [], owners: Owners(), is_genuine: true } }

// All that the proofs assume of whoever drives the nodes. A message was sent before it arrives, and
// no attempt is started twice. Messages may be lost, repeated or reordered, any other timer may go
// off at any time, and any number of nodes may crash.
pub spec fn Diary.may_give(self, node: Address, input: Input) -> Bool {
  if started_by(input) is some(proposal) {
    not @owners.has(proposal) and names_each_calendar_once(proposal)
  } else {
    input is not :receive(from, message) or any deed in @deeds {
      deed.node == from
        and deed.action is :send(to, sent)
        and to == node
        and identical(sent, message)
    }
  }
}

pub spec fn started_by(input: Input) -> Proposal? {
  match input {
    :submit(plan) => Proposal.first(plan)
    :wake(:retry(proposal)) => proposal
    :wake(_) | :receive(_, _) => none
  }
}

pub spec fn Diary.given(self, node: Address, input: Input) -> Diary {
  Diary {
    deeds: @deeds,
    owners: if node is :client(index) and started_by(input) is some(proposal) {
      @owners.with_entry(proposal, index)
    } else {
      @owners
    },
    is_genuine: @is_genuine and @may_give(node, input),
  }
}

pub spec fn Diary.with_deeds(self, node: Address, out: Outbox) -> Diary {
  Diary { ..self, deeds: @deeds + out.map(action => Deed { node, action }) }
}

// Whether any node has reported the outcome, or has told a replica of it.
pub spec fn Diary.has_outcome(self, proposal: Proposal, outcome: Outcome) -> Bool {
  any deed in @deeds { deed.tells(proposal, outcome) }
}

pub spec fn Deed.tells(self, proposal: Proposal, outcome: Outcome) -> Bool {
  match @action {
    :report(:decided(ended, decided)) => (ended, decided) == (proposal, outcome)
    :send(:replica(_, _), message) => message.tells(proposal, outcome)
    else => false
  }
}

pub spec fn Deed.answers(self, proposal: Proposal) -> Bool {
  @action is :send(_, :reply(_, asked, _, _) | :evidence(_, asked, _)) and asked == proposal
}

// Whether one proposal had committed before any replica first replied about another.
pub spec fn Diary.committed_before(self, commit: Proposal, asked: Proposal) -> Bool {
  any i in 0..@deeds.size {
    @deeds[i].tells(commit, :commit) and every j in 0..i { not @deeds[j].answers(asked) }
  }
}

// Whether a node had the calendar's final yes to one proposal before any replica first replied
// about another.
pub spec fn Diary.promised_before(
  self,
  calendar: Calendar,
  promised: Proposal,
  asked: Proposal,
) -> Bool {
  any i in 0..@deeds.size {
    @deeds[i].has_yes(calendar, promised) and every j in 0..i { not @deeds[j].answers(asked) }
  }
}

pub spec fn Deed.has_yes(self, calendar: Calendar, proposal: Proposal) -> Bool {
  @action is :report(:answered(asked, from, _, :yes, _)) and (asked, from) == (proposal, calendar)
}

pub spec fn Diary.has_objection(self, asked: Proposal, objection: Objection) -> Bool {
  any deed in @deeds {
    deed.answers(asked)
      and deed.action is :send(_, message)
      and identical(objection_in(deed.node, message), some(objection))
  }
}

// The assumption rules out no real run: a new plan may be given, and so may all that's been
// sent.
pub proof fn real_inputs_are_genuine(diary: Diary, node: Address, out: Outbox, plan: Plan) {
  spec first = Proposal.first(plan)
  claim if names_each_calendar_once(first) { Diary.new().may_give(node, :submit(plan)) }
  claim every action in out {
    action is not :send(to, message)
      or diary.with_deeds(node, out).may_give(to, :receive(node, message))
  }
}
