// Each of a client's steps is one that the past allows.
part of client

import ../coordinator {
  client_step_fits, coordinator_action_is_allowed, coordinator_still_fits, is_real,
  names_each_calendar_once, new_coordinator_fits,
}
import ./diary { Diary }
import ./history { Number }
import ./past { Past, finals_last, objections_last }
import ./refusals { has_grounds, were_sent }

// Which client started each proposal.
pub type Owners = SpecMap<Proposal, Int>

pub spec fn Client.fits(self, past: Past, owners: Owners, index: Number) -> Bool {
  @replicas == past.replicas
    and @has_real_objections(past)
    and (every plan: Int {
      @waits_after(plan) is not some(aborted) or past.has_outcome(aborted, :abort)
    })
    and every proposal, coordinator in @under_way {
      owners.get(proposal) == index
        and coordinator.role is :client
        and coordinator.fits(past)
        and coordinator.knows_picks(past)
    }
}

spec fn Client.has_real_objections(self, past: Past) -> Bool {
  every _, heard in @objections { are_real(heard, past) }
}

spec fn are_real(heard: [Objection], past: Past) -> Bool {
  every objection in heard { past.bears_out(objection) }
}

proof fn objections_stay_real(heard: [Objection], past: Past, now: Past) {
  require now.extends(past), are_real(heard, past)
  claim are_real(heard, now)

  prove every objection in heard { now.bears_out(objection) } by {
    objections_last(past, now, objection)
  }
}

proof fn passing_on_is_allowed(heard: [Objection], past: Past, index: Number, action: Action) {
  require past.is_lawful(), are_real(heard, past), passes_on(heard, action)
  claim past.allows(:client(index), action)
}

pub proof fn proposing_fits(
  before: Client,
  after: Client,
  proposal: Proposal,
  out: Outbox,
  past: Past,
  owners: Owners,
  index: Number,
) {
  require past.is_lawful(), before.fits(past, owners, index), after.replicas == before.replicas
  require after.proposes(before, proposal, [], out)
  require names_each_calendar_once(proposal), not past.has_picks(proposal)
  claim after.fits(past, owners.with_entry(proposal, index), index)
  claim every action in out { past.allows(:client(index), action) }
}

// Whether `now` is the past with what this client has just picked, and bears out all that it did.
pub spec fn Client.has_moved(
  self,
  proposal: Proposal,
  out: Outbox,
  past: Past,
  now: Past,
  owners: Owners,
  index: Number,
) -> Bool {
  now.extends(past)
    and now.is_lawful()
    and now.only_picked(past, proposal)
    and @fits(now, owners, index)
    and every action in out { now.allows(:client(index), action) }
}

pub proof fn carrying_on_fits(
  before: Client,
  after: Client,
  proposal: Proposal,
  heard: Delivery?,
  objection: Objection?,
  out: Outbox,
  past: Past,
  owners: Owners,
  index: Number,
) {
  require past.is_lawful(), before.fits(past, owners, index), after.replicas == before.replicas
  require after.carries_on(before, proposal, heard, objection, [], out),
    is_real(heard, past, proposal)
  require objection is not some(new) or past.bears_out(new)
  claim if owners.get(proposal) == index and before.under_way.has(proposal) {
    any now: Past { after.has_moved(proposal, out, past, now, owners, index) }
  } else {
    identical(after, before) and out.is_empty()
  }

  if before.under_way.get(proposal) is some(coordinator) {
    known = before.objections_with(proposal, objection)
    prove are_real(known, past)
    prove after.has_real_objections(past)
    prove every next: Coordinator {
      if after.made_coordinator(before, coordinator, heard, known, [], out, next) {
        after.has_moved(
          proposal,
          out,
          past,
          next.add_picks(past, proposal.plan.calendars.size),
          owners,
          index,
        )
      }
    } by {
      now = next.add_picks(past, proposal.plan.calendars.size)
      client_step_fits(coordinator, next, heard, past)
      prove every other, kept in before.under_way {
        other == proposal or (kept.fits(now) and kept.knows_picks(now))
      } by {
        coordinator_still_fits(kept, past, now)
      }

      finals_last(past, now)
      objections_stay_real(known, past, now)
      prove every _, kept in after.objections { are_real(kept, now) } by {
        objections_stay_real(kept, past, now)
      }

      prove after.fits(now, owners, index)
      prove every action in out { now.allows(:client(index), action) } by {
        if next.may_do(action) {
          coordinator_action_is_allowed(next, now, :client(index), action)
        } else if passes_on(known, action) {
          passing_on_is_allowed(known, now, index, action)
        }
      }
    }
  }
}

// A client isn't disturbed by what a replica does, or by what's picked for another's proposal.
pub proof fn client_still_fits(
  client: Client,
  past: Past,
  now: Past,
  owners: Owners,
  index: Number,
) {
  require past.is_lawful(), now.extends(past), client.fits(past, owners, index)
  require every proposal: Proposal {
    if owners.get(proposal) == index { now.has_same_picks(past, proposal) }
  }

  claim client.fits(now, owners, index)

  finals_last(past, now)
  prove every _, heard in client.objections { are_real(heard, now) } by {
    objections_stay_real(heard, past, now)
  }

  prove every _, coordinator in client.under_way {
    coordinator.fits(now) and coordinator.knows_picks(now)
  } by {
    coordinator_still_fits(coordinator, past, now)
  }
}

pub spec fn Client.has_sent_objections(self, diary: Diary) -> Bool {
  every proposal, heard in @objections { were_sent(diary, proposal, heard) }
}

pub spec fn is_grounded(diary: Diary, replicas: GroupSize, action: Action) -> Bool {
  action is not :report(:refused(proposal, reason))
    or has_grounds(diary, replicas, proposal, reason)
}

pub proof fn carrying_on_is_grounded(
  before: Client,
  after: Client,
  proposal: Proposal,
  heard: Delivery?,
  objection: Objection?,
  out: Outbox,
  diary: Diary,
) {
  require before.has_sent_objections(diary),
    after.carries_on(before, proposal, heard, objection, [], out)
  require objection is not some(new) or diary.has_objection(proposal, new)
  claim after.has_sent_objections(diary)
  claim every action in out { is_grounded(diary, after.replicas, action) }
}
