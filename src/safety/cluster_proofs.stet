// Every step of every node leaves a lawful past that explains all of the nodes and their diary.
part of cluster

import ../booking { Outcome, Proposal }
import ../client {
  Owners, carrying_on_fits, carrying_on_is_grounded, client_still_fits, is_grounded, proposing_fits,
}
import ../coordinator { Delivery, is_real }
import ../objection { Objection, objection_in }
import ../replica {
  evidence_is_frank, replica_only_testifies, replica_step_fits, replica_still_fits,
}
import ./diary { started_by }
import ./history { History, Number, beginning_is_lawful }
import ./past { Past, action_stays_allowed, past_extends_itself }
import ./refusals {
  promises_are_heard, promises_stay_heard, grounds_last, is_frank, nothing_is_unheard_at_first,
}

type Calendars = List<List<Replica>>

spec fn is_explained(
  replicas: GroupSize,
  calendars: Calendars,
  clients: List<Client>,
  diary: Diary,
) -> Bool {
  opaque
  not diary.is_genuine or any past: Past { explains(past, replicas, calendars, clients, diary) }
}

spec fn explains(
  past: Past,
  replicas: GroupSize,
  calendars: Calendars,
  clients: List<Client>,
  diary: Diary,
) -> Bool {
  past.replicas == replicas
    and past.is_lawful()
    and replicas_fit(calendars, past)
    and clients_fit(clients, past, diary.owners)
    and deeds_fit(diary, past)
    and picks_have_owners(diary.owners, past)
    and outcomes_were_told(diary, past)
    and promises_are_heard(diary, past)
}

pub spec fn Cluster.has_past(self, past: Past) -> Bool {
  explains(past, @replicas, @calendars, @clients, @diary)
}

spec fn replicas_fit(calendars: Calendars, past: Past) -> Bool {
  every calendar, group in calendars {
    group.size == past.replicas and every index, replica in group {
      replica.address() == :replica(calendar, index) and replica.fits(past)
    }
  }
}

spec fn clients_fit(clients: List<Client>, past: Past, owners: Owners) -> Bool {
  every index, client in clients { client.fits(past, owners, index) }
}

spec fn deeds_fit(diary: Diary, past: Past) -> Bool {
  every deed in diary.deeds { past.allows(deed.node, deed.action) }
}

spec fn picks_have_owners(owners: Owners, past: Past) -> Bool {
  every proposal: Proposal { owners.has(proposal) or not past.has_picks(proposal) }
}

spec fn outcomes_were_told(diary: Diary, past: Past) -> Bool {
  every calendar: Number {
    every proposal: Proposal {
      past.of(calendar).outcomes.get(proposal) is not some(outcome)
        or diary.has_outcome(proposal, outcome)
    }
  }
}

proof fn beginning_is_explained(replicas: GroupSize, calendars: Calendars, clients: List<Client>) {
  require every calendar, group in calendars {
    group.size == replicas
      and every index, replica in group { replica.is_new(replicas, calendar, index) }
  }

  require every client in clients { client.is_new(replicas) }
  claim is_explained(replicas, calendars, clients, Diary.new())

  past = Past { replicas, calendars: SpecMap<Int, History>() }
  prove every calendar: Number { History.new(replicas, calendar).is_lawful() } by {
    beginning_is_lawful(replicas, calendar)
  }

  nothing_is_unheard_at_first(past)
  prove replicas_fit(calendars, past)
}

// What a node has just done is borne out, as is all that was done before.
proof fn deeds_still_fit(
  diary: Diary,
  next: Diary,
  node: Address,
  out: Outbox,
  past: Past,
  now: Past,
) {
  require past.is_lawful(), now.extends(past), deeds_fit(diary, past)
  require every action in out { now.allows(node, action) }
  require identical(next.deeds, diary.with_deeds(node, out).deeds)
  claim deeds_fit(next, now)
  claim every proposal: Proposal {
    every outcome: Outcome {
      if diary.has_outcome(proposal, outcome) { next.has_outcome(proposal, outcome) }
    }
  }

  prove every deed in diary.deeds { now.allows(deed.node, deed.action) } by {
    action_stays_allowed(past, now, deed.node, deed.action)
  }
}

// Whether one node has had an input, or else a restart, and met its claims.
spec fn has_had_turn(
  was: Cluster,
  calendars: Calendars,
  clients: List<Client>,
  node: Address,
  input: Input?,
  out: Outbox,
) -> Bool {
  match node {
    :client(index) => identical(calendars, was.calendars)
      and 0 <= index < was.clients.size
      and clients.size == was.clients.size
      and identical(clients, was.clients.with_item_at(index, clients[index]))
      and client_has_stepped(was.clients[index], clients[index], input, out)
    :replica(calendar, index) => identical(clients, was.clients)
      and differ_only_at(was.calendars, calendars, calendar, index)
      and calendars[calendar][index].has_stepped(
        was.calendars[calendar][index],
        delivery_of(input),
        out,
      )
  }
}

proof fn turn_is_explained(
  was: Cluster,
  calendars: Calendars,
  clients: List<Client>,
  node: Address,
  input: Input?,
  out: Outbox,
) {
  require has_had_turn(was, calendars, clients, node, input, out)
  claim is_explained(was.replicas, calendars, clients, after_turn(was.diary, node, input, out))

  match node {
    :client(index) => client_turn_is_explained(
      was.replicas,
      calendars,
      was.clients,
      clients[index],
      was.diary,
      index,
      input,
      out,
    )
    :replica(calendar, index) => replica_turn_is_explained(
      was.replicas, was.calendars, calendars, clients, was.diary, calendar, index, input, out,
    )
  }
}

spec fn after_turn(diary: Diary, node: Address, input: Input?, out: Outbox) -> Diary {
  (if input is some(given) { diary.given(node, given) } else { diary }).with_deeds(node, out)
}

spec fn delivery_of(input: Input?) -> Delivery? {
  if input is some(:receive(from, message)) { (from, message) } else { none }
}

spec fn differ_only_at(
  calendars: Calendars,
  changed: Calendars,
  calendar: Int,
  index: Int,
) -> Bool {
  0 <= calendar < calendars.size
    and 0 <= index < calendars[calendar].size
    and changed.size == calendars.size
    and every home, group in changed {
      group.size == calendars[home].size and every peer, replica in group {
        (home, peer) == (calendar, index) or identical(replica, calendars[home][peer])
      }
    }
}

proof fn replica_turn_is_explained(
  replicas: GroupSize,
  calendars: Calendars,
  changed: Calendars,
  clients: List<Client>,
  diary: Diary,
  calendar: Size,
  index: Size,
  input: Input?,
  out: Outbox,
) {
  spec node = Address.replica(calendar, index)
  spec next = after_turn(diary, node, input, out)
  spec delivery = delivery_of(input)

  require differ_only_at(calendars, changed, calendar, index)
  require changed[calendar][index].has_stepped(calendars[calendar][index], delivery, out)
  require is_explained(replicas, calendars, clients, diary)

  claim is_explained(replicas, changed, clients, next)

  before = calendars[calendar][index]
  after = changed[calendar][index]
  message: Message? = if delivery is some((_, delivered)) { delivered } else { none }
  prove every past: Past {
    if next.is_genuine and explains(past, replicas, calendars, clients, diary) {
      explains(after.past_after(before, message, past), replicas, changed, clients, next)
    }
  } by {
    now = after.past_after(before, message, past)
    prove before.address() == node and before.fits(past)
    replica_step_fits(before, after, delivery, out, past)
    others_still_fit(calendars, changed, calendar, index, past, now)
    prove every other: Number { identical(now.of(other).picks, past.of(other).picks) }
    prove every client_index, client in clients {
      client.fits(now, diary.owners, client_index)
    } by {
      client_still_fits(client, past, now, diary.owners, client_index)
    }

    deeds_still_fit(diary, next, node, out, past, now)
    replica_only_testifies(before, after, delivery, out)
    prove every action in out { is_frank(now, node, action) } by {
      evidence_is_frank(after, action, now)
    }

    promises_stay_heard(diary, next, node, out, past, now)
    prove picks_have_owners(next.owners, now)
  }
}

proof fn others_still_fit(
  calendars: Calendars,
  changed: Calendars,
  calendar: Size,
  index: Size,
  past: Past,
  now: Past,
) {
  require differ_only_at(calendars, changed, calendar, index)
  require past.is_lawful(),
    now.extends(past),
    replicas_fit(calendars, past),
    calendars[calendar][index].did_all(past, now)
  require changed[calendar][index].address() == :replica(calendar, index),
    changed[calendar][index].fits(now)
  claim replicas_fit(changed, now)

  prove every home, group in calendars {
    every peer, replica in group { (home, peer) == (calendar, index) or replica.fits(now) }
  } by {
    if (home, peer) != (calendar, index) { replica_still_fits(replica, past, now) }
  }
}

spec fn client_has_stepped(before: Client, after: Client, input: Input?, out: Outbox) -> Bool {
  after.replicas == before.replicas and match input {
    some(:receive(from, message)) => message.answers() is some(proposal)
      and after.carries_on(before, proposal, (from, message), objection_in(from, message), [], out)
    some(:wake(:replies_overdue(proposal))) =>
      after.carries_on(before, proposal, none, none, [], out)
    some(:wake(:time_up(plan))) => after.runs_out_of_time(before, plan, [], out)
    some(given) => started_by(given) is some(proposal)
      and (after.proposes(before, proposal, [], out)
        or (identical(after, before) and out.is_empty()))
    none => after.is_new(before.replicas) and out.is_empty()
  }
}

proof fn client_turn_is_explained(
  replicas: GroupSize,
  calendars: Calendars,
  clients: List<Client>,
  after: Client,
  diary: Diary,
  index: Size,
  input: Input?,
  out: Outbox,
) {
  spec node = Address.client(index)
  spec next = after_turn(diary, node, input, out)
  spec changed = clients.with_item_at(index, after)

  require index < clients.size, client_has_stepped(clients[index], after, input, out)
  require is_explained(replicas, calendars, clients, diary)

  claim is_explained(replicas, calendars, changed, next)

  before = clients[index]
  prove every past: Past {
    if next.is_genuine and explains(past, replicas, calendars, clients, diary) {
      is_explained(replicas, calendars, changed, next)
    }
  } by {
    match input {
      some(:receive(from, message)) => if message.answers() is some(proposal) {
        prove past.allows_message(from, node, message)
        carrying_on_is_explained(
          replicas,
          calendars,
          clients,
          after,
          diary,
          next,
          index,
          proposal,
          (from, message),
          objection_in(from, message),
          out,
          past,
        )
      }
      some(:wake(:replies_overdue(proposal))) => carrying_on_is_explained(
        replicas, calendars, clients, after, diary, next, index, proposal, none, none, out, past,
      )
      some(:wake(:time_up(_))) | none =>
        same_past_explains(replicas, calendars, clients, after, diary, next, index, out, past)
      some(given) => if started_by(given) is some(proposal) {
        if after.proposes(before, proposal, [], out) {
          proposing_fits(before, after, proposal, out, past, diary.owners, index)
        }

        same_past_explains(replicas, calendars, clients, after, diary, next, index, out, past)
      }
    }
  }
}

// A client's step that picks nothing.
proof fn same_past_explains(
  replicas: GroupSize,
  calendars: Calendars,
  clients: List<Client>,
  after: Client,
  diary: Diary,
  next: Diary,
  index: Size,
  out: Outbox,
  past: Past,
) {
  require index < clients.size, explains(past, replicas, calendars, clients, diary)
  require identical(next.deeds, diary.with_deeds(:client(index), out).deeds)
  require every proposal: Proposal {
    not diary.owners.has(proposal) or next.owners.get(proposal) == diary.owners.get(proposal)
  }

  require after.fits(past, next.owners, index),
    every action in out { past.allows(:client(index), action) }
  claim is_explained(replicas, calendars, clients.with_item_at(index, after), next)

  promises_stay_heard(diary, next, :client(index), out, past, past)
  prove clients_fit(clients.with_item_at(index, after), past, next.owners)
}

proof fn carrying_on_is_explained(
  replicas: GroupSize,
  calendars: Calendars,
  clients: List<Client>,
  after: Client,
  diary: Diary,
  next: Diary,
  index: Size,
  proposal: Proposal,
  heard: Delivery?,
  objection: Objection?,
  out: Outbox,
  past: Past,
) {
  spec changed = clients.with_item_at(index, after)

  require index < clients.size, explains(past, replicas, calendars, clients, diary)
  require identical(next.deeds, diary.with_deeds(:client(index), out).deeds),
    identical(next.owners, diary.owners)
  require after.replicas == clients[index].replicas,
    after.carries_on(clients[index], proposal, heard, objection, [], out),
    is_real(heard, past, proposal)
  require objection is not some(new) or past.bears_out(new)

  claim is_explained(replicas, calendars, changed, next)

  carrying_on_fits(
    clients[index],
    after,
    proposal,
    heard,
    objection,
    out,
    past,
    diary.owners,
    index,
  )
  if identical(after, clients[index]) and out.is_empty() {
    same_past_explains(replicas, calendars, clients, after, diary, next, index, out, past)
  } else {
    prove every now: Past {
      if after.has_moved(proposal, out, past, now, diary.owners, index) {
        explains(now, replicas, calendars, changed, next)
      }
    } by {
      prove every group in calendars {
        every replica in group { replica.fits(now) }
      } by {
        replica_still_fits(replica, past, now)
      }

      prove every peer, client in clients {
        peer == index or client.fits(now, diary.owners, peer)
      } by {
        if peer != index { client_still_fits(client, past, now, diary.owners, peer) }
      }

      deeds_still_fit(diary, next, :client(index), out, past, now)
      promises_stay_heard(diary, next, :client(index), out, past, now)
      prove picks_have_owners(next.owners, now)
      prove outcomes_were_told(next, now)
    }
  }
}

// Each refusal rests on objections that were really sent. This needs no past.
spec fn refusals_are_grounded(replicas: GroupSize, clients: List<Client>, diary: Diary) -> Bool {
  opaque
  not diary.is_genuine
    or ((every client in clients {
      client.replicas == replicas and client.has_sent_objections(diary)
    }) and every deed in diary.deeds { is_grounded(diary, replicas, deed.action) })
}

proof fn turn_is_grounded(
  was: Cluster,
  calendars: Calendars,
  clients: List<Client>,
  node: Address,
  input: Input?,
  out: Outbox,
) {
  spec next = after_turn(was.diary, node, input, out)

  require has_had_turn(was, calendars, clients, node, input, out)

  claim refusals_are_grounded(was.replicas, clients, next)

  if next.is_genuine {
    match node {
      :client(index) =>
        client_turn_is_grounded(was.clients[index], clients[index], was.diary, index, input, out)
      :replica(calendar, index) => replica_only_testifies(
        was.calendars[calendar][index],
        calendars[calendar][index],
        delivery_of(input),
        out,
      )
    }

    prove every client in clients {
      client.replicas == was.replicas and client.has_sent_objections(was.diary)
    }

    grounds_last(was.diary, next, node, out, was.replicas)
  }
}

proof fn client_turn_is_grounded(
  before: Client,
  after: Client,
  diary: Diary,
  index: Size,
  input: Input?,
  out: Outbox,
) {
  require before.has_sent_objections(diary), client_has_stepped(before, after, input, out)
  require input is not some(given) or diary.may_give(:client(index), given)
  claim after.has_sent_objections(diary)
  claim every action in out { is_grounded(diary, after.replicas, action) }

  match input {
    some(:receive(from, message)) => if message.answers() is some(proposal) {
      heard = (from, message)
      carrying_on_is_grounded(
        before,
        after,
        proposal,
        heard,
        objection_in(from, message),
        out,
        diary,
      )
    }
    else => {}
  }
}
