// All of the nodes, and which of them are down. Whoever drives it decides what arrives when.
part safety/cluster_proofs

import random
import ./booking { Calendar, Plan }
import ./client { Client }
import ./safety/diary { Diary }
import ./message { Address, Message, Outbox, Timer }
import ./pace { Pace }
import ./quorum { GroupSize, majority }
import ./record { Record }
import ./replica { Replica }

pub type Input = receive(from: Address, Message) | wake(Timer) | submit(Plan)

pub type Cluster {
  pub readonly replicas: GroupSize,
  pub readonly calendars: List<List<Replica>>,
  clients: List<Client>,
  down: Set<Address> = Set(),
  pub readonly diary: ProofOnly<Diary> = proof_only(Diary.new()),
}
  // The rules in rules.stet follow from these.
  claim is_explained(@replicas, @calendars, @clients, @diary)
  claim refusals_are_grounded(@replicas, @clients, @diary)

pub fn Cluster.new(
  replicas: GroupSize,
  calendars: Size,
  clients: Size,
  seed: u64,
  pace: Pace,
) -> Cluster {
  claim result.diary.is_genuine

  groups = List.filled_by(calendars, calendar => {
    List.filled_by(replicas, index => Replica(replicas, calendar, index, pace))
  })

  agents = List.filled_by(clients, index => Client(replicas, random.stream(seed, index), pace))
  proof beginning_is_explained(replicas, groups, agents)
  Cluster { replicas, calendars: groups, clients: agents }
}

pub fn Cluster.is_up(self, node: Address) -> Bool { not @down.has(node) }

pub fn Cluster.step(edit self, node: Address, input: Input) -> Outbox {
  require @is_up(node)
  claim identical(@diary, (old @diary).given(node, input).with_deeds(node, result))

  var out = Outbox()
  match node {
    :client(index) => match input {
      :receive(from, message) => @clients[index].receive(from, message, edit out)
      :wake(timer) => @clients[index].wake(timer, edit out)
      :submit(plan) => @clients[index].submit(plan, edit out)
    }
    :replica(calendar, index) => match input {
      :receive(from, message) => @calendars[calendar][index].receive(from, message, edit out)
      :wake(timer) => @calendars[calendar][index].wake(timer, edit out)
      :submit(_) => panic("only clients take plans")
    }
  }

  proof turn_is_explained(old self, @calendars, @clients, node, input, out)
  proof turn_is_grounded(old self, @calendars, @clients, node, input, out)
  @diary = proof_only(@diary.given(node, input).with_deeds(node, out))
  out
}

// The driver has to drop the node's timers.
pub fn Cluster.crash(edit self, node: Address) { @down.add(node) }

pub fn Cluster.restart(edit self, node: Address) -> Outbox {
  require not @is_up(node)
  claim identical(@diary, (old @diary).with_deeds(node, result))

  @down.swap_remove(node)
  var out = Outbox()
  match node {
    :client(index) => @clients[index].restart()
    :replica(calendar, index) => @calendars[calendar][index].restart(edit out)
  }

  proof turn_is_explained(old self, @calendars, @clients, node, none, out)
  proof turn_is_grounded(old self, @calendars, @clients, node, none, out)
  @diary = proof_only(@diary.with_deeds(node, out))
  out
}

// A replica's record, unless it's down or has yet to recover one.
pub fn Cluster.record_of(self, calendar: Calendar, index: Int) -> read Record? {
  if not @is_up(:replica(calendar, index)) { return none }
  @calendars[calendar][index].memory?.record
}

pub fn Cluster.records_left(self, calendar: Calendar) -> Int {
  var count = 0
  for index in 0..@replicas {
    if @record_of(calendar, index) is not none { count += 1 }
  }

  count
}

// Whether a merge would still be possible if this node crashed.
pub fn Cluster.can_spare(self, node: Address) -> Bool {
  :replica(calendar, index) = node else return true
  @record_of(calendar, index) is none or @records_left(calendar) > majority(@replicas)
}
