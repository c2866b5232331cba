// Runs the nodes with no notion of time: any message may arrive at any point, twice or never, and
// any timer may go off early.
import ./audit { Audit }
import ./booking { Answer, Outcome, Proposal }
import ./message { Event, Step }
import ./samples {
  booked, cancel_of, cluster_of, lunch, morning, morning_cancel, move_of, proposal, shared_morning,
}

data Pending { node: Address, input: Input }

type World {
  cluster: Cluster,
  audit: Audit,
  messages: List<Pending> = [],
  timers: List<(Int, Pending)> = [],  // Each with the round in which it's due.
  round: Int = 0,
  events: List<Event> = [],
  out_of_time: Set<Int> = Set(),
}

fn World.new(replicas: GroupSize) -> World {
  World { cluster: cluster_of(replicas), audit: Audit(2) }
}

fn World.perform(edit self, node: Address, out: Outbox) {
  for action in out {
    match action {
      :send(to, message) => @messages.push(Pending { node: to, input: :receive(node, message) })
      :wake(wait, timer) => @timers.push((@round + wait, Pending { node, input: :wake(timer) }))
      :report(event) => {
        if event is :proposed(attempt) { expect not @out_of_time.has(attempt.plan.number) }
        if event is :gave_up(attempt) { expect @out_of_time.has(attempt.plan.number) }
        @audit.observe(node, event)
        @events.push(event)
      }
    }
  }
}

fn World.give(edit self, take next: Pending) {
  if not @cluster.is_up(next.node) { return }
  if next.input is :wake(:time_up(plan)) { @out_of_time.add(plan) }
  out = @cluster.step(next.node, next.input)
  @perform(next.node, out)
}

fn World.book(edit self, client: Int, wanted: Proposal) {
  @give(Pending { node: :client(client), input: :submit(wanted.plan) })
}

fn World.crash(edit self, node: Address) {
  @cluster.crash(node)
  @timers.retain(((_, timer)) => timer.node != node)
}

fn World.restart(edit self, node: Address) {
  if @cluster.is_up(node) { return }
  out = @cluster.restart(node)
  @perform(node, out)
}

// Delivers the messages that pass the test, and those that they lead to, until none is left.
fn World.deliver(edit self, passes: fn(Address, Address, Message) -> Bool) {
  while @messages.find_where(next => {
    next.input is :receive(from, message) and passes(from, next.node, message)
  }) is some(at) {
    @give(@messages.remove(at))
  }
}

// Lets the network behave until there's nothing left to do, and checks every rule.
fn World.finish(edit self) {
  loop {
    @deliver((_, _, _) => true)
    at = @timers.find_min_by(((due, _)) => due) else break
    (due, timer) = @timers.remove(at)
    @round = max(@round, due)
    expect @round < 2000
    @give(timer)
  }

  @audit.inspect(@cluster, true)
  expect @audit.violations == []
}

fn World.is_finished(self, number: Int) -> Bool {
  @events.any(event => event.ended_plan() == number)
}

fn any_node(edit rng: random.Rng, replicas: GroupSize) -> Address {
  if rng.below(5) == 0 {
    :client(rng.below(2))
  } else {
    :replica(rng.below(2), rng.below(replicas))
  }
}

// Every booking wants two of the hours from 0 to 9, so many of them clash.
fn any_proposal(edit rng: random.Rng, number: Int) -> Proposal {
  start = rng.below(8)
  proposal(number, start, start + 2, if rng.below(2) == 0 { [0, 1] } else { [rng.below(2)] })
}

// Gives a new booking, or else a cancel or a move of one of those that were made up before.
fn any_plan(edit rng: random.Rng, fresh: Proposal, edit targets: List<Proposal>) -> Proposal {
  var next = fresh
  if rng.below(3) > 0 and rng.choice(targets.last_items(3)) is some(target) {
    if rng.below(2) == 0 { return cancel_of(fresh.plan.number, target) }
    next = move_of(target, fresh.plan.makes else panic("it's a booking"))
  }

  targets.push(next)
  next
}

fn run_disorderly(
  replicas: GroupSize,
  seed: u64,
  has_changes: Bool = false,
  has_limits: Bool = false,
) {
  var world = World(replicas), rng = random.new(seed)
  var owed: List<List<Int>> = [[], []]  // What each client has taken since it last crashed.
  var taken = 0, targets = List<Proposal>()

  // Runs differ in which faults are common, since a run with all of them gets little done.
  loss = rng.below(3) * 10
  crashes = rng.below(4) * 8
  haste = 1 + rng.below(30)

  // In each spell, messages move only within a random part of the cluster. The rest go stale.
  for _ in 0..60 {
    var awake = Set<Address>()
    for _ in 0..rng.between(2 * replicas, 6 * replicas + 4) {
      awake.add(any_node(edit rng, replicas))
    }

    for node in awake { world.restart(node) }
    if taken < 12 and rng.below(4) == 0 {
      client = rng.below(2)
      if world.cluster.is_up(:client(client)) { owed[client].push(taken) }
      fresh = any_proposal(edit rng, taken)
      world.book(client, if has_changes { any_plan(edit rng, fresh, edit targets) } else { fresh })
      if has_limits and world.cluster.is_up(:client(client)) {
        world.perform(:client(client), [:wake(rng.below(20), :time_up(taken))])
      }

      taken += 1
    }

    var stale = List<Pending>()
    for _ in 0..rng.below(12 * replicas) {
      if rng.below(1000) < crashes {
        node = any_node(edit rng, replicas)
        if world.cluster.can_spare(node) { world.crash(node) }
        if node is :client(client) { owed[client].clear() }
      }

      if world.timers.size > 0
          and rng.below(if world.messages.is_empty() { 60 } else { 1000 }) < haste {
        world.give(world.timers.remove(rng.below(world.timers.size)).1)
      }

      while world.messages.size > 0 {
        next = world.messages.swap_remove(rng.below(world.messages.size))
        is_awake = awake.has(next.node) and next.input is :receive(from, _) and awake.has(from)
        if not is_awake or rng.below(20) == 0 { stale.push(next) }
        if is_awake and rng.below(100) >= loss {
          world.give(next)
          break
        }
      }
    }

    world.messages.append(stale)
  }

  world.audit.inspect(world.cluster, false)
  for calendar in 0..2 {
    for index in 0..replicas { world.restart(:replica(calendar, index)) }
  }

  world.finish()
  expect owed.all(numbers => numbers.all(number => world.is_finished(number)))
}

test "the rules hold in any order of events, and every booking ends once faults stop" (seed: u64) {
  set_time_limit(120s)
  for replicas in 1..=5 { run_disorderly(replicas, seed) }
}

test "the rules hold in any order of events, with cancels and moves" (seed: u64) {
  set_time_limit(120s)
  for replicas in 1..=5 { run_disorderly(replicas, seed, has_changes: true) }
}

test "the rules hold in any order of events, when time can be up at any point" (seed: u64) {
  set_time_limit(120s)
  for replicas in 1..=5 {
    run_disorderly(replicas, seed, has_changes: true, has_limits: true)
  }
}

// Has a replica move on to a later view, as it does when it gives up on each leader before that.
fn World.call_to_view(edit self, index: Int, view: Int) {
  @give(Pending {
    node: :replica(0, index),
    input: :receive(:replica(0, index), :join(view, none)),
  })
}

// In each spell, a random part of one calendar changes view and takes a booking. What it doesn't
// finish is left for later spells, so each change of view overlaps those before it.
fn run_restless(replicas: GroupSize, seed: u64, has_changes: Bool = false) {
  var world = World(replicas), rng = random.new(seed), targets = List<Proposal>()
  for number in 0..12 {
    var awake: Set<Address> = Set.of([:client(0)])
    var latest = 0, index = 0
    for _ in 0..rng.between(1, replicas + 1) {
      index = rng.below(replicas)
      awake.add(:replica(0, index))
      latest = max(latest, world.cluster.calendars[0][index].view)
    }

    world.call_to_view(index, latest + rng.between(1, replicas))
    start = rng.below(8)
    fresh = proposal(number, start, start + 2)
    wanted = if has_changes { any_plan(edit rng, fresh, edit targets) } else { fresh }
    for round in 0..3 {
      if round == 1 { world.book(0, wanted) }
      if round == 2 {
        for _ in 0..2 { world.time_out(0, wanted) }
      }

      var stale = List<Pending>()
      while world.messages.size > 0 {
        next = world.messages.swap_remove(rng.below(world.messages.size))
        is_awake = awake.has(next.node) and next.input is :receive(from, _) and awake.has(from)
        if not is_awake or rng.below(4) == 0 { stale.push(next) }
        if is_awake { world.give(next) }
      }

      world.messages = stale
    }
  }

  world.finish()
  for number in 0..12 { expect world.is_finished(number) }
}

test "the rules hold when changes of view overlap" (seed: u64) {
  set_time_limit(120s)
  for replicas in 2..=5 { run_restless(replicas, seed) }
}

test "the rules hold when changes of view overlap, with cancels and moves" (seed: u64) {
  set_time_limit(120s)
  for replicas in 2..=5 { run_restless(replicas, seed, has_changes: true) }
}

// The schedules below are too rare to leave to chance. Most have five replicas of one calendar,
// with client 0 booking the morning and client 1 booking lunch.

// Delivers a client's requests for one step to some of a calendar's replicas, and their replies.
fn World.exchange(edit self, client: Int, step: Step, among: [Int], calendar: Calendar = 0) {
  @deliver((from, to, message) => match (from, to, message) {
    (:client(sender), :replica(of, index), :request(_, _, asked)) => {
      sender == client and of == calendar and among.has(index) and asked == step
    }
    (_, :client(receiver), _) => receiver == client
    else => false
  })
}

// Delivers the messages between replicas that pass the test, which is given their indexes.
fn World.confer(edit self, passes: fn(Int, Int) -> Bool) {
  @deliver((from, to, _) => {
    from is :replica(0, sender) and to is :replica(0, receiver) and passes(sender, receiver)
  })
}

// Has only these replicas merge their records and start view 1.
fn World.merge_among(edit self, among: [Int]) {
  @call_to_view(among[0], 1)
  @confer((sender, receiver) => among.has(sender) and among.has(receiver))
  expect among.all(index => @cluster.calendars[0][index].is_serving())
}

fn World.time_out(edit self, client: Int, overdue: Proposal) {
  @give(Pending { node: :client(client), input: :wake(:replies_overdue(overdue)) })
}

fn World.final_answer(self, to: Proposal) -> Answer? {
  @events
    .filter_map(event => {
      if event is :answered(asked, 0, _, answer, _) and asked == to { answer } else { none }
    })
    .first()
}

// The morning has yes from replicas 0, 1 and 2, settled at 1 alone, and lunch has yes from 3 and 4.
// The morning's other calendar is going to say try later.
fn split_votes() -> World {
  var world = World(5)
  world.book(1, proposal(2, 9, 12, [1]))
  world.exchange(1, :propose, [0, 1, 2, 3], calendar: 1)
  world.book(0, shared_morning())
  world.exchange(0, :propose, [0, 1, 2])
  world.time_out(0, shared_morning())
  world.exchange(0, :settle(:yes), [1])
  world.book(1, lunch())
  world.exchange(1, :propose, [3, 4])
  world
}

test "an abort that a merge could miss doesn't free the time for a fast quorum" {
  var world = split_votes()
  world.exchange(0, :propose, [0, 1, 2, 3], calendar: 1)
  expect world.events.has(:decided(shared_morning(), :abort))
  world.exchange(0, :note(:abort), [0, 2])
  world.exchange(0, :apply(:abort), [0, 2])
  world.exchange(1, :propose, [0, 2])
  expect world.final_answer(lunch()) is none
  world.merge_among([1, 3, 4])
  world.finish()
}

test "a fast answer survives a merge that still has the aborted holder's settled yes" {
  var world = split_votes()
  world.exchange(0, :propose, [0, 1, 2, 3], calendar: 1)
  world.exchange(0, :note(:abort), [0, 2, 3])
  world.exchange(0, :apply(:abort), [0, 2])
  world.exchange(1, :propose, [0, 2])
  expect world.final_answer(lunch()) == :yes
  world.merge_among([1, 3, 4])
  world.finish()
  expect world.events.has(:decided(lunch(), :commit))
}

test "an abort in a new view doesn't free the time in an old one" {
  var world = split_votes()
  world.merge_among([1, 3, 4])
  world.exchange(0, :propose, [0, 1, 2, 3], calendar: 1)
  world.exchange(0, :note(:abort), [1, 3, 4])
  world.exchange(0, :apply(:abort), [0, 2])
  world.exchange(1, :propose, [0, 2])
  expect world.final_answer(lunch()) is none
  world.finish()
}

test "a slow client and a replica that takes over agree, though they saw different votes" {
  var world = World(5)
  world.book(0, shared_morning())
  world.exchange(0, :propose, [4])
  world.book(1, lunch())
  world.exchange(1, :propose, [0, 1, 4])
  world.time_out(1, lunch())  // The client puts try later to a second round.
  world.give(Pending { node: :replica(0, 0), input: :wake(:outcome_overdue(lunch())) })
  world.deliver((from, to, _) => from is :replica(_, _) and to is :replica(_, _))  // Four say yes.
  world.exchange(1, :settle(:later), [0, 1, 2])
  expect world.final_answer(lunch()) == :later
  world.finish()
}

// Of three replicas, 1 leads both view 1 and view 4. Replica 0 hands in its empty record for view
// 1, and then gives lunch a final yes in view 2, with replica 2. Replica 1 hears nothing of that.
test "a record that was handed in for an earlier view isn't merged, as it lacks later answers" {
  var world = World(3)
  world.call_to_view(0, 1)
  offer = world.messages.first_where(next => next.node == :replica(0, 1))
    else panic("the leader is sent the record")
  arrives_early = each(true, false)
  if arrives_early { world.give(offer) }

  world.messages.clear()
  world.call_to_view(0, 2)
  world.confer((sender, receiver) => sender != 1 and receiver != 1)
  world.book(1, lunch())
  world.exchange(1, :propose, [0, 2])
  world.time_out(1, lunch())
  world.exchange(1, :settle(:yes), [0, 2])
  expect world.final_answer(lunch()) == :yes

  world.messages.clear()
  world.call_to_view(1, 4)
  if not arrives_early { world.give(offer) }
  world.confer((sender, receiver) => sender == 1 and receiver == 1)
  expect not world.cluster.calendars[0][1].is_serving()
  world.finish()
}

// Of five replicas, all have booked the morning. Client 0 has committed a cancel of it, but none
// of them knows that yet.
fn just_canceled() -> World {
  var world = World(5)
  world.book(0, morning())
  world.deliver((_, _, _) => true)
  world.book(0, morning_cancel())
  world.exchange(0, :propose, [0, 1, 2, 3])
  expect world.events.has(:decided(morning_cancel(), :commit))
  world
}

test "time isn't refused when only a client that has crashed knew that it was free" {
  var world = just_canceled()
  world.crash(:client(0))
  world.messages.clear()
  world.book(1, lunch())
  world.finish()
  expect world.events.has(:doubted(lunch()))
  expect world.events.any(event => event is :decided(ended, :commit) and ended.plan == lunch().plan)
}

test "a fast answer for freed time survives a merge with a record that missed the cancel" {
  var world = just_canceled()
  world.exchange(0, :note(:commit), [0, 1, 2, 3])
  world.exchange(0, :apply(:commit), [0, 1, 2, 3])
  world.book(1, lunch())
  world.exchange(1, :propose, [0, 1, 2, 3])
  expect world.final_answer(lunch()) == :yes
  world.merge_among([1, 3, 4])
  world.finish()
  expect world.events.has(:decided(lunch(), :commit))
}

test "a crashed client's move that one calendar turned down leaves its booking free to change" {
  var world = World(3)
  first = morning()
  for wanted in [first, proposal(1, 14, 16, [1])] { world.book(0, wanted) }
  world.finish()
  moved = move_of(first, booked(2, 13, 15, [0, 1]))
  world.book(0, moved)
  world.exchange(0, :propose, [0, 1, 2])
  world.crash(:client(0))
  world.messages.clear()
  world.book(1, cancel_of(3, first))
  world.finish()
  expect world.events.has(:decided(moved, :abort))
  expect world.events.any(event => event is :decided(ended, :commit) and ended.plan.number == 3)
}
