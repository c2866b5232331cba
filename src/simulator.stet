// Plays a scenario on a simulated network and clock. A scenario always gives the same run.
import random
import ./audit { Audit, Loss, Violation }
import ./cluster { Cluster, Input }
import ./message { Address, Event, Message, Outbox, Timer }
import ./pace { Pace, recovery_ms }
import ./scenario { Incident, Network, Scenario }

// A late message takes up to this many round trips more, so it can turn up after a merge.
const max_lateness = 20

pub type Happening =
  | incident(Incident)
  | skipped(Incident)  // It couldn't happen, as with a booking for a client that's down.
  | event(Address, Event)
  | delivered(from: Address, to: Address, Message)
  | dropped(from: Address, to: Address, Message)

pub data Run {
  cluster: Cluster,
  ended_at: Int,
  is_quiet: Bool,  // Whether the nodes ran out of things to do before the time was up.
  violations: List<Violation>,
  losses: List<Loss>,
}

type Job =
  | scripted(Incident)
  | arrival(from: Address, to: Address, Message)
  | alarm(Address, life: Int, Timer)

data Due { at: Int, order: Int, job: Job }

fn is_sooner(a: Due, b: Due) -> Bool { (a.at, a.order) < (b.at, b.order) }

type Simulator {
  network: Network,
  rng: random.Rng,
  cluster: Cluster,
  audit: Audit,
  now: Int = 0,
  queue: Heap<Due> = Heap(),
  scheduled: Int = 0,
  crashes: Map<Address, Int> = Map(),  // A timer only goes off in the life that set it.
  cuts: Set<(Address, Address)> = Set(),
  ended: Set<Int> = Set(),  // The plans whose clients know how they ended.
}

// Calls `watch` with each thing that happens, and its time in milliseconds.
pub fn play(scenario: Scenario, watch: fn(Int, Happening)) -> Run {
  Simulator(scenario).play(scenario, watch)
}

fn Simulator.new(scenario: Scenario) -> Simulator {
  calendars = scenario.calendars.count()
  pace = Pace(scenario.network.round_trip(), scenario.network.lost)
  Simulator {
    network: scenario.network,
    rng: random.new(scenario.seed),
    cluster: Cluster(scenario.replicas, calendars, scenario.clients.count(), scenario.seed, pace),
    audit: Audit(calendars),
  }
}

fn Simulator.play(take self, scenario: Scenario, watch: fn(Int, Happening)) -> Run {
  stop = scenario.stop else default_stop(scenario)
  @work_until(scenario, stop, _ => {}, watch)
  is_quiet = @queue.is_empty()
  @audit.inspect(@cluster, is_quiet)
  losses = @audit.losses(@cluster)
  Run {
    cluster: @cluster,
    ended_at: if is_quiet { @now } else { stop },
    is_quiet,
    violations: @audit.violations,
    losses,
  }
}

// Calls `watch_job` before each job, since a timer that goes off isn't a happening.
fn Simulator.work_until(
  edit self,
  scenario: Scenario,
  stop: Int,
  watch_job: fn(Due),
  watch: fn(Int, Happening),
) {
  for (at, incident) in scenario.script { @schedule(at, :scripted(incident)) }
  while @next_due(stop) is some(due) {
    @now = due.at
    watch_job(due)
    @do_job(take due.job, happening => watch(due.at, happening))
  }
}

// When a run that's still busy is stopped, if its scenario has no `stop` line.
fn default_stop(scenario: Scenario) -> Int {
  last_incident = scenario.script.map(((at, _)) => Int(at)).max() else 0
  last_incident + recovery_ms(scenario.network.round_trip(), last_incident)
}

fn Simulator.life_of(self, node: Address) -> Int { @crashes.get(node) else 0 }

fn Simulator.schedule(edit self, delay: Int, take job: Job) {
  @queue.push(Due { at: @now + delay, order: @scheduled, job }, is_sooner)
  @scheduled += 1
}

// Takes the next job, if it's due by the stop. Canceled timers are thrown away, even those after
// the stop, so that they don't count as work left.
fn Simulator.next_due(edit self, stop: Int) -> Due? {
  while @queue.peek() is some(next) {
    if not @is_canceled(next.job) {
      return if next.at <= stop { @queue.pop(is_sooner) } else { none }
    }

    _ = @queue.pop(is_sooner)
  }

  none
}

// A crash cancels a node's timers, and a plan's end cancels its limit and any wait to try again.
fn Simulator.is_canceled(self, job: Job) -> Bool {
  :alarm(node, life, timer) = job else return false
  life != @life_of(node) or match timer {
    :time_up(plan) => @ended.has(plan)
    :retry(proposal) => @ended.has(proposal.plan.number)
    :merge_overdue(_, _) | :replies_overdue(_) | :outcome_overdue(_) => false
  }
}

fn Simulator.do_job(edit self, take job: Job, watch: fn(Happening)) {
  match take job {
    :scripted(incident) => if @is_possible(incident) {
      watch(:incident(incident))
      @stage(incident, watch)
    } else {
      watch(:skipped(incident))
    }
    :arrival(from, to, message) => if @cluster.is_up(to) {
      watch(:delivered(from, to, message))
      @give(to, :receive(from, message), watch)
    } else {
      watch(:dropped(from, to, message))
    }
    :alarm(node, _, timer) => @give(node, :wake(timer), watch)
  }
}

fn Simulator.is_possible(self, incident: Incident) -> Bool {
  match incident {
    :submit(client, _, _) => @cluster.is_up(:client(client))
    :crash(node, only_if_spare) =>
      @cluster.is_up(node) and (not only_if_spare or @cluster.can_spare(node))
    :restart(node) => not @cluster.is_up(node)
    :cut(a, b) => not @cuts.has((a, b))
    :heal(a, b) => @cuts.has((a, b))
  }
}

fn Simulator.stage(edit self, incident: Incident, watch: fn(Happening)) {
  match incident {
    :submit(client, plan, limit) => {
      node = Address.client(client)

      // This is set first, so it goes off before a retry that's due at the same time.
      if limit is some(delay) {
        @schedule(delay, :alarm(node, @life_of(node), :time_up(plan.number)))
      }

      @give(node, :submit(plan), watch)
    }
    :crash(node, _) => {
      @cluster.crash(node)
      @crashes.increment(node)
    }
    :restart(node) => {
      out = @cluster.restart(node)
      @perform(node, out, watch)
    }
    :cut(a, b) => @cuts.extend([(a, b), (b, a)])
    :heal(a, b) => for link in [(a, b), (b, a)] { @cuts.swap_remove(link) }
  }
}

fn Simulator.give(edit self, node: Address, input: Input, watch: fn(Happening)) {
  out = @cluster.step(node, input)
  @perform(node, out, watch)
}

fn Simulator.perform(edit self, node: Address, take out: Outbox, watch: fn(Happening)) {
  for action in take out {
    match take action {
      :send(to, message) => @transmit(node, to, message, watch)
      :wake(wait, timer) =>
        @schedule(wait * @network.round_trip(), :alarm(node, @life_of(node), timer))
      :report(event) => {
        if node is :client(_) and event.ended_plan() is some(plan) { @ended.add(plan) }
        @audit.observe(node, event)
        watch(:event(node, event))
      }
    }
  }
}

fn Simulator.transmit(
  edit self,
  from: Address,
  to: Address,
  take message: Message,
  watch: fn(Happening),
) {
  if from == to {
    @schedule(0, :arrival(from, to, message))
  } else if @cuts.has((from, to)) or @rng.below(100) < @network.lost {
    watch(:dropped(from, to, message))
  } else {
    if @rng.below(100) < @network.repeated { @schedule(@draw_delay(), :arrival(from, to, message)) }
    @schedule(@draw_delay(), :arrival(from, to, message))
  }
}

fn Simulator.draw_delay(edit self) -> Int {
  delay = @rng.between(@network.min_delay, @network.max_delay)
  if @rng.below(100) < @network.late {
    delay + @rng.between(1, max_lateness * @network.round_trip())
  } else {
    delay
  }
}
