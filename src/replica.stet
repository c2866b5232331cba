// The rules that a replica follows. It answers proposals by itself, and talks to the calendar's
// other replicas only to merge records, which starts a new view.
part replica_claims, safety/replica_proofs

import ./booking { Calendar, Outcome, Proposal }
import ./coordinator { Coordinator, Delivery, changes_only }
import ./merge { Offer, are_from_different_replicas, is_merge, merge }
import ./message { Action, Address, Message, Outbox, Step, Timer, adds_only }
import ./pace { Pace, leader_patience, wait_for_merge, wait_for_outcome }
import ./quorum { GroupSize, majority }
import ./record { Entry, Record }

// What a crash wipes out.
pub data Memory {
  view: Int,
  start: Frozen<Record>,  // What the view began with, kept for replicas that join it late.
  record: Record,
}

pub type Replica {
  replicas: GroupSize,
  calendar: Calendar,
  index: Int,
  pace: Pace,
  pub readonly view: Int,          // This alone is on disk.
  pub readonly memory: Memory?,    // After a crash, there's none until a merge supplies it.
  offers: List<Offer> = [],        // The records that the leader of a new view has so far.
  merge_timeouts: Int = 0,         // How many there have been since it last served.
  watched: Set<Proposal> = Set(),  // Those that have a timer waiting for their outcome.
  backups: Map<Proposal, Coordinator> = Map(),
}
  // A replica never goes back to a view whose record it may have handed in.
  claim every method { @view >= old @view }

  claim every method {
    (@replicas, @calendar, @index) == old (@replicas, @calendar, @index)
  }
  claim every proposal, backup in @backups { backup.proposal == proposal }
  claim @memory is not some(memory) or memory.view <= @view

  // No replica counts twice toward a merge.
  claim are_from_different_replicas(@offers)

pub fn Replica.new(replicas: GroupSize, calendar: Calendar, index: Int, pace: Pace) -> Replica {
  memory = Memory { view: 0, start: Frozen.of(Record(calendar)), record: Record(calendar) }
  Replica { replicas, calendar, index, pace, view: 0, memory }
}

// Starts again after a crash. Having forgotten its votes, it mustn't vote again in the same view.
pub fn Replica.restart(edit self, edit out: Outbox) {
  claim @view > old @view and @memory is none and @offers.is_empty()
  claim @backups.is_empty() and adds_only(old out, out, action => @may_do(old self, none, action))

  self = Replica { ..Replica(@replicas, @calendar, @index, @pace), view: @view, memory: none }
  @join(@view + 1, edit out)
}

pub fn Replica.is_serving(self) -> Bool { @memory is some(memory) and memory.view == @view }

pub fn Replica.receive(edit self, from: Address, message: Message, edit out: Outbox) {
  claim @keeps_record_rules(old self, message)
  claim @keeps_offer_rules(old self, message)
  claim @acts_on(old self, from, message, old out, out)

  match message {
    :request(view, proposal, step) => {
      if view > @view { @join(view, edit out) }
      @serve(from, view, proposal, step, edit out)
      @watch(proposal, edit out)
      if step is :merge and view == @view and @is_serving() { @join(view + 1, edit out) }
    }
    :reply(_, proposal, _, _) => if edit @backups.get(proposal) is some(backup) {
      backup.receive(from, message, edit out)
      if backup.is_done() { @backups.swap_remove(proposal) }
    }
    :join(view, offer) => {
      if view > @view { @join(view, edit out) }
      if @memory is some(memory) and memory.view == @view {
        out.push(:send(from, :start(@view, memory.start)))
      } else if view == @view and offer is some(offered) {
        @collect(offered.value, edit out)
      }
    }
    :start(view, record) => if view > @view or (view == @view and not @is_serving()) {
      @start(view, record, edit out)
    }
    :ask_evidence(proposal) => if @memory is some(memory) {
      evidence = Frozen.of(memory.record.evidence(proposal.plan.value))
      out.push(:send(from, :evidence(memory.view, proposal, evidence)))
    }
    :ask_outcome(proposal) => if @known_outcome(proposal) is some(outcome) {
      out.push(:send(from, :outcome(proposal, outcome)))
    }
    :evidence(_, _, _) | :outcome(_, _) => panic("only a client asks for this")
  }
}

pub fn Replica.wake(edit self, timer: Timer, edit out: Outbox) {
  claim identical(@memory, old @memory) and identical(@offers, @offers_kept(old self))
  claim @acts_alone(old self, none, old out, out)
    or (timer is :outcome_overdue(proposal) | :replies_overdue(proposal)
      and @acts_as_backup(old self, none, proposal, old out, out))

  match timer {
    :merge_overdue(view, waits) => if view == @view and not @is_serving() {
      @merge_timeouts += 1
      if waits < leader_patience { @announce(waits, edit out) } else { @join(view + 1, edit out) }
    }
    :outcome_overdue(proposal) => {
      @watched.swap_remove(proposal)
      if @is_unfinished(proposal) and not @backups.has(proposal) {
        out.push(:report(:took_over(proposal)))
        @backups[proposal] = Coordinator.start(:backup, @replicas, proposal, edit out)
      }

      @watch(proposal, edit out)
    }
    :replies_overdue(proposal) => if edit @backups.get(proposal) is some(backup) {
      backup.wake(@pace, edit out)
    }
    :retry(_) | :time_up(_) => panic("only a client has this timer")
  }
}

fn Replica.serve(
  edit self,
  from: Address,
  view: Int,
  proposal: Proposal,
  step: Step,
  edit out: Outbox,
) {
  // Its record stays as it was handed in, and it says nothing, until the merge is done.
  claim if not (old self).is_serving() { identical(self, old self) and out.size == old out.size }

  if not @is_serving() { return }
  edit memory = @memory else panic("a serving replica has a record")
  memory.record.vote(proposal)

  // An answer or a majority from an earlier view says nothing about this one.
  match step {
    :propose | :merge => {}
    :settle(answer) => if view == @view { memory.record.settle(proposal, answer) }
    :note(outcome) => memory.record.note(proposal, outcome)
    :apply(outcome) => if view == @view { memory.record.apply(proposal, outcome) }
  }

  if step is :apply(_) { return }
  entry = memory.record.entries[proposal]

  // A client weighs a no before it has an outcome, so by a note it has no use for evidence.
  is_objection = entry.answer == :no and from is :client(_) and step is not :note(_)
  evidence = if is_objection {
    Frozen.of(memory.record.evidence(proposal.plan.value))
  } else {
    none
  }

  out.push(:send(from, :reply(@view, proposal, entry, evidence)))
}

// Stops serving, and moves on to a later view.
fn Replica.join(edit self, view: Int, edit out: Outbox) {
  require view > @view

  @view = view
  @offers = []
  @announce(0, edit out)
}

// Calls the other replicas to the new view, and hands this one's record to its leader.
fn Replica.announce(self, waits: Int, edit out: Outbox) {
  proved require not @is_serving()
  claim adds_only(old out, out, action => {
    (action is :send(_, :join(_, _)) | :wake(_, _)) and @may_do(self, none, action)
  })

  offer = @memory.map(memory => {
    Frozen.of(Offer { replica: @index, view: memory.view, record: memory.record })
  })

  for peer in 0..@replicas {
    enclosed = if peer == @view % @replicas { offer } else { none }
    out.push(:send(:replica(@calendar, peer), :join(@view, enclosed)))
  }

  wait = wait_for_merge(@replicas, @merge_timeouts)
  out.push(:wake(wait, :merge_overdue(@view, waits + 1)))
}

fn Replica.collect(edit self, offer: Offer, edit out: Outbox) {
  claim @acts_alone(old self, none, old out, out)

  if @offers.any(known => known.replica == offer.replica) { return }
  @offers.push(offer)
  if @offers.size < majority(@replicas) { return }

  record = Frozen.of(merge(@replicas, @calendar, @offers))
  out.push(:report(:merged(@view, @offers.map(known => known.replica).sorted(), record)))
  @start(@view, record, edit out)
  for peer in 0..@replicas {
    if peer != @index {
      out.push(:send(:replica(@calendar, peer), :start(@view, record)))
    }
  }
}

fn Replica.start(edit self, view: Int, record: Frozen<Record>, edit out: Outbox) {
  require view >= @view
  claim adds_only(old out, out, action => action is :wake(_, _))

  @view = view
  @memory = Memory { view, start: record, record: record.value }
  @offers = []
  @merge_timeouts = 0
  for proposal, entry in record.entries {
    if entry.ending is :open { @watch(proposal, edit out) }
  }
}

// An outcome never changes, so it can be told even during a merge. A backup may then have one that
// the record lacks.
fn Replica.known_outcome(self, proposal: Proposal) -> Outcome? {
  @memory?.record.entries.get(proposal)?.ending.outcome() else @backups.get(proposal)?.outcome
}

fn Replica.is_unfinished(self, proposal: Proposal) -> Bool {
  @memory is some(memory)
    and memory.record.entries.get(proposal) is some(entry)
    and entry.ending is not :applied(_)
}

// Sets a timer for a proposal that has yet to end, in case nobody finishes it.
fn Replica.watch(edit self, proposal: Proposal, edit out: Outbox) {
  if @watched.has(proposal) or not @is_unfinished(proposal) { return }
  @watched.add(proposal)
  wait = wait_for_outcome(@index, @backups.get(proposal)?.wait)
  out.push(:wake(wait, :outcome_overdue(proposal)))
}
