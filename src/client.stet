// The rules that a client follows: it coordinates each of its bookings, and tries again after a
// try later. It keeps nothing on disk.
import random
import ./booking { Booking, Proposal }
import ./coordinator { Coordinator }
import ./message { Address, Message, Outbox, Timer }
import ./quorum { GroupSize }

// Long enough for an abort to be noted and applied, so that an attempt doesn't meet the last one.
const shortest_backoff = 2

// The wait stops growing at about 4,000 round trips, which spreads out a few thousand rivals.
const max_backoff_doublings = 11

pub type Client {
  replicas: GroupSize,
  jitter: random.Rng,
  under_way: Map<Proposal, Coordinator> = Map(),
}

pub fn Client.new(replicas: GroupSize, jitter: random.Rng) -> Client { Client { replicas, jitter } }

// Starts again after a crash. It doesn't resume a proposal, since it can't know which answers it
// had put to a second round.
pub fn Client.restart(edit self) { @under_way.clear() }

pub fn Client.book(edit self, booking: Booking, edit out: Outbox) {
  @propose(Proposal { booking, attempt: 1 }, edit out)
}

pub fn Client.receive(edit self, from: Address, message: Message, edit out: Outbox) {
  (:replica(calendar, replica), :reply(view, proposal, entry)) =
    (from, message) else panic("a client only gets replicas' replies")
  edit coordinator = @under_way.get(proposal) else return

  was_open = coordinator.outcome is none
  coordinator.receive(calendar, replica, view, entry, edit out)
  if was_open and coordinator.outcome == :abort {
    if coordinator.was_told_no() {
      out.push(:report(:refused(proposal)))
    } else {
      // A random wait keeps bookings that blocked each other from doing so again.
      wait = shortest_backoff + @jitter.below(2 << min(proposal.attempt, max_backoff_doublings))
      out.push(:wake(wait, :retry(Proposal { ..proposal, attempt: proposal.attempt + 1 })))
    }
  }

  if coordinator.is_done() { @under_way.swap_remove(proposal) }
}

pub fn Client.wake(edit self, timer: Timer, edit out: Outbox) {
  match timer {
    :replies_overdue(proposal) => if edit @under_way.get(proposal) is some(coordinator) {
      coordinator.wake(edit out)
    }
    :retry(proposal) => @propose(proposal, edit out)
    :merge_overdue(_, _) | :outcome_overdue(_) => panic("only a replica sets this timer")
  }
}

fn Client.propose(edit self, proposal: Proposal, edit out: Outbox) {
  out.push(:report(:proposed(proposal)))
  @under_way[proposal] = Coordinator.start(:client, @replicas, proposal, edit out)
}
