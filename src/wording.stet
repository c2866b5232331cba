// Puts what happens in a run into words.
import ./audit { Loss, Rule }
import ./booking { Answer, Plan, Proposal }
import ./message { Address, Event, Message, Reason, Route, Step }
import ./record { Entry }
import ./scenario { Incident, Scenario }
import ./simulator { Happening, Run }

pub fn timed_line(at: Int, text: Str) -> Text { "{"{at}ms".pad_start(9)}  {text}\n" }

// A line of the trace, without its time.
pub fn of_happening(scenario: Scenario, happening: Happening) -> Text {
  match happening {
    :incident(incident) => of_incident(scenario, incident)
    :skipped(incident) => "skipped: {of_incident(scenario, incident)}"
    :event(node, event) => match event.proposal() {
      some(proposal) => "{of_proposal(scenario, proposal)}: {of_event(scenario, node, event)}"
      none => of_event(scenario, node, event)
    }
    :delivered(from, to, message) => of_message(scenario, from, to, message)
    :dropped(from, to, message) => "lost: {of_message(scenario, from, to, message)}"
  }
}

fn of_incident(scenario: Scenario, incident: Incident) -> Text {
  match incident {
    :submit(client, plan, _) => {
      taken = "{scenario.clients.name(client)} takes {of_plan(scenario, plan)}"
      (some(replaced), some(_)) = (plan.ends, plan.makes) else return taken
      "{taken}, in place of {scenario.bookings.name(replaced.number)}"
    }
    :crash(node, _) => "{scenario.name_of(node)} crashes"
    :restart(node) => "{scenario.name_of(node)} restarts"
    :cut(a, b) => "{scenario.name_of(a)} is cut off from {scenario.name_of(b)}"
    :heal(a, b) => "{scenario.name_of(a)} can reach {scenario.name_of(b)} again"
  }
}

pub fn of_event(scenario: Scenario, node: Address, event: Event) -> Text {
  who = scenario.name_of(node)
  match event {
    :proposed(proposal) => "{who} proposes attempt {proposal.attempt}"
    :took_over(proposal) => "{who} has seen no end to attempt {proposal.attempt}, and takes over"
    :answered(_, calendar, view, answer, route) => {
      "{who} has a final {answer.text} from {scenario.calendars.name(calendar)}: {of_route(route, view)}"
    }
    :decided(proposal, outcome) => "{who} {outcome.name}s attempt {proposal.attempt}"
    :doubted(_) => "{who} finds that the no may be out of date, and will try again"
    :refused(proposal, reason) => "{who} refuses {of_refusal(scenario, proposal.plan, reason)}"
    :gave_up(_) => "{who} gives up"
    :merged(view, heard, record) => {
      :replica(calendar, _) = node else panic("only replicas merge")
      sources = heard.map(index => scenario.name_of(:replica(calendar, index))).join(", ")
      "{who} starts view {view} by merging {sources} ({record.entries.size.with_noun("proposal", "proposals")})"
    }
  }
}

fn of_refusal(scenario: Scenario, plan: Plan, reason: Reason) -> Text {
  ended = plan.ends else return "the booking, as its time is taken"
  change = if plan.makes is none { "the cancel" } else { "the move" }
  match reason {
    :time_taken => "{change}, as its time is taken"
    :not_standing => "{change}, as {scenario.bookings.name(ended.number)} doesn't stand"
  }
}

fn of_route(route: Route, view: Int) -> Text {
  match route {
    :fast(votes) => "fast quorum ({of_votes(votes)})"
    :second_round(votes) => "second round ({of_votes(votes)})"
    :already_settled => "found settled in view {view}"
  }
}

fn of_votes(votes: [Answer?]) -> Text { votes.map(vote => vote?.text else "-").join(", ") }

// A plan goes by the name of the booking that it makes, if there is one.
pub fn of_plan(scenario: Scenario, plan: Plan) -> Text {
  if plan.makes is some(made) { return scenario.bookings.name(made.number) }
  ended = plan.ends else panic("a plan makes a booking or ends one")
  "cancel {scenario.bookings.name(ended.number)}"
}

fn of_proposal(scenario: Scenario, proposal: Proposal) -> Text {
  "{of_plan(scenario, proposal.plan)}#{proposal.attempt}"
}

fn of_message(scenario: Scenario, from: Address, to: Address, message: Message) -> Text {
  content = match message {
    :request(view, proposal, step) =>
      "view {view}, {of_proposal(scenario, proposal)}: {of_step(step)}"
    :reply(view, proposal, entry, _) =>
      "view {view}, {of_proposal(scenario, proposal)}: {of_entry(entry)}"
    :join(view, none) => "join view {view}"
    :join(view, some(offer)) => "join view {view}, with a record from view {offer.view}"
    :start(view, _) => "start view {view}"
    :ask_evidence(proposal) => "{of_proposal(scenario, proposal)}: ask what bears on it"
    :evidence(view, proposal, entries) => {
      count = entries.value.size.with_noun("proposal bears", "proposals bear")
      "view {view}, {of_proposal(scenario, proposal)}: {count} on it"
    }
    :ask_outcome(proposal) => "{of_proposal(scenario, proposal)}: ask for its outcome"
    :outcome(proposal, outcome) =>
      "{of_proposal(scenario, proposal)}: its outcome is {outcome.name}"
  }

  "{scenario.name_of(from)} -> {scenario.name_of(to)}, {content}"
}

fn of_step(step: Step) -> Text {
  match step {
    :propose => "propose"
    :settle(answer) => "settle on {answer.text}"
    :note(outcome) => "note {outcome.name}"
    :apply(outcome) => "apply {outcome.name}"
    :merge => "merge to settle it"
  }
}

fn of_entry(entry: Entry) -> Text {
  answer = "{if entry.is_settled { "settled on" } else { "votes" }} {entry.answer.text}"
  match entry.ending {
    :open => answer
    :noted(outcome) => "{answer}, {outcome.name} noted"
    :applied(outcome) => "{answer}, {outcome.name} applied"
  }
}

// A line for each rule, which says whether the audit saw it broken, and by what, or else what
// was lost.
pub fn of_audit(scenario: Scenario, run: Run) -> Text {
  var text = ""
  for rule in Rule.all {
    culprits = run.violations
      .filter(found => found.rule == rule)
      .map(found => of_proposal(scenario, found.proposal))
    losses = run.losses.filter(loss => loss.rule() == rule).map(loss => of_loss(scenario, loss))
    text += if not culprits.is_empty() {
      "  BROKEN  {rule.text}: {culprits.join(", ")}\n"
    } else if not losses.is_empty() {
      "  LOST    {rule.text}: {losses.join(", ")}\n"
    } else {
      "  ok      {rule.text}\n"
    }
  }

  text
}

fn of_loss(scenario: Scenario, loss: Loss) -> Text {
  link = if loss.has_ended { "in" } else { "from" }
  "{scenario.bookings.name(loss.booking.number)} {link} {scenario.calendars.name(loss.calendar)}"
}
