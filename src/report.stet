// Tells a run as each plan's path to its outcome, and what the calendars hold at the end.
import ./booking { Booking, Calendar, Plan }
import ./cluster { Cluster }
import ./listing { Listing }
import ./message { Address, Event }
import ./quorum { majority }
import ./record { Record }
import ./scenario { Scenario, format_moment }
import ./simulator { Happening, Run }
import ./wording { timed_line }

pub table Status | text: Str {
  committed      | "committed"
  refused        | "refused"
  given_up       | "given up"
  abandoned      | "abandoned"
  not_taken      | "not taken"
  undecided      | "undecided"
}

// One plan's path so far.
data Story {
  plan: Plan,
  is_orphan: Bool = false,  // Its client crashed before it knew how the plan ended.
  ending: Status? = none,
  attempts: Int = 0,
  last_aborted: Int = 0,
  told: Set<Milestone> = Set(),
  lines: Text = "",
}

// Several backups may each pass the same point, and a story only tells of the first.
type Milestone = took_over(attempt: Int) | answered(attempt: Int, Calendar) | decided(attempt: Int)

pub type Report {
  stories: List<Story>,
  awaited: List<Set<Int>>,          // For each client, the plans whose end it has yet to learn.
  changes: Map<Int, Plan> = Map(),  // The change that ended each booking, by the booking's number.
  incidents: Text = "",
}

fn Report.new(scenario: Scenario) -> Report {
  stories = scenario.script.filter_map(((_, incident)) => {
    if incident is :submit(_, plan, _) { Story { plan } } else { none }
  })

  Report { stories, awaited: List.filled(scenario.clients.count(), Set<Int>()) }
}

fn Report.add(edit self, scenario: Scenario, at: Int, happening: Happening) {
  match happening {
    :delivered(_, _, _) | :dropped(_, _, _) => {}
    :incident(:submit(client, plan, _)) => _ = @awaited[client].add(plan.number)
    :skipped(:submit(client, plan, _)) => {
      edit story = @stories[plan.number]
      story.ending = :not_taken
      story.lines += timed_line(at, "{scenario.clients.name(client)} is down")
    }
    :incident(_) | :skipped(_) | :event(_, :merged(_, _, _)) => {
      line = timed_line(at, wording.of_happening(scenario, happening))
      @incidents += line
      if happening is :incident(:crash(:client(client), _)) { @add_client_crash(client, line) }
      if happening is :event(:replica(calendar, _), :merged(view, _, record)) {
        @add_merge(at, scenario.calendars.name(calendar), view, record.value)
      }
    }
    :event(node, event) => @add_event(scenario, at, node, event)
  }
}

fn Report.add_client_crash(edit self, client: Int, line: Str) {
  for number in replace(edit @awaited[client], Set()) {
    @stories[number].is_orphan = true
    @stories[number].lines += line
  }
}

fn Report.add_merge(edit self, at: Int, calendar: Str, view: Int, record: Record) {
  for proposal, entry in record.entries {
    if entry.ending is not :open { continue }
    @stories[proposal.plan.number].lines += timed_line(
      at,
      "{calendar}'s merge for view {view} settles attempt {proposal.attempt} on {entry.answer.text}",
    )
  }
}

fn Report.add_event(edit self, scenario: Scenario, at: Int, node: Address, event: Event) {
  proposal = event.proposal() else panic("only a merge has no proposal")
  edit story = @stories[proposal.plan.number]
  if node is :client(_) or story.is_news(event) {
    story.lines += timed_line(at, wording.of_event(scenario, node, event))
  }

  match event {
    :proposed(_) => story.attempts = proposal.attempt
    :decided(_, :abort) => story.last_aborted = max(story.last_aborted, proposal.attempt)
    :decided(_, :commit) => {
      story.ending = :committed
      if story.plan.ends is some(ended) { @changes[ended.number] = story.plan }
    }
    :refused(_, _) => story.ending = :refused
    :gave_up(_) => story.ending = :given_up
    :took_over(_) | :answered(_, _, _, _, _) | :doubted(_) | :merged(_, _, _) => {}
  }

  if node is :client(client) and event.ended_plan() is some(plan) {
    @awaited[client].swap_remove(plan)
  }
}

fn Story.is_news(edit self, event: Event) -> Bool {
  match event {
    :took_over(proposal) => @told.add(:took_over(proposal.attempt))
    :answered(proposal, calendar, _, _, _) => @told.add(:answered(proposal.attempt, calendar))
    :decided(proposal, _) => @told.add(:decided(proposal.attempt))
    :proposed(_) | :doubted(_) | :refused(_, _) | :gave_up(_) | :merged(_, _, _) => true
  }
}

// In a quiet run, an attempt with no outcome is one that no replica has.
fn Story.status(self, is_quiet: Bool) -> Status {
  if @ending is some(status) { return status }
  if @is_orphan and (@last_aborted == @attempts or is_quiet) { :abandoned } else { :undecided }
}

pub fn Report.statuses(self, run: Run) -> List<Status> {
  @stories.map(story => story.status(run.is_quiet))
}

pub fn Report.text(self, scenario: Scenario, run: Run) -> Text {
  var text = ""
  for story in @stories {
    text += "{@heading(scenario, story, run.is_quiet)}\n{story.lines}\n"
  }

  if not @incidents.is_empty() { text += "Faults and merges\n{@incidents}\n" }

  text + @conclusion(scenario, run, " at {run.ended_at}ms")
}

// The report without its paths, its faults or the time at which the run ended.
pub fn Report.summary(self, scenario: Scenario, run: Run) -> Text {
  var text = ""
  for story in @stories { text += "{@heading(scenario, story, run.is_quiet)}\n" }
  if not text.is_empty() { text += "\n" }
  text + @conclusion(scenario, run, "")
}

fn Report.conclusion(self, scenario: Scenario, run: Run, when: Str) -> Text {
  var text = "Calendars\n"
  for calendar in 0..scenario.calendars.count() {
    text += schedule(scenario, run.cluster, calendar)
  }

  ending = if run.is_quiet { "All quiet" } else { "Stopped with work left" }
  text += "\n{ending}{when}: {totals(@statuses(run))}\n"
  text + "\nAudit\n{wording.of_audit(scenario, run)}"
}

pub fn totals(statuses: [Status]) -> Text {
  counts = Status.all
    .filter(status => statuses.has(status))
    .map(status => "{statuses.count(other => other == status)} {status.text}")

  if counts.is_empty() { "no bookings" } else { counts.join(", ") }
}

fn Report.heading(self, scenario: Scenario, story: Story, is_quiet: Bool) -> Text {
  status = story.status(is_quiet)
  var text = "{title(scenario, story.plan)}: {status.text}"
  if status is :committed and story.is_orphan { text += ", but its client never heard" }
  if story.plan.makes is some(made) and @changes.get(made.number) is some(change) {
    text += match change.makes {
      some(next) => ", then moved to {scenario.bookings.name(next.number)}"
      none => ", then canceled"
    }
  }

  text
}

fn title(scenario: Scenario, plan: Plan) -> Text {
  name = wording.of_plan(scenario, plan)
  made = plan.makes else return name
  nannies = made.calendars.map(calendar => scenario.calendars.name(calendar)).join(", ")
  replaced = plan.ends.map(ended => "; in place of {scenario.bookings.name(ended.number)}") else ""
  "{name} ({nannies}; {times(made)}{replaced})"
}

fn times(booking: Booking) -> Text {
  "{format_moment(booking.span.start)} to {format_moment(booking.span.end)}"
}

fn schedule(scenario: Scenario, cluster: Cluster, calendar: Calendar) -> Text {
  listing = Listing(cluster, calendar)
  left = cluster.records_left(calendar)
  var text = "  {scenario.calendars.name(calendar)}"
  if left < majority(cluster.replicas) {
    text += " (only {left} of {cluster.replicas} records left)"
  }

  text += "\n"
  for booking in listing.bookings().sorted_by(listed => (listed.span.start, listed.number)) {
    mark = if listing.booked.has(booking) { "" } else { " (only held)" }
    text += "    {times(booking)}  {scenario.bookings.name(booking.number)}{mark}\n"
  }

  text
}

// Plays a scenario, and follows its plans.
pub fn follow(scenario: Scenario) -> (Report, Run) {
  var report = Report(scenario)
  run = simulator.play(scenario, (at, happening) => report.add(scenario, at, happening))
  (report, run)
}
