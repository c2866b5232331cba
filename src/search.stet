// Plays many random scenarios, looking for one that breaks a rule or never goes quiet.
import ./generate { Shape, scenario_text }
import ./scenario { Scenario }
import ./simulator { Happening, Run, play }

// What the runs went through, which shows whether a search that found nothing tried much.
pub data Findings {
  failures: List<(u64, Text)> = [],  // Each run that went wrong, by its seed.
  commits: Int = 0,
  refusals: Int = 0,
  fast_answers: Int = 0,
  second_rounds: Int = 0,
  crashes: Int = 0,
  merges: Int = 0,
  takeovers: Int = 0,
}

pub fn search(shape: Shape, first_seed: u64, runs: u32) -> Findings {
  var findings = Findings {}
  for offset in 0..runs {
    seed = first_seed +% u64(offset)  // Seeds go on from the largest to 0.
    generated = scenario.parse(scenario_text(shape, seed)) catch e {
      panic("a generated scenario is wrong at line {e.number}")
    }

    findings.add_run(seed, generated)
  }

  findings
}

fn Findings.add_run(edit self, seed: u64, played: Scenario) {
  var committed = Set<Int>()
  run = play(played, (_, happening) => {
    if happening is :event(_, :decided(proposal, :commit)) { committed.add(proposal.plan.number) }

    @count(happening)
  })

  @commits += committed.size
  if failure_of(run) is some(failure) { @failures.push((seed, failure)) }
}

fn failure_of(run: Run) -> Text? {
  if run.violations.first() is some(violation) { return "BROKEN: {violation.rule.text}" }
  if run.losses.first() is some(loss) { return "LOST: {loss.rule().text}" }
  if run.is_quiet { none } else { "still busy at {run.ended_at}ms" }
}

fn Findings.count(edit self, happening: Happening) {
  match happening {
    :incident(:crash(_, _)) => @crashes += 1
    :event(_, :answered(_, _, _, _, :fast(_))) => @fast_answers += 1
    :event(_, :answered(_, _, _, _, :second_round(_))) => @second_rounds += 1
    :event(_, :refused(_, _)) => @refusals += 1
    :event(_, :merged(_, _, _)) => @merges += 1
    :event(_, :took_over(_)) => @takeovers += 1
    else => {}
  }
}

pub fn Findings.text(self, runs: u32) -> Text {
  var text = ""
  for (seed, failure) in @failures { text += "seed {seed}: {failure}\n" }
  text += "bookings: {@commits} committed, {@refusals} refused\n"
  text += "answers:  {@fast_answers} by fast quorum, {@second_rounds} by second round\n"
  text += "recovery: {@crashes} crashes, {@merges} merges, {@takeovers} takeovers\n"
  text + "{@failures.size} of {Int(runs).with_noun("run", "runs")} went wrong\n"
}
