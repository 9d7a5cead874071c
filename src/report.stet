// Words a plan for the engineer who reads it.
import unicode
import ./locks { Blocker }
import ./margin { unscaled }
import ./model { PositiveMicros, Task }
import ./numbering { Range }
import ./plan { Assessment, Plan, Verdict }
import ./timeline
import ./timing { Fault, Timing }

// With no `span`, each timeline shows its whole simulation. With no `range`, priorities count up
// from 1.
pub fn describe(plan: Plan, verdict: Verdict, span: PositiveMicros?, range: Range?) -> Text {
  claim terminates
  claim result.ends_with("\n\n{conclusion(verdict)}\n")

  new = match plan.proposal {
    :ranked(assessment) => section(assessment, span, range)
    :stuck(rivals, closest) => {
      names = rivals.ranking.map(task => task.name).join(", ")
      "None. Whichever of these ranks lowest can miss its deadline: {names}\n\n"
        + "Closest ranking: largest margin, but it misses as given\n{section(closest, span, range)}"
    }
  }

  "Old ranking: shortest period first (times in microseconds)\n"
    + "{section(plan.by_period, span, range)}\n"
    + "New ranking: Audsley's algorithm\n{new}\n"
    + "{timeline.legend}\n\n"
    + "{conclusion(verdict)}\n"
}

fn section(assessment: Assessment, span: PositiveMicros?, range: Range?) -> Text {
  room = if assessment.margin is some(found) {
    "{growth(found.scale)} on every execution time, limited by {found.bottleneck}"
  } else {
    "none, since it misses even at {growth(1)}"
  }

  timing = assessment.timing
  chart = timeline.draw(timing.ranking, span else timing.simulated.end, tightest_blocker(timing))
  priorities = numbering.priorities(range, timing.ranking.size)
  ranking_table(timing, priorities)
    + ceilings_line(timing.ranking, priorities)
    + "Margin: {room}\n{chart}"
}

// The blocker of the task whose simulated response leaves it the least time, or the highest such.
fn tightest_blocker(timing: Timing) -> Blocker? {
  spare = List.filled_by(
    timing.ranking.size,
    at => timing.ranking[at].deadline - timing.simulated.worst[at].micros,
  )
  timing.blockers[try spare.find_min_by(micros => micros)]
}

fn ceilings_line(ranking: [Task], priorities: [Int]) -> Text {
  ceilings = locks.ceilings(ranking).map((lock, position) => (position, "{lock}")).sorted()
  if ceilings.is_empty() { return "" }
  "Ceilings: {ceilings.map(((position, lock)) => "{lock} {priorities[position]}").join(", ")}\n"
}

fn growth(scale: Int) -> Text {
  tenths = (scale - unscaled).abs()
  "{if scale < unscaled { "-" } else { "+" }}{tenths / 10}.{tenths % 10}%"
}

expect [1, 995, 1000, 3456].map(growth) == ["-99.9%", "-0.5%", "+0.0%", "+245.6%"]

fn ranking_table(timing: Timing, priorities: [Int]) -> Text {
  var rows: List<List<Text>> = [
    ["priority", "task", "period", "execution", "jitter", "deadline", "bound", "simulated"],
  ]
  for at, task in timing.ranking {
    simulated = timing.simulated.worst[at]
    rows.push([
      "{priorities[at]}",
      task.name,
      "{task.period}",
      "{task.execution}",
      "{task.jitter}",
      "{task.deadline}",
      if timing.bounds[at] is some(bound) { "{bound}" } else { "MISS" },
      if simulated.is_finished { "{simulated.micros}" } else { ">={simulated.micros}" },
    ])
  }

  if timing.ranking.any(task => not task.holds.is_empty()) {
    rows[0].append(["blocking", "blocker"])
    for at, blocker in timing.blockers {
      who = blocker.map(held => "{timing.ranking[held.holder].name} ({held.lock})") else "-"
      rows[at + 1].append(["{locks.wait_for(blocker)}", who])
    }
  }

  unicode.format_table(rows, [
    :right,
    :left,
    :right,
    :right,
    :right,
    :right,
    :right,
    :right,
    :right,
    :left,
  ])
}

fn conclusion(verdict: Verdict) -> Text {
  // A reader who stops at the first word has the real verdict.
  claim result.starts_with("ACCEPTED: ") == (verdict is :accepted)
  claim result.starts_with("NO RANKING: ") == (verdict is :no_ranking)
  claim result.starts_with("REJECTED: ") == (verdict is :rejected(_))

  match verdict {
    :accepted => "ACCEPTED: the new ranking meets every deadline, and the simulation agrees."
    :no_ranking => "NO RANKING: no order of priorities meets every deadline."
    :rejected(:as_given(fault)) => "REJECTED: {explain(fault)}."
    :rejected(:at_margin(fault)) =>
      "REJECTED: with execution times at the margin, {explain(fault)}."
    :rejected(:among_rivals(fault)) =>
      "REJECTED: among the tasks that couldn't be placed, {explain(fault)}."
    :rejected(:margin_too_small) =>
      "REJECTED: the model doesn't show the miss that limits a margin."
    :rejected(:contradictory) => "REJECTED: the C module's answers contradict each other."
  }
}

fn explain(fault: Fault) -> Text {
  match fault {
    :overrun(name, bound, simulated) =>
      "{name} took at least {simulated} in the simulation, but its bound is {bound}"
    :unsafe_bound(name, bound) => "the model doesn't support the bound of {bound} for {name}"
    :false_miss(name, simulated) =>
      "{name} is said to miss its deadline, but met it in the simulation, at {simulated}"
  }
}
