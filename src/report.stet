// Words a plan for the engineer who reads it.
import unicode
import ./locks { Blocker, is_ceiling }
import ./margin { unscaled }
import ./model { PositiveMicros, Task }
import ./numbering { Range, has_room }
import ./plan { Assessment, Plan, Verdict }
import ./timeline
import ./timing { Fault, Timing }

// With no `span`, each timeline shows its whole simulation. With no `range`, priorities count up
// from 1.
pub fn describe(plan: Plan, verdict: Verdict, span: PositiveMicros?, range: Range?) -> Text {
  proved require has_room(range, plan.by_period.timing.ranking.size)
  claim terminates
  claim result.ends_with("\n\n{conclusion(verdict)}\n")

  new = match plan.proposal {
    :ranked(assessment) => section(assessment, span, range)
    :stuck(rivals, closest) => {
      names = rivals.ranking.map(task => task.name).join(", ")
      "None. Whichever of these ranks lowest can miss its deadline: {names}\n\n"
        + "Closest ranking: largest margin, but it misses as given\n{section(closest, span, range)}"
    }
  }

  "Old ranking: shortest period first (times in microseconds)\n"
    + "{section(plan.by_period, span, range)}\n"
    + "New ranking: Audsley's algorithm\n{new}\n"
    + "{timeline.legend}\n\n"
    + "{conclusion(verdict)}\n"
}

fn section(assessment: Assessment, span: PositiveMicros?, range: Range?) -> Text {
  proved require has_room(range, assessment.timing.ranking.size)

  // The table and its ceilings are of one ranking, and have the same numbers.
  spec ranking = assessment.timing.ranking
  claim before ranking_table(shown, numbers) {
    shown.ranking == ranking and numbers == numbering.priorities(range, ranking.size)
  }

  claim before ceilings_line(shown, numbers) {
    shown == ranking and numbers == numbering.priorities(range, ranking.size)
  }

  room = if assessment.margin is some(found) {
    "{growth(found.scale)} on every execution time, limited by {found.bottleneck}"
  } else {
    "none, since it misses even at {growth(1)}"
  }

  timing = assessment.timing
  chart = timeline.draw(timing.ranking, span else timing.simulated.end, tightest_blocker(timing))
  priorities = numbering.priorities(range, timing.ranking.size)
  ranking_table(timing, priorities)
    + ceilings_line(timing.ranking, priorities)
    + "Margin: {room}\n{chart}"
}

// The blocker of the task whose simulated response leaves it the least time, or the highest such.
fn tightest_blocker(timing: Timing) -> Blocker? {
  spare = List.filled_by(
    timing.ranking.size,
    at => timing.ranking[at].deadline - timing.simulated.worst[at].micros,
  )
  timing.blockers[try spare.find_min_by(micros => micros)]
}

fn ceilings_line(ranking: [Task], priorities: [Int]) -> Text {
  // Each lock is shown with its highest user's priority.
  claim before ceiling_entry(lock, priority) {
    any position in 0..priorities.size {
      is_ceiling(ranking, lock, position) and priority == priorities[position]
    }
  }

  ceilings = locks.ceilings(ranking).map((lock, position) => (position, "{lock}")).sorted()
  if ceilings.is_empty() { return "" }
  entries = ceilings.map(((position, lock)) => ceiling_entry(lock, priorities[position]))
  "Ceilings: {entries.join(", ")}\n"
}

fn ceiling_entry(lock: Str, priority: Int) -> Text { "{lock} {priority}" }

fn growth(scale: Int) -> Text {
  tenths = (scale - unscaled).abs()
  "{if scale < unscaled { "-" } else { "+" }}{tenths / 10}.{tenths % 10}%"
}

expect [1, 995, 1000, 3456].map(growth) == ["-99.9%", "-0.5%", "+0.0%", "+245.6%"]

spec fn starts_each_row(rows: [List<Text>], ranking: [Task], priorities: [Int]) -> Bool {
  rows.size == ranking.size + 1
    and ranking.size <= priorities.size
    and every at in 0..ranking.size {
      row = rows[at + 1]
      row.size >= 2 and row[0] == "{priorities[at]}" and row[1] == ranking[at].name
    }
}

fn ranking_table(timing: Timing, priorities: [Int]) -> Text {
  proved require priorities.size == timing.ranking.size

  // Below the header, each task has a row that begins with its priority and its name.
  claim before unicode.format_table(cells, _) { starts_each_row(cells, timing.ranking, priorities) }

  var rows: List<List<Text>> = [
    ["priority", "task", "period", "execution", "jitter", "deadline", "bound", "simulated"],
  ]
  for at, task in timing.ranking {
    invariant starts_each_row(rows, timing.ranking[..at], priorities)

    simulated = timing.simulated.worst[at]
    rows.push([
      "{priorities[at]}",
      task.name,
      "{task.period}",
      "{task.execution}",
      "{task.jitter}",
      "{task.deadline}",
      if timing.bounds[at] is some(bound) { "{bound}" } else { "MISS" },
      if simulated.is_finished { "{simulated.micros}" } else { ">={simulated.micros}" },
    ])
  }

  if timing.ranking.any(task => not task.holds.is_empty()) {
    rows[0].append(["blocking", "blocker"])
    for at, blocker in timing.blockers {
      who = blocker.map(held => "{timing.ranking[held.holder].name} ({held.lock})") else "-"
      rows[at + 1].append(["{locks.wait_for(blocker)}", who])
    }
  }

  unicode.format_table(rows, [
    :right,
    :left,
    :right,
    :right,
    :right,
    :right,
    :right,
    :right,
    :right,
    :left,
  ])
}

fn conclusion(verdict: Verdict) -> Text {
  // A reader who stops at the first word has the real verdict.
  claim result.starts_with("ACCEPTED: ") == (verdict is :accepted)
  claim result.starts_with("NO RANKING: ") == (verdict is :no_ranking)
  claim result.starts_with("REJECTED: ") == (verdict is :rejected(_))

  match verdict {
    :accepted => "ACCEPTED: the new ranking meets every deadline, and the simulation agrees."
    :no_ranking => "NO RANKING: no order of priorities meets every deadline."
    :rejected(:as_given(fault)) => "REJECTED: {explain(fault)}."
    :rejected(:at_margin(fault)) =>
      "REJECTED: with execution times at the margin, {explain(fault)}."
    :rejected(:among_rivals(fault)) =>
      "REJECTED: among the tasks that couldn't be placed, {explain(fault)}."
    :rejected(:margin_too_small) =>
      "REJECTED: the model doesn't show the miss that limits a margin."
    :rejected(:contradictory) => "REJECTED: the C module's answers contradict each other."
  }
}

fn explain(fault: Fault) -> Text {
  match fault {
    :overrun(name, bound, simulated) =>
      "{name} took at least {simulated} in the simulation, but its bound is {bound}"
    :unsafe_bound(name, bound) => "the model doesn't support the bound of {bound} for {name}"
    :false_miss(name, simulated) =>
      "{name} is said to miss its deadline, but met it in the simulation, at {simulated}"
  }
}
