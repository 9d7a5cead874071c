// Words a plan for the engineer who reads it.
import unicode
import ./locks { Blocker, is_ceiling }
import ./margin { unscaled }
import ./model { PositiveMicros, Task }
import ./numbering { Range, has_enough_numbers }
import ./plan { Assessment, Plan, Verdict }
import ./timeline
import ./timing { Fault, Timing }

// With no `span`, each timeline shows its whole simulation. With no `range`, priorities count up
// from 1.
pub fn describe(plan: Plan, verdict: Verdict, span: PositiveMicros?, range: Range?) -> Text {
  proved require has_enough_numbers(range, plan.by_period.timing.ranking.size)
  claim terminates
  claim result.ends_with("\n\n{conclusion(verdict)}\n")

  new = match plan.proposal {
    :ranked(assessment) => section(assessment, span, range)
    :stuck(rivals, closest) => {
      names = rivals.ranking.map(task => task.name).join(", ")
      "None. Whichever of these ranks lowest can miss its deadline: {names}\n\n"
        + "Closest ranking: largest margin, but it misses as given\n{section(closest, span, range)}"
    }
  }

  "Old ranking: shortest period first (times in microseconds)\n"
    + "{section(plan.by_period, span, range)}\n"
    + "New ranking: Audsley's algorithm\n{new}\n"
    + "{timeline.legend}\n\n"
    + "{conclusion(verdict)}\n"
}

fn section(assessment: Assessment, span: PositiveMicros?, range: Range?) -> Text {
  proved require has_enough_numbers(range, assessment.timing.ranking.size)

  // The table and its ceilings are of one ranking, and have the same numbers.
  spec ranking = assessment.timing.ranking
  claim before ranking_table(shown, numbers) {
    shown.ranking == ranking and numbers == numbering.priorities(range, ranking.size)
  }

  claim before ceilings_line(shown, numbers) {
    shown == ranking and numbers == numbering.priorities(range, ranking.size)
  }

  margin_text = if assessment.margin is some(found) {
    "{growth(found.scale)} on every execution time, limited by {found.bottleneck}"
  } else {
    "none, since it misses even at {growth(1)}"
  }

  timing = assessment.timing
  chart = timeline.draw(timing.ranking, span else timing.simulated.end, tightest_blocker(timing))
  priorities = numbering.priorities(range, timing.ranking.size)
  ranking_table(timing, priorities)
    + ceilings_line(timing.ranking, priorities)
    + "Margin: {margin_text}\n{chart}"
}

// The blocker of the task whose simulated response leaves it the least time, or the highest such.
fn tightest_blocker(timing: Timing) -> Blocker? {
  spare = List.filled_by(
    timing.ranking.size,
    at => timing.ranking[at].deadline - timing.simulated.worst[at].micros,
  )
  timing.blockers[try spare.find_min_by(micros => micros)]
}

fn ceilings_line(ranking: [Task], priorities: [Int]) -> Text {
  // Each lock is shown with its highest user's priority.
  claim before ceiling_entry(lock, priority) {
    any position in 0..priorities.size {
      is_ceiling(ranking, lock, position) and priority == priorities[position]
    }
  }

  ceilings = locks.ceilings(ranking).map((lock, position) => (position, "{lock}")).sorted()
  if ceilings.is_empty() { return "" }
  entries = ceilings.map(((position, lock)) => ceiling_entry(lock, priorities[position]))
  "Ceilings: {entries.join(", ")}\n"
}

fn ceiling_entry(lock: Str, priority: Int) -> Text { "{lock} {priority}" }

fn growth(scale: Int) -> Text {
  tenths = (scale - unscaled).abs()
  "{if scale < unscaled { "-" } else { "+" }}{tenths / 10}.{tenths % 10}%"
}

expect [1, 995, 1000, 3456].map(growth) == ["-99.9%", "-0.5%", "+0.0%", "+245.6%"]

// A cell of a ranking's table, with its column's heading and alignment.
data Cell { heading: Text, align: unicode.Align, text: Text }

fn Cell.new(take heading: Text, align: unicode.Align, take text: Text) -> Cell {
  Cell { heading, align, text }
}

spec fn starts_each_row(rows: [List<Text>], ranking: [Task], priorities: [Int]) -> Bool {
  rows.size == ranking.size + 1
    and ranking.size <= priorities.size
    and every at in 0..ranking.size {
      row = rows[at + 1]
      row.size >= 2 and row[0] == "{priorities[at]}" and row[1] == ranking[at].name
    }
}

fn ranking_table(timing: Timing, priorities: [Int]) -> Text {
  proved require priorities.size == timing.ranking.size

  // Below the header, each task has a row that begins with its priority and its name.
  claim before unicode.format_table(cells, _) { starts_each_row(cells, timing.ranking, priorities) }

  has_locks = timing.ranking.any(task => not task.holds.is_empty())
  rows = List.filled_by(priorities.size, at => ranking_row(timing, at, priorities[at], has_locks))

  // A report always has a task, and every row has the same columns.
  headings = rows[0].map(cell => cell.heading)
  unicode.format_table(
    [headings] + rows.map(row => row.map(cell => cell.text)),
    rows[0].map(cell => cell.align),
  )
}

fn ranking_row(timing: Timing, at: Size, priority: Int, has_locks: Bool) -> List<Cell> {
  task = timing.ranking[at]
  simulated = timing.simulated.worst[at]
  var row: List<Cell> = [
    Cell("priority", :right, "{priority}"),
    Cell("task", :left, task.name),
    Cell("period", :right, "{task.period}"),
    Cell("execution", :right, "{task.execution}"),
    Cell("jitter", :right, "{task.jitter}"),
    Cell("deadline", :right, "{task.deadline}"),
    Cell("bound", :right, if timing.bounds[at] is some(bound) { "{bound}" } else { "MISS" }),
    Cell("simulated", :right, "{if simulated.is_finished { "" } else { ">=" }}{simulated.micros}"),
  ]
  if has_locks {
    blocker = timing.blockers[at]
    who = blocker.map(held => "{timing.ranking[held.holder].name} ({held.lock})") else "-"
    row.push(Cell("blocking", :right, "{locks.wait_for(blocker)}"))
    row.push(Cell("blocker", :left, who))
  }

  row
}

fn conclusion(verdict: Verdict) -> Text {
  // A reader who stops at the first word has the real verdict.
  claim result.starts_with("ACCEPTED: ") == (verdict is :accepted)
  claim result.starts_with("NO RANKING: ") == (verdict is :no_ranking)
  claim result.starts_with("REJECTED: ") == (verdict is :rejected(_))

  match verdict {
    :accepted => "ACCEPTED: the new ranking meets every deadline, and the simulation agrees."
    :no_ranking => "NO RANKING: no order of priorities meets every deadline."
    :rejected(:as_given(fault)) => "REJECTED: {explain(fault)}."
    :rejected(:at_margin(fault)) =>
      "REJECTED: with execution times at the margin, {explain(fault)}."
    :rejected(:among_rivals(fault)) =>
      "REJECTED: among the tasks that couldn't be placed, {explain(fault)}."
    :rejected(:margin_too_small) =>
      "REJECTED: the model doesn't show the miss that limits a margin."
    :rejected(:contradictory) => "REJECTED: the C module's answers contradict each other."
  }
}

fn explain(fault: Fault) -> Text {
  match fault {
    :overrun(name, bound, simulated) =>
      "{name} took at least {simulated} in the simulation, but its bound is {bound}"
    :unsafe_bound(name, bound) => "the model doesn't support the bound of {bound} for {name}"
    :false_miss(name, simulated) =>
      "{name} is said to miss its deadline, but met it in the simulation, at {simulated}"
  }
}
