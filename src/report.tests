import random
import ./legacy { Legacy }
import ./model { Task }
import ./plain
import ./samples { holding, large_set, late_input, locked_set, small_set, task, with_locks }

test conclusion {
  :accepted                                     => "ACCEPTED: the new ranking meets every deadline, and the simulation agrees."
  :no_ranking                                   => "NO RANKING: no order of priorities meets every deadline."
  :rejected(:margin_too_small)                  => "REJECTED: the model doesn't show the miss that limits a margin."
  :rejected(:contradictory)                     => "REJECTED: the C module's answers contradict each other."
  :rejected(:as_given(:unsafe_bound("a", 9)))   => "REJECTED: the model doesn't support the bound of 9 for a."
  :rejected(:at_margin(:overrun("a", 9, 10)))   => "REJECTED: with execution times at the margin, a took at least 10 in the simulation, but its bound is 9."
  :rejected(:among_rivals(:false_miss("a", 7))) => "REJECTED: among the tasks that couldn't be placed, a is said to miss its deadline, but met it in the simulation, at 7."
}

fn report_on(tasks: [Task], span: PositiveMicros? = none, range: Range? = none) -> Text {
  plan = Plan.of(tasks)
  describe(plan, plan.verdict(), span, range)
}

// The priority that a line begins with, if it's a row of a ranking's table.
fn priority_in(line: Str) -> Int? { line.words().first()?.to_int() }

pub fn priorities_in(report: Str) -> List<Int> { report.lines().filter_map(priority_in) }

// A row's cells as far as "simulated", with one space between them.
fn expected_row(priority: Int, row: Task, bound: Int?, simulated: Str) -> Text {
  times = "{row.period} {row.execution} {row.jitter} {row.deadline}"
  "{priority} {row.name} {times} {bound.map(micros => "{micros}") else "MISS"} {simulated}"
}

test "a ranking that no shrinking helps has no margin" {
  expect report_on([task("a", 100, 50, jitter: 100)])
    .contains("\nMargin: none, since it misses even at -99.9%\n")
}

test "every job that never finishes is marked, and no other" {
  report = report_on([task("hog", 5, 5), task("b", 20, 2), task("c", 20, 3)])
  expect report.lines()[2..5].map(line => line.words().last() else "") == ["5", ">=22", ">=23"]
}

test "a span cuts both timelines short" {
  expect report_on([task("a", 100, 50)], 3).count("\na  ###\n") == 2
}

// Reads a ranking's table and margin back as an engineer would, checks them on the plain processor,
// and returns the ranking.
fn check_section(text: Str, tasks: [Task]) -> List<Task> {
  lines = text.lines()[2..]
  rows = lines[..tasks.size].map(line => line.words().list())
  ranking = rows.map(
    row => tasks.first_where(each_task => each_task.name == row[1]) else panic("it's a task")
  )
  expect ranking.sorted_by(row => row.name[..]) == tasks

  has_locks = tasks.any(row => not row.holds.is_empty())
  for at, bound in plain.bounds(ranking) {
    // The plain processor's bounds don't say how late a miss is.
    simulated = bound.map(micros => "{micros}") else "{rows[at][7]}"
    blocker = plain.blocker(ranking, at)
      .map(((holder, hold)) => " {hold.micros} {ranking[holder].name} ({hold.lock})")
    blocking = if has_locks { blocker else " 0 -" } else { "" }
    expect rows[at].join(" ") == expected_row(at + 1, ranking[at], bound, simulated) + blocking
  }

  expect lines[tasks.size].starts_with("Ceilings: ") == has_locks
  margin_line = lines[if has_locks { tasks.size + 1 } else { tasks.size }]
  percent = margin_line.words().get(1) else panic("the margin follows the table")
  tenths = percent.replace(".", "").trim_suffix("%").to_int()
  if tenths is some(growth) {
    expect plain.passes(plain.grown(ranking, 1000 + growth))
    bottleneck = ranking.find_where(row => margin_line.ends_with(" limited by {row.name}"))
      else panic("it's a task")
    expect plain.bounds(plain.grown(ranking, 1000 + growth + 1))[bottleneck] is none
  } else {
    expect not plain.passes(plain.grown(ranking, 1))
  }

  ranking
}

test "what's printed holds on the plain processor" (seed: u32) {
  tasks = each(small_set(seed), locked_set(seed))
  parts = report_on(tasks).split_text("\n\n").list()
  expect check_section(parts[0], tasks) == tasks.sorted_by(row => row.period)
  if plain.every_ranking(tasks).any(plain.passes) {
    [_, new_text, _legend, last_line] = parts else panic("this report has four parts")
    expect plain.passes(check_section(new_text, tasks)) and last_line.starts_with("ACCEPTED")
  } else {
    [_, new_text, closest_text, _legend, last_line] = parts else panic("this report has five parts")
    expect new_text.contains("\nNone. ") and last_line.starts_with("NO RANKING")
    expect check_section(closest_text, tasks)
      == tasks.sorted_by(row => (row.deadline - row.jitter, row.period))
    expect closest_text.contains(" MISS ")
  }
}

fn expect_shown(text: Str, timing: Timing) {
  lines = text.lines()[2..]
  for at, row in timing.ranking {
    worst = timing.simulated.worst[at]
    simulated = "{if worst.is_finished { "" } else { ">=" }}{worst.micros}"
    expect lines[at].words().list().join(" ")
      == expected_row(at + 1, row, timing.bounds[at], simulated)
  }

  expect lines[timing.ranking.size + 1..]
    == timeline.draw(timing.ranking, timing.simulated.end).lines()
}

test "a large plan is printed whole, with long names and times" (seed: u32) {
  prefix = "Wheel_Speed_".repeat(9)
  plan = Plan.of(large_set(seed).map(row => Task { ..row, name: "{prefix}{row.name}" }))
  parts = describe(plan, plan.verdict(), none, none).split_text("\n\n").list()
  expect_shown(parts[0], plan.by_period.timing)
  match plan.proposal {
    :ranked(new) => expect_shown(parts[1], new.timing)
    :stuck(rivals, closest) => {
      names = parts[1].cut_text("deadline: ").1 else panic("it names the tasks")
      expect names.split_text(", ").list() == rivals.ranking.map(row => row.name[..])
      expect_shown(parts[2], closest.timing)
    }
  }
}

test "a rejected report is whole, and shows both of the figures that disagree" {
  accepted = report_on(late_input()).lines()
  Legacy.response_times.answer_next([3, 16])
  rejected = report_on(late_input()).lines()
  expect rejected[3].words().list()[6..] == ["16", "17"]
  expect rejected[4..rejected.size - 1] == accepted[4..accepted.size - 1]
}

test "a report that's rejected for its closest ranking is whole too" {
  tasks = [task("a", 1, 1000, jitter: 1)]
  hopeless = report_on(tasks).lines()

  // The old ranking and the rivals get the right answer, and so does the old margin's one try.
  for _ in 0..3 { Legacy.response_times.answer_next([none]) }
  Legacy.response_times.answer_next([1])
  rejected = report_on(tasks).lines()
  expect rejected[13].words().list()[6..] == ["1", ">=1001"]
  expect rejected[..13] == hopeless[..13]
  expect rejected[14..rejected.size - 1] == hopeless[14..hopeless.size - 1]
  expect rejected[rejected.size - 1].starts_with("REJECTED: a took at least 1001 ")
}

test "ceilings are listed from the highest, and then by name in ASCII order" {
  all_locks: List<(Str, PositiveMicros)> = [
    ("z", 1),
    ("a", 1),
    ("_", 1),
    ("B", 1),
    ("9", 1),
    ("10", 1),
  ]
  tasks = [
    holding(task("first", 10, 1), [("z", 1)]),
    holding(task("second", 20, 1), all_locks),
    holding(task("third", 30, 1), all_locks),
  ]
  expect report_on(tasks).count("\nCeilings: z 1, 10 2, 9 2, B 2, _ 2, a 2\nMargin: ") == 2
  expect report_on(tasks, range: Range { highest: 9, lowest: 0 })
      .count("\nCeilings: z 9, 10 5, 9 5, B 5, _ 5, a 5\nMargin: ")
    == 2
}

// The first timeline's heading. The tasks' simulated responses are 3, 6 and 7.
fn heading_with(deadlines: [PositiveMicros; 3]) -> Text {
  report = report_on([
    holding(task("a", 20, 1, deadline: deadlines[0]), [("x", 1)]),
    holding(task("b", 20, 2, deadline: deadlines[1]), [("x", 2), ("y", 1)]),
    holding(task("c", 20, 4, deadline: deadlines[2]), [("y", 3)]),
  ])
  report.lines()[7].trim_prefix("Timeline: 1 us per column, simulated until 7")
}

test "the timeline is of the task with the least time to spare, or the highest of those" {
  expect heading_with([8, 11, 12]) == ", with b holding x"
  expect heading_with([9, 11, 12]) == ", with c holding y"
  expect heading_with([9, 12, 12]) == ""
  expect heading_with([2, 4, 7]) == ", with c holding y"
}

// What an engineer would do by hand to a report whose `count` tasks are numbered from 1.
fn renumbered(report: Str, range: Range, count: Size) -> List<Text> {
  numbers = List.filled_by(count, at => {
    // Division rounds toward 0, and so toward the highest.
    range.highest + if at == 0 { 0 } else { at * (range.lowest - range.highest) / (count - 1) }
  })

  report.lines().map(line => {
    if priority_in(line) is some(priority) {
      width = "priority".size
      "{numbers[priority - 1]}".pad_start(width) + line[width..]
    } else if line.strip_prefix("Ceilings: ") is some(entries) {
      "Ceilings: "
        + entries.split_text(", ")
          .map(entry => {
            (lock, ceiling) = entry.cut(' ')
            "{lock} {numbers[(ceiling?.to_int() else panic("it's a priority")) - 1]}"
          })
          .join(", ")
    } else {
      "{line}"
    }
  })
}

test "a range changes the priorities and ceilings, and nothing else" (seed: u32) {
  tasks = each(small_set(seed), locked_set(seed), with_locks(large_set(seed), seed))
  var rng = random.new(seed)
  distance = tasks.size - 1 + (rng.below(65537 - tasks.size) >> rng.below(17))
  least = rng.below(65536 - distance)
  plan = Plan.of(tasks)
  verdict = plan.verdict()
  from_one = describe(plan, verdict, none, none)
  for (highest, lowest) in [(least, least + distance), (least + distance, least)] {
    range = Range { highest, lowest }
    expect describe(plan, verdict, none, range).lines().map(line => "{line}")
      == renumbered(from_one, range, tasks.size)
  }
}

test "a rejected report is renumbered too" {
  Legacy.response_times.answer_next([3, 16])
  rejected = report_on(late_input(), range: Range { highest: 40, lowest: 10 })
  expect rejected.contains("\nREJECTED: ")
  expect priorities_in(rejected) == [40, 10, 40, 10]
}
