import ./locks
import ./plain
import ./samples { longest, small_set, task, with_locks }

test "a column that's shared is marked in both rows" {
  expect draw([task("a", 1000, 250), task("b", 4000, 1000)], 4000) == """
    Timeline: 100 us per column, simulated until 1500
       |0        |1000
    a  ##+.......##+..
    b  ..+#######..+##

    """
}

test "only the work that's done after the deadline is marked late" {
  expect draw([task("a", 10, 5, deadline: 5, jitter: 2)], 5).ends_with("a  ###!!\n")
}

test "a short span shows just the start" {
  expect draw([task("a", 1000, 500)], 3).ends_with("a  ###\n")
}

test "the longest labels stay above their columns" {
  lines = draw([task("a", longest, longest)], longest).lines()
  expect lines[1] == "   |0        |1000000000         |3000000000"
  expect lines[2] == "a  {"#".repeat(42)}+"
}

test "at a microsecond per column, it shows what the plain processor ran" (seed: u32) {
  ranking = small_set(seed)
  running = plain.worst_case(ranking, most_columns).running
  chart = draw(ranking, most_columns)
  for position, line in chart.lines()[2..] {
    for now, mark in line.trim_prefix("t{position}  ").bytes {
      expect (mark != '.') == (running[now] == position)
    }
  }
}

// Draws one task's row from what the plain processor ran in each microsecond.
fn plain_row(row: Task, is_running: [Bool], step: Int) -> Text {
  var marks = "", done = 0
  for from in 0..is_running.size by step {
    var busy = 0, is_late = false
    for now in from..min(from + step, is_running.size) {
      if not is_running[now] { continue }
      period_start = done / row.execution * row.period - row.jitter
      if now >= period_start + row.deadline { is_late = true }
      busy += 1
      done += 1
    }

    marks.add(if is_late { "!" } else if busy == 0 { "." } else if busy < step { "+" } else { "#" })
  }

  marks
}

test "every mark is the plain processor's, at any width and with any blocker" (seed: u32) {
  // The last task keeps the simulation going through several of the others' jobs.
  tasks = small_set(seed) + [task("bg", 200, 40)]
  ranking = each(tasks, with_locks(tasks, seed))
  step = each(1, 2, 5, 20)
  for position, blocker in locks.blockers(ranking) {
    running = plain.own_run(ranking, position, min(200, step * most_columns)).until_idle()
    chart = draw(ranking, step * most_columns, blocker)
    for at, row in ranking {
      marks = plain_row(row, running.map(ran => ran == at), step)
      expect chart.lines()[2 + at] == "{row.name}  {marks}"
    }
  }
}
