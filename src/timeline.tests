import ./plain
import ./samples { longest, small_set, task }

test "a column that's shared is marked in both rows" {
  expect draw([task("a", 1000, 250), task("b", 4000, 1000)], 4000) == """
    Timeline: 100 us per column, simulated until 1500
       |0        |1000
    a  ##+.......##+..
    b  ..+#######..+##

    """
}

test "only the work that's done after the deadline is marked late" {
  expect draw([task("a", 10, 5, deadline: 5, jitter: 2)], 5).ends_with("a  ###!!\n")
}

test "a short span shows just the start" {
  expect draw([task("a", 1000, 500)], 3).ends_with("a  ###\n")
}

test "the longest labels stay above their columns" {
  lines = draw([task("a", longest, longest)], longest).lines()
  expect lines[1] == "   |0        |1000000000         |3000000000"
  expect lines[2] == "a  {"#".repeat(42)}+"
}

test "at a microsecond per column, it shows what the plain processor ran" (seed: u32) {
  ranking = small_set(seed)
  running = plain.worst_case(ranking, most_columns).running
  chart = draw(ranking, most_columns)
  for position, line in chart.lines()[2..] {
    for now, mark in line.trim_prefix("t{position}  ").bytes {
      expect (mark != '.') == (running[now] == position)
    }
  }
}
