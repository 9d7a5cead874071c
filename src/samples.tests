// Task sets that the tests share.
import random
import ./model { Micros, PositiveMicros, Task }

pub const longest = 0xffff_ffff

pub fn task(
  name: Str,
  period: PositiveMicros,
  execution: PositiveMicros,
  deadline: PositiveMicros? = none,
  jitter: Micros = 0,
) -> Task {
  Task { name, period, execution, deadline: deadline else period, jitter }
}

// The old rule puts "late" second, where it misses. It passes if it goes first.
pub fn late_input() -> List<Task> {
  [task("fast", 10, 3), task("late", 20, 4, deadline: 16, jitter: 10)]
}

// A few small tasks, with loads such that some sets pass, some fail and some depend on the ranking.
// Now and then an input is more than a period late.
pub fn small_set(seed: u32) -> List<Task> {
  var rng = random.new(seed), tasks = List<Task>()
  count = 1 + rng.below(5)
  for number in 0..count {
    period = 2 + rng.below(39)
    execution = 1 + rng.below(1 + period / (count + 1))
    deadline = period - rng.below(1 + period / 3)
    latest = if rng.below(30) == 0 { 3 * period } else { period / 2 }
    tasks.push(task("t{number}", period, execution, deadline, rng.below(1 + latest)))
  }

  tasks
}

pub fn to_csv(tasks: [Task]) -> Text {
  var text = "name,period_us,execution_us,deadline_us,jitter_us\n"
  for row in tasks {
    text.add("{row.name},{row.period},{row.execution},{row.deadline},{row.jitter}\n")
  }

  text
}
