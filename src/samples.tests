// Task sets and files that the tests share.
import random
import ./model { Hold, Micros, PositiveMicros, Task }

pub const longest = 0xffff_ffff

pub const header = "name,period_us,execution_us,deadline_us,jitter_us\n"
pub const locks_header: Text = header.replace("\n", ",locks\n")

// The files that README.md uses.
pub const braking: Str = embed "../examples/braking.csv"
pub const braking_locks: Str = embed "../examples/braking_locks.csv"

// abs_control has so much work here that no ranking passes.
pub const heavy_braking: Text = braking.replace("abs_control,5000,900,", "abs_control,5000,2500,")

// If `lock` is can, its long holds make a miss.
pub fn with_long_holds_of(lock: Str) -> Text {
  "{locks_header}a,100,10,50,0,can:5\nb,200,10,200,0,can:5\n"
    + "c,1000,90,1000,0,{lock}:80\nd,1000,90,1000,0,{lock}:80\n"
}

pub fn task(
  name: Str,
  period: PositiveMicros,
  execution: PositiveMicros,
  deadline: PositiveMicros? = none,
  jitter: Micros = 0,
) -> Task {
  Task { name, period, execution, deadline: deadline else period, jitter }
}

pub fn holding(row: Task, holds: [(Str, PositiveMicros)]) -> Task {
  Task { ..row, holds: holds.map(((lock, micros)) => Hold { lock, micros }) }
}

// The old rule puts "late" second, where it misses. It passes if it goes first.
pub fn late_input() -> List<Task> {
  [task("fast", 10, 3), task("late", 20, 4, deadline: 16, jitter: 10)]
}

// A few small tasks, with loads such that some sets pass, some fail and some depend on the ranking.
// Now and then an input is more than a period late.
pub fn small_set(seed: u32) -> List<Task> {
  var rng = random.new(seed), tasks = List<Task>()
  count = 1 + rng.below(5)
  for number in 0..count {
    period = 2 + rng.below(39)
    execution = 1 + rng.below(1 + period / (count + 1))
    deadline = period - rng.below(1 + period / 3)
    latest = if rng.below(30) == 0 { 3 * period } else { period / 2 }
    tasks.push(task("t{number}", period, execution, deadline, rng.below(1 + latest)))
  }

  tasks
}

// Gives the tasks holds on up to three locks, each of which has at least two users.
pub fn with_locks(tasks: [Task], seed: u32) -> List<Task> {
  var rng = random.new(~seed), locks: List<Text> = ["a", "b", "c"]
  holds = tasks.map(row => {
    rng.shuffle(edit locks)
    locks[..rng.below(4)].map(lock => Hold { lock, micros: 1 + rng.below(row.execution) })
  })

  List.filled_by(tasks.size, at => {
    in_common = holds[at].filter(hold => {
      holds.count(others => others.any(other => other.lock == hold.lock)) > 1
    })

    Task { ..tasks[at], holds: in_common }
  })
}

pub fn locked_set(seed: u32) -> List<Task> { with_locks(small_set(seed), seed) }

// Up to 40 tasks, with unrelated times of any size. The periods are within 30 times of each other,
// which keeps a simulation short.
pub fn large_set(seed: u32) -> List<Task> {
  var rng = random.new(seed)
  count = 1 + rng.below(40)
  longest_period = longest >> rng.below(25)
  List.filled_by(count, number => {
    period = longest_period / (1 + rng.below(15)) - rng.below(longest_period / 30)
    execution = 1 + rng.below(1 + period / count)
    deadline = period - rng.below(1 + period / 3)
    task("t{number}", period, execution, deadline, rng.below(1 + period / 2))
  })
}

// Up to 40 tasks that leave the processor no idle time at all. Every period divides the last
// task's, and that task takes all the time that's left in it, so it finishes exactly at its
// deadline.
pub fn full_set(seed: u32) -> List<Task> {
  var rng = random.new(seed)
  count = 1 + rng.below(40)
  cycle = 60 * (count + rng.below((longest / 60 - count) >> rng.below(24)))
  higher = List.filled_by(count - 1, number => {
    period = cycle / [1, 2, 3, 4, 5, 6, 10, 12, 15, 20, 30, 60][rng.below(12)]
    task("t{number}", period, 1 + rng.below(period / count))
  })

  higher + [task("last", cycle, cycle - higher.sum(row => cycle / row.period * row.execution))]
}

// There's only a locks column if some task has a lock.
pub fn to_csv(tasks: [Task]) -> Text {
  has_locks = tasks.any(row => not row.holds.is_empty())
  var text: Text = if has_locks { locks_header } else { header }
  for row in tasks {
    text.add("{row.name},{row.period},{row.execution},{row.deadline},{row.jitter}")
    if has_locks {
      text.add(",{row.holds.map(hold => "{hold.lock}:{hold.micros}").join(" ")}")
    }

    text.add("\n")
  }

  text
}
