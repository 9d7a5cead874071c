// Finds how far all of a ranking's execution times and holds can grow together, in steps of 0.1%.
import ./audsley { is_hopeless, is_in_order_of_room }
import ./legacy { Legacy, was_always_right }
import ./locks
import ./model {
  Hold, Task, blocking_at, is_in_time, is_used, longest_hold, meets_deadline_at, meets_deadlines,
  workload,
}
import ./timing { Timing, is_real_miss }

part proofs/margin

// A scale is in thousandths, so this one changes nothing.
pub const unscaled = 1000

pub data Margin {
  scale: Int,  // The largest that passes. It's below `unscaled` if the ranking misses as it is.
  bottleneck: Text,  // A task that misses at the next step.
  timing: Timing,  // The ranking at that scale, so that the margin can be cross-checked too.
}

pub spec fn Margin.is_right(self) -> Bool {
  @timing.is_right() and meets_deadlines(@timing.ranking)
}

// `grown` is `ranking` with each execution time and hold scaled.
pub spec fn is_scaled(grown: [Task], ranking: [Task], scale: Int) -> Bool {
  grown.size == ranking.size and every at, task in ranking {
    differs_only_in_work(grown[at], task)
      and is_rounded_up(grown[at].execution, task.execution, scale)
      and every entry, hold in task.holds {
        is_rounded_up(grown[at].holds[entry].micros, hold.micros, scale)
      }
  }
}

// `grown` is `micros` at this scale, rounded up to a whole microsecond.
spec fn is_rounded_up(grown: Int, micros: Int, scale: Int) -> Bool {
  0 <= grown * 1000 - micros * scale < 1000
}

// The tasks are the same, but for the lengths of their execution times and holds.
spec fn differs_only_in_work(one: Task, other: Task) -> Bool {
  one == Task { ..other, execution: one.execution, holds: one.holds }
    and one.holds.size == other.holds.size
    and every entry, hold in other.holds { one.holds[entry].lock == hold.lock }
}

// The task at `at` misses its deadline at this scale, and at every larger one.
spec fn misses_from(ranking: [Task], at: Int, least: Int) -> Bool {
  0 <= at < ranking.size and every scale: Int {
    every grown: List<Task> {
      if scale >= least and is_scaled(grown, ranking, scale) { not meets_deadline_at(grown, at) }
    }
  }
}

// The bottleneck misses beyond the margin. With no margin, some task misses at every scale.
pub spec fn is_largest(found: Margin?, ranking: [Task]) -> Bool {
  ranking.size == 0 or any at in 0..ranking.size {
    if found is some(margin) {
      ranking[at].name == margin.bottleneck and misses_from(ranking, at, margin.scale + 1)
    } else {
      misses_from(ranking, at, 1)
    }
  }
}

// At any scale where this ranking misses, so does every other. So none has a larger margin.
pub spec fn is_unbeaten(ranking: [Task]) -> Bool {
  every scale: Int {
    every grown: List<Task> {
      if is_scaled(grown, ranking, scale) { meets_deadlines(grown) or is_hopeless(grown) }
    }
  }
}

// With their execution times at this scale, the tasks pass in some order.
pub spec fn can_pass_at(tasks: [Task], scale: Int) -> Bool {
  every grown: List<Task> {
    if is_scaled(grown, tasks, scale) { not is_hopeless(grown) }
  }
}

// Each task is the same in both, but for an execution time and holds that are no longer in
// `shorter`.
spec fn is_no_longer(shorter: [Task], longer: [Task]) -> Bool {
  shorter.size == longer.size and every at, task in longer {
    differs_only_in_work(shorter[at], task)
      and shorter[at].execution <= task.execution
      and every entry, hold in task.holds { shorter[at].holds[entry].micros <= hold.micros }
  }
}

// Execution times and holds needn't grow together, or all the way to the margin.
pub proof fn less_growth_is_safe(shorter: [Task], longer: [Task]) {
  claim if is_no_longer(shorter, longer) and meets_deadlines(longer) { meets_deadlines(shorter) }
}

// Returns none if the ranking misses even at the smallest scale, or has no tasks.
pub fn find(ranking: [Task]) -> Margin? {
  claim if result is some(margin) { is_scaled(margin.timing.ranking, ranking, margin.scale) }
  claim if result is some(margin) and was_always_right() { margin.is_right() }
  claim if was_always_right() { is_largest(result, ranking) }

  // A longer execution never shortens a response, so bisection finds the one boundary.
  densest = try ranking.min_by(largest_scale)
  var passing = 0, failing = largest_scale(densest) + 1, bottleneck = densest.name
  while passing + 1 < failing {
    invariant if passing != 0 and was_always_right() { meets_deadlines(scaled(ranking, passing)) }
    invariant if was_always_right() {
      any at in 0..ranking.size {
        ranking[at].name == bottleneck and misses_from(ranking, at, failing)
      }
    }

    middle = (passing + failing) / 2
    grown = scaled(ranking, middle)
    blocking = locks.blockers(grown).map(locks.wait_for)
    if Legacy.response_times(grown, blocking).find(none) is some(missed) {
      proof a_miss_stays(ranking, grown, missed, middle)
      failing = middle
      bottleneck = ranking[missed].name
    } else {
      passing = middle
    }
  }

  if passing == 0 { return none }
  Margin { scale: passing, bottleneck, timing: Timing.of(scaled(ranking, passing)) }
}

// Bisection takes the C module's word for each miss. This checks the one that decided the margin.
pub fn has_real_limit(found: Margin?, ranking: [Task]) -> Bool {
  claim result == is_largest(found, ranking)

  next = if found is some(margin) { margin.scale + 1 } else { 1 }
  for at, task in ranking {
    if found is some(margin) and task.name != margin.bottleneck { continue }
    if misses_at(ranking, at, next) { return true }
  }

  ranking.is_empty()
}

fn misses_at(ranking: [Task], at: Size, scale: Int) -> Bool {
  require at < ranking.size
  claim result == misses_from(ranking, at, scale)

  // No ranking can grow so far that an execution time is longer than any deadline can be.
  if ranking.any(task => task.execution * scale > unscaled * Int(u32.max_value())) { return true }
  grown = scaled(ranking, scale)
  proof a_miss_stays(ranking, grown, at, scale)
  is_real_miss(grown[at], grown[..at], locks.blocking(grown[..at + 1], grown[at + 1..]))
}

// Beyond this scale, the task's execution alone is longer than its deadline.
fn largest_scale(task: Task) -> Int { task.deadline * unscaled / task.execution }

// The times fit as long as the scale is within every task's `largest_scale`.
fn scaled(ranking: [Task], scale: Int) -> List<Task> {
  claim is_scaled(result, ranking, scale)

  ranking.map(task => Task {
    ..task,
    execution: (task.execution * scale).ceil_div(unscaled),
    holds: task.holds.map(hold => Hold {
      ..hold,
      micros: (hold.micros * scale).ceil_div(unscaled),
    }),
  })
}
