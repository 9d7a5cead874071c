// Why a stuck search means that no ranking passes. In any ranking, one of the rivals is the lowest
// of them. It has all the others above it, and more tasks above it can only add work. Their blocker
// is either below it and still blocks it, or above it and runs for at least as long.
part of audsley

pub proof fn stuck_is_hopeless(rivals: [Task], below: [Task], tasks: [Task]) {
  require rivals.size > 0, is_permutation(rivals + below, tasks)
  claim if none_can_be_lowest(rivals, longest_hold(rivals, below)) { is_hopeless(tasks) }

  if none_can_be_lowest(rivals, longest_hold(rivals, below)) {
    prove every ranking: List<Task> {
      if is_permutation(ranking, tasks) { not meets_deadlines(ranking) }
    } by {
      a_rival_misses(rivals, below, ranking, ranking.size)
    }
  }
}

// The rivals are among the `count` highest.
proof fn a_rival_misses(rivals: [Task], below: [Task], ranking: [Task], count: Int) {
  require rivals.size > 0, none_can_be_lowest(rivals, longest_hold(rivals, below))
  require is_permutation(rivals + below, ranking)
  require 0 <= count <= ranking.size, is_among(rivals, ranking[..count])
  decreases count
  claim not meets_deadlines(ranking)

  prove ranking[..count].count_of(rivals[0]) > 0

  lowest = ranking[count - 1]
  if rivals.find(lowest) is some(at) {
    prove every response: Micros {
      not is_in_time(lowest, ranking[..count - 1], blocking_at(ranking, count - 1), response)
    } by {
      if response > lowest.jitter {
        delay_grows(
          rivals,
          below,
          at,
          ranking[..count - 1],
          ranking[count..],
          response - lowest.jitter,
        )
        prove not is_in_time(rivals[at], rivals.without(at), longest_hold(rivals, below), response)
      }
    }
  } else {
    a_rival_misses(rivals, below, ranking, count - 1)
  }
}

// The rival at `at` is ranked between `higher` and `lower`, with the other rivals above it.
proof fn delay_grows(
  rivals: [Task],
  below: [Task],
  at: Int,
  higher: [Task],
  lower: [Task],
  window: Int,
) {
  require 0 <= at < rivals.size, window > 0, is_among(rivals.without(at), higher)
  require is_permutation(rivals + below, higher + [rivals[at]] + lower)
  claim longest_hold(rivals, below) + workload(rivals.without(at), window)
    <= longest_hold(higher + [rivals[at]], lower) + workload(higher, window)

  prove every holder in below {
    every hold in holder.holds {
      if is_used(hold.lock, rivals) {
        hold.micros + workload(rivals.without(at), window)
          <= longest_hold(higher + [rivals[at]], lower) + workload(higher, window)
      }
    }
  } by {
    if lower.has(holder) {
      use_spreads(hold.lock, rivals, higher + [rivals[at]])
    } else {
      prove below.count_of(holder) > 0 and lower.count_of(holder) == 0
      workload_grows(rivals.without(at) + [holder], higher, window)
      prove (window + holder.jitter).ceil_div(holder.period) * holder.execution >= holder.execution
    }
  }
}

proof fn use_spreads(lock: Str, few: [Task], many: [Task]) {
  require is_among(few, many)
  claim if is_used(lock, few) { is_used(lock, many) }
}

proof fn workload_grows(few: [Task], many: [Task], window: Int) {
  require is_among(few, many), window >= 0
  decreases many.size
  claim workload(few, window) <= workload(many, window)

  if many.size == 0 { return }
  if few.find(many[many.size - 1]) is some(at) {
    workload_grows(few.without(at), many[..many.size - 1], window)
  } else {
    workload_grows(few, many[..many.size - 1], window)
  }
}

// A window in which one rival finishes below the others is long enough for all their work, and the
// last rival can wait for at least as long.
pub proof fn last_rival_decides(rivals: [Task], blocking: Int) {
  require rivals.size > 0, is_in_order_of_room(rivals), blocking >= 0
  require not meets_deadline(rivals[rivals.size - 1], rivals[..rivals.size - 1], blocking)
  claim none_can_be_lowest(rivals, blocking)

  prove every at in 0..rivals.size {
    every response: model.Micros {
      not is_in_time(rivals[at], rivals.without(at), blocking, response)
    }
  } by {
    if is_in_time(rivals[at], rivals.without(at), blocking, response) {
      last = rivals[rivals.size - 1]
      window = response - rivals[at].jitter
      prove (window + last.jitter).ceil_div(last.period) == 1
      prove workload(rivals, window) == workload(rivals[..rivals.size - 1], window) + last.execution

      // So the last rival finishes in the same window, though it's known to miss.
      prove is_in_time(last, rivals[..rivals.size - 1], blocking, window + last.jitter)
    }
  }
}

proof fn last_fits_if_any_does(tasks: [Task], blocking: Int, at: Int) {
  require 0 <= at < tasks.size, is_in_order_of_room(tasks), blocking >= 0
  claim if meets_deadline(tasks[at], tasks.without(at), blocking) {
    meets_deadline(tasks[tasks.size - 1], tasks.without(tasks.size - 1), blocking)
  }

  if not meets_deadline(tasks[tasks.size - 1], tasks[..tasks.size - 1], blocking) {
    last_rival_decides(tasks, blocking)
  }
}

// In this order, a task that misses is the last of some rivals, who are itself and those above it.
pub proof fn order_of_room_is_best(ranking: [Task]) {
  require is_in_order_of_room(ranking)
  claim meets_deadlines(ranking) or is_hopeless(ranking)

  prove every at in 0..ranking.size {
    if not meets_deadline_at(ranking, at) { is_hopeless(ranking) }
  } by {
    last_rival_decides(ranking[..at + 1], blocking_at(ranking, at))
    stuck_is_hopeless(ranking[..at + 1], ranking[at + 1..], ranking)
  }
}
