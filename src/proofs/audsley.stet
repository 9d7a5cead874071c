// Why a stuck search means that no ranking passes. In any ranking, one of the stuck tasks is the
// lowest of them. It has all the others above it, and more tasks above it can only add work.
part of audsley

pub proof fn stuck_is_hopeless(stuck: [Task], below: [Task], tasks: [Task]) {
  require stuck.size > 0, is_among(stuck, tasks)
  claim if none_can_be_lowest(stuck, longest_hold(stuck, below)) { is_hopeless(tasks) }

  if none_can_be_lowest(stuck, longest_hold(stuck, below)) {
    prove every ranking: List<Task> {
      if is_permutation(ranking, tasks) { not meets_deadlines(ranking) }
    } by {
      a_stuck_task_misses(stuck, ranking)
    }
  }
}

proof fn a_stuck_task_misses(stuck: [Task], ranking: [Task]) {
  require stuck.size > 0, none_can_be_lowest(stuck, 0), is_among(stuck, ranking)
  decreases ranking.size
  claim not meets_deadlines(ranking)

  lowest = ranking[ranking.size - 1]
  higher = ranking[..ranking.size - 1]
  if stuck.find(lowest) is some(at) {
    fewer_above_is_easier(lowest, stuck.without(at), higher)
  } else {
    a_stuck_task_misses(stuck, higher)
  }
}

proof fn fewer_above_is_easier(task: Task, few: [Task], many: [Task]) {
  require is_among(few, many)
  claim if meets_deadline(task, many, 0) { meets_deadline(task, few, 0) }

  prove every response: model.Micros {
    if is_in_time(task, many, 0, response) { is_in_time(task, few, 0, response) }
  } by {
    workload_grows(few, many, response - task.jitter)
  }
}

proof fn workload_grows(few: [Task], many: [Task], window: Int) {
  require is_among(few, many), window >= 0
  decreases many.size
  claim workload(few, window) <= workload(many, window)

  if many.size == 0 { return }
  if few.find(many[many.size - 1]) is some(at) {
    workload_grows(few.without(at), many[..many.size - 1], window)
  } else {
    workload_grows(few, many[..many.size - 1], window)
  }
}

// A window in which one rival finishes below the others has room for all their work, and the last
// rival can wait for at least as long.
pub proof fn last_rival_decides(rivals: [Task], blocking: Int) {
  require rivals.size > 0, is_in_order_of_room(rivals), blocking >= 0
  require not meets_deadline(rivals[rivals.size - 1], rivals[..rivals.size - 1], blocking)
  claim none_can_be_lowest(rivals, blocking)

  prove every at in 0..rivals.size {
    every response: model.Micros {
      not is_in_time(rivals[at], rivals.without(at), blocking, response)
    }
  } by {
    if is_in_time(rivals[at], rivals.without(at), blocking, response) {
      last = rivals[rivals.size - 1]
      window = response - rivals[at].jitter
      prove (window + last.jitter).ceil_div(last.period) == 1
      prove workload(rivals, window) == workload(rivals[..rivals.size - 1], window) + last.execution

      // So the last rival finishes in the same window, though it's known to miss.
      prove is_in_time(last, rivals[..rivals.size - 1], blocking, window + last.jitter)
    }
  }
}

proof fn last_fits_if_any_does(tasks: [Task], blocking: Int, at: Int) {
  require 0 <= at < tasks.size, is_in_order_of_room(tasks), blocking >= 0
  claim if meets_deadline(tasks[at], tasks.without(at), blocking) {
    meets_deadline(tasks[tasks.size - 1], tasks.without(tasks.size - 1), blocking)
  }

  if not meets_deadline(tasks[tasks.size - 1], tasks[..tasks.size - 1], blocking) {
    last_rival_decides(tasks, blocking)
  }
}

// In this order, a task that misses is the last of some rivals, who are itself and those above it.
pub proof fn order_of_room_is_best(ranking: [Task]) {
  require is_in_order_of_room(ranking)
  claim meets_deadlines(ranking) or is_hopeless(ranking)

  prove every at in 0..ranking.size {
    if not meets_deadline_at(ranking, at) { is_hopeless(ranking) }
  } by {
    last_rival_decides(ranking[..at + 1], blocking_at(ranking, at))
    stuck_is_hopeless(ranking[..at + 1], ranking[at + 1..], ranking)
  }
}

// The tasks that were placed earlier still have the same ones above them.
proof fn placing_keeps_the_fit(unplaced: [Task], placed: [Task], lowest: Int) {
  require 0 <= lowest < unplaced.size
  claim if fit_below(placed, unplaced)
      and meets_deadline(
        unplaced[lowest],
        unplaced.without(lowest),
        longest_hold(unplaced, placed),
      ) {
    fit_below([unplaced[lowest]] + placed, unplaced.without(lowest))
  }

  longer = [unplaced[lowest]] + placed
  prove every at in 1..longer.size {
    if fit_below(placed, unplaced) {
      meets_deadline_at(unplaced.without(lowest) + longer, unplaced.size - 1 + at)
    }
  } by {
    prove longer[..at] == [unplaced[lowest]] + placed[..at - 1]
    fewer_above_is_easier(
      placed[at - 1],
      unplaced.without(lowest) + longer[..at],
      unplaced + placed[..at - 1],
    )
  }
}
