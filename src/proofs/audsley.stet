// Why a stuck search means that no ranking passes. In any ranking, one of the stuck tasks is the
// lowest of them. It has all the others above it, and more tasks above it can only add work.
part of audsley

spec fn none_can_be_lowest(tasks: [Task]) -> Bool {
  every at in 0..tasks.size { not meets_deadline(tasks[at], tasks.without(at)) }
}

spec fn is_among(few: [Task], many: [Task]) -> Bool {
  every task: Task { few.count_of(task) <= many.count_of(task) }
}

proof fn stuck_is_hopeless(stuck: [Task], placed: [Task], tasks: [Task]) {
  require stuck.size > 0, is_permutation(stuck + placed, tasks)
  claim if none_can_be_lowest(stuck) { is_hopeless(tasks) }

  if none_can_be_lowest(stuck) {
    prove every ranking: List<Task> {
      if is_permutation(ranking, tasks) { not meets_deadlines(ranking) }
    } by {
      a_stuck_task_misses(stuck, ranking)
    }
  }
}

proof fn a_stuck_task_misses(stuck: [Task], ranking: [Task]) {
  require stuck.size > 0, none_can_be_lowest(stuck), is_among(stuck, ranking)
  decreases ranking.size
  claim not meets_deadlines(ranking)

  lowest = ranking[ranking.size - 1]
  higher = ranking[..ranking.size - 1]
  if stuck.find(lowest) is some(at) {
    fewer_above_is_easier(lowest, stuck.without(at), higher)
  } else {
    a_stuck_task_misses(stuck, higher)
  }
}

proof fn fewer_above_is_easier(task: Task, few: [Task], many: [Task]) {
  require is_among(few, many)
  claim if meets_deadline(task, many) { meets_deadline(task, few) }

  prove every response: model.Micros {
    if is_in_time(task, many, response) { is_in_time(task, few, response) }
  } by {
    workload_grows(few, many, response - task.jitter)
  }
}

proof fn workload_grows(few: [Task], many: [Task], window: Int) {
  require is_among(few, many), window >= 0
  decreases many.size
  claim workload(few, window) <= workload(many, window)

  if many.size == 0 { return }
  if few.find(many[many.size - 1]) is some(at) {
    workload_grows(few.without(at), many[..many.size - 1], window)
  } else {
    workload_grows(few, many[..many.size - 1], window)
  }
}
