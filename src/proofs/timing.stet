// Why a miss can be confirmed without trying every window. A longer window never has less work, and
// no window has less than the tasks' average load would put in it.
part of timing

// Each task's share is rounded down.
spec fn load(tasks: [Task]) -> Int {
  tasks.sum(task => whole_processor * task.execution / task.period)
}

proof fn demand_is_within_every_bound(task: Task, higher: [Task], blocking: Micros, window: Int) {
  require window > 0, is_within_every_bound(task, higher, blocking, window + task.jitter)
  claim is_within_every_bound(
    task,
    higher,
    blocking,
    task.execution + blocking + workload(higher, window) + task.jitter,
  )

  prove every bound: Micros {
    if is_in_time(task, higher, blocking, bound) {
      task.execution + blocking + workload(higher, window) + task.jitter <= bound
    }
  }
}

proof fn overload_is_a_miss(task: Task, higher: [Task], blocking: Micros) {
  claim every bound: Micros {
    if is_in_time(task, higher, blocking, bound) {
      max(whole_processor - load(higher), 0) * (task.deadline - task.jitter)
        >= whole_processor * (task.execution + blocking)
    }
  } by {
    work_is_at_least_the_load(higher, bound - task.jitter)
  }
}

proof fn work_is_at_least_the_load(tasks: [Task], window: Int) {
  require window >= 0
  decreases tasks.size
  claim whole_processor * workload(tasks, window) >= load(tasks) * window

  last = tasks.last() else return
  work_is_at_least_the_load(tasks[..tasks.size - 1], window)
  jobs = (window + last.jitter).ceil_div(last.period)
  share = whole_processor * last.execution / last.period
  prove share * window <= share * last.period * jobs <= whole_processor * last.execution * jobs
}
