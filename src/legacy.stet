// The old C module, in legacy/. legacy.c answers the port by calling it.
import ./model { Micros, Task }

pub port Legacy {
  // The task's worst response below the tasks in `higher`, or none if it can miss its deadline.
  response_time(task: Task, higher: [Task]) readonly -> Micros?

  // The same for each task of a ranking, in one call.
  response_times(ranking: [Task]) readonly -> List<Micros?>
    guarded claim result.size == ranking.size

  // The old rule: shortest period first, with ties left in their order.
  rank_by_period(tasks: [Task]) readonly -> List<Task>
    guarded claim has_same_tasks(result, tasks)
}

pub fn has_same_tasks(ranking: [Task], tasks: [Task]) -> Bool {
  claim result == is_permutation(ranking, tasks)

  (ranking + tasks).all(task => {
    ranking.count(other => other == task) == tasks.count(other => other == task)
  })
}
