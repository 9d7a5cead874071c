// The old C module, in legacy/. legacy.c answers the port by calling it.
import ./model { Micros, Task, are_right_answers, is_right_answer }

pub port Legacy {
  // The task's worst response below the tasks in `higher`, or none if it can miss its deadline.
  // `blocking` counts once, as extra work of its own.
  response_time(task: Task, higher: [Task], blocking: Micros) readonly -> Micros?

  // The same for each task of a ranking, in one call.
  response_times(ranking: [Task], blocking: [Micros]) readonly -> List<Micros?>
    require blocking.size == ranking.size
    guarded claim result.size == ranking.size

  // The old rule: shortest period first, with ties left in their order.
  rank_by_period(tasks: [Task]) readonly -> List<Task>
    guarded claim has_same_tasks(result, tasks)
}

// The model agrees with each bound and each miss that the C module has reported.
pub spec fn was_always_right() -> Bool {
  (every Legacy.response_time(task, higher, blocking) returned bound {
    is_right_answer(task, higher, blocking, bound)
  })
    and every Legacy.response_times(ranking, blocking) returned bounds {
      are_right_answers(ranking, blocking, bounds)
    }
}

pub fn has_same_tasks(ranking: [Task], tasks: [Task]) -> Bool {
  claim result == is_permutation(ranking, tasks)

  (ranking + tasks).all(task => {
    ranking.count(other => other == task) == tasks.count(other => other == task)
  })
}
