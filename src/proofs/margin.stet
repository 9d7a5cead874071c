// Why bisection finds the largest margin: a longer execution time never turns a miss into a pass.
part of margin

proof fn too_long_misses(ranking: [Task], task: Task, least: Int) {
  require ranking.has(task), task.execution * least > task.deadline * 1000
  claim any at in 0..ranking.size { ranking[at] == task and misses_from(ranking, at, least) }

  if ranking.find(task) is some(at) {
    prove every scale: Int {
      every grown: List<Task> {
        if scale >= least and is_scaled(grown, ranking, scale) {
          not meets_deadline(grown[at], grown[..at])
        }
      }
    } by {
      prove grown[at].execution > grown[at].deadline
      prove every window: model.PositiveMicros { workload(grown[..at], window) >= 0 }
    }

    prove misses_from(ranking, at, least)
  }
}

proof fn a_miss_stays(ranking: [Task], tried: [Task], at: Int, least: Int) {
  require 0 <= at < ranking.size, is_scaled(tried, ranking, least)
  claim meets_deadline(tried[at], tried[..at]) or misses_from(ranking, at, least)

  prove every scale: Int {
    every grown: List<Task> {
      if scale >= least and is_scaled(grown, ranking, scale) {
        meets_deadline(tried[at], tried[..at]) or not meets_deadline(grown[at], grown[..at])
      }
    }
  } by {
    prove every task in ranking { task.execution * least <= task.execution * scale }
    shorter_is_easier(tried, grown, at)
  }
}

proof fn shorter_is_easier(shorter: [Task], longer: [Task], at: Int) {
  require is_no_longer(shorter, longer), 0 <= at < longer.size
  claim if meets_deadline(longer[at], longer[..at]) { meets_deadline(shorter[at], shorter[..at]) }

  prove every response: model.Micros {
    if is_in_time(longer[at], longer[..at], response) {
      is_in_time(shorter[at], shorter[..at], response)
    }
  } by {
    shorter_is_less_work(shorter, longer, at, response - longer[at].jitter)
  }
}

proof fn shorter_is_less_work(shorter: [Task], longer: [Task], count: Int, window: Int) {
  require is_no_longer(shorter, longer), 0 <= count <= longer.size, window >= 0
  decreases count
  claim workload(shorter[..count], window) <= workload(longer[..count], window)

  if count > 0 { shorter_is_less_work(shorter, longer, count - 1, window) }
}
