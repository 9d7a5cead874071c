// Why the simulation reaches the worst case. A task's first job only finishes once the hold and
// all the higher work that's ready by then are done, so the window until then is long enough for
// those and its own work.
part of simulation

// The task is still on its first job, and no more work has been done than there was time for.
spec fn is_waiting(
  ranking: [Task],
  watch: Watch,
  jobs: [Job],
  hold: Int,
  now: Int,
  at: Int,
) -> Bool {
  0 <= at < ranking.size
    and at < jobs.size
    and jobs[at].period_start == -ranking[at].jitter
    and every until: PositiveMicros {
      ranking[at].execution + watch.blocking + workload(ranking[..at], until)
        <= now + jobs[at].left + hold + total_backlog(ranking, jobs, at, until)
    }
}

spec fn all_waiting_or_reached(
  ranking: [Task],
  watch: Watch,
  jobs: [Job],
  hold: Int,
  worst: [Response],
  now: Int,
) -> Bool {
  watch.is_within(ranking) and worst.size == ranking.size and every at in watch.first..watch.end {
    worst[at].is_reached(ranking[at], ranking[..at], watch.blocking)
      or (worst[at].micros == 0 and is_waiting(ranking, watch, jobs, hold, now, at))
  }
}

spec fn are_first_jobs(ranking: [Task], jobs: [Job]) -> Bool {
  jobs.size == ranking.size and every at in 0..ranking.size {
    jobs[at].period_start == -ranking[at].jitter and jobs[at].left == ranking[at].execution
  }
}

proof fn all_start_waiting(ranking: [Task], watch: Watch, jobs: [Job], worst: [Response]) {
  require watch.is_within(ranking), are_first_jobs(ranking, jobs), worst.size == ranking.size
  require every response in worst { response.micros == 0 }
  claim all_waiting_or_reached(ranking, watch, jobs, watch.blocking, worst, 0)
}

proof fn all_wait_or_reach(
  ranking: [Task],
  watch: Watch,
  step: Step,
  earlier_worst: [Response],
  worst: [Response],
) {
  spec position = step.position

  require is_step(ranking, watch, step), worst.size == ranking.size
  require all_waiting_or_reached(
    ranking, watch, step.earlier, step.earlier_hold, earlier_worst, step.from,
  )
  require every at in 0..ranking.size { at == position or worst[at] == earlier_worst[at] }
  require if watch.first <= position < watch.end {
    is_within_every_bound(
      ranking[position],
      ranking[..position],
      watch.blocking,
      worst[position].micros,
    )
  }

  require if step.to - step.from == step.earlier[position].left
      and step.to - step.earlier[position].period_start > earlier_worst[position].micros {
    worst[position].is_finished
      and worst[position].micros == step.to - step.earlier[position].period_start
  } else {
    worst[position] == earlier_worst[position]
  }

  claim all_waiting_or_reached(ranking, watch, step.later, step.later_hold, worst, step.to)

  prove every at in watch.first..watch.end {
    worst[at].is_reached(ranking[at], ranking[..at], watch.blocking)
      or (worst[at].micros == 0
        and is_waiting(ranking, watch, step.later, step.later_hold, step.to, at))
  } by {
    waits_or_finishes(ranking, watch, step, at)
  }
}

proof fn waits_or_finishes(ranking: [Task], watch: Watch, step: Step, at: Int) {
  require is_step(ranking, watch, step), watch.first <= at < watch.end
  claim if is_waiting(ranking, watch, step.earlier, step.earlier_hold, step.from, at) {
    if at == step.position and step.to - step.from == step.earlier[at].left {
      ranking[at].execution + watch.blocking + workload(ranking[..at], step.to) <= step.to
    } else {
      is_waiting(ranking, watch, step.later, step.later_hold, step.to, at)
    }
  }

  prove every until: PositiveMicros {
    total_backlog(ranking, step.earlier, at, until) - total_backlog(ranking, step.later, at, until)
      <= if step.position < at { step.to - step.from } else { 0 }
  } by {
    step_shrinks_backlog(ranking, watch, step, at, until)
  }

  if at == step.position { no_backlog(ranking, step.earlier, at, step.to) }
}

proof fn no_backlog(ranking: [Task], jobs: [Job], count: Int, until: Int) {
  require 0 <= count <= jobs.size, every at in 0..count { jobs[at].period_start >= until }
  decreases count
  claim total_backlog(ranking, jobs, count, until) == 0

  if count > 0 { no_backlog(ranking, jobs, count - 1, until) }
}
