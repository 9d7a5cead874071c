// Why no simulated job takes longer than the inequality allows. Whenever a task and those above it
// have caught up, the inequality gives a time by which they'll have caught up again. Until then the
// processor works only for them or on the hold, so that work shrinks as fast as the time that's
// left.
part of simulation

// The positions whose worst case a run plays, and how long it blocks them.
spec data Watch { first: Int, end: Int, blocking: Int }

spec fn Watch.is_within(self, ranking: [Task]) -> Bool {
  0 <= @first and @end <= ranking.size and 0 <= @blocking
}

// One turn of the simulation's loop. The holds are how long the holder still has to keep its lock.
spec data Step {
  earlier: List<Job>,
  later: List<Job>,
  earlier_hold: Int,
  later_hold: Int,
  position: Int,
  from: Int,
  to: Int,
}

// The task's unfinished work, in the periods that start before `until`.
spec fn backlog(task: Task, job: Job, until: Int) -> Int {
  opaque
  if job.period_start >= until { return 0 }
  job.left + ((until - job.period_start).ceil_div(task.period) - 1) * task.execution
}

// The same for the `count` highest tasks together.
spec fn total_backlog(ranking: [Task], jobs: [Job], count: Int, until: Int) -> Int {
  decreases count

  if count <= 0 or count > ranking.size or count > jobs.size { return 0 }
  total_backlog(ranking, jobs, count - 1, until)
    + backlog(ranking[count - 1], jobs[count - 1], until)
}

// Each job has work left, and hasn't run before its period.
spec fn are_valid(ranking: [Task], jobs: [Job], now: Int) -> Bool {
  jobs.size == ranking.size and every at in 0..ranking.size {
    1 <= jobs[at].left <= ranking[at].execution
      and (jobs[at].period_start < now or jobs[at].left == ranking[at].execution)
  }
}

// The job ran for this long, and if that finished it, the next one has taken its place.
spec fn has_run(task: Task, earlier: Job, later: Job, micros: Int) -> Bool {
  if micros == earlier.left {
    later.period_start == earlier.period_start + task.period and later.left == task.execution
  } else {
    0 < micros < earlier.left
      and later.period_start == earlier.period_start
      and later.left == earlier.left - micros
  }
}

// The job at `position` was ready and ran from `from` to `to`. Either no higher one was ready, and
// it didn't pass a holder that it should wait for, or it's the holder and had the lock.
spec fn is_step(ranking: [Task], watch: Watch, step: Step) -> Bool {
  Step { earlier, later, earlier_hold, later_hold, position, from, to } = step
  watch.is_within(ranking)
    and are_valid(ranking, earlier, from)
    and are_valid(ranking, later, to)
    and 0 <= from < to <= u32.max_value()
    and 0 <= position < ranking.size
    and 0 <= later_hold <= earlier_hold <= watch.blocking
    and earlier[position].period_start <= from
    and has_run(ranking[position], earlier[position], later[position], to - from)
    and (every at in 0..ranking.size { at == position or later[at] == earlier[at] })
    and if later_hold == earlier_hold {
      (earlier_hold == 0 or position < watch.first)
        and every at in 0..position { to <= earlier[at].period_start }
    } else {
      position >= watch.end and earlier_hold - later_hold == to - from
    }
}

// The task at `at` and those above it will have caught up by `until`, which is within its bound.
spec fn catches_up(
  ranking: [Task],
  jobs: [Job],
  hold: Int,
  now: Int,
  at: Int,
  bound: Int,
  until: Int,
) -> Bool {
  0 <= at < jobs.size
    and now < until <= jobs[at].period_start + bound
    and hold + total_backlog(ranking, jobs, at + 1, until) <= until - now
}

spec fn is_on_track(
  ranking: [Task],
  jobs: [Job],
  hold: Int,
  now: Int,
  at: Int,
  bound: Int,
) -> Bool {
  any until: Int { catches_up(ranking, jobs, hold, now, at, bound, until) }
}

spec fn all_on_track(ranking: [Task], watch: Watch, jobs: [Job], hold: Int, now: Int) -> Bool {
  opaque
  watch.is_within(ranking) and every at in watch.first..watch.end {
    every bound: Micros {
      if is_in_time(ranking[at], ranking[..at], watch.blocking, bound) {
        is_on_track(ranking, jobs, hold, now, at, bound)
      }
    }
  }
}

// None of the `count` highest tasks has a job whose input had to arrive before now.
spec fn have_caught_up(ranking: [Task], jobs: [Job], count: Int, now: Int) -> Bool {
  0 <= count <= ranking.size and count <= jobs.size and every at in 0..count {
    jobs[at].left == ranking[at].execution and jobs[at].period_start + ranking[at].jitter >= now
  }
}

proof fn all_start_on_track(ranking: [Task], watch: Watch, jobs: [Job]) {
  require watch.is_within(ranking), are_first_jobs(ranking, jobs)
  claim all_on_track(ranking, watch, jobs, watch.blocking, 0)

  prove every at in watch.first..watch.end {
    every bound: Micros {
      if is_in_time(ranking[at], ranking[..at], watch.blocking, bound) {
        is_on_track(ranking, jobs, watch.blocking, 0, at, bound)
      }
    }
  } by {
    caught_up_is_on_track(ranking, watch, jobs, watch.blocking, 0, at, bound)
  }
}

proof fn all_stay_on_track(ranking: [Task], watch: Watch, step: Step) {
  require is_step(ranking, watch, step)
  require all_on_track(ranking, watch, step.earlier, step.earlier_hold, step.from)
  claim all_on_track(ranking, watch, step.later, step.later_hold, step.to)

  prove every at in watch.first..watch.end {
    every bound: Micros {
      if is_in_time(ranking[at], ranking[..at], watch.blocking, bound) {
        is_on_track(ranking, step.later, step.later_hold, step.to, at, bound)
      }
    }
  } by {
    prove every until: Int {
      if catches_up(ranking, step.earlier, step.earlier_hold, step.from, at, bound, until) {
        is_on_track(ranking, step.later, step.later_hold, step.to, at, bound)
      }
    } by {
      stays_on_track(ranking, watch, step, at, bound, until)
    }
  }
}

proof fn stays_on_track(
  ranking: [Task],
  watch: Watch,
  step: Step,
  at: Int,
  bound: Int,
  until: Int,
) {
  require is_step(ranking, watch, step), watch.first <= at < watch.end
  require is_in_time(ranking[at], ranking[..at], watch.blocking, bound)
  require catches_up(ranking, step.earlier, step.earlier_hold, step.from, at, bound, until)
  claim is_on_track(ranking, step.later, step.later_hold, step.to, at, bound)

  if step.position > at and step.later_hold == step.earlier_hold {
    caught_up_is_on_track(ranking, watch, step.later, step.later_hold, step.to, at, bound)
    return
  }

  step_shrinks_backlog(ranking, watch, step, at + 1, until)
  backlog_has_each_job(ranking, step.later, step.to, at + 1, until)
  if step.to < until {
    // The backlog or the hold has shrunk by just the time that passed, so the same `until` still
    // does.
    prove catches_up(ranking, step.later, step.later_hold, step.to, at, bound, until)
  } else {
    // The time is up, so no backlog is left, and a new window starts.
    caught_up_is_on_track(ranking, watch, step.later, step.later_hold, step.to, at, bound)
  }
}

// A job that's on track has time to finish within every bound.
proof fn respond_in_time(ranking: [Task], watch: Watch, jobs: [Job], hold: Int, now: Int) {
  require watch.is_within(ranking), hold >= 0
  require are_valid(ranking, jobs, now), all_on_track(ranking, watch, jobs, hold, now)
  claim every at in watch.first..watch.end {
    is_within_every_bound(
      ranking[at],
      ranking[..at],
      watch.blocking,
      now + jobs[at].left - jobs[at].period_start,
    )
  } by {
    prove every bound: Micros {
      if is_in_time(ranking[at], ranking[..at], watch.blocking, bound) {
        now + jobs[at].left - jobs[at].period_start <= bound
      }
    } by {
      prove every until: Int {
        if catches_up(ranking, jobs, hold, now, at, bound, until) {
          now + jobs[at].left - jobs[at].period_start <= bound
        }
      } by {
        backlog_has_each_job(ranking, jobs, now, at + 1, until)
      }
    }
  }
}

// The window has just one of the task's own jobs, since a deadline is no longer than a period.
proof fn caught_up_is_on_track(
  ranking: [Task],
  watch: Watch,
  jobs: [Job],
  hold: Int,
  now: Int,
  at: Int,
  bound: Int,
) {
  require 0 <= at < ranking.size, is_in_time(ranking[at], ranking[..at], watch.blocking, bound)
  require 0 <= now <= u32.max_value(), have_caught_up(ranking, jobs, at + 1, now)
  require hold <= watch.blocking
  claim is_on_track(ranking, jobs, hold, now, at, bound)

  window = bound - ranking[at].jitter
  backlog_is_within_workload(ranking, jobs, now, at + 1, window)
}

proof fn backlog_is_within_workload(
  ranking: [Task],
  jobs: [Job],
  now: Int,
  count: Int,
  window: Int,
) {
  require have_caught_up(ranking, jobs, count, now), window > 0
  decreases count
  claim total_backlog(ranking, jobs, count, now + window) <= workload(ranking[..count], window)

  if count == 0 { return }
  backlog_is_within_workload(ranking, jobs, now, count - 1, window)
}

proof fn backlog_has_each_job(ranking: [Task], jobs: [Job], now: Int, count: Int, until: Int) {
  require are_valid(ranking, jobs, now), 0 <= count <= ranking.size
  decreases count
  claim total_backlog(ranking, jobs, count, until) >= 0
  claim every at in 0..count {
    jobs[at].period_start >= until or jobs[at].left <= total_backlog(ranking, jobs, count, until)
  }

  if count == 0 { return }
  backlog_has_each_job(ranking, jobs, now, count - 1, until)
}

proof fn step_shrinks_backlog(ranking: [Task], watch: Watch, step: Step, count: Int, until: Int) {
  require is_step(ranking, watch, step), 0 <= count <= ranking.size
  decreases count
  claim total_backlog(ranking, step.earlier, count, until)
      - total_backlog(ranking, step.later, count, until)
    == if step.position < count and step.earlier[step.position].period_start < until {
      step.to - step.from
    } else {
      0
    }

  if count == 0 { return }
  step_shrinks_backlog(ranking, watch, step, count - 1, until)
}
