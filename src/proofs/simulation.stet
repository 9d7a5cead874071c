// Why no simulated job takes longer than the inequality allows. Whenever a task and those above it
// have caught up, the inequality gives a time by which they'll have caught up again. Until then the
// processor works only for them, so their backlog shrinks as fast as the time that's left.
part of simulation

// The task's unfinished work, in the periods that start before `until`.
spec fn backlog(task: Task, job: Job, until: Int) -> Int {
  opaque
  if job.period_start >= until { return 0 }
  job.left + ((until - job.period_start).ceil_div(task.period) - 1) * task.execution
}

// The same for the `count` highest tasks together.
spec fn total_backlog(ranking: [Task], jobs: [Job], count: Int, until: Int) -> Int {
  decreases count

  if count <= 0 or count > ranking.size or count > jobs.size { return 0 }
  total_backlog(ranking, jobs, count - 1, until)
    + backlog(ranking[count - 1], jobs[count - 1], until)
}

// Each job has work left, and hasn't run before its period.
spec fn are_valid(ranking: [Task], jobs: [Job], now: Int) -> Bool {
  jobs.size == ranking.size and every at in 0..ranking.size {
    1 <= jobs[at].left <= ranking[at].execution
      and (jobs[at].period_start < now or jobs[at].left == ranking[at].execution)
  }
}

// The job ran for this long, and if that finished it, the next one has taken its place.
spec fn has_run(task: Task, earlier: Job, later: Job, micros: Int) -> Bool {
  if micros == earlier.left {
    later.period_start == earlier.period_start + task.period and later.left == task.execution
  } else {
    0 < micros < earlier.left
      and later.period_start == earlier.period_start
      and later.left == earlier.left - micros
  }
}

// The job at `position` was ready and ran from `from` to `to`, while no higher one was ready.
spec fn is_step(
  ranking: [Task],
  earlier: [Job],
  later: [Job],
  position: Int,
  from: Int,
  to: Int,
) -> Bool {
  are_valid(ranking, earlier, from)
    and are_valid(ranking, later, to)
    and 0 <= from < to <= u32.max_value()
    and 0 <= position < ranking.size
    and earlier[position].period_start <= from
    and has_run(ranking[position], earlier[position], later[position], to - from)
    and (every at in 0..position { to <= earlier[at].period_start })
    and every at in 0..ranking.size { at == position or later[at] == earlier[at] }
}

// The task at `at` and those above it will have caught up by `until`, which is within its bound.
spec fn catches_up(
  ranking: [Task],
  jobs: [Job],
  now: Int,
  at: Int,
  bound: Int,
  until: Int,
) -> Bool {
  0 <= at < jobs.size
    and now < until <= jobs[at].period_start + bound
    and total_backlog(ranking, jobs, at + 1, until) <= until - now
}

spec fn is_on_track(ranking: [Task], jobs: [Job], now: Int, at: Int, bound: Int) -> Bool {
  any until: Int { catches_up(ranking, jobs, now, at, bound, until) }
}

spec fn all_on_track(ranking: [Task], jobs: [Job], now: Int) -> Bool {
  opaque
  every at in 0..ranking.size {
    every bound: Micros {
      if is_in_time(ranking[at], ranking[..at], 0, bound) {
        is_on_track(ranking, jobs, now, at, bound)
      }
    }
  }
}

// None of the `count` highest tasks has a job whose input had to arrive before now.
spec fn have_caught_up(ranking: [Task], jobs: [Job], count: Int, now: Int) -> Bool {
  0 <= count <= ranking.size and count <= jobs.size and every at in 0..count {
    jobs[at].left == ranking[at].execution and jobs[at].period_start + ranking[at].jitter >= now
  }
}

proof fn all_stay_on_track(
  ranking: [Task],
  earlier: [Job],
  later: [Job],
  position: Int,
  from: Int,
  to: Int,
) {
  require is_step(ranking, earlier, later, position, from, to), all_on_track(ranking, earlier, from)
  claim all_on_track(ranking, later, to)

  prove every at in 0..ranking.size {
    every bound: Micros {
      if is_in_time(ranking[at], ranking[..at], 0, bound) {
        is_on_track(ranking, later, to, at, bound)
      }
    }
  } by {
    prove every until: Int {
      if catches_up(ranking, earlier, from, at, bound, until) {
        is_on_track(ranking, later, to, at, bound)
      }
    } by {
      stays_on_track(ranking, earlier, later, position, from, to, at, bound, until)
    }
  }
}

proof fn stays_on_track(
  ranking: [Task],
  earlier: [Job],
  later: [Job],
  position: Int,
  from: Int,
  to: Int,
  at: Int,
  bound: Int,
  until: Int,
) {
  require is_step(ranking, earlier, later, position, from, to)
  require 0 <= at < ranking.size, is_in_time(ranking[at], ranking[..at], 0, bound)
  require catches_up(ranking, earlier, from, at, bound, until)
  claim is_on_track(ranking, later, to, at, bound)

  if position > at {
    caught_up_is_on_track(ranking, later, to, at, bound)
    return
  }

  step_shrinks_backlog(ranking, earlier, later, position, from, to, at + 1, until)
  backlog_has_each_job(ranking, later, to, at + 1, until)
  if to < until {
    // The backlog has shrunk by just the time that passed, so the same `until` still does.
    prove catches_up(ranking, later, to, at, bound, until)
  } else {
    // The time is up, so no backlog is left, and a new window starts.
    caught_up_is_on_track(ranking, later, to, at, bound)
  }
}

// A job that's on track has time to finish within every bound.
proof fn respond_in_time(ranking: [Task], jobs: [Job], now: Int) {
  require are_valid(ranking, jobs, now), all_on_track(ranking, jobs, now)
  claim every at in 0..ranking.size {
    is_within_every_bound(
      ranking[at],
      ranking[..at],
      0,
      now + jobs[at].left - jobs[at].period_start,
    )
  } by {
    prove every bound: Micros {
      if is_in_time(ranking[at], ranking[..at], 0, bound) {
        now + jobs[at].left - jobs[at].period_start <= bound
      }
    } by {
      prove every until: Int {
        if catches_up(ranking, jobs, now, at, bound, until) {
          now + jobs[at].left - jobs[at].period_start <= bound
        }
      } by {
        backlog_has_each_job(ranking, jobs, now, at + 1, until)
      }
    }
  }
}

// The window has just one of the task's own jobs, since a deadline is no longer than a period.
proof fn caught_up_is_on_track(ranking: [Task], jobs: [Job], now: Int, at: Int, bound: Int) {
  require 0 <= at < ranking.size, is_in_time(ranking[at], ranking[..at], 0, bound)
  require 0 <= now <= u32.max_value(), have_caught_up(ranking, jobs, at + 1, now)
  claim is_on_track(ranking, jobs, now, at, bound)

  window = bound - ranking[at].jitter
  backlog_is_within_workload(ranking, jobs, now, at + 1, window)
}

proof fn backlog_is_within_workload(
  ranking: [Task],
  jobs: [Job],
  now: Int,
  count: Int,
  window: Int,
) {
  require have_caught_up(ranking, jobs, count, now), window > 0
  decreases count
  claim total_backlog(ranking, jobs, count, now + window) <= workload(ranking[..count], window)

  if count == 0 { return }
  backlog_is_within_workload(ranking, jobs, now, count - 1, window)
}

proof fn backlog_has_each_job(ranking: [Task], jobs: [Job], now: Int, count: Int, until: Int) {
  require are_valid(ranking, jobs, now), 0 <= count <= ranking.size
  decreases count
  claim total_backlog(ranking, jobs, count, until) >= 0
  claim every at in 0..count {
    jobs[at].period_start >= until or jobs[at].left <= total_backlog(ranking, jobs, count, until)
  }

  if count == 0 { return }
  backlog_has_each_job(ranking, jobs, now, count - 1, until)
}

proof fn step_shrinks_backlog(
  ranking: [Task],
  earlier: [Job],
  later: [Job],
  position: Int,
  from: Int,
  to: Int,
  count: Int,
  until: Int,
) {
  require is_step(ranking, earlier, later, position, from, to), 0 <= count <= ranking.size
  decreases count
  claim total_backlog(ranking, earlier, count, until) - total_backlog(ranking, later, count, until)
    == if position < count and earlier[position].period_start < until { to - from } else { 0 }

  if count == 0 { return }
  step_shrinks_backlog(ranking, earlier, later, position, from, to, count - 1, until)
}
