// Why no simulated job takes longer than the inequality allows. Whenever a task and those above it
// have caught up, the inequality gives a time by which they'll have caught up again. Until then the
// processor works only for them or for their blocker, so that work shrinks as fast as the time
// that's left. processor.stet says where this fits in.
part of simulation

// The task's unfinished work, in the periods that start before `until`.
spec fn backlog(task: Task, job: Job, until: Int) -> Int {
  opaque
  if job.period_start >= until { return 0 }
  job.left + ((until - job.period_start).ceil_div(task.period) - 1) * task.execution
}

// The same for the `count` highest tasks together.
spec fn total_backlog(ranking: [Task], jobs: [Job], count: Int, until: Int) -> Int {
  decreases count

  if count <= 0 or count > ranking.size or count > jobs.size { return 0 }
  total_backlog(ranking, jobs, count - 1, until)
    + backlog(ranking[count - 1], jobs[count - 1], until)
}

// The task at `at` and those above it will have caught up by `until`, which is within its bound.
spec fn Processor.catches_up(
  self,
  ranking: [Task],
  watch: Watch,
  at: Int,
  bound: Int,
  until: Int,
) -> Bool {
  0 <= at < @jobs.size
    and @now < until <= @jobs[at].period_start + bound
    and @blocking_left(watch) + total_backlog(ranking, @jobs, at + 1, until) <= until - @now
}

spec fn Processor.is_on_track(self, ranking: [Task], watch: Watch, at: Int, bound: Int) -> Bool {
  any until: Int { @catches_up(ranking, watch, at, bound, until) }
}

spec fn Processor.all_on_track(self, ranking: [Task], watch: Watch) -> Bool {
  opaque
  watch.is_within(ranking) and every at in watch.first..watch.end {
    every bound: Micros {
      if is_in_time(ranking[at], ranking[..at], watch.blocking, bound) {
        @is_on_track(ranking, watch, at, bound)
      }
    }
  }
}

// No watched job that has finished took longer than a bound.
spec fn Processor.all_within_bounds(self, ranking: [Task], watch: Watch) -> Bool {
  watch.is_within(ranking) and @worst.size == ranking.size and every at in watch.first..watch.end {
    is_within_every_bound(ranking[at], ranking[..at], watch.blocking, @worst[at].micros)
  }
}

// None of the `count` highest tasks has a job whose input had to arrive before now.
spec fn Processor.has_caught_up(self, ranking: [Task], count: Int) -> Bool {
  0 <= count <= ranking.size and count <= @jobs.size and every at in 0..count {
    @jobs[at].left == ranking[at].execution and @jobs[at].period_start + ranking[at].jitter >= @now
  }
}

proof fn all_start_on_track(ranking: [Task], watch: Watch, start: Processor) {
  require watch.is_within(ranking), start.is_at_start(ranking)
  claim start.all_on_track(ranking, watch)

  prove every at in watch.first..watch.end {
    every bound: Micros {
      if is_in_time(ranking[at], ranking[..at], watch.blocking, bound) {
        start.is_on_track(ranking, watch, at, bound)
      }
    }
  } by {
    caught_up_is_on_track(ranking, watch, start, at, bound)
  }
}

proof fn all_stay_on_track(ranking: [Task], watch: Watch, step: Step) {
  require step.suits(ranking, watch), step.earlier.all_on_track(ranking, watch)
  claim step.later.all_on_track(ranking, watch)

  prove every at in watch.first..watch.end {
    every bound: Micros {
      if is_in_time(ranking[at], ranking[..at], watch.blocking, bound) {
        step.later.is_on_track(ranking, watch, at, bound)
      }
    }
  } by {
    prove every until: Int {
      if step.earlier.catches_up(ranking, watch, at, bound, until) {
        step.later.is_on_track(ranking, watch, at, bound)
      }
    } by {
      stays_on_track(ranking, watch, step, at, bound, until)
    }
  }
}

proof fn stays_on_track(
  ranking: [Task],
  watch: Watch,
  step: Step,
  at: Int,
  bound: Int,
  until: Int,
) {
  spec earlier = step.earlier
  spec later = step.later

  require step.suits(ranking, watch), watch.first <= at < watch.end
  require is_in_time(ranking[at], ranking[..at], watch.blocking, bound)
  require earlier.catches_up(ranking, watch, at, bound, until)

  claim later.is_on_track(ranking, watch, at, bound)

  if step.position > at and later.blocking_left(watch) == earlier.blocking_left(watch) {
    caught_up_is_on_track(ranking, watch, later, at, bound)
    return
  }

  step_shrinks_backlog(ranking, step, at + 1, until)
  backlog_has_each_job(ranking, later, at + 1, until)
  if later.now < until {
    // The backlog or the blocking has shrunk by just the time that passed, so the same `until`
    // still does.
    prove later.catches_up(ranking, watch, at, bound, until)
  } else {
    // The time is up, so no backlog is left, and a new window starts.
    caught_up_is_on_track(ranking, watch, later, at, bound)
  }
}

// A job that's on track has time to finish within every bound.
proof fn respond_in_time(ranking: [Task], watch: Watch, processor: Processor) {
  require processor.is_valid(ranking), watch.is_within(ranking)
  require processor.all_on_track(ranking, watch)
  claim every at in watch.first..watch.end {
    is_within_every_bound(ranking[at], ranking[..at], watch.blocking, processor.least_response(at))
  } by {
    prove every bound: Micros {
      if is_in_time(ranking[at], ranking[..at], watch.blocking, bound) {
        processor.least_response(at) <= bound
      }
    } by {
      prove every until: Int {
        if processor.catches_up(ranking, watch, at, bound, until) {
          processor.least_response(at) <= bound
        }
      } by {
        backlog_has_each_job(ranking, processor, at + 1, until)
      }
    }
  }
}

// The window has just one of the task's own jobs, since a deadline is no longer than a period.
proof fn caught_up_is_on_track(
  ranking: [Task],
  watch: Watch,
  processor: Processor,
  at: Int,
  bound: Int,
) {
  require 0 <= at < ranking.size, is_in_time(ranking[at], ranking[..at], watch.blocking, bound)
  require processor.has_caught_up(ranking, at + 1), processor.blocking_left(watch) <= watch.blocking
  claim processor.is_on_track(ranking, watch, at, bound)

  window = bound - ranking[at].jitter
  backlog_is_within_workload(ranking, processor, at + 1, window)
}

proof fn backlog_is_within_workload(
  ranking: [Task],
  processor: Processor,
  count: Int,
  window: Int,
) {
  require processor.has_caught_up(ranking, count), window > 0
  decreases count
  claim total_backlog(ranking, processor.jobs, count, processor.now + window)
    <= workload(ranking[..count], window)

  if count == 0 { return }
  backlog_is_within_workload(ranking, processor, count - 1, window)
}

proof fn backlog_has_each_job(ranking: [Task], processor: Processor, count: Int, until: Int) {
  spec jobs = processor.jobs

  require processor.is_valid(ranking), 0 <= count <= ranking.size
  decreases count

  claim total_backlog(ranking, jobs, count, until) >= 0
  claim every at in 0..count {
    jobs[at].period_start >= until or jobs[at].left <= total_backlog(ranking, jobs, count, until)
  }

  if count == 0 { return }
  backlog_has_each_job(ranking, processor, count - 1, until)
}

proof fn step_shrinks_backlog(ranking: [Task], step: Step, count: Int, until: Int) {
  require step.is_valid(ranking), 0 <= count <= ranking.size
  decreases count
  claim total_backlog(ranking, step.earlier.jobs, count, until)
      - total_backlog(ranking, step.later.jobs, count, until)
    == if step.position < count and step.earlier.jobs[step.position].period_start < until {
      step.micros()
    } else {
      0
    }

  if count == 0 { return }
  step_shrinks_backlog(ranking, step, count - 1, until)
}
