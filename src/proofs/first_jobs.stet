// Why the simulation reaches the worst case. A task's first job only finishes once the hold and
// all the higher work that's ready by then are done, so the window until then is long enough for
// those and its own work. processor.stet says where this fits in.
part of simulation

// The task is still on its first job, and no more work has been done than there was time for.
spec fn Processor.is_waiting(self, ranking: [Task], watch: Watch, at: Int) -> Bool {
  0 <= at < ranking.size
    and at < @jobs.size
    and @jobs[at].period_start == -ranking[at].jitter
    and every until: PositiveMicros {
      ranking[at].execution + watch.blocking + workload(ranking[..at], until)
        <= @now + @jobs[at].left + @blocking_left(watch) + total_backlog(ranking, @jobs, at, until)
    }
}

spec fn Processor.all_waiting_or_reached(self, ranking: [Task], watch: Watch) -> Bool {
  watch.is_within(ranking) and @worst.size == ranking.size and every at in watch.first..watch.end {
    @worst[at].is_reached(ranking[at], ranking[..at], watch.blocking)
      or (@worst[at].micros == 0 and @is_waiting(ranking, watch, at))
  }
}

proof fn all_start_waiting(ranking: [Task], watch: Watch, start: Processor) {
  require watch.is_within(ranking), start.is_at_start(ranking)
  claim start.all_waiting_or_reached(ranking, watch)
}

proof fn all_wait_or_reach(ranking: [Task], watch: Watch, step: Step) {
  require step.suits(ranking, watch), step.earlier.all_waiting_or_reached(ranking, watch)
  require step.later.all_within_bounds(ranking, watch)
  claim step.later.all_waiting_or_reached(ranking, watch)

  prove every at in watch.first..watch.end {
    step.later.worst[at].is_reached(ranking[at], ranking[..at], watch.blocking)
      or (step.later.worst[at].micros == 0 and step.later.is_waiting(ranking, watch, at))
  } by {
    waits_or_finishes(ranking, watch, step, at)
  }
}

proof fn waits_or_finishes(ranking: [Task], watch: Watch, step: Step, at: Int) {
  spec earlier = step.earlier
  spec later = step.later

  require step.suits(ranking, watch), watch.first <= at < watch.end

  claim if earlier.is_waiting(ranking, watch, at) {
    if at == step.position and step.micros() == earlier.jobs[at].left {
      ranking[at].execution + watch.blocking + workload(ranking[..at], later.now) <= later.now
    } else {
      later.is_waiting(ranking, watch, at)
    }
  }

  prove every until: PositiveMicros {
    total_backlog(ranking, earlier.jobs, at, until) - total_backlog(ranking, later.jobs, at, until)
      <= if step.position < at { step.micros() } else { 0 }
  } by {
    step_shrinks_backlog(ranking, step, at, until)
  }

  // The task only runs when no higher work is ready.
  if at == step.position { no_backlog(ranking, earlier.jobs, at, later.now) }
}

proof fn no_backlog(ranking: [Task], jobs: [Job], count: Int, until: Int) {
  require 0 <= count <= jobs.size, every at in 0..count { jobs[at].period_start >= until }
  decreases count
  claim total_backlog(ranking, jobs, count, until) == 0

  if count > 0 { no_backlog(ranking, jobs, count - 1, until) }
}
