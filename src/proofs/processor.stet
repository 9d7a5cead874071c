// Why a run shows each task's worst case. This is the first of the simulation's three proof files.
// It describes a processor and a step, and joins the two halves of the argument:
//
// - on_track.stet shows that no response is longer than the inequality allows.
// - first_jobs.stet shows that a task's first response satisfies the inequality, or is a miss.
//
// Each half has a fact that's true at the start, and that every step keeps. `is_worst_case` is both
// of them, and `has_shown_the_worst` draws the conclusion once the run pauses.
//
// Runs can share their start because, while only higher tasks run, it makes no difference whether
// the lock has been taken yet. So the unblocked run is the start of every lower task's worst case,
// with any blocking.
part of simulation

// The positions whose worst case a run plays, and how long it blocks them.
spec data Watch { first: Int, end: Int, blocking: Int }

spec fn Watch.is_within(self, ranking: [Task]) -> Bool {
  0 <= @first and @end <= ranking.size and 0 <= @blocking
}

// The positions from `first` down that the blocker blocks, or with none, all of them.
spec fn watch_from(first: Int, ranking: [Task], blocker: Blocker?) -> Watch {
  Watch { first, end: blocker?.holder else ranking.size, blocking: blocker?.micros else 0 }
}

// Each job has work left, and hasn't run before its period. A holder's job outlasts its lock.
spec fn Processor.is_valid(self, ranking: [Task]) -> Bool {
  @jobs.size == ranking.size
    and @worst.size == ranking.size
    and @dispatcher.is_true_of(@jobs)
    and (every at in 0..ranking.size {
      1 <= @jobs[at].left <= ranking[at].execution
        and (@jobs[at].period_start < @now or @jobs[at].left == ranking[at].execution)
    })
    and if @lock is some(lock) and lock.left > 0 {
      lock.holder < ranking.size
        and lock.left <= @jobs[lock.holder].left
        and @jobs[lock.holder].period_start <= 0
    } else {
      true
    }
}

spec fn Processor.is_at_start(self, ranking: [Task]) -> Bool {
  @is_valid(ranking) and @now == 0 and @lock is none and every at in 0..ranking.size {
    @jobs[at].period_start == -ranking[at].jitter
      and @jobs[at].left == ranking[at].execution
      and @worst[at].micros == 0
  }
}

spec fn Processor.has_paused(self, count: Int) -> Bool {
  count <= @jobs.size
    and (@now >= @horizon or every at in 0..count { @jobs[at].period_start > @now })
}

// The response of the task's unfinished job, if it ran from now until it was done.
spec fn Processor.least_response(self, at: Int) -> Int {
  if 0 <= at < @jobs.size { @now + @jobs[at].left - @jobs[at].period_start } else { 0 }
}

// A lock that's been taken blocks all of the watched tasks, for no longer than their blocking.
spec fn Processor.suits(self, ranking: [Task], watch: Watch) -> Bool {
  watch.is_within(ranking)
    and if @lock is some(lock) {
      lock.ceiling <= watch.first and watch.end <= lock.holder and lock.left <= watch.blocking
    } else {
      true
    }
}

// Until the lock is taken, all of the blocking is still to come.
spec fn Processor.blocking_left(self, watch: Watch) -> Int {
  if @lock is some(lock) { lock.left } else { watch.blocking }
}

// Playing the `count` highest tasks lets no watched task run ahead of a lock that's yet to be
// taken.
spec fn Processor.may_play(self, count: Int, watch: Watch) -> Bool {
  @lock is not none or watch.blocking == 0 or count <= watch.first
}

// One time around the loop in `play`, in which the job at `position` ran.
spec data Step { earlier: Processor, later: Processor, position: Int }

spec fn Step.micros(self) -> Int { @later.now - @earlier.now }

spec fn Step.is_valid(self, ranking: [Task]) -> Bool {
  Step { earlier, later, position } = self
  if not (earlier.is_valid(ranking) and later.is_valid(ranking) and 0 <= position < ranking.size) {
    return false
  }

  (job, next) = (earlier.jobs[position], later.jobs[position])
  response = later.now - job.period_start

  // It's the holder and had the lock, or else no higher job was ready.
  had_its_turn = if earlier.lock is some(lock) and lock.left > 0 and position >= lock.ceiling {
    position == lock.holder
      and later.lock is some(rest)
      and rest.holder == lock.holder
      and rest.ceiling == lock.ceiling
      and rest.left == lock.left - @micros()
  } else {
    later.lock == earlier.lock
      and every at in 0..position { later.now <= earlier.jobs[at].period_start }
  }

  // If it has finished, the task's next job has taken its place.
  has_run = if @micros() == job.left {
    next.period_start == job.period_start + ranking[position].period
      and next.left == ranking[position].execution
  } else {
    next.period_start == job.period_start and next.left == job.left - @micros()
  }

  is_recorded = if @micros() == job.left and response > earlier.worst[position].micros {
    later.worst[position].is_finished and later.worst[position].micros == response
  } else {
    later.worst[position] == earlier.worst[position]
  }

  job.period_start <= earlier.now < later.now
    and had_its_turn
    and has_run
    and is_recorded
    and every at in 0..ranking.size {
      at == position
        or (later.jobs[at] == earlier.jobs[at] and later.worst[at] == earlier.worst[at])
    }
}

// It's a step of the watched tasks' worst case.
spec fn Step.suits(self, ranking: [Task], watch: Watch) -> Bool {
  @is_valid(ranking) and @earlier.suits(ranking, watch) and @earlier.may_play(@position + 1, watch)
}

// Each watched task is still on its first job, or has shown its worst case. No job of theirs is
// going to exceed a bound, and none has so far.
spec fn Processor.is_worst_case(self, ranking: [Task], watch: Watch) -> Bool {
  opaque
  @suits(ranking, watch)
    and @all_waiting_or_reached(ranking, watch)
    and @all_on_track(ranking, watch)
    and @all_within_bounds(ranking, watch)
}

// Only the `count` highest tasks have run, and any worst case of the others can carry on from here.
spec fn Processor.can_branch(self, ranking: [Task], count: Int) -> Bool {
  0 <= count
    and @lock is none
    and @is_valid(ranking)
    and (every at in count..ranking.size {
      @jobs[at].left == ranking[at].execution and @jobs[at].period_start <= 0
    })
    and every watch: Watch {
      if watch.is_within(ranking) and count <= watch.first { @is_worst_case(ranking, watch) }
    }
}

// Playing the `count` highest tasks has kept to each worst case that `earlier` was in.
spec fn Processor.continues(self, earlier: Processor, ranking: [Task], count: Size) -> Bool {
  @horizon == earlier.horizon
    and @jobs.size == earlier.jobs.size
    and (@lock is none) == (earlier.lock is none)
    and (@lock is not none or every at in count..@jobs.size { @jobs[at] == earlier.jobs[at] })
    and every watch: Watch {
      if earlier.may_play(count, watch) and earlier.is_worst_case(ranking, watch) {
        @is_worst_case(ranking, watch)
      }
    }
}

proof fn can_branch_at_the_start(ranking: [Task], start: Processor) {
  require start.is_at_start(ranking)
  claim every watch: Watch {
    if watch.is_within(ranking) { start.is_worst_case(ranking, watch) }
  } by {
    all_start_waiting(ranking, watch, start)
    all_start_on_track(ranking, watch, start)
  }
}

// Taking the lock changes neither the jobs nor the blocking that's left.
proof fn taking_the_lock_continues(
  ranking: [Task],
  watch: Watch,
  earlier: Processor,
  later: Processor,
) {
  require earlier.is_worst_case(ranking, watch), later.suits(ranking, watch)
  require later == Processor { ..earlier, lock: later.lock }
  require later.blocking_left(watch) == earlier.blocking_left(watch)
  claim later.is_worst_case(ranking, watch)
}

proof fn step_continues(ranking: [Task], step: Step) {
  require step.is_valid(ranking)
  claim every watch: Watch {
    if step.earlier.may_play(step.position + 1, watch)
        and step.earlier.is_worst_case(ranking, watch) {
      step.later.is_worst_case(ranking, watch)
    }
  } by {
    respond_in_time(ranking, watch, step.earlier)
    all_stay_on_track(ranking, watch, step)
    all_wait_or_reach(ranking, watch, step)
  }
}

// Whichever is longest, of a task's finished jobs and its unfinished one, is its worst case.
proof fn has_shown_the_worst(ranking: [Task], count: Size, watch: Watch, paused: Processor) {
  require paused.is_valid(ranking), paused.is_worst_case(ranking, watch)
  require watch.is_within(ranking), paused.has_paused(count)
  require every at in 0..count { ranking[at].deadline <= paused.horizon }
  claim every at in watch.first..min(watch.end, count) {
    unfinished = paused.least_response(at)
    if unfinished > paused.worst[at].micros {
      unfinished > ranking[at].deadline
        and is_within_every_bound(ranking[at], ranking[..at], watch.blocking, unfinished)
    } else {
      paused.worst[at].is_worst(ranking[at], ranking[..at], watch.blocking)
    }
  }

  respond_in_time(ranking, watch, paused)
}
