// Why runs can share their start. While only higher tasks run, it makes no difference whether a
// hold is waiting. So the unblocked run is the start of every lower task's worst case, with any
// blocking.
part of simulation

// The positions from `first` down that the blocker blocks, or with none, all of them.
spec fn watch_from(first: Int, ranking: [Task], blocker: Blocker?) -> Watch {
  Watch { first, end: blocker?.holder else ranking.size, blocking: blocker?.micros else 0 }
}

// Playing the `count` highest tasks lets no watched task run ahead of a lock that's yet to be
// taken.
spec fn Processor.may_play(self, count: Int, watch: Watch) -> Bool {
  @lock is not none or watch.blocking == 0 or count <= watch.first
}

spec fn Processor.is_valid(self, ranking: [Task]) -> Bool {
  are_valid(ranking, @jobs, @now)
    and @worst.size == ranking.size
    and @dispatcher.is_true_of(@jobs)
    and if @lock is some(lock) and lock.left > 0 {
      lock.holder < ranking.size
        and lock.left <= @jobs[lock.holder].left
        and @jobs[lock.holder].period_start <= 0
    } else {
      true
    }
}

// A lock that's been taken blocks all of the watched tasks, for no longer than their blocking.
spec fn Processor.suits(self, ranking: [Task], watch: Watch) -> Bool {
  watch.is_within(ranking)
    and if @lock is some(lock) {
      lock.ceiling <= watch.first and watch.end <= lock.holder and lock.left <= watch.blocking
    } else {
      true
    }
}

// Until the lock is taken, all of the blocking is still to come.
spec fn Processor.blocking_left(self, watch: Watch) -> Int {
  if @lock is some(lock) { lock.left } else { watch.blocking }
}

// Each watched task is still on its first job, or has shown its worst case. No job of theirs is
// going to exceed a bound, and none has so far.
spec fn is_worst_so_far(
  ranking: [Task],
  watch: Watch,
  jobs: [Job],
  hold: Int,
  worst: [Response],
  now: Int,
) -> Bool {
  opaque
  all_waiting_or_reached(ranking, watch, jobs, hold, worst, now)
    and all_on_track(ranking, watch, jobs, hold, now)
    and every at in watch.first..watch.end {
      is_within_every_bound(ranking[at], ranking[..at], watch.blocking, worst[at].micros)
    }
}

spec fn Processor.is_worst_case(self, ranking: [Task], watch: Watch) -> Bool {
  @suits(ranking, watch)
    and is_worst_so_far(ranking, watch, @jobs, @blocking_left(watch), @worst, @now)
}

// Only the `count` highest tasks have run, and any worst case of the others can carry on from here.
spec fn Processor.can_branch(self, ranking: [Task], count: Int) -> Bool {
  0 <= count
    and @lock is none
    and @is_valid(ranking)
    and (every at in count..ranking.size {
      @jobs[at].left == ranking[at].execution and @jobs[at].period_start <= 0
    })
    and every watch: Watch {
      if watch.is_within(ranking) and count <= watch.first { @is_worst_case(ranking, watch) }
    }
}

spec fn Processor.continues(self, earlier: Processor, ranking: [Task], count: Size) -> Bool {
  @horizon == earlier.horizon
    and @jobs.size == earlier.jobs.size
    and (@lock is none) == (earlier.lock is none)
    and (@lock is not none or every at in count..@jobs.size { @jobs[at] == earlier.jobs[at] })
    and every watch: Watch {
      if earlier.may_play(count, watch) and earlier.is_worst_case(ranking, watch) {
        @is_worst_case(ranking, watch)
      }
    }
}

spec fn Processor.has_paused(self, count: Int) -> Bool {
  count <= @jobs.size
    and (@now >= @horizon or every at in 0..count { @jobs[at].period_start > @now })
}

proof fn can_branch_at_the_start(ranking: [Task], start: Processor) {
  require start.is_valid(ranking),
    start.now == 0,
    start.lock is none,
    are_first_jobs(ranking, start.jobs)
  require every response in start.worst { response.micros == 0 }
  claim every watch: Watch {
    if watch.is_within(ranking) { start.is_worst_case(ranking, watch) }
  } by {
    all_start_waiting(ranking, watch, start.jobs, start.worst)
    all_start_on_track(ranking, watch, start.jobs)
  }
}

// One turn of the loop is a step of every worst case that's being played.
proof fn step_continues(
  ranking: [Task],
  count: Size,
  earlier: Processor,
  later: Processor,
  position: Size,
) {
  spec micros = later.now - earlier.now

  require earlier.is_valid(ranking), are_valid(ranking, later.jobs, later.now)
  require position < ranking.size, later.worst.size == ranking.size
  require earlier.jobs[position].period_start <= earlier.now
  require has_run(ranking[position], earlier.jobs[position], later.jobs[position], micros)
  require every at in 0..ranking.size {
    at == position or (later.jobs[at] == earlier.jobs[at] and later.worst[at] == earlier.worst[at])
  }

  require if earlier.lock is some(lock) and lock.left > 0 and position >= lock.ceiling {
    position == lock.holder
      and later.lock is some(rest)
      and rest.holder == lock.holder
      and rest.ceiling == lock.ceiling
      and rest.left == lock.left - micros
  } else {
    position < count
      and later.lock == earlier.lock
      and every at in 0..position { later.now <= earlier.jobs[at].period_start }
  }

  require if micros == earlier.jobs[position].left
      and later.now - earlier.jobs[position].period_start > earlier.worst[position].micros {
    later.worst[position].is_finished
      and later.worst[position].micros == later.now - earlier.jobs[position].period_start
  } else {
    later.worst[position] == earlier.worst[position]
  }

  claim every watch: Watch {
    if earlier.may_play(count, watch) and earlier.is_worst_case(ranking, watch) {
      later.is_worst_case(ranking, watch)
    }
  } by {
    step = Step {
      earlier: earlier.jobs,
      later: later.jobs,
      earlier_hold: earlier.blocking_left(watch),
      later_hold: later.blocking_left(watch),
      position,
      from: earlier.now,
      to: later.now,
    }

    respond_in_time(ranking, watch, step.earlier, step.earlier_hold, step.from)
    all_stay_on_track(ranking, watch, step)
    all_wait_or_reach(ranking, watch, step, earlier.worst, later.worst)
  }
}

// Whichever is longest, of a task's finished jobs and its unfinished one, is its worst case.
proof fn has_shown_the_worst(ranking: [Task], count: Size, watch: Watch, paused: Processor) {
  require paused.is_valid(ranking), paused.is_worst_case(ranking, watch)
  require watch.is_within(ranking), paused.has_paused(count)
  require every at in 0..count { ranking[at].deadline <= paused.horizon }
  claim every at in watch.first..min(watch.end, count) {
    unfinished = paused.now + paused.jobs[at].left - paused.jobs[at].period_start
    if unfinished > paused.worst[at].micros {
      unfinished > ranking[at].deadline
        and is_within_every_bound(ranking[at], ranking[..at], watch.blocking, unfinished)
    } else {
      paused.worst[at].is_worst(ranking[at], ranking[..at], watch.blocking)
    }
  }

  respond_in_time(ranking, watch, paused.jobs, paused.blocking_left(watch), paused.now)
}
