// Why runs can share their start. While only higher tasks run, it makes no difference whether a
// hold is waiting. So the unblocked run is the start of every lower task's worst case, with any
// blocking.
part of simulation

// The positions from `first` down that the blocker blocks, or with none, all of them.
spec fn watch_from(first: Int, ranking: [Task], blocker: Blocker?) -> Watch {
  Watch { first, end: blocker?.holder else ranking.size, blocking: blocker?.micros else 0 }
}

// Playing the `count` highest tasks with this blocker keeps to the watched positions' worst case.
spec fn Watch.is_played(self, ranking: [Task], count: Int, blocker: Blocker?) -> Bool {
  @is_within(ranking)
    and if blocker is some(held) {
      @blocking == held.micros and held.ceiling <= @first and @end <= held.holder
    } else {
      @blocking == 0 or count <= @first
    }
}

spec fn Processor.is_valid(self, ranking: [Task], blocker: Blocker?) -> Bool {
  are_valid(ranking, @jobs, @now)
    and @worst.size == ranking.size
    and @dispatcher.is_true_of(@jobs)
    and if blocker is some(held) and @hold_left > 0 {
      held.holder < ranking.size
        and @hold_left <= min(held.micros, @jobs[held.holder].left)
        and @jobs[held.holder].period_start <= 0
    } else {
      true
    }
}

// With no blocker yet, all of the blocking is still to come.
spec fn Processor.blocking_left(self, watch: Watch, blocker: Blocker?) -> Int {
  if blocker is none { watch.blocking } else { @hold_left }
}

// Each watched task is still on its first job, or has shown its worst case. No job of theirs is
// going to exceed a bound, and none has so far.
spec fn is_worst_so_far(
  ranking: [Task],
  watch: Watch,
  jobs: [Job],
  hold: Int,
  worst: [Response],
  now: Int,
) -> Bool {
  opaque
  all_waiting_or_reached(ranking, watch, jobs, hold, worst, now)
    and all_on_track(ranking, watch, jobs, hold, now)
    and every at in watch.first..watch.end {
      is_within_every_bound(ranking[at], ranking[..at], watch.blocking, worst[at].micros)
    }
}

spec fn Processor.is_worst_case(self, ranking: [Task], watch: Watch, blocker: Blocker?) -> Bool {
  is_worst_so_far(ranking, watch, @jobs, @blocking_left(watch, blocker), @worst, @now)
}

// Only the `count` highest tasks have run, and any worst case of the others can carry on from here.
spec fn Processor.can_branch(self, ranking: [Task], count: Int) -> Bool {
  0 <= count
    and @is_valid(ranking, none)
    and (every at in count..ranking.size {
      @jobs[at].left == ranking[at].execution and @jobs[at].period_start <= 0
    })
    and every watch: Watch {
      if watch.is_within(ranking) and count <= watch.first { @is_worst_case(ranking, watch, none) }
    }
}

spec fn Processor.continues(
  self,
  earlier: Processor,
  ranking: [Task],
  count: Size,
  blocker: Blocker?,
) -> Bool {
  @horizon == earlier.horizon
    and @jobs.size == earlier.jobs.size
    and (blocker is not none or every at in count..@jobs.size { @jobs[at] == earlier.jobs[at] })
    and every watch: Watch {
      if watch.is_played(ranking, count, blocker)
          and earlier.is_worst_case(ranking, watch, blocker) {
        @is_worst_case(ranking, watch, blocker)
      }
    }
}

spec fn Processor.has_paused(self, count: Int) -> Bool {
  count <= @jobs.size
    and (@now >= @horizon or every at in 0..count { @jobs[at].period_start > @now })
}

proof fn can_branch_at_the_start(ranking: [Task], start: Processor) {
  require start.is_valid(ranking, none), start.now == 0, are_first_jobs(ranking, start.jobs)
  require every response in start.worst { response.micros == 0 }
  claim every watch: Watch {
    if watch.is_within(ranking) { start.is_worst_case(ranking, watch, none) }
  } by {
    all_start_waiting(ranking, watch, start.jobs, start.worst)
    all_start_on_track(ranking, watch, start.jobs)
  }
}

// One turn of the loop is a step of every worst case that's being played.
proof fn step_continues(
  ranking: [Task],
  count: Size,
  blocker: Blocker?,
  earlier: Processor,
  later: Processor,
  position: Size,
) {
  spec micros = later.now - earlier.now

  require earlier.is_valid(ranking, blocker), are_valid(ranking, later.jobs, later.now)
  require position < ranking.size, later.worst.size == ranking.size
  require earlier.jobs[position].period_start <= earlier.now
  require has_run(ranking[position], earlier.jobs[position], later.jobs[position], micros)
  require every at in 0..ranking.size {
    at == position or (later.jobs[at] == earlier.jobs[at] and later.worst[at] == earlier.worst[at])
  }

  require if blocker is some(held) and earlier.hold_left > 0 and position >= held.ceiling {
    position == held.holder and later.hold_left == earlier.hold_left - micros
  } else {
    position < count
      and later.hold_left == earlier.hold_left
      and every at in 0..position { later.now <= earlier.jobs[at].period_start }
  }

  require if micros == earlier.jobs[position].left
      and later.now - earlier.jobs[position].period_start > earlier.worst[position].micros {
    later.worst[position].is_finished
      and later.worst[position].micros == later.now - earlier.jobs[position].period_start
  } else {
    later.worst[position] == earlier.worst[position]
  }

  claim every watch: Watch {
    if watch.is_played(ranking, count, blocker) and earlier.is_worst_case(ranking, watch, blocker) {
      later.is_worst_case(ranking, watch, blocker)
    }
  } by {
    step = Step {
      earlier: earlier.jobs,
      later: later.jobs,
      earlier_hold: earlier.blocking_left(watch, blocker),
      later_hold: later.blocking_left(watch, blocker),
      position,
      from: earlier.now,
      to: later.now,
    }

    respond_in_time(ranking, watch, step.earlier, step.earlier_hold, step.from)
    all_stay_on_track(ranking, watch, step)
    all_wait_or_reach(ranking, watch, step, earlier.worst, later.worst)
  }
}

// Whichever is longest, of a task's finished jobs and its unfinished one, is its worst case.
proof fn has_shown_the_worst(
  ranking: [Task],
  count: Size,
  watch: Watch,
  blocker: Blocker?,
  paused: Processor,
) {
  require paused.is_valid(ranking, blocker), paused.is_worst_case(ranking, watch, blocker)
  require watch.is_within(ranking), paused.has_paused(count)
  require every at in 0..count { ranking[at].deadline <= paused.horizon }
  claim every at in watch.first..min(watch.end, count) {
    unfinished = paused.now + paused.jobs[at].left - paused.jobs[at].period_start
    if unfinished > paused.worst[at].micros {
      unfinished > ranking[at].deadline
        and is_within_every_bound(ranking[at], ranking[..at], watch.blocking, unfinished)
    } else {
      paused.worst[at].is_worst(ranking[at], ranking[..at], watch.blocking)
    }
  }

  respond_in_time(ranking, watch, paused.jobs, paused.blocking_left(watch, blocker), paused.now)
}
