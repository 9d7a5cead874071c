// Plays a ranking out on a processor, as a cross-check. It uses nothing from the C module.
//
// It plays the model's worst case. Every task's first input arrives at time 0, as late as it may,
// and all later inputs are on time. A job that misses its deadline still runs to its end.
//
// In a run with a blocker, the holder's first job has just taken the lock at time 0, and keeps it
// until it has run for the hold. No other lock is taken.
import ./locks { Blocker, can_all_block, wait_for }
import ./model { Micros, PositiveMicros, Task, is_in_time, is_within_every_bound, workload }

part proofs/simulation, proofs/first_jobs

// A stretch of time in which one job ran.
pub data Slice { position: Size, from: Int, to: Int, due: Int }

// If the job hadn't finished when the simulation ended, `micros` is the least that it could take.
pub data Response { micros: Int, is_finished: Bool }

pub data Run {
  end: Int,
  worst: List<Response>,  // The longest response of each task in the ranking.
}

// A task's oldest unfinished job. From time 0 on, it's ready once its period has started.
data Job { period_start: Int, left: Int }

spec fn Response.is_reached(self, task: Task, higher: [Task], blocking: Int) -> Bool {
  @micros > task.deadline or (@is_finished and is_in_time(task, higher, blocking, @micros))
}

// It's no longer than the response-time inequality allows, and the worst case is really reached:
// the task is seen to miss its deadline, or else this response satisfies the inequality.
pub spec fn Response.is_worst(self, task: Task, higher: [Task], blocking: Int) -> Bool {
  is_within_every_bound(task, higher, blocking, @micros) and @is_reached(task, higher, blocking)
}

// Runs until the processor is first idle, since no work carries over from there. If it's never
// idle, the longest deadline is enough for every first job to have finished or missed.
pub inline fn run(ranking: [Task], blocker: Blocker?, on_slice: fn(Slice)) -> Run {
  run_for_top(ranking, ranking.size, blocker, on_slice)
}

// Takes each task's response from a run with its own blocker. If there are fewer blockers than
// tasks, the lower tasks only take part as holders.
pub fn run_each(ranking: [Task], blockers: [Blocker?]) -> Run {
  proved require blockers.size <= ranking.size and can_all_block(blockers, ranking)
  claim terminates
  claim result.worst.size == blockers.size
  claim every at in 0..blockers.size {
    result.worst[at].is_worst(ranking[at], ranking[..at], wait_for(blockers[at]))
  }

  // A hold only reorders the work, so this run's end is every run's.
  var outcome = run(ranking[..blockers.size], none, _ => {})

  // Neighbors often have the same blocker, and then the run for the lowest does for them all.
  var played: Blocker? = none, responses = List<Response>()
  for at, blocker in reverse blockers {
    // The tasks from `at` down have their own runs' responses, and the rest still have the first's.
    invariant outcome.worst.size == blockers.size and every other in 0..blockers.size {
      blocking = if other < at { 0 } else { wait_for(blockers[other]) }
      outcome.worst[other].is_worst(ranking[other], ranking[..other], blocking)
    }

    invariant if played is some(held) {
      at <= responses.size <= ranking.size and every other in held.ceiling..at {
        responses[other].is_worst(ranking[other], ranking[..other], held.micros)
      }
    }

    if blocker is none { continue }
    if blocker != played {
      responses = run_for_top(ranking, at + 1, blocker, _ => {}).worst
      played = blocker
    }

    outcome.worst[at] = responses[at]
  }

  outcome
}

// Stops as soon as none of the `count` highest tasks is ready. They've had their longest responses
// by then, and the rest of the run can be far longer. This is inline so that a run with no blocker
// pays nothing for locks in its loop.
inline fn run_for_top(ranking: [Task], count: Size, blocker: Blocker?, on_slice: fn(Slice)) -> Run {
  require count <= ranking.size
  require if blocker is some(held) {
    held.holder < ranking.size and held.micros <= ranking[held.holder].execution
  }

  claim terminates
  claim result.worst.size == count

  // The run is the worst case of each task that the blocker blocks, or with none, of every task.
  spec watch = Watch {
    first: blocker?.ceiling else 0,
    end: min(count, blocker?.holder else count),
    blocking: wait_for(blocker),
  }

  claim every at in watch.first..watch.end {
    result.worst[at].is_worst(ranking[at], ranking[..at], watch.blocking)
  }

  horizon = ranking.map(task => task.deadline).max() else return Run { end: 0, worst: [] }
  var jobs = ranking.map(task => Job { period_start: -task.jitter, left: task.execution })
  var worst = ranking.map(_ => Response { micros: 0, is_finished: false }), now = 0
  var hold_left: Int = wait_for(blocker)
  proof all_start_waiting(ranking, watch, jobs, worst)
  proof all_start_on_track(ranking, watch, jobs)
  while now < horizon {
    invariant 0 <= hold_left <= watch.blocking and are_valid(ranking, jobs, now)
    invariant if hold_left > 0 and blocker is some(held) {
      hold_left <= jobs[held.holder].left and jobs[held.holder].period_start <= 0
    }

    // Each task is still on its first job, or has shown its worst case.
    invariant all_waiting_or_reached(ranking, watch, jobs, hold_left, worst, now)

    // No job is going to exceed a bound, and none has so far.
    invariant all_on_track(ranking, watch, jobs, hold_left, now)
    invariant every at in watch.first..watch.end {
      is_within_every_bound(ranking[at], ranking[..at], watch.blocking, worst[at].micros)
    }

    var position = jobs[..count].find_where(job => job.period_start <= now) else break
    var rank = position, most = jobs[position].left

    // With the lock, the holder runs as if it were just above the ceiling.
    if hold_left > 0 and blocker is some(held) and position >= held.ceiling {
      position = held.holder
      rank = held.ceiling
      most = hold_left
    }

    var stop = min(now + most, horizon)
    for at, higher in jobs[..rank] {
      invariant now < stop <= min(now + most, horizon)
      invariant every above in 0..at { stop <= jobs[above].period_start }

      stop = min(stop, higher.period_start)
    }

    spec (earlier, earlier_hold, earlier_worst, from) = (jobs, hold_left, worst, now)
    proof respond_in_time(ranking, watch, jobs, hold_left, now)
    task = ranking[position]
    edit job = jobs[position]
    on_slice(Slice { position, from: now, to: stop, due: job.period_start + task.deadline })
    job.left -= stop - now
    if rank != position { hold_left -= stop - now }
    now = stop
    if job.left == 0 {
      worst[position].keep_longer(job.response(now))
      job = Job { period_start: job.period_start + task.period, left: task.execution }
    }

    spec step = Step {
      earlier,
      later: jobs,
      earlier_hold,
      later_hold: hold_left,
      position,
      from,
      to: now,
    }

    proof all_stay_on_track(ranking, watch, step)
    proof all_wait_or_reach(ranking, watch, step, earlier_worst, worst)
  }

  proof respond_in_time(ranking, watch, jobs, hold_left, now)
  for position, job in jobs { worst[position].keep_longer(job.response(now)) }

  worst.truncate(count)
  Run { end: now, worst }
}

fn Job.response(self, now: Int) -> Response {
  Response { micros: now + @left - @period_start, is_finished: @left == 0 }
}

fn Response.keep_longer(edit self, other: Response) {
  if other.micros > @micros { self = other }
}
