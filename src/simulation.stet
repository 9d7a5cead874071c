// Plays a ranking out on a processor, as a cross-check. It uses nothing from the C module.
//
// It plays the model's worst case. Every task's first input arrives at time 0, as late as it may,
// and all later inputs are on time. A job that misses its deadline still runs to its end.
//
// In a run with a blocker, the holder's first job takes the lock before it has done any work, and
// keeps it until it has run for the hold. No other lock is taken. In `run`, which timelines draw,
// that's at time 0. `run_each` lets the higher tasks catch up first, so that its runs can share
// their start. The blocked task's response is the same either way.
import ./dispatch { Dispatcher, Job }
import ./locks { Blocker, can_all_block, wait_for }
import ./model { Micros, PositiveMicros, Task, is_in_time, is_within_every_bound, workload }

// The first of these says how the proof fits together.
part proofs/processor, proofs/on_track, proofs/first_jobs

// A stretch of time in which one job ran.
pub data Slice { position: Size, from: Int, to: Int, due: Int }

// If the job hadn't finished when the simulation ended, `micros` is the least that it could take.
pub data Response { micros: Int, is_finished: Bool }

pub data Run {
  end: Int,
  worst: List<Response>,  // The longest response of each task in the ranking.
}

// A lock that's been taken. It's released once its holder has run for `left` more.
data TakenLock { holder: Size, ceiling: Size, left: Micros } where ceiling < holder

// A run that's under way.
data Processor {
  now: Micros = 0,
  // If it's never idle, the longest deadline is enough for every first job to have finished or
  // missed.
  horizon: Micros,
  jobs: List<Job>,
  dispatcher: Dispatcher,
  worst: List<Response>,  // Of the jobs that have finished.
  lock: TakenLock? = none,
}

spec fn Response.is_reached(self, task: Task, higher: [Task], blocking: Int) -> Bool {
  @micros > task.deadline or (@is_finished and is_in_time(task, higher, blocking, @micros))
}

// It's no longer than the response-time inequality allows, and the worst case is really reached:
// the task is seen to miss its deadline, or else this response satisfies the inequality.
pub spec fn Response.is_worst(self, task: Task, higher: [Task], blocking: Int) -> Bool {
  is_within_every_bound(task, higher, blocking, @micros) and @is_reached(task, higher, blocking)
}

// Runs until the processor is first idle, since no work carries over from there.
pub inline fn run(ranking: [Task], blocker: Blocker?, on_slice: fn(Slice)) -> Run {
  require if blocker is some(held) {
    held.holder < ranking.size and held.micros <= ranking[held.holder].execution
  }

  claim terminates
  claim result.worst.size == ranking.size

  // The run is the worst case of each task that the blocker blocks, or with none, of every task.
  spec watch = watch_from(blocker?.ceiling else 0, ranking, blocker)
  claim every at in watch.first..watch.end {
    result.worst[at].is_worst(ranking[at], ranking[..at], wait_for(blocker))
  }

  var processor = Processor(ranking, ranking.size)
  processor.take_lock(blocker)
  processor.play(ranking, ranking.size, on_slice)
  proof has_shown_the_worst(ranking, ranking.size, watch, processor)
  Run { end: processor.now, worst: List.filled_by(ranking.size, at => processor.longest(at)) }
}

// Takes each task's response from a run with its own blocker, and the end from the last of those.
// If there are fewer blockers than tasks, the lower tasks only take part as holders.
pub fn run_each(ranking: [Task], blockers: [Blocker?]) -> Run {
  proved require blockers.size <= ranking.size and can_all_block(blockers, ranking)
  claim terminates
  claim result.worst.size == blockers.size
  claim every at in 0..blockers.size {
    result.worst[at].is_worst(ranking[at], ranking[..at], wait_for(blockers[at]))
  }

  var unblocked = Processor(ranking, blockers.size)
  var own = copy unblocked, worst = List<Response>()
  spec var first = 0  // The highest task that `own` is for.
  for at, blocker in blockers {
    invariant worst.size == at and every done in 0..at {
      worst[done].is_worst(ranking[done], ranking[..done], wait_for(blockers[done]))
    }

    // Any task from `at` down can still branch off, and `own` is the last task's worst case.
    invariant own.horizon == unblocked.horizon
    invariant unblocked.can_branch(ranking, at)
    invariant if at > 0 {
      own.is_valid(ranking)
        and own.is_worst_case(ranking, watch_from(first, ranking, blockers[at - 1]))
        and (own.lock is none) == (blockers[at - 1] is none)
        and (blockers[at - 1]?.ceiling else 0) <= first < at
    }

    // A task waits both for the hold and for those above it to catch up, and their order makes no
    // difference to it. So the hold is played second, and all the runs share what comes before it.
    // A neighbor with the same blocker just carries the run on.
    if at == 0 or blocker != blockers[at - 1] {
      unblocked.play(ranking, at, _ => {})
      own = copy unblocked
      own.take_lock(blocker)
      spec first = at
      proof taking_the_lock_continues(ranking, watch_from(at, ranking, blocker), unblocked, own)
    }

    spec watch = watch_from(first, ranking, blocker)
    prove own.may_play(at + 1, watch) and own.is_worst_case(ranking, watch)
    own.play(ranking, at + 1, _ => {})
    proof has_shown_the_worst(ranking, at + 1, watch, own)
    worst.push(own.longest(at))
  }

  Run { end: own.now, worst }
}

// Only the `timed` highest tasks decide how long it may run.
fn Processor.new(ranking: [Task], timed: Size) -> Processor {
  require timed <= ranking.size
  claim every at in 0..timed { ranking[at].deadline <= result.horizon }
  claim result.can_branch(ranking, 0) by { can_branch_at_the_start(ranking, result) }

  jobs = ranking.map(task => Job { period_start: -task.jitter, left: task.execution })
  Processor {
    horizon: ranking[..timed].map(task => task.deadline).max() else 0,
    dispatcher: Dispatcher(jobs),
    jobs,
    worst: ranking.map(_ => Response { micros: 0, is_finished: false }),
  }
}

fn Processor.take_lock(edit self, blocker: Blocker?) {
  @lock =
    blocker.map(held => TakenLock { holder: held.holder, ceiling: held.ceiling, left: held.micros })
}

// Pauses as soon as none of the `count` highest tasks is ready. They've had their longest responses
// by then, and the rest of the run can be far longer. This is inline for speed.
inline fn Processor.play(edit self, ranking: [Task], count: Size, on_slice: fn(Slice)) {
  proved require count <= ranking.size and @is_valid(ranking)
  claim terminates
  claim @is_valid(ranking) and @has_paused(count) and @continues(old self, ranking, count)

  while @now < @horizon {
    // Each step keeps to the worst cases that the run began with.
    invariant @is_valid(ranking) and @continues(old self, ranking, count)
    decreases @horizon - @now

    spec earlier = self
    now = @now
    turn = @dispatcher.next_turn(@jobs, now)
    if turn.position >= count { break }
    var position = turn.position, micros = min(turn.preemption, @horizon) - now

    // While it has the lock, the holder takes the turn of any task that isn't above the ceiling.
    if edit @lock is some(lock) and lock.left > 0 and turn.position >= lock.ceiling {
      position = lock.holder
      micros = min(micros, lock.left)
      lock.left -= micros
    }

    task = ranking[position]
    edit job = @jobs[position]
    micros = min(micros, job.left)
    stop = now + micros
    on_slice(Slice { position, from: now, to: stop, due: job.period_start + task.deadline })
    job.left -= micros
    @now = stop
    if job.left == 0 {
      @worst[position].keep_longer(Response.of(job, stop))
      job = Job { period_start: job.period_start + task.period, left: task.execution }
    }

    proof step_continues(ranking, Step { earlier, later: self, position })
  }
}

// The task's longest response so far, counting the job that it hasn't finished.
fn Processor.longest(self, at: Size) -> Response {
  var longest = @worst[at]
  longest.keep_longer(Response.of(@jobs[at], @now))
  longest
}

fn Response.of(job: Job, now: Int) -> Response {
  Response { micros: now + job.left - job.period_start, is_finished: job.left == 0 }
}

fn Response.keep_longer(edit self, other: Response) {
  if other.micros > @micros { self = other }
}
