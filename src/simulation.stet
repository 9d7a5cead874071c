// Plays a ranking out on a processor, as a cross-check. It uses nothing from the C module.
//
// It plays the model's worst case. Every task's first input arrives at time 0, as late as it may,
// and all later inputs are on time. A job that misses its deadline still runs to its end.
import ./model { Micros, PositiveMicros, Task, is_in_time, is_within_every_bound, workload }

part proofs/simulation, proofs/first_jobs

// A stretch of time in which one job ran.
pub data Slice { position: Size, from: Int, to: Int, due: Int }

// If the job hadn't finished when the simulation ended, `micros` is the least that it could take.
pub data Response { micros: Int, is_finished: Bool }

pub data Run {
  end: Int,
  worst: List<Response>,  // The longest response of each task in the ranking.
}

// A task's oldest unfinished job. From time 0 on, it's ready once its period has started.
data Job { period_start: Int, left: Int }

pub spec fn Response.is_reached(self, task: Task, higher: [Task]) -> Bool {
  @micros > task.deadline or (@is_finished and is_in_time(task, higher, @micros))
}

// Runs until the processor is first idle, since no work carries over from there. If it's never
// idle, the longest deadline is enough for every first job to have finished or missed.
pub fn run(ranking: [Task], on_slice: fn(Slice)) -> Run {
  claim terminates
  claim result.worst.size == ranking.size

  // No job takes longer than the response-time inequality allows.
  claim every at in 0..ranking.size {
    is_within_every_bound(ranking[at], ranking[..at], result.worst[at].micros)
  }

  // And the worst case is really reached: each task is seen to miss its deadline, or else its
  // response satisfies the inequality.
  claim every at in 0..ranking.size { result.worst[at].is_reached(ranking[at], ranking[..at]) }

  horizon = ranking.map(task => task.deadline).max() else return Run { end: 0, worst: [] }
  var jobs = ranking.map(task => Job { period_start: -task.jitter, left: task.execution })
  var worst = ranking.map(_ => Response { micros: 0, is_finished: false }), now = 0
  proof all_start_waiting(ranking, jobs, worst)
  while now < horizon {
    // Each task is still on its first job, or has shown its worst case.
    invariant all_waiting_or_reached(ranking, jobs, worst, now)

    // No job is going to exceed a bound, and none has so far.
    invariant all_on_track(ranking, jobs, now)
    invariant every at in 0..ranking.size {
      is_within_every_bound(ranking[at], ranking[..at], worst[at].micros)
    }

    position = jobs.find_where(job => job.period_start <= now) else break
    var stop = min(now + jobs[position].left, horizon)
    for at, higher in jobs[..position] {
      invariant now < stop <= min(now + jobs[position].left, horizon)
      invariant every above in 0..at { stop <= jobs[above].period_start }

      stop = min(stop, higher.period_start)
    }

    spec (earlier, earlier_worst, from) = (jobs, worst, now)
    proof respond_in_time(ranking, jobs, now)
    task = ranking[position]
    edit job = jobs[position]
    on_slice(Slice { position, from: now, to: stop, due: job.period_start + task.deadline })
    job.left -= stop - now
    now = stop
    if job.left == 0 {
      worst[position].keep_longer(job.response(now))
      job = Job { period_start: job.period_start + task.period, left: task.execution }
    }

    proof all_stay_on_track(ranking, earlier, jobs, position, from, now)
    proof all_wait_or_reach(ranking, earlier, jobs, earlier_worst, worst, position, from, now)
  }

  proof respond_in_time(ranking, jobs, now)
  for position, job in jobs { worst[position].keep_longer(job.response(now)) }

  Run { end: now, worst }
}

fn Job.response(self, now: Int) -> Response {
  Response { micros: now + @left - @period_start, is_finished: @left == 0 }
}

fn Response.keep_longer(edit self, other: Response) {
  if other.micros > @micros { self = other }
}
