// Finds the highest job that's ready. A simulation asks that billions of times, so this remembers
// which jobs needn't be looked at yet. That stays true, since a period's start only moves later.
import ./model { Micros }

// A task's oldest unfinished job. From time 0 on, it's ready once its period has started.
pub data Job { period_start: Int, left: Micros }

// No job above `position` is ready before `preemption`.
pub data Turn { position: Size, preemption: Int }

const from_the_top = Turn { position: 0, preemption: Int.max_value() }
const group_size = 16

pub type Dispatcher {
  last: Turn = from_the_top,
  // For each full group of neighbors, a time before which none of them is ready.
  idle_until: List<Int>,
}

pub spec fn Dispatcher.is_true_of(self, jobs: [Job]) -> Bool {
  @last.position <= jobs.size
    and @idle_until.size == jobs.size / group_size
    and (every at in 0..@last.position { @last.preemption <= jobs[at].period_start })
    and every at in 0..@idle_until.size * group_size {
      @idle_until[at / group_size] <= jobs[at].period_start
    }
}

pub fn Dispatcher.new(jobs: [Job]) -> Dispatcher {
  claim result.is_true_of(jobs)

  Dispatcher { idle_until: List.filled(jobs.size / group_size, Int.min_value()) }
}

// The turn of the highest job that's ready. Its position is the number of jobs if none is.
pub inline fn Dispatcher.next_turn(edit self, jobs: [Job], now: Micros) -> Turn {
  proved require @is_true_of(jobs)
  claim terminates
  claim @is_true_of(jobs) and now < result.preemption
  claim result.position == jobs.size
    or (result.position < jobs.size and jobs[result.position].period_start <= now)
  claim every at in 0..result.position { result.preemption <= jobs[at].period_start }

  // The search carries on from the last turn, unless a higher job may have become ready.
  var turn = if now < @last.preemption { @last } else { from_the_top }
  while turn.position < jobs.size and jobs[turn.position].period_start > now {
    decreases jobs.size - turn.position

    group = turn.position / group_size
    if group < @idle_until.size and @idle_until[group] > now {
      turn.preemption = min(turn.preemption, @idle_until[group])
      turn.position = (group + 1) * group_size
    } else {
      turn.preemption = min(turn.preemption, jobs[turn.position].period_start)
      turn.position += 1
      if turn.position % group_size == 0 {
        @idle_until[group] = earliest_start(jobs[turn.position - group_size..turn.position])
      }
    }
  }

  @last = turn
  turn
}

fn earliest_start(jobs: [Job]) -> Int {
  claim every job in jobs { result <= job.period_start }

  var earliest = Int.max_value()
  for job in jobs { earliest = min(earliest, job.period_start) }
  earliest
}
