// Finds the highest job that's ready. A simulation asks that billions of times, so this remembers
// which jobs needn't be looked at yet. That stays true, since a period's start only moves later.
import ./model { Micros }

// A task's oldest unfinished job. From time 0 on, it's ready once its period has started.
pub data Job { period_start: Int, left: Int }

// The job at `position` is the highest that's ready, and no higher one is before `preemption`.
pub data Turn { position: Size, preemption: Int }

const group_size = 16

pub type Dispatcher {
  // No job above `position` is ready before `preemption`.
  position: Size = 0,
  preemption: Int = Int.max_value(),
  // For each full group of neighbors, a time before which none of them is ready.
  idle_until: List<Int>,
}

pub spec fn Dispatcher.is_true_of(self, jobs: [Job]) -> Bool {
  @position <= jobs.size
    and @idle_until.size == jobs.size / group_size
    and (every at in 0..@position { @preemption <= jobs[at].period_start })
    and every at in 0..@idle_until.size * group_size {
      @idle_until[at / group_size] <= jobs[at].period_start
    }
}

pub fn Dispatcher.new(jobs: [Job]) -> Dispatcher {
  claim result.is_true_of(jobs)

  Dispatcher { idle_until: List.filled(jobs.size / group_size, Int.min_value()) }
}

// The position is the number of jobs if none is ready.
pub inline fn Dispatcher.next_turn(edit self, jobs: [Job], now: Micros) -> Turn {
  proved require @is_true_of(jobs)
  claim terminates
  claim @is_true_of(jobs) and now < result.preemption
  claim result.position == jobs.size
    or (result.position < jobs.size and jobs[result.position].period_start <= now)
  claim every at in 0..result.position { result.preemption <= jobs[at].period_start }

  if now >= @preemption {
    @position = 0
    @preemption = Int.max_value()
  }

  while @position < jobs.size and jobs[@position].period_start > now {
    decreases jobs.size - @position

    group = @position / group_size
    if group < @idle_until.size and @idle_until[group] > now {
      @preemption = min(@preemption, @idle_until[group])
      @position = (group + 1) * group_size
    } else {
      @preemption = min(@preemption, jobs[@position].period_start)
      @position += 1
      if @position % group_size == 0 {
        @idle_until[group] = earliest_start(jobs[@position - group_size..@position])
      }
    }
  }

  Turn { position: @position, preemption: @preemption }
}

fn earliest_start(jobs: [Job]) -> Int {
  claim every job in jobs { result <= job.period_start }

  var earliest = Int.max_value()
  for job in jobs { earliest = min(earliest, job.period_start) }
  earliest
}
