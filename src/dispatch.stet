// Finds the highest job that's ready. A simulation asks that billions of times, so this remembers
// which jobs needn't be looked at yet. That stays true, since a period's start only moves later.

// A task's oldest unfinished job. From time 0 on, it's ready once its period has started.
pub data Job { period_start: Int, left: Int }

const group_size = 16

pub type Dispatcher {
  // No job above `position` is ready before `preemption`.
  pub readonly position: Size = 0,
  pub readonly preemption: Int = Int.max_value(),
  // The same for each group of neighbors, so that a search can pass over it in one step.
  idle_until: List<Int>,
}

pub fn Dispatcher.new(jobs: [Job]) -> Dispatcher {
  Dispatcher { idle_until: List.filled(jobs.size / group_size, Int.min_value()) }
}

pub inline fn Dispatcher.highest_ready(edit self, jobs: [Job], now: Int) -> Size {
  if now >= @preemption {
    @position = 0
    @preemption = Int.max_value()
  }

  while @position < jobs.size and jobs[@position].period_start > now {
    group = @position / group_size
    if group < @idle_until.size and @idle_until[group] > now {
      @preemption = min(@preemption, @idle_until[group])
      @position = (group + 1) * group_size
    } else {
      @preemption = min(@preemption, jobs[@position].period_start)
      @position += 1
      if @position % group_size == 0 {
        @idle_until[group] = earliest_start(jobs[@position - group_size..@position])
      }
    }
  }

  @position
}

fn earliest_start(jobs: [Job]) -> Int {
  var earliest = Int.max_value()
  for job in jobs { earliest = min(earliest, job.period_start) }
  earliest
}
