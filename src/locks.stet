// Finds who can block whom in a ranking. A lock's *ceiling* is the position of its highest user.
// While a task holds the lock, only the tasks above that ceiling can preempt it.
import ./model { Micros, PositiveMicros, Task }

// A hold that keeps the tasks from `ceiling` down to just above `holder` waiting.
pub data Blocker { holder: Size, ceiling: Size, lock: Text, micros: PositiveMicros }

pub fn ceilings(ranking: [Task]) -> Map<Text, Size> {
  var found = Map<Text, Size>()
  for position, task in ranking {
    for hold in task.holds {
      if not found.has(hold.lock) { found[hold.lock] = position }
    }
  }

  found
}

// The longest hold that can block each task. Ties go to the highest holder, then to its first hold.
pub fn blockers(ranking: [Task]) -> List<Blocker?> {
  ceiling_of = ceilings(ranking)
  var longest = List<Blocker?>.filled(ranking.size, none)
  for holder, task in ranking {
    for hold in task.holds {
      ceiling = ceiling_of.get(hold.lock) else panic("every lock has a ceiling")
      for at in ceiling..holder {
        if hold.micros > wait_for(longest[at]) {
          longest[at] = Blocker { holder, ceiling, lock: hold.lock, micros: hold.micros }
        }
      }
    }
  }

  longest
}

pub fn wait_for(blocker: Blocker?) -> Micros { blocker?.micros else 0 }

// How long `lower` can block the lowest of `upper`, whichever task that is.
pub fn blocking(upper: [Task], lower: [Task]) -> Micros {
  used = ceilings(upper)
  var longest: Micros = 0
  for task in lower {
    for hold in task.holds {
      if used.has(hold.lock) { longest = max(longest, hold.micros) }
    }
  }

  longest
}
