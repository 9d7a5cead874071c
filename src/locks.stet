// Finds who can block whom in a ranking. A lock's *ceiling* is the position of its highest user.
// While a task holds the lock, only the tasks above that ceiling can preempt it.
import ./model { Hold, Micros, PositiveMicros, Task, blocking_at, is_used, longest_hold }

part proofs/locks

// A hold that keeps the tasks from `ceiling` down to just above `holder` waiting.
pub data Blocker { holder: Size, ceiling: Size, lock: Text, micros: PositiveMicros }
  where ceiling < holder

// The position of the lock's highest user.
pub spec fn is_ceiling(ranking: [Task], lock: Str, position: Int) -> Bool {
  0 <= position < ranking.size
    and ranking[position].holds.any(hold => hold.lock == lock)
    and not is_used(lock, ranking[..position])
}

// It's one of the ranking's holds, and can block the task at `at`.
pub spec fn Blocker.can_block(self, ranking: [Task], at: Int) -> Bool {
  @ceiling <= at < @holder < ranking.size
    and is_ceiling(ranking, @lock, @ceiling)
    and any hold in ranking[@holder].holds { hold.lock == @lock and hold.micros == @micros }
}

pub spec fn can_all_block(blockers: [Blocker?], ranking: [Task]) -> Bool {
  every at in 0..blockers.size {
    if blockers[at] is some(blocker) { blocker.can_block(ranking, at) }
  }
}

pub fn ceilings(ranking: [Task]) -> Map<Text, Size> {
  claim every lock: Text { result.has(lock) == is_used(lock, ranking) }
  claim every lock, position in result { is_ceiling(ranking, lock, position) }

  var found = Map<Text, Size>()
  for position, task in ranking {
    for entry, hold in task.holds {
      invariant every lock: Text {
        found.has(lock)
          == (is_used(lock, ranking[..position])
            or task.holds[..entry].any(other => other.lock == lock))
      }

      if not found.has(hold.lock) { found[hold.lock] = position }
    }
  }

  found
}

// The longest hold that can block each task. Ties go to the highest holder, then to its first hold.
pub fn blockers(ranking: [Task]) -> List<Blocker?> {
  claim result.size == ranking.size and can_all_block(result, ranking)
  claim every at in 0..ranking.size { wait_for(result[at]) == blocking_at(ranking, at) }

  ceiling_of = ceilings(ranking)
  var longest = List<Blocker?>.filled(ranking.size, none)
  for holder, task in ranking {
    invariant longest.size == ranking.size and can_all_block(longest, ranking)
    invariant are_counted(holder, ranking, longest)

    for entry, hold in task.holds {
      invariant longest.size == ranking.size and can_all_block(longest, ranking)
      invariant are_counted(holder, ranking, longest)
      invariant every done in 0..entry { is_counted(task.holds[done], holder, ranking, longest) }

      ceiling = ceiling_of.get(hold.lock) else panic("every lock has a ceiling")
      spec before = longest
      for at in ceiling..holder {
        invariant longest.size == ranking.size and can_all_block(longest, ranking)
        invariant every other in 0..ranking.size {
          wait_for(before[other]) <= wait_for(longest[other])
        }

        invariant every done in ceiling..at { hold.micros <= wait_for(longest[done]) }

        if hold.micros > wait_for(longest[at]) {
          longest[at] = Blocker { holder, ceiling, lock: hold.lock, micros: hold.micros }
        }
      }
    }
  }

  longest
}

pub fn wait_for(blocker: Blocker?) -> Micros { blocker?.micros else 0 }

// How long `lower` can block the lowest of `upper`, whichever task that is.
pub fn blocking(upper: [Task], lower: [Task]) -> Micros {
  claim result == longest_hold(upper, lower)

  used = ceilings(upper)
  var longest: Micros = 0
  for at, task in lower {
    invariant longest <= longest_hold(upper, lower)

    // No hold so far can block for longer, so at the end it's the longest.
    invariant every done in lower[..at] { is_covered(done.holds, upper, longest) }

    for entry, hold in task.holds {
      invariant longest <= longest_hold(upper, lower)
      invariant is_covered(task.holds[..entry], upper, longest)

      if used.has(hold.lock) { longest = max(longest, hold.micros) }
    }
  }

  longest
}
