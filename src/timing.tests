import ./plain
import ./samples { full_set, holding, large_set, locked_set, longest, small_set, task }

// The true bounds are 3 and 10. A second job of "a" becomes ready at 10.
fn with_bound(bound: Micros?) -> Timing {
  Legacy.response_times.answer_next([3, bound])
  Timing.of([task("a", 10, 3), task("b", 20, 7, deadline: 15)])
}

test "a bound that the simulation beats by a microsecond is a fault" {
  expect with_bound(9).fault() == :overrun("b", 9, 10)
}

test "a bound that's too short for the work, or is past the deadline, is a fault" {
  bound = each(11, 12, 16)
  expect with_bound(bound).fault() == :unsafe_bound("b", bound)
}

test "a bound may be exact or pessimistic" { expect with_bound(each(10, 13, 15)).fault() is none }

test "a miss that the simulation doesn't show is a fault" {
  expect with_bound(none).fault() == :false_miss("b", 10)
}

test "a miss is real from a microsecond past the deadline" {
  Legacy.response_times.answer_next([none])
  expect Timing.of([task("a", 10, 4, jitter: 6)]).fault() == :false_miss("a", 10)
  expect Timing.of([task("a", 10, 4, jitter: 7)]).fault() is none
}

test "a job that never finishes in the simulation overruns any bound" {
  Legacy.response_times.answer_next([5, 20])
  expect Timing.of([task("hog", 5, 5), task("b", 20, 1)]).fault() == :overrun("b", 20, 21)
}

test "a bound that leaves out some of the blocking is a fault" {
  ranking = [holding(task("a", 10, 3), [("bus", 1)]), holding(task("b", 20, 7), [("bus", 4)])]
  bound = each(3, 6)
  Legacy.response_times.answer_next([bound, 10])
  expect Timing.of(ranking).fault() == :overrun("a", bound, 7)
}

test "a task that's below a ranking blocks it, and isn't timed" {
  timing = Timing.of([holding(task("a", 10, 3), [("bus", 1)])], below: [
    holding(task("b", 20, 9), [("bus", 8)]),
  ])
  expect timing.bounds == [none] and timing.simulated.worst.map(worst => worst.micros) == [11]
  expect timing.fault() is none
}

test "checking a bound doesn't overflow" {
  heavy = task("heavy", 1, longest, jitter: longest)
  expect not is_safe_bound(task("a", longest, 1), [heavy, heavy], each(0, longest), longest)
}

test "the real C module's bounds have no faults" (seed: u32) {
  timing = Timing.of(each(small_set(seed), locked_set(seed)))
  expect timing.fault() is none and timing.passes() == plain.passes(timing.ranking)
}

test "a miss is real just when the plain processor shows it" (seed: u32) {
  ranking = each(small_set(seed), locked_set(seed))
  for at, bound in plain.bounds(ranking) {
    blocking = locks.blocking(ranking[..at + 1], ranking[at + 1..])
    expect is_real_miss(ranking[at], ranking[..at], blocking) == (bound is none)
  }
}

test "the real C module's misses are confirmed, with times of any size" (seed: u32) {
  ranking = each(large_set(seed), full_set(seed)) + [task("extra", longest, 1)]
  for at, bound in Legacy.response_times(ranking, ranking.map(_ => 0)) {
    expect is_real_miss(ranking[at], ranking[..at], 0) == (bound is none)
  }
}

test "a miss on a full processor is confirmed without counting up to the deadline" {
  higher = List.filled(3, each(task("third", 3, 1), task("heavy", 1, longest, jitter: longest)))
  expect is_real_miss(task("a", longest, 1), higher, 0)
}
