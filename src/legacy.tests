// These tests call the real C module.
import random
import ./locks
import ./plain
import ./samples { full_set, large_set, late_input, locked_set, longest, small_set, task }
import ./simulation

fn bounds_of(ranking: [Task]) -> List<Micros?> {
  Legacy.response_times(ranking, locks.blockers(ranking).map(locks.wait_for))
}

test "a textbook set has its known responses" {
  expect bounds_of([task("a", 7, 3), task("b", 12, 3), task("c", 20, 5)]) == [3, 6, 20]
}

test "a late input delays its own task, and bunches up the jobs that others wait for" {
  expect bounds_of(late_input()) == [3, none]
  expect bounds_of([task("a", 10, 3, jitter: 6), task("b", 20, 2)]) == [9, 8]
}

test "a response may equal the deadline" {
  expect Legacy.response_time(task("a", 10, 4, deadline: 7, jitter: 3), [], 0) == 7
  expect Legacy.response_time(task("a", 10, 4, deadline: 7, jitter: each(4, 7, 30)), [], 0) is none
}

test "the longest times don't overflow" {
  huge = task("huge", longest, longest)
  expect bounds_of([huge, huge, huge]) == [longest, none, none]
  expect Legacy.response_time(task("a", longest, 1), [task("b", 1, longest, jitter: longest)], 0)
    is none
  expect Legacy.response_time(task("a", longest, 1), [task("b", longest, 9, jitter: longest)], 0)
    == 19
}

test "blocking counts once, and only for the task that's blocked" {
  ranking = [task("a", 10, 3), task("b", 40, 8), task("c", 40, 1)]
  expect Legacy.response_times(ranking, [2, 7, 0]) == [5, 24, 15]
}

test "an execution time and blocking that add up to more than 32 bits are a miss" {
  expect Legacy.response_time(task("a", longest, 2), [], longest - 2) == longest
  expect Legacy.response_time(task("a", longest, 2), [], each(longest - 1, longest)) is none
}

test "bunched jobs that add up to more than 32 bits are a miss" {
  bunched = task("b", longest, 2_000_000_000, jitter: longest)
  expect Legacy.response_time(task("a", longest, 2_000_000_000), [bunched], 0) is none
}

test "a full processor is noticed without counting up to the deadline" {
  thirds = [task("a", 3, 1), task("b", 3, 1), task("c", 3, 1)]
  expect Legacy.response_time(task("d", longest - each(0..3), 1), thirds, 0) is none
}

test "the bounds are the plain processor's worst responses" (seed: u32) {
  ranking = each(small_set(seed), locked_set(seed))
  bounds = bounds_of(ranking)
  for position, expected in plain.bounds(ranking) {
    expect bounds[position] == expected
    blocking = locks.blocking(ranking[..position + 1], ranking[position + 1..])
    expect Legacy.response_time(ranking[position], ranking[..position], blocking) == expected
  }
}

test "many tasks with long times have the simulation's worst responses" (seed: u32) {
  ranking = large_set(seed)
  bounds = bounds_of(ranking)
  for position, worst in simulation.run(ranking, none, _ => {}).worst {
    expected = if worst.micros <= ranking[position].deadline { some(worst.micros) } else { none }
    expect bounds[position] == expected
    expect Legacy.response_time(ranking[position], ranking[..position], 0) == expected
  }
}

test "a deadline may be cut to the response, and no further" (seed: u32) {
  ranking = large_set(seed)
  for position, bound in bounds_of(ranking) {
    response = bound else continue
    (row, higher) = (ranking[position], ranking[..position])
    expect Legacy.response_time(Task { ..row, deadline: response }, higher, 0) == response
    if response > 1 {
      expect Legacy.response_time(Task { ..row, deadline: response - 1 }, higher, 0) is none
    }
  }
}

test "a task may take all the time that's left, and no more" (seed: u32) {
  ranking = full_set(seed)
  (last, higher) = (ranking[ranking.size - 1], ranking[..ranking.size - 1])
  expect Legacy.response_time(last, higher, 0) == last.deadline
  expect Legacy.response_time(Task { ..last, execution: last.execution + 1 }, higher, 0) is none
}

test "no other timing of periods and inputs beats a bound" (seed: u32, arrivals: u32) {
  ranking = small_set(seed)
  var starts = random.new(arrivals), delays = random.new(~arrivals)
  run = plain.run(
    ranking,
    400,
    task => starts.below(task.period),
    (task, _) => {
      [0, Int(task.jitter), delays.below(task.jitter + 1)][delays.below(3)]
    },
    (_, _) => [],
  )

  for position, bound in bounds_of(ranking) {
    if bound is some(limit) {
      expect run.responses[position].all(response => response <= limit)
    }
  }
}

test "the old rule ranks by period, and leaves ties in order" (seed: u32) {
  tasks = each(small_set(seed), large_set(seed), full_set(seed))
    + [task("first", 9, 2), task("second", 9, 1)]
  expect Legacy.rank_by_period(tasks) == tasks.sorted_by(task => task.period)
}

test "an empty set has an empty ranking" {
  expect Legacy.rank_by_period([]) == [] and bounds_of([]) == []
}

test "stretching every time toward 32 bits stretches the bounds alike" (seed: u32) {
  factor = 35_000_001
  ranking = small_set(seed)
  stretched = ranking.map(row => {
    task(
      row.name,
      row.period * factor,
      row.execution * factor,
      row.deadline * factor,
      row.jitter * factor,
    )
  })

  bounds = bounds_of(stretched)
  for position, expected in plain.bounds(ranking) {
    expect bounds[position] == expected.map(bound => bound * factor)
  }
}
