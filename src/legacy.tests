// These tests call the real C module.
import random
import ./plain
import ./samples { full_set, large_set, late_input, longest, small_set, task }
import ./simulation

test "a textbook set has its known responses" {
  expect Legacy.response_times([task("a", 7, 3), task("b", 12, 3), task("c", 20, 5)]) == [3, 6, 20]
}

test "a late input delays its own task, and bunches up the jobs that others wait for" {
  expect Legacy.response_times(late_input()) == [3, none]
  expect Legacy.response_times([task("a", 10, 3, jitter: 6), task("b", 20, 2)]) == [9, 8]
}

test "a response may equal the deadline" {
  expect Legacy.response_time(task("a", 10, 4, deadline: 7, jitter: 3), []) == 7
  expect Legacy.response_time(task("a", 10, 4, deadline: 7, jitter: each(4, 7, 30)), []) is none
}

test "the longest times don't overflow" {
  huge = task("huge", longest, longest)
  expect Legacy.response_times([huge, huge, huge]) == [longest, none, none]
  expect Legacy.response_time(task("a", longest, 1), [task("b", 1, longest, jitter: longest)])
    is none
  expect Legacy.response_time(task("a", longest, 1), [task("b", longest, 9, jitter: longest)]) == 19
}

test "bunched jobs that add up to more than 32 bits are a miss" {
  bunched = task("b", longest, 2_000_000_000, jitter: longest)
  expect Legacy.response_time(task("a", longest, 2_000_000_000), [bunched]) is none
}

test "a full processor is noticed without counting up to the deadline" {
  thirds = [task("a", 3, 1), task("b", 3, 1), task("c", 3, 1)]
  expect Legacy.response_time(task("d", longest - each(0..3), 1), thirds) is none
}

test "the bounds are the plain processor's worst responses" (seed: u32) {
  ranking = small_set(seed)
  bounds = Legacy.response_times(ranking)
  for position, expected in plain.bounds(ranking) {
    expect bounds[position] == expected
    expect Legacy.response_time(ranking[position], ranking[..position]) == expected
  }
}

test "many tasks with long times have the simulation's worst responses" (seed: u32) {
  ranking = large_set(seed)
  bounds = Legacy.response_times(ranking)
  for position, worst in simulation.run(ranking, none, _ => {}).worst {
    expected = if worst.micros <= ranking[position].deadline { some(worst.micros) } else { none }
    expect bounds[position] == expected
    expect Legacy.response_time(ranking[position], ranking[..position]) == expected
  }
}

test "a deadline may be cut to the response, and no further" (seed: u32) {
  ranking = large_set(seed)
  for position, bound in Legacy.response_times(ranking) {
    response = bound else continue
    (row, higher) = (ranking[position], ranking[..position])
    expect Legacy.response_time(Task { ..row, deadline: response }, higher) == response
    if response > 1 {
      expect Legacy.response_time(Task { ..row, deadline: response - 1 }, higher) is none
    }
  }
}

test "a task may take all the time that's left, and no more" (seed: u32) {
  ranking = full_set(seed)
  (last, higher) = (ranking[ranking.size - 1], ranking[..ranking.size - 1])
  expect Legacy.response_time(last, higher) == last.deadline
  expect Legacy.response_time(Task { ..last, execution: last.execution + 1 }, higher) is none
}

test "no other timing of periods and inputs beats a bound" (seed: u32, arrivals: u32) {
  ranking = small_set(seed)
  var starts = random.new(arrivals), delays = random.new(~arrivals)
  run = plain.run(
    ranking,
    400,
    task => starts.below(task.period),
    (task, _) => {
      [0, Int(task.jitter), delays.below(task.jitter + 1)][delays.below(3)]
    },
    (_, _) => [],
  )

  for position, bound in Legacy.response_times(ranking) {
    if bound is some(limit) {
      expect run.responses[position].all(response => response <= limit)
    }
  }
}

test "the old rule ranks by period, and leaves ties in order" (seed: u32) {
  tasks = each(small_set(seed), large_set(seed), full_set(seed))
    + [task("first", 9, 2), task("second", 9, 1)]
  expect Legacy.rank_by_period(tasks) == tasks.sorted_by(task => task.period)
}

test "an empty set has an empty ranking" {
  expect Legacy.rank_by_period([]) == [] and Legacy.response_times([]) == []
}

test "stretching every time toward 32 bits stretches the bounds alike" (seed: u32) {
  factor = 35_000_001
  ranking = small_set(seed)
  stretched = ranking.map(row => {
    task(
      row.name,
      row.period * factor,
      row.execution * factor,
      row.deadline * factor,
      row.jitter * factor,
    )
  })

  bounds = Legacy.response_times(stretched)
  for position, expected in plain.bounds(ranking) {
    expect bounds[position] == expected.map(bound => bound * factor)
  }
}
