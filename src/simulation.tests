import random
import ./plain
import ./samples {
  holding, large_set, late_input, locked_set, longest, small_set, task, with_locks,
}

fn finished(micros: Int) -> Response { Response { micros, is_finished: true } }

// Returns a run, and the position that ran in each microsecond of it.
fn recorded_run(ranking: [Task], blocker: Blocker?) -> (Run, List<Size?>) {
  var running = List<Size?>()
  outcome = run(ranking, blocker, slice => {
    expect slice.from == running.size and slice.from < slice.to
    for _ in slice.from..slice.to { running.push(slice.position) }
  })

  (outcome, running)
}

test "a response counts from the start of the period, and may pass the deadline" {
  expect run(late_input(), none, _ => {}) == Run { end: 7, worst: [finished(3), finished(17)] }
}

test "a task that never gets to run is seen to miss" {
  expect run([task("hog", 5, 5), task("starved", 20, 2)], none, _ => {})
    == Run { end: 20, worst: [finished(5), Response { micros: 22, is_finished: false }] }
}

test "the longest times take only a few steps" {
  ranking = [task("a", longest, 1), task("b", longest, longest - 1, jitter: longest)]
  expect run(ranking, none, _ => {}).worst == [finished(1), finished(2 * longest)]
}

test "it runs what the plain processor runs, and sees the same responses" (seed: u32) {
  ranking = small_set(seed)
  (outcome, running) = recorded_run(ranking, none)
  expect running == plain.worst_case(ranking, outcome.end).running
  much_longer = plain.worst_case(ranking, 400)
  for position, bound in plain.bounds(ranking) {
    worst = outcome.worst[position]
    if bound is none {
      expect worst.micros > ranking[position].deadline
    } else {
      expect worst.is_finished and much_longer.responses[position].max() == worst.micros
    }
  }
}

test "only a task above the ceiling preempts the holder" {
  ranking = [
    task("top", 4, 1),
    holding(task("user", 20, 2), [("bus", 1)]),
    holding(task("holder", 40, 5), [("bus", 4)]),
  ]
  var order = List<(Size, Int)>()
  _ = run(ranking, locks.blockers(ranking)[1], slice => order.push((slice.position, slice.to)))
  expect order == [(0, 1), (2, 4), (0, 5), (2, 6), (1, 8), (0, 9), (2, 10)]
}

test "a task that's blocked until the simulation ends is seen to miss" {
  ranking = [holding(task("a", 10, 2), [("bus", 1)]), holding(task("b", 10, 30), [("bus", 30)])]
  expect run_each(ranking, locks.blockers(ranking)).worst[0]
    == Response { micros: 12, is_finished: false }
}

test "each task's own run is the plain processor's" (seed: u32) {
  ranking = locked_set(seed)
  blockers = locks.blockers(ranking)
  outcome = run_each(ranking, blockers)
  for position, blocker in blockers {
    (_, running) = recorded_run(ranking, blocker)
    expect running == plain.own_run(ranking, position, outcome.end).running
    worst = outcome.worst[position]
    if plain.bounds(ranking)[position] is none {
      expect worst.micros > ranking[position].deadline
    } else {
      expect worst.is_finished
      expect plain.own_run(ranking, position, 400).responses[position].max() == worst.micros
    }
  }
}

test "sharing runs and stopping them early changes no response" (seed: u32) {
  ranking = with_locks(each(small_set(seed), large_set(seed)), seed)
  blockers = locks.blockers(ranking)
  outcome = run_each(ranking, blockers)
  for position, blocker in blockers {
    whole = run(ranking, blocker, _ => {})
    expect outcome.worst[position] == whole.worst[position] and outcome.end == whole.end
  }
}

// The longest response that the plain processor shows by the end of its run.
fn longest_in(played: plain.Run, row: Task, position: Size) -> Response {
  done = played.running.count(ran => ran == position)
  period_start = done / row.execution * row.period - row.jitter
  least = played.running.size + row.execution - done % row.execution - period_start
  seen = played.responses[position].max() else 0
  Response { micros: max(seen, least), is_finished: seen >= least }
}

test "a missed or unfinished response is that of a run with the hold at time 0" (seed: u32) {
  slow = [task("slow", 90, 9, jitter: 5), task("slower", 120, 12), task("slowest", 150, 15)]
  ranking = with_locks(plain.grown(small_set(seed), each(1000, 1500, 2500)) + slow, seed)
  outcome = run_each(ranking, locks.blockers(ranking))
  for position, row in ranking {
    played = plain.own_run(ranking, position, 150)
    expect outcome.worst[position] == longest_in(played, row, position)
    expect outcome.end == (played.running.find(none) else 150)
  }
}

test "with many tasks, a run is still the plain processor's" (seed: u32) {
  var rng = random.new(seed)
  tasks = List.filled_by(30 + rng.below(25), at => {
    task("t{at}", 40 + rng.below(110), 1 + rng.below(3), jitter: rng.below(20))
  })

  ranking = with_locks(tasks + [task("slow", 150, 15)], seed)
  blockers = locks.blockers(ranking)
  position = rng.below(ranking.size)
  played = plain.own_run(ranking, position, 150)
  (_, running) = recorded_run(ranking, blockers[position])
  expect running == played.until_idle()
  expect run_each(ranking, blockers).worst[position]
    == longest_in(played, ranking[position], position)
}
