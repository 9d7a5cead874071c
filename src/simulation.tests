import ./plain
import ./samples { late_input, longest, small_set, task }

fn finished(micros: Int) -> Response { Response { micros, is_finished: true } }

test "a response counts from the start of the period, and may pass the deadline" {
  expect run(late_input(), _ => {}) == Run { end: 7, worst: [finished(3), finished(17)] }
}

test "a task that never gets to run is seen to miss" {
  expect run([task("hog", 5, 5), task("starved", 20, 2)], _ => {})
    == Run { end: 20, worst: [finished(5), Response { micros: 22, is_finished: false }] }
}

test "the longest times take only a few steps" {
  ranking = [task("a", longest, 1), task("b", longest, longest - 1, jitter: longest)]
  expect run(ranking, _ => {}).worst == [finished(1), finished(2 * longest)]
}

test "it runs what the plain processor runs, and sees the same responses" (seed: u32) {
  ranking = small_set(seed)
  var running = List<Size?>()
  outcome = run(ranking, slice => {
    expect slice.from == running.size and slice.from < slice.to
    for _ in slice.from..slice.to { running.push(slice.position) }
  })

  expect running == plain.worst_case(ranking, outcome.end).running
  much_longer = plain.worst_case(ranking, 400)
  for position, bound in plain.bounds(ranking) {
    worst = outcome.worst[position]
    if bound is none {
      expect worst.micros > ranking[position].deadline
    } else {
      expect worst.is_finished and much_longer.responses[position].max() == worst.micros
    }
  }
}
