import random

test "it finds what looking at every job would, as time passes and jobs finish" (seed: u32) {
  var rng = random.new(seed)
  count = max(group_size * each(0, 1, 2, 5) + each(-1, 0, 1), 1)
  var jobs = List.filled_by(count, _ => Job { period_start: -rng.below(9), left: 1 })
  var dispatcher = Dispatcher(jobs), now = 0
  for _ in 0..400 {
    highest = jobs.find_where(job => job.period_start <= now) else count
    preemption = jobs[..highest].map(job => job.period_start).min() else Int.max_value()
    expect dispatcher.next_turn(jobs, now) == Turn { position: highest, preemption }

    // A lock's holder may finish ahead of its turn.
    finished = if highest == count or rng.below(9) == 0 { rng.below(count) } else { highest }
    if jobs[finished].period_start <= now {
      jobs[finished].period_start += 1 + rng.below(4 * count)
    }

    now += rng.below(3)
  }
}
