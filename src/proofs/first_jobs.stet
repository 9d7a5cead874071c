// Why the simulation reaches the worst case. A task's first job only finishes once all the higher
// work that's ready by then is done, so the window until then has room for that work and its own.
part of simulation

// The task is still on its first job, and no more work has been done than there was time for.
spec fn is_waiting(ranking: [Task], jobs: [Job], now: Int, at: Int) -> Bool {
  0 <= at < ranking.size
    and at < jobs.size
    and jobs[at].period_start == -ranking[at].jitter
    and every until: PositiveMicros {
      ranking[at].execution + workload(ranking[..at], until)
        <= now + jobs[at].left + total_backlog(ranking, jobs, at, until)
    }
}

spec fn all_waiting_or_reached(ranking: [Task], jobs: [Job], worst: [Response], now: Int) -> Bool {
  worst.size == ranking.size and every at in 0..ranking.size {
    worst[at].is_reached(ranking[at], ranking[..at], 0)
      or (worst[at].micros == 0 and is_waiting(ranking, jobs, now, at))
  }
}

spec fn are_first_jobs(ranking: [Task], jobs: [Job]) -> Bool {
  jobs.size == ranking.size and every at in 0..ranking.size {
    jobs[at].period_start == -ranking[at].jitter and jobs[at].left == ranking[at].execution
  }
}

proof fn all_start_waiting(ranking: [Task], jobs: [Job], worst: [Response]) {
  require are_first_jobs(ranking, jobs), worst.size == ranking.size
  require every response in worst { response.micros == 0 }
  claim all_waiting_or_reached(ranking, jobs, worst, 0)
}

proof fn all_wait_or_reach(
  ranking: [Task],
  earlier: [Job],
  later: [Job],
  earlier_worst: [Response],
  worst: [Response],
  position: Int,
  from: Int,
  to: Int,
) {
  require is_step(ranking, earlier, later, position, from, to)
  require all_waiting_or_reached(ranking, earlier, earlier_worst, from), worst.size == ranking.size
  require every at in 0..ranking.size { at == position or worst[at] == earlier_worst[at] }
  require is_within_every_bound(ranking[position], ranking[..position], 0, worst[position].micros)
  require if to - from == earlier[position].left
      and to - earlier[position].period_start > earlier_worst[position].micros {
    worst[position].is_finished and worst[position].micros == to - earlier[position].period_start
  } else {
    worst[position] == earlier_worst[position]
  }

  claim all_waiting_or_reached(ranking, later, worst, to)

  prove every at in 0..ranking.size {
    worst[at].is_reached(ranking[at], ranking[..at], 0)
      or (worst[at].micros == 0 and is_waiting(ranking, later, to, at))
  } by {
    waits_or_finishes(ranking, earlier, later, position, from, to, at)
  }
}

proof fn waits_or_finishes(
  ranking: [Task],
  earlier: [Job],
  later: [Job],
  position: Int,
  from: Int,
  to: Int,
  at: Int,
) {
  require is_step(ranking, earlier, later, position, from, to), 0 <= at < ranking.size
  claim if is_waiting(ranking, earlier, from, at) {
    if at == position and to - from == earlier[at].left {
      ranking[at].execution + workload(ranking[..at], to) <= to
    } else {
      is_waiting(ranking, later, to, at)
    }
  }

  prove every until: PositiveMicros {
    total_backlog(ranking, earlier, at, until) - total_backlog(ranking, later, at, until)
      <= if position < at { to - from } else { 0 }
  } by {
    step_shrinks_backlog(ranking, earlier, later, position, from, to, at, until)
  }

  if at == position { no_backlog(ranking, earlier, at, to) }
}

proof fn no_backlog(ranking: [Task], jobs: [Job], count: Int, until: Int) {
  require 0 <= count <= jobs.size, every at in 0..count { jobs[at].period_start >= until }
  decreases count
  claim total_backlog(ranking, jobs, count, until) == 0

  if count > 0 { no_backlog(ranking, jobs, count - 1, until) }
}
