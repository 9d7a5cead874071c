// A slow, obvious processor to compare with. It shares no code or formula with the program.
import ./model { Hold, Task }

data Job { position: Size, period_start: Int, ready: Int, left: Int }

pub data Run {
  running: List<Size?>,        // The position in the ranking that ran in each microsecond.
  responses: List<List<Int>>,  // For each position, the responses of the jobs that finished.
}

// Runs one microsecond at a time. `lateness` is given a task and the start of one of its periods.
pub fn run(
  ranking: [Task],
  until: Int,
  first_start: fn(Task) -> Int,
  lateness: fn(Task, Int) -> Int,
) -> Run {
  var jobs = List<Job>()
  for position, task in ranking {
    var period_start = first_start(task)
    while period_start < until {
      ready = period_start + lateness(task, period_start)
      jobs.push(Job { position, period_start, ready, left: task.execution })
      period_start += task.period
    }
  }

  var outcome = Run { running: [], responses: ranking.map(_ => List<Int>()) }
  for now in 0..until {
    if edit jobs.first_where(job => job.ready <= now and job.left > 0) is some(job) {
      outcome.running.push(job.position)
      job.left -= 1
      if job.left == 0 {
        outcome.responses[job.position].push(now + 1 - job.period_start)
      }
    } else {
      outcome.running.push(none)
    }
  }

  outcome
}

// Every first input arrives at time 0, as late as it may, and the later ones are on time.
pub fn worst_case(ranking: [Task], until: Int) -> Run {
  run(ranking, until, task => -task.jitter, (_, period_start) => max(-period_start, 0))
}

pub fn ceiling(ranking: [Task], lock: Str) -> Size {
  ranking.find_where(task => task.holds.any(hold => hold.lock == lock)) else panic("it's in use")
}

// The longest hold, by a lower task, of a lock whose ceiling is at or above the task at `position`.
pub fn blocker(ranking: [Task], position: Size) -> (Size, Hold)? {
  var candidates = List<(Size, Hold)>()
  for lower in position + 1..ranking.size {
    for hold in ranking[lower].holds {
      if ceiling(ranking, hold.lock) <= position { candidates.push((lower, hold)) }
    }
  }

  candidates.sorted_by(((_, hold)) => -hold.micros).first()
}

// Each task's first response in the worst case, or none if that misses the deadline.
pub fn bounds(ranking: [Task]) -> List<Int?> {
  responses = worst_case(ranking, ranking.map(task => task.deadline).max() else 0).responses
  List.filled_by(ranking.size, position => {
    response = try responses[position].first()
    if response <= ranking[position].deadline { some(response) } else { none }
  })
}

pub fn passes(ranking: [Task]) -> Bool { bounds(ranking).all(bound => bound is not none) }

// Scales every execution time and hold, and rounds it up.
pub fn grown(ranking: [Task], thousandths: Int) -> List<Task> {
  ranking.map(task => Task {
    ..task,
    execution: (task.execution * thousandths + 999) / 1000,
    holds: task.holds.map(hold => Hold {
      ..hold,
      micros: (hold.micros * thousandths + 999) / 1000,
    }),
  })
}

pub fn every_ranking(tasks: [Task]) -> List<List<Task>> {
  first = tasks.first() else return [[]]
  var rankings = List<List<Task>>()
  for rest in every_ranking(tasks[1..]) {
    for at in 0..=rest.size { rankings.push(rest[..at] + [first] + rest[at..]) }
  }

  rankings
}
