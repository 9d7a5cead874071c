// A slow, obvious processor to compare with. It shares no code or formula with the program.
import ./model { Hold, Task }

// A job holds the lock once it has run for `from`, and until it has run for `to`.
pub data Section { lock: Text, from: Int, to: Int }

data Job { position: Size, period_start: Int, ready: Int, left: Int, sections: List<Section> }

pub data Run {
  running: List<Size?>,        // The position in the ranking that ran in each microsecond.
  responses: List<List<Int>>,  // For each position, the responses of the jobs that finished.
}

// What ran before the processor was first idle, which is where the program's simulation ends.
pub fn Run.until_idle(self) -> List<Size?> { @running[..@running.find(none) else @running.size] }

// Runs one microsecond at a time. `lateness` is given a task and the start of one of its periods.
// `sections_of` is given its position instead, and says where that period's job holds its locks.
pub fn run(
  ranking: [Task],
  until: Int,
  first_start: fn(Task) -> Int,
  lateness: fn(Task, Int) -> Int,
  sections_of: fn(Size, Int) -> List<Section>,
) -> Run {
  var jobs = List<Job>()
  for position, task in ranking {
    var period_start = first_start(task)
    while period_start < until {
      ready = period_start + lateness(task, period_start)
      sections = sections_of(position, period_start)
      jobs.push(Job { position, period_start, ready, left: task.execution, sections })
      period_start += task.period
    }
  }

  var outcome = Run { running: [], responses: ranking.map(_ => List<Int>()) }
  for now in 0..until {
    if next_job(ranking, jobs, now) is some(next) {
      edit job = jobs[next]
      outcome.running.push(job.position)
      job.left -= 1
      if job.left == 0 {
        outcome.responses[job.position].push(now + 1 - job.period_start)
      }
    } else {
      outcome.running.push(none)
    }
  }

  outcome
}

// The first ready job runs, unless another holds a lock whose ceiling it isn't above.
fn next_job(ranking: [Task], jobs: [Job], now: Int) -> Int? {
  var next = try jobs.find_where(job => job.ready <= now and job.left > 0)
  var level: Int = jobs[next].position
  for at, job in jobs {
    done = ranking[job.position].execution - job.left
    for section in job.sections {
      if section.from < done < section.to and ceiling(ranking, section.lock) <= level {
        next = at
        level = ceiling(ranking, section.lock)
      }
    }
  }

  next
}

// Every first input arrives at time 0, as late as it may, and the later ones are on time. If a hold
// is given, its task's first job took the lock just before then.
pub fn worst_case(ranking: [Task], until: Int, held: (Size, Hold)? = none) -> Run {
  run(
    ranking,
    until,
    task => -task.jitter,
    (_, period_start) => max(-period_start, 0),
    (position, period_start) => {
      if held is some((holder, hold))
          and position == holder
          and period_start == -ranking[holder].jitter {
        [Section { lock: hold.lock, from: -1, to: hold.micros }]
      } else {
        []
      }
    },
  )
}

pub fn own_run(ranking: [Task], position: Size, until: Int) -> Run {
  worst_case(ranking, until, blocker(ranking, position))
}

pub fn ceiling(ranking: [Task], lock: Str) -> Size {
  ranking.find_where(task => task.holds.any(hold => hold.lock == lock)) else panic("it's in use")
}

// The longest hold, by a lower task, of a lock whose ceiling is at or above the task at `position`.
pub fn blocker(ranking: [Task], position: Size) -> (Size, Hold)? {
  var candidates = List<(Size, Hold)>()
  for lower in position + 1..ranking.size {
    for hold in ranking[lower].holds {
      if ceiling(ranking, hold.lock) <= position { candidates.push((lower, hold)) }
    }
  }

  candidates.sorted_by(((_, hold)) => -hold.micros).first()
}

// Each task's first response in its own run, or none if that misses the deadline.
pub fn bounds(ranking: [Task]) -> List<Int?> {
  List.filled_by(ranking.size, position => {
    response =
      try own_run(ranking, position, ranking[position].deadline).responses[position].first()
    if response <= ranking[position].deadline { some(response) } else { none }
  })
}

pub fn passes(ranking: [Task]) -> Bool { bounds(ranking).all(bound => bound is not none) }

// Scales every execution time and hold, and rounds it up.
pub fn grown(ranking: [Task], thousandths: Int) -> List<Task> {
  ranking.map(task => Task {
    ..task,
    execution: (task.execution * thousandths + 999) / 1000,
    holds: task.holds.map(hold => Hold {
      ..hold,
      micros: (hold.micros * thousandths + 999) / 1000,
    }),
  })
}

pub fn every_ranking(tasks: [Task]) -> List<List<Task>> {
  first = tasks.first() else return [[]]
  var rankings = List<List<Task>>()
  for rest in every_ranking(tasks[1..]) {
    for at in 0..=rest.size { rankings.push(rest[..at] + [first] + rest[at..]) }
  }

  rankings
}
