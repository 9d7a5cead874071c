// The timing model: periodic tasks on one processor, which always runs the ready task of highest
// priority. Times are in microseconds.
//
// A *ranking* is a list of tasks, highest priority first, so two tasks can't share a priority.

// The C module counts in 32 bits.
pub type Micros = Int where 0 <= it <= 0xffff_ffff
pub type PositiveMicros = Int where 1 <= it <= 0xffff_ffff

// The longest that a task keeps a lock at a time. It's part of the task's execution time.
pub data Hold { lock: Text, micros: PositiveMicros }

// Each period brings one job, which is ready once its input has arrived.
pub data Task {
  name: Text,
  period: PositiveMicros,
  execution: PositiveMicros,  // The most processor time that one job needs.
  deadline: PositiveMicros,   // This counts from the start of the period, as a response does.
  jitter: Micros,             // How long after the start of the period the input may arrive.
  holds: List<Hold> = [],
} where deadline <= period and every hold in holds { hold.micros <= execution }

// The most work that these tasks can make ready within a window of time.
pub spec fn workload(tasks: [Task], window: Int) -> Int {
  tasks.sum(task => (window + task.jitter).ceil_div(task.period) * task.execution)
}

pub spec fn is_used(lock: Str, tasks: [Task]) -> Bool {
  any task in tasks {
    any hold in task.holds { hold.lock == lock }
  }
}

// The longest single hold, by a task in `lower`, of a lock that a task in `upper` uses too.
pub spec fn longest_hold(upper: [Task], lower: [Task]) -> Int {
  opaque

  claim result >= 0
  claim every task in lower {
    every hold in task.holds {
      if is_used(hold.lock, upper) { hold.micros <= result }
    }
  }

  claim result == 0 or any task in lower {
    any hold in task.holds { is_used(hold.lock, upper) and hold.micros == result }
  }

  longest_of(lower.flat_map(task => task.holds).filter(hold => is_used(hold.lock, upper)))
}

spec fn longest_of(holds: [Hold]) -> Int {
  claim result >= 0 and every hold in holds { hold.micros <= result }
  claim result == 0 or any hold in holds { hold.micros == result }

  last = holds.last() else return 0
  max(longest_of(holds[..holds.size - 1]), last.micros)
}

// A lock's ceiling is at or above a task just if that task or a higher one uses it.
pub spec fn blocking_at(ranking: [Task], at: Int) -> Int {
  if 0 <= at < ranking.size { longest_hold(ranking[..at + 1], ranking[at + 1..]) } else { 0 }
}

// The response-time inequality. A job is done by `response` if the window from its latest input
// until then is long enough for the job itself, for its blocking, and for all the higher jobs that
// can become ready in it.
pub spec fn is_in_time(task: Task, higher: [Task], blocking: Int, response: Int) -> Bool {
  window = response - task.jitter
  task.jitter < response <= task.deadline
    and task.execution + blocking + workload(higher, window) <= window
}

pub spec fn meets_deadline(task: Task, higher: [Task], blocking: Int) -> Bool {
  any response: Micros { is_in_time(task, higher, blocking, response) }
}

pub spec fn meets_deadline_at(ranking: [Task], at: Int) -> Bool {
  0 <= at < ranking.size and meets_deadline(ranking[at], ranking[..at], blocking_at(ranking, at))
}

pub spec fn meets_deadlines(ranking: [Task]) -> Bool {
  every at in 0..ranking.size { meets_deadline_at(ranking, at) }
}

// What the C module may answer: a bound that satisfies the inequality, or none if no bound does.
pub spec fn is_right_answer(task: Task, higher: [Task], blocking: Int, answer: Micros?) -> Bool {
  if answer is some(bound) {
    is_in_time(task, higher, blocking, bound)
  } else {
    not meets_deadline(task, higher, blocking)
  }
}

pub spec fn are_right_answers(ranking: [Task], blocking: [Micros], answers: [Micros?]) -> Bool {
  answers.size == ranking.size and blocking.size == ranking.size and every at in 0..ranking.size {
    is_right_answer(ranking[at], ranking[..at], blocking[at], answers[at])
  }
}

// The response is no longer than any that satisfies the inequality.
pub spec fn is_within_every_bound(
  task: Task,
  higher: [Task],
  blocking: Int,
  response: Int,
) -> Bool {
  every bound: Micros {
    if is_in_time(task, higher, blocking, bound) { response <= bound }
  }
}
