// The timing model: periodic tasks on one processor, which always runs the ready task of highest
// priority. Times are in microseconds.
//
// A *ranking* is a list of tasks, highest priority first, so two tasks can't share a priority.

// The C module counts in 32 bits.
pub type Micros = Int where 0 <= it <= 0xffff_ffff
pub type PositiveMicros = Int where 1 <= it <= 0xffff_ffff

// The longest that a task keeps a lock at a time. It's part of the task's execution time.
pub data Hold { lock: Text, micros: PositiveMicros }

// Each period brings one job, which is ready once its input has arrived.
pub data Task {
  name: Text,
  period: PositiveMicros,
  execution: PositiveMicros,  // The most processor time that one job needs.
  deadline: PositiveMicros,   // This counts from the start of the period, as a response does.
  jitter: Micros,             // How long after the start of the period the input may arrive.
  holds: List<Hold> = [],
} where deadline <= period and every hold in holds { hold.micros <= execution }

// The most work that these tasks can make ready within a window of time.
pub spec fn workload(tasks: [Task], window: Int) -> Int {
  tasks.sum(task => (window + task.jitter).ceil_div(task.period) * task.execution)
}

// The response-time inequality. A job is done by `response` if the window from its latest input
// until then has room for the job itself, and for all the higher jobs that can become ready in it.
pub spec fn is_in_time(task: Task, higher: [Task], response: Int) -> Bool {
  window = response - task.jitter
  task.jitter < response <= task.deadline and task.execution + workload(higher, window) <= window
}

pub spec fn meets_deadline(task: Task, higher: [Task]) -> Bool {
  any response: Micros { is_in_time(task, higher, response) }
}

pub spec fn meets_deadlines(ranking: [Task]) -> Bool {
  every at in 0..ranking.size { meets_deadline(ranking[at], ranking[..at]) }
}

// What the C module may answer: a bound that satisfies the inequality, or none if no bound does.
pub spec fn is_right_answer(task: Task, higher: [Task], answer: Micros?) -> Bool {
  if answer is some(bound) {
    is_in_time(task, higher, bound)
  } else {
    not meets_deadline(task, higher)
  }
}

pub spec fn are_right_answers(ranking: [Task], answers: [Micros?]) -> Bool {
  answers.size == ranking.size
    and every at in 0..ranking.size { is_right_answer(ranking[at], ranking[..at], answers[at]) }
}

// The response is no longer than any that satisfies the inequality.
pub spec fn is_within_every_bound(task: Task, higher: [Task], response: Int) -> Bool {
  every bound: Micros {
    if is_in_time(task, higher, bound) { response <= bound }
  }
}
