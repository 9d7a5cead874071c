// A ranking's calculated bounds beside its simulated responses. Nothing is proved about the C that
// calculates the bounds, so a bound or a miss only counts once it's been checked here.
import ./legacy { Legacy, was_always_right }
import ./model {
  Micros, Task, are_right_answers, is_in_time, is_right_answer, is_within_every_bound,
  meets_deadlines, workload,
}
import ./simulation { Run }

pub type Timing {
  pub readonly ranking: List<Task>,
  pub readonly bounds: List<Micros?>,  // A task that can miss its deadline has none.
  pub readonly simulated: Run,
} where bounds.size == ranking.size and simulated.worst.size == ranking.size
  // The simulated responses are this ranking's true worst ones, so they can confirm a miss.
  claim every at in 0..@ranking.size {
    is_within_every_bound(@ranking[at], @ranking[..at], @simulated.worst[at].micros)
      and @simulated.worst[at].is_reached(@ranking[at], @ranking[..at])
  }

// A reason to distrust a calculated bound or miss.
pub type Fault =
  | overrun(name: Text, bound: Micros, simulated: Int)
  | unsafe_bound(name: Text, bound: Micros)
  | false_miss(name: Text, simulated: Int)

pub fn Timing.of(ranking: [Task]) -> Timing {
  claim result.ranking == ranking
  claim if was_always_right() { result.is_right() }

  Timing {
    ranking,
    bounds: Legacy.response_times(ranking),
    simulated: simulation.run(ranking, _ => {}),
  }
}

pub fn Timing.passes(self) -> Bool {
  claim if @is_right() { result == meets_deadlines(@ranking) }

  @bounds.all(bound => bound is not none)
}

pub spec fn Timing.is_right(self) -> Bool { are_right_answers(@ranking, @bounds) }

pub spec fn Timing.has_overrun(self) -> Bool {
  any at in 0..@ranking.size {
    @bounds[at] is some(bound) and @simulated.worst[at].micros > bound
  }
}

pub fn Timing.fault(self) -> Fault? {
  claim if @has_overrun() { result is not none }
  claim if result is none and @passes() { meets_deadlines(@ranking) }

  // Every wrong bound or miss is found, and a right one is never faulted.
  claim (result is none) == @is_right()

  for at, task in @ranking {
    simulated = @simulated.worst[at].micros
    bound = @bounds[at] else {
      if simulated <= task.deadline { return :false_miss(task.name, simulated) }
      continue
    }

    if simulated > bound { return :overrun(task.name, bound, simulated) }
    if not is_safe_bound(task, @ranking[..at], bound) { return :unsafe_bound(task.name, bound) }
  }

  none
}

// Checks a bound in one pass, without repeating the C module's search for it.
fn is_safe_bound(task: Task, higher: [Task], bound: Micros) -> Bool {
  claim result == is_in_time(task, higher, bound)

  if bound <= task.jitter or bound > task.deadline { return false }
  window = bound - task.jitter
  var demand = i128(task.execution)
  for at, other in higher {
    invariant demand == task.execution + workload(higher[..at], window)

    demand += i128((window + other.jitter).ceil_div(other.period)) * other.execution
  }

  demand <= window
}
