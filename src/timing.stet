// A ranking's calculated bounds beside its simulated responses. Nothing is proved about the C that
// calculates the bounds, so they only count once they've been checked here.
import ./legacy { Legacy }
import ./model { Micros, Task, is_in_time, meets_deadlines, workload }
import ./simulation { Run }

pub data Timing {
  ranking: List<Task>,
  bounds: List<Micros?>,  // A task that can miss its deadline has none.
  simulated: Run,
} where bounds.size == ranking.size and simulated.worst.size == ranking.size

// A reason to distrust a calculated bound.
pub type Fault =
  | overrun(name: Text, bound: Micros, simulated: Int)
  | unsafe_bound(name: Text, bound: Micros)

pub fn Timing.of(ranking: [Task]) -> Timing {
  claim result.ranking == ranking

  Timing {
    ranking,
    bounds: Legacy.response_times(ranking),
    simulated: simulation.run(ranking, _ => {}),
  }
}

pub fn Timing.passes(self) -> Bool { @bounds.all(bound => bound is not none) }

pub spec fn Timing.has_overrun(self) -> Bool {
  any at in 0..@ranking.size {
    @bounds[at] is some(bound) and @simulated.worst[at].micros > bound
  }
}

pub fn Timing.fault(self) -> Fault? {
  claim if @has_overrun() { result is not none }
  claim if result is none and @passes() { meets_deadlines(@ranking) }

  for at, task in @ranking {
    bound = @bounds[at] else continue
    simulated = @simulated.worst[at].micros
    if simulated > bound { return :overrun(task.name, bound, simulated) }
    if not is_safe_bound(task, @ranking[..at], bound) { return :unsafe_bound(task.name, bound) }
  }

  none
}

// Checks a bound in one pass, without repeating the C module's search for it.
fn is_safe_bound(task: Task, higher: [Task], bound: Micros) -> Bool {
  claim result == is_in_time(task, higher, bound)

  if bound <= task.jitter or bound > task.deadline { return false }
  window = bound - task.jitter
  var demand = i128(task.execution)
  for at, other in higher {
    invariant demand == task.execution + workload(higher[..at], window)

    demand += i128((window + other.jitter).ceil_div(other.period)) * other.execution
  }

  demand <= window
}
