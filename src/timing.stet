// A ranking's calculated bounds beside its simulated responses. Nothing is proved about the C that
// calculates the bounds, so a bound or a miss only counts once it's been checked here.
import ./legacy { Legacy, was_always_right }
import ./locks { Blocker }
import ./model {
  Micros, Task, blocking_at, is_in_time, is_right_answer, is_within_every_bound, meets_deadline,
  meets_deadlines, workload,
}
import ./simulation { Run }

part proofs/timing

// A load is a share of the processor, with 64 binary places.
const whole_processor: i128 = 1 << 64

pub type Timing {
  pub readonly ranking: List<Task>,
  // Lower tasks, which can block these but aren't timed themselves.
  pub readonly below: List<Task>,
  pub readonly blockers: List<Blocker?>,
  pub readonly bounds: List<Micros?>,  // A task that can miss its deadline has none.
  pub readonly simulated: Run,
}
  where blockers.size == ranking.size
    and bounds.size == ranking.size
    and simulated.worst.size == ranking.size
  // Each blocker is a real hold that can block its task, and no other can block it for longer.
  claim locks.can_all_block(@blockers, @ranking + @below)
  claim every at in 0..@ranking.size {
    locks.wait_for(@blockers[at]) == blocking_at(@ranking + @below, at)
  }

  // The simulated responses are this ranking's true worst ones, so they can confirm a miss.
  claim every at in 0..@ranking.size {
    @simulated.worst[at].is_worst(@ranking[at], @ranking[..at], locks.wait_for(@blockers[at]))
  }

// A reason to distrust a calculated bound or miss.
pub type Fault =
  | overrun(name: Text, bound: Micros, simulated: Int)
  | unsafe_bound(name: Text, bound: Micros)
  | false_miss(name: Text, simulated: Int)

pub fn Timing.of(ranking: [Task], below: [Task] = []) -> Timing {
  claim result.ranking == ranking and result.below == below
  claim if was_always_right() { result.is_right() }

  whole = ranking + below
  blockers = locks.blockers(whole)[..ranking.size]
  Timing {
    ranking,
    below,
    blockers,
    bounds: Legacy.response_times(ranking, blockers.map(locks.wait_for)),
    simulated: simulation.run_each(whole, blockers),
  }
}

pub fn Timing.passes(self) -> Bool {
  claim if @is_right() and @below.size == 0 { result == meets_deadlines(@ranking) }

  @bounds.all(bound => bound is not none)
}

pub spec fn Timing.is_right(self) -> Bool {
  every at in 0..@ranking.size {
    is_right_answer(@ranking[at], @ranking[..at], locks.wait_for(@blockers[at]), @bounds[at])
  }
}

pub spec fn Timing.has_overrun(self) -> Bool {
  any at in 0..@ranking.size {
    @bounds[at] is some(bound) and @simulated.worst[at].micros > bound
  }
}

pub fn Timing.fault(self) -> Fault? {
  claim if @has_overrun() { result is not none }
  claim if result is none and @passes() and @below.size == 0 { meets_deadlines(@ranking) }

  // Every wrong bound or miss is found, and a right one is never faulted.
  claim (result is none) == @is_right()

  for at, task in @ranking {
    simulated = @simulated.worst[at].micros
    bound = @bounds[at] else {
      if simulated <= task.deadline { return :false_miss(task.name, simulated) }
      continue
    }

    if simulated > bound { return :overrun(task.name, bound, simulated) }
    blocking = locks.wait_for(@blockers[at])
    if not is_safe_bound(task, @ranking[..at], blocking, bound) {
      return :unsafe_bound(task.name, bound)
    }
  }

  none
}

// Checks a bound in one pass, without repeating the C module's search for it.
fn is_safe_bound(task: Task, higher: [Task], blocking: Micros, bound: Micros) -> Bool {
  claim result == is_in_time(task, higher, blocking, bound)

  if bound <= task.jitter or bound > task.deadline { return false }
  window = bound - task.jitter
  demand(task, higher, blocking, window) <= window
}

// Checks a miss without a simulation, which plays every job up to the longest deadline if the
// processor is overloaded.
pub fn is_real_miss(task: Task, higher: [Task], blocking: Micros) -> Bool {
  claim result == not meets_deadline(task, higher, blocking)

  if is_overloaded(task, higher, blocking) { return true }
  room = task.deadline - task.jitter

  // A window that's too short for its demand rules out every other that's shorter than that demand.
  var window: Micros = task.execution
  loop {
    invariant 0 < window <= room
      and is_within_every_bound(task, higher, blocking, window + task.jitter)

    needed = demand(task, higher, blocking, window)
    if needed <= window { return false }
    proof demand_is_within_every_bound(task, higher, blocking, window)
    if needed > room { return true }
    window = Int(needed)
  }
}

fn demand(task: Task, higher: [Task], blocking: Micros, window: Micros) -> i128 {
  claim result == task.execution + blocking + workload(higher, window)

  var total = i128(task.execution + blocking)
  for other in higher {
    total += i128((window + other.jitter).ceil_div(other.period)) * other.execution
  }

  total
}

// The higher tasks' average load alone leaves the task too little of its room. On a full processor,
// the windows might only find that out a microsecond at a time.
fn is_overloaded(task: Task, higher: [Task], blocking: Micros) -> Bool {
  claim if result { not meets_deadline(task, higher, blocking) }

  var free = whole_processor
  for at, other in higher {
    // This ties the loop to `load`, which the lemma below is about.
    invariant free == whole_processor - load(higher[..at])

    free -= whole_processor * other.execution / other.period
  }

  proof overload_is_a_miss(task, higher, blocking)
  max(free, 0) * (task.deadline - task.jitter) < whole_processor * (task.execution + blocking)
}
