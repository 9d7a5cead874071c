// Audsley's algorithm: give the lowest free priority to a task that meets its deadline below all
// the unplaced ones, and repeat. A response depends on which tasks are higher and lower, and not on
// their order. And a placed task can block for no longer than it would run if it were higher. So no
// choice ever has to be undone.
//
// A task's *room* is its deadline minus its jitter, and *order of room* puts the least room first.
// If the search gets stuck, the tasks that it couldn't place are the *rivals*.
import ./legacy { Legacy, was_always_right }
import ./locks
import ./model {
  Micros, Task, blocking_at, is_in_time, is_used, longest_hold, meets_deadline_at, meets_deadline,
  meets_deadlines, workload,
}

part proofs/audsley

pub type Search =
  | ranked(List<Task>)
  // One of the rivals has to be the lowest of them, and none can be, above the placed tasks.
  | stuck(rivals: List<Task>, placed: List<Task>)

pub spec fn is_hopeless(tasks: [Task]) -> Bool {
  every ranking: List<Task> {
    if is_permutation(ranking, tasks) { not meets_deadlines(ranking) }
  }
}

pub spec fn none_can_be_lowest(tasks: [Task], blocking: Int) -> Bool {
  every at in 0..tasks.size { not meets_deadline(tasks[at], tasks.without(at), blocking) }
}

pub spec fn is_among(few: [Task], many: [Task]) -> Bool {
  every task: Task { few.count_of(task) <= many.count_of(task) }
}

pub spec fn is_in_order_of_room(tasks: [Task]) -> Bool {
  every later in 0..tasks.size {
    every earlier in 0..later {
      tasks[earlier].deadline - tasks[earlier].jitter <= tasks[later].deadline - tasks[later].jitter
    }
  }
}

// With those below them, they're all of the tasks. They're in such an order that if any of them can
// be lowest, the last one can. So timing this order is enough to confirm that a search was stuck.
pub spec fn are_rivals(rivals: [Task], below: [Task], tasks: [Task]) -> Bool {
  rivals.size > 0 and is_permutation(rivals + below, tasks) and is_in_order_of_room(rivals)
}

// Each of `lower` meets its deadline, if they're ranked in this order below all of `higher`.
pub spec fn fit_below(lower: [Task], higher: [Task]) -> Bool {
  every at in higher.size..higher.size + lower.size { meets_deadline_at(higher + lower, at) }
}

// Each time that the C module reported a miss, the model agrees.
pub spec fn every_miss_was_real() -> Bool {
  every Legacy.response_time(task, higher, blocking) returned bound {
    bound is not none or not meets_deadline(task, higher, blocking)
  }
}

pub fn search(tasks: [Task]) -> Search {
  // Every task gets exactly one place.
  claim if result is :ranked(ranking) { is_permutation(ranking, tasks) }
  claim if result is :stuck(rivals, placed) { are_rivals(rivals, placed, tasks) }

  // Unless the C module wrongly reports a miss, the search only gives up if no ranking passes. So
  // it can't lose a set that the old ranking passes.
  claim if result is :stuck(_, _) and every_miss_was_real() { is_hopeless(tasks) }
  claim if result is :stuck(rivals, placed) and every_miss_was_real() {
    none_can_be_lowest(rivals, longest_hold(rivals, placed))
  }

  claim if result is :ranked(ranking) and was_always_right() {
    meets_deadlines(ranking) and is_in_order_of_room(ranking)
  }

  // Any task that fits would meet the deadlines. The one with the most room also gives the
  // largest margin, which an accepted ranking has to have.
  var unplaced = sorted_by_room(tasks)
  var placed = List<Task>()
  while not unplaced.is_empty() {
    invariant is_permutation(unplaced + placed, tasks)
    invariant if was_always_right() { fit_below(placed, unplaced) }
    invariant if was_always_right() { is_in_order_of_room(unplaced + placed) }

    blocking = locks.blocking(unplaced, placed)
    lowest = find_lowest(unplaced, blocking) else {
      proof stuck_is_hopeless(unplaced, placed, tasks)
      return :stuck(unplaced, placed)
    }

    // With right answers it's always the last, so no placed task's blocking or response changes.
    proof last_fits_if_any_does(unplaced, blocking, lowest)
    placed.insert(0, unplaced.remove(lowest))
  }

  :ranked(placed)
}

// The ranking with the largest margin, whether or not it passes. Ties are left in their order.
pub fn sorted_by_room(tasks: [Task]) -> List<Task> {
  claim is_permutation(result, tasks) and is_in_order_of_room(result)

  tasks.sorted_by(room)
}

// If any task can be lowest, the one with the most room can. So only a wrong miss makes the search
// leave this order.
pub fn is_sorted_by_room(ranking: [Task]) -> Bool {
  claim result == is_in_order_of_room(ranking)

  ranking.map(room).is_sorted()
}

fn room(task: Task) -> Int { task.deadline - task.jitter }

// Finds the last of the tasks that meets its deadline below all the others.
fn find_lowest(tasks: [Task], blocking: Micros) -> Size? {
  claim if result is none and every_miss_was_real() { none_can_be_lowest(tasks, blocking) }
  claim if result is some(at) {
    at < tasks.size
      and (not was_always_right() or meets_deadline(tasks[at], tasks.without(at), blocking))
  }

  claim if result is some(at) and every_miss_was_real() {
    every later in at + 1..tasks.size {
      not meets_deadline(tasks[later], tasks.without(later), blocking)
    }
  }

  for at, task in reverse tasks {
    var others = copy tasks
    others.remove(at)
    if Legacy.response_time(task, others, blocking) is not none { return at }
  }

  none
}
