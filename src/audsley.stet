// Audsley's algorithm: give the lowest free priority to a task that meets its deadline below all
// the unplaced ones, and repeat. A response depends on which tasks are higher and not on their
// order, so no choice ever has to be undone.
import ./legacy { Legacy }
import ./model { Task }

pub type Search =
  | ranked(List<Task>)
  | stuck(List<Task>)  // One of these has to be the lowest of them, and none can be.

pub fn search(tasks: [Task]) -> Search {
  // Every task gets exactly one place.
  claim if result is :ranked(ranking) { is_permutation(ranking, tasks) }

  // Any task that fits would do. Preferring the one with the most time between its latest input and
  // its deadline also gives the largest margin.
  var unplaced = tasks.sorted_by(task => task.deadline - task.jitter)
  var placed = List<Task>()
  while not unplaced.is_empty() {
    invariant is_permutation(unplaced + placed, tasks)

    lowest = find_lowest(unplaced) else return :stuck(unplaced)
    placed.insert(0, unplaced.remove(lowest))
  }

  :ranked(placed)
}

// Finds the last of the tasks that meets its deadline below all the others.
fn find_lowest(tasks: [Task]) -> Size? {
  for at, task in reverse tasks {
    var others = copy tasks
    others.remove(at)
    if Legacy.response_time(task, others) is not none { return at }
  }

  none
}
