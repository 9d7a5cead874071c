import ./plain
import ./samples { holding, late_input, locked_set, small_set, task }

test "a task whose input is late goes above one with a shorter period" {
  expect search(late_input()) == :ranked(late_input().reversed())
}

test "tasks that tie keep their order" {
  tasks = [task("b", 10, 1), task("c", 10, 2), task("a", 12, 1, jitter: 2)]
  expect search(tasks) == :ranked(tasks)
}

test "only the tasks that couldn't be placed are rivals" {
  rivals = [task("a", 100, 3, deadline: 5), task("b", 100, 3, deadline: 5)]
  expect search(rivals + [task("easy", 100, 1)]) == :stuck(rivals, [task("easy", 100, 1)])
}

test "a task that's been placed can block those that are left" {
  urgent = holding(task("urgent", 100, 3, deadline: 5), [("bus", 1)])
  (brief, long) =
    (holding(task("log", 100, 9), [("bus", 2)]), holding(task("log", 100, 9), [("bus", 3)]))
  expect search([brief, urgent]) == :ranked([urgent, brief])
  expect search([long, urgent]) == :stuck([urgent], [long])
}

test "if the analysis refuses the task with the most room, the next one is tried" {
  tasks = [task("a", 10, 1), task("b", 20, 1)]
  Legacy.response_time.answer_next(none)
  expect search(tasks) == :ranked(tasks.reversed())
}

test "it finds a ranking that passes whenever there is one" (seed: u32) {
  tasks = each(small_set(seed), locked_set(seed))
  passing = plain.every_ranking(tasks).filter(plain.passes)
  match search(tasks) {
    :ranked(ranking) => expect passing.has(ranking)
    :stuck(rivals, placed) => expect passing.is_empty()
      and plain.every_ranking(rivals)
        .all(order => plain.bounds(order + placed)[..order.size].has(none))
  }
}

expect search([]) == :ranked([])
