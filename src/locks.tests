import ./plain
import ./samples { holding, locked_set, task }

test "a task that uses no lock is blocked too, but not one above the ceiling" {
  ranking = [
    task("top", 10, 1),
    holding(task("user", 20, 2), [("bus", 1)]),
    task("bystander", 30, 1),
    holding(task("holder", 40, 5), [("bus", 4)]),
  ]
  blocker = Blocker { holder: 3, ceiling: 1, lock: "bus", micros: 4 }
  expect blockers(ranking) == [none, blocker, blocker, none]
}

test "ties go to the highest holder, and then to its first hold" {
  ranking = [
    holding(task("mid", 20, 2), [("a", 2), ("b", 1), ("Z", 1)]),
    holding(task("log", 40, 4), [("Z", 1), ("b", 4), ("a", 4)]),
    holding(task("bg", 60, 5), [("a", 4)]),
  ]
  expect blockers(ranking).map(found => found.map(blocker => (blocker.holder, blocker.lock)))
    == [(1, "b"), (2, "a"), none]
}

test "each blocker is the one that a plain search finds" (seed: u32) {
  ranking = locked_set(seed)
  for at, found in blockers(ranking) {
    expect found.map(blocker => (blocker.holder, blocker.lock, blocker.micros))
      == plain.blocker(ranking, at).map(((holder, hold)) => (holder, hold.lock, hold.micros))
    expect blocking(ranking[..at + 1], ranking[at + 1..]) == wait_for(found)
    if found is some(blocker) {
      expect blocker.ceiling == plain.ceiling(ranking, blocker.lock)
    }
  }
}
