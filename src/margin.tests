import ./audsley
import ./plain
import ./samples { holding, locked_set, longest, small_set, task }

fn summary(ranking: [Task]) -> (Int, Text)? {
  find(ranking).map(margin => (margin.scale, margin.bottleneck))
}

test "a half-loaded processor can take twice the work" {
  expect summary([task("a", 10_000, 2500), task("b", 20_000, 5000)]) == (2000, "b")
}

test "a ranking that only just passes has a margin of 0" {
  expect summary([task("a", 10, 4, jitter: 6), task("b", 100, 1)]) == (1000, "a")
}

test "a ranking that misses has to shrink" { expect summary([task("a", 100, 125)]) == (800, "a") }

test "no shrinking helps an input that arrives at the deadline" {
  expect find([task("a", 100, 50, jitter: 100)]) is none
}

test "the extreme times don't overflow" {
  expect summary([task("a", longest, 1)]) == (longest * 1000, "a")
  expect summary([task("a", longest, longest)]) == (1000, "a")
  expect find([task("a", 1, longest)]) is none
}

test "holds grow and shrink with the execution time, and each is rounded up" {
  ranking = [holding(task("a", 100, 10), [("bus", 10), ("log", 3)])]
  expect scaled(ranking, 1500) == [holding(task("a", 100, 15), [("bus", 15), ("log", 5)])]
  expect scaled(ranking, 1) == [holding(task("a", 100, 1), [("bus", 1), ("log", 1)])]
}

fn plain_bounds(ranking: [Task], thousandths: Int) -> List<Int?> {
  plain.bounds(plain.grown(ranking, thousandths))
}

test "the plain processor passes up to the margin, and misses a step beyond" (seed: u32) {
  ranking = each(small_set(seed), locked_set(seed))
  margin = find(ranking) else {
    expect plain_bounds(ranking, 1).has(none)
    return
  }

  expect not plain_bounds(ranking, margin.scale).has(none)
  expect not plain_bounds(ranking, 1 + Int(seed) % margin.scale).has(none)
  at = ranking.find_where(row => row.name == margin.bottleneck) else panic("it's in the ranking")
  expect plain_bounds(ranking, margin.scale + 1)[at] is none
}

test "no ranking has a larger margin than the new one" (seed: u32) {
  tasks = each(small_set(seed), locked_set(seed))
  :ranked(ranking) = audsley.search(tasks.first_items(4)) else return
  best = find(ranking) else panic("a ranking that passes has a margin")
  expect plain.every_ranking(ranking).all(other => plain_bounds(other, best.scale + 1).has(none))
}
