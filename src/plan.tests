import random
import ./plain { Section }
import ./samples {
  full_set, holding, large_set, late_input, locked_set, longest, small_set, task, with_locks,
}

test "a set is accepted if the old ranking passes, or any other does" (seed: u32) {
  tasks = each(small_set(seed), locked_set(seed))
  verdict = Plan.of(tasks).verdict()
  if plain.passes(tasks.sorted_by(task => task.period)) { expect verdict == :accepted }
  expect verdict
    == if plain.every_ranking(tasks).any(plain.passes) { :accepted } else { :no_ranking }
}

test "the generated sets have plenty that pass, that are rescued and that are hopeless" {
  plans = List.filled_by(1000, seed => Plan.of(small_set(u32(seed))))
  expect plans.count(plan => plan.by_period.timing.passes()) > 200
  expect plans.count(plan => not plan.by_period.timing.passes() and plan.verdict() is :accepted)
    > 20
  expect plans.count(plan => plan.verdict() is :no_ranking) > 200
}

test "a large set is accepted if the old ranking passes, and is never rejected" (seed: u32) {
  plan = Plan.of(each(large_set(seed), full_set(seed), with_locks(large_set(seed), seed)))
  expect plan.verdict() is not :rejected(_)
  if plan.by_period.timing.passes() { expect plan.verdict() == :accepted }
}

test "the large sets also have plenty that pass, that are rescued and that are hopeless" {
  plans = List.filled_by(300, seed => Plan.of(large_set(u32(seed))))
  expect plans.count(plan => plan.by_period.timing.passes()) > 30
  expect plans.count(plan => not plan.by_period.timing.passes() and plan.verdict() is :accepted)
    > 10
  expect plans.count(plan => plan.verdict() is :no_ranking) > 30
}

test "equal tasks that fill the processor exactly are accepted" {
  count = each(1, 2, 5, 8, 40, 125)
  tasks = List.filled_by(count, number => task("t{number}", 1000, 1000 / count))
  expect Plan.of(tasks).verdict() == :accepted
}

test "tasks with equal room keep the old ranking's order, and not the file's" {
  tasks = [task("slow", 20, 1, jitter: 10), task("fast", 10, 1)]
  expect Plan.of(tasks).proposal is :ranked(new) and new.timing.ranking == tasks.reversed()
}

test "an overrun in the old ranking rejects a new one that's sound" {
  Legacy.response_times.answer_next([3, 16])
  expect Plan.of(late_input()).verdict() == :rejected(:as_given(:overrun("late", 16, 17)))
}

test "an overrun in the new ranking rejects it" {
  var plan = Plan.of(late_input())
  Legacy.response_times.answer_next([14, 6])
  plan.proposal = :ranked(Assessment.of(late_input().reversed()))
  expect plan.verdict() == :rejected(:as_given(:overrun("fast", 6, 7)))
}

test "an overrun at the margin rejects the result" {
  var plan = Plan.of([task("a", 10, 5)])
  Legacy.response_times.answer_next([9])
  if edit plan.by_period.margin is some(found) { found.timing = Timing.of(found.timing.ranking) }
  expect plan.verdict() == :rejected(:at_margin(:overrun("a", 9, 10)))
}

test "a margin that rests on a wrong answer rejects the result" {
  // The first answer is right. The second is for a larger scale, at which the task misses.
  for _ in 0..2 { Legacy.response_times.answer_next([100]) }
  expect Plan.of([task("a", 100, 10, jitter: 90)]).verdict() == :rejected(:contradictory)
}

test "a margin that a wrong miss has cut short rejects the result" {
  // The table's bound is right. The next answer is for five times the work, which also fits.
  Legacy.response_times.answer_next([10])
  Legacy.response_times.answer_next([none])
  expect Plan.of([task("a", 100, 10)]).verdict() == :rejected(:margin_too_small)
}

test "a ranking that passes isn't accepted with no margin at all" {
  // Bisection takes 13 misses to get down to the smallest scale.
  Legacy.response_times.answer_next([10])
  for _ in 0..13 { Legacy.response_times.answer_next([none]) }
  plan = Plan.of([task("a", 100, 10)])
  expect plan.by_period.margin is none
  expect plan.verdict() == :rejected(:margin_too_small)
}

test "a margin that names the wrong bottleneck rejects the result" {
  var plan = Plan.of([task("a", 10_000, 2500), task("b", 20_000, 5000)])
  if edit plan.by_period.margin is some(found) { found.bottleneck = "a" }
  expect plan.verdict() == :rejected(:margin_too_small)
}

test "a margin is confirmed when its next step fills the processor, or passes 32 bits" {
  plan = Plan.of(
    each(
      [task("a", 2, 1), task("b", longest, 1)],
      [task("a", longest, 1), task("b", longest, longest - 1)],
    )
  )
  expect plan.verdict() == :accepted
  expect plan.by_period.margin?.scale == 1000 and plan.by_period.margin?.bottleneck == "b"
}

test "a search that was misled into a ranking isn't accepted" {
  Legacy.response_time.answer_next(5)
  expect Plan.of([task("a", 5, 6)]).verdict() == :rejected(:contradictory)
}

test "a search that was misled into a ranking with less margin isn't accepted" {
  // With "slow" lowest, the margin is +400%. The other way round, there's none to spare.
  Legacy.response_time.answer_next(none)
  expect Plan.of([task("fast", 100, 10), task("slow", 900, 90)]).verdict()
    == :rejected(:contradictory)
}

test "a search that was misled into giving up isn't believed" {
  Legacy.response_time.answer_next(none)
  expect Plan.of([task("a", 5, 1)]).verdict() == :rejected(:contradictory)
}

test "a set isn't called impossible when every answer is a wrong miss" {
  for _ in 0..10 { Legacy.response_times.answer_next([none]) }
  Legacy.response_time.answer_next(none)
  expect Plan.of([task("a", 1000, 1000)]).verdict() == :rejected(:as_given(:false_miss("a", 1000)))
}

test "a misled search isn't believed even if the old ranking misses too" {
  for _ in 0..2 { Legacy.response_time.answer_next(none) }
  expect Plan.of(late_input()).verdict() == :rejected(:contradictory)
}

test "nor is it believed if the C module repeats its wrong miss" {
  var plan = Plan.of(late_input())
  closest = Assessment.of(late_input().reversed())
  Legacy.response_times.answer_next([14, none])
  plan.proposal = :stuck(Timing.of(late_input().reversed()), closest)
  expect plan.verdict() == :rejected(:among_rivals(:false_miss("fast", 7)))
}

test "the lowest rival always misses, and the others can all go below them" (seed: u32) {
  tasks = each(small_set(seed), locked_set(seed))
  :stuck(timing, _) = Plan.of(tasks).proposal else return
  rivals = timing.ranking
  others = tasks.filter(row => not rivals.has(row))
  expect plain.every_ranking(rivals)
    .all(order => plain.bounds(order + others)[order.size - 1] is none)
  expect plain.every_ranking(others)
    .any(below => { not plain.bounds(rivals + below)[rivals.size..].has(none) })
}

test "the closest ranking has every task in order of room, and ties keep the old order" {
  slow = task("slow", 40, 6, deadline: 14, jitter: 4)
  twins = [task("twin_b", 20, 3, deadline: 10), task("twin_a", 20, 3, deadline: 12, jitter: 2)]
  (easy, urgent) = (task("easy", 30, 1), task("urgent", 90, 1, deadline: 2))
  expect Plan.of([slow, easy, twins[0], twins[1], urgent]).proposal is :stuck(_, closest)
    and closest.timing.ranking == [urgent, twins[0], twins[1], slow, easy]
}

test "no ranking has a larger margin than the closest" (seed: u32) {
  tasks = each(small_set(seed), locked_set(seed))
  :stuck(_, closest) = Plan.of(tasks).proposal else return
  beyond = (closest.margin?.scale else 0) + 1
  expect not plain.every_ranking(plain.grown(tasks, beyond)).any(plain.passes)
}

test "a set that's cut by the closest ranking's margin is accepted in that ranking" (seed: u32) {
  full = full_set(seed)
  overfull = full + [task("extra", full[full.size - 1].period, 1)]
  tasks = each(
    small_set(seed),
    large_set(seed),
    overfull,
    locked_set(seed),
    with_locks(large_set(seed), seed),
  )
  :stuck(_, closest) = Plan.of(tasks).proposal else return
  found = closest.margin else return
  again = Plan.of(plain.grown(tasks, found.scale))
  expect found.scale < 1000 and again.verdict() == :accepted
  expect again.proposal is :ranked(new)
    and new.timing.ranking == plain.grown(closest.timing.ranking, found.scale)
}

test "the generated sets have plenty whose closest ranking has more margin than the old one" {
  plans = List.filled_by(1000, seed => Plan.of(small_set(u32(seed))))
  better = plans.count(plan => {
    plan.proposal is :stuck(_, closest)
      and (closest.margin?.scale else 0) > (plan.by_period.margin?.scale else 0)
  })

  expect better > 20
}

// The verdict on two rivals, if the C module's first answers about their closest ranking
// are these. The first is for its table, where [6, none] is right, and the rest are for its margin.
fn verdict_with_closest(answers: [List<model.Micros?>]) -> Verdict {
  tasks = [task("pump", 10, 6), task("valve", 20, 10)]
  var plan = Plan.of(tasks)
  for answer in answers { Legacy.response_times.answer_next(answer) }
  if edit plan.proposal is :stuck(_, closest) { closest = Assessment.of(tasks) }
  plan.verdict()
}

test "a wrong bound or miss in the closest ranking rejects the result" {
  expect verdict_with_closest([[6, none]]) == :no_ranking
  expect verdict_with_closest([[5, none]]) == :rejected(:as_given(:overrun("pump", 5, 6)))
  expect verdict_with_closest([[11, none]]) == :rejected(:as_given(:unsafe_bound("pump", 11)))
  expect verdict_with_closest([[none, none]]) == :rejected(:as_given(:false_miss("pump", 6)))
}

test "a closest ranking that's wrongly said to pass isn't accepted" {
  expect verdict_with_closest([[6, 20]]) == :rejected(:as_given(:overrun("valve", 20, 22)))
}

test "a wrong answer that shrinks or grows the closest ranking's margin rejects the result" {
  // Bisection tries 83.3% of the work, which fits, and then 125%, which doesn't.
  expect verdict_with_closest([[6, none], [5, none]]) == :rejected(:margin_too_small)
  expect verdict_with_closest([[6, none], [5, 19], [8, 20]]) == :rejected(:contradictory)
}

test "an overrun at the closest ranking's margin rejects the result" {
  var plan = Plan.of([task("a", 10, 20)])
  Legacy.response_times.answer_next([9])
  if edit plan.proposal is :stuck(_, closest) {
    if edit closest.margin is some(found) { found.timing = Timing.of(found.timing.ranking) }
  }

  expect plan.verdict() == :rejected(:at_margin(:overrun("a", 9, 10)))
}

test "the sets with locks have plenty that pass while blocked, and that only blocking fails" {
  verdicts = List.filled_by(1000, seed => {
    (free, locked) = (Plan.of(small_set(u32(seed))), Plan.of(locked_set(u32(seed))))
    (free.verdict(), locked.verdict(), locked.by_period.timing.blockers[0] is not none)
  })

  expect verdicts.count(found => found == (:accepted, :accepted, true)) > 50
  expect verdicts.count(found => found == (:accepted, :no_ranking, true)) > 10
}

// Scatters a job's holds, so that any two are nested or apart. Some are cut short or skipped, and
// a lock may be taken twice.
fn scattered(row: Task, edit rng: random.Rng) -> List<Section> {
  var sections = List<Section>()
  for hold in row.holds + row.holds {
    micros = if rng.below(4) == 0 { 1 + rng.below(hold.micros) } else { hold.micros }
    from = rng.below(row.execution - micros + 1)
    to = from + micros
    if not sections.any(
      other => other.from < from < other.to < to or from < other.from < to < other.to
    ) {
      sections.push(Section { lock: hold.lock, from, to })
    }
  }

  sections
}

test "an accepted ranking never misses, wherever the locks are taken" (seed: u32, chance: u32) {
  plan = Plan.of(locked_set(seed))
  :ranked(new) = plan.proposal else return
  expect plan.verdict() == :accepted
  scale = each(1000, new.margin?.scale else panic("a ranking that passes has a margin"))
  ranking = plain.grown(new.timing.ranking, scale)

  var starts = random.new(chance), delays = random.new(~chance), places = random.new(chance ^ seed)
  run = plain.run(
    ranking,
    600,
    row => starts.below(row.period),
    (row, _) => [0, Int(row.jitter), delays.below(row.jitter + 1)][delays.below(3)],
    (position, _) => scattered(ranking[position], edit places),
  )

  for position, bound in Timing.of(ranking).bounds {
    responses = run.responses[position]
    expect responses.size >= 600 / ranking[position].period - 2
    expect bound is some(limit)
      and responses.all(response => response <= limit <= ranking[position].deadline)
  }
}

test "a blocked task's overrun rejects the result, as given or at the margin" {
  tasks = [holding(task("a", 10, 2), [("bus", 1)]), holding(task("b", 40, 6), [("bus", 3)])]
  Legacy.response_times.answer_next([4, 8])
  expect Plan.of(tasks).verdict() == :rejected(:as_given(:overrun("a", 4, 5)))

  var plan = Plan.of(tasks)
  Legacy.response_times.answer_next([4, 20])
  if edit plan.by_period.margin is some(found) { found.timing = Timing.of(found.timing.ranking) }
  expect plan.verdict() == :rejected(:at_margin(:overrun("a", 4, 10)))
}
