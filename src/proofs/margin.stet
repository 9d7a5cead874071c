// Why bisection finds the largest margin: a longer execution time or hold never turns a miss into a
// pass.
part of margin

proof fn a_miss_stays(ranking: [Task], tried: [Task], at: Int, least: Int) {
  require 0 <= at < ranking.size, is_scaled(tried, ranking, least)
  claim meets_deadline_at(tried, at) or misses_from(ranking, at, least)

  prove every scale: Int {
    every grown: List<Task> {
      if scale >= least and is_scaled(grown, ranking, scale) {
        meets_deadline_at(tried, at) or not meets_deadline_at(grown, at)
      }
    }
  } by {
    shorter_is_easier(tried, grown, at)
  }
}

proof fn shorter_is_easier(shorter: [Task], longer: [Task], at: Int) {
  require is_no_longer(shorter, longer), 0 <= at < longer.size
  claim if meets_deadline_at(longer, at) { meets_deadline_at(shorter, at) }

  shorter_blocks_less(shorter, longer, at)
  prove every response: model.Micros {
    if is_in_time(longer[at], longer[..at], blocking_at(longer, at), response) {
      is_in_time(shorter[at], shorter[..at], blocking_at(shorter, at), response)
    }
  }
}

proof fn shorter_blocks_less(shorter: [Task], longer: [Task], at: Int) {
  require is_no_longer(shorter, longer), 0 <= at < longer.size
  claim blocking_at(shorter, at) <= blocking_at(longer, at)
}

// Growth changes no task's room, so the order that's best stays the best.
pub proof fn order_of_room_is_unbeaten(ranking: [Task]) {
  require is_in_order_of_room(ranking)
  claim is_unbeaten(ranking)

  prove every scale: Int {
    every grown: List<Task> {
      if is_scaled(grown, ranking, scale) { meets_deadlines(grown) or is_hopeless(grown) }
    }
  } by {
    audsley.order_of_room_is_best(grown)
  }
}

// Scaling and ranking can be done in either order, so a margin holds for the file's own list too.
pub proof fn margin_holds_for_the_set(tasks: [Task], ranking: [Task], found: Margin) {
  require is_permutation(ranking, tasks), is_scaled(found.timing.ranking, ranking, found.scale)
  claim if meets_deadlines(found.timing.ranking) { can_pass_at(tasks, found.scale) }

  prove every grown: List<Task> {
    if is_scaled(grown, tasks, found.scale) { is_permutation(found.timing.ranking, grown) }
  } by {
    prove grown == tasks.map(task => at_scale(task, found.scale))
    prove found.timing.ranking == ranking.map(task => at_scale(task, found.scale))
  }
}

// A time that wouldn't fit is left alone, which never happens where `is_scaled` holds.
spec fn at_scale(task: Task, scale: Int) -> Task {
  execution = (task.execution * scale).ceil_div(1000)
  if not (1 <= execution <= 0xffff_ffff) { return task }
  holds = task.holds.map(hold => hold_at_scale(hold, scale))
  if holds.all(hold => hold.micros <= execution) { Task { ..task, execution, holds } } else { task }
}

spec fn hold_at_scale(hold: Hold, scale: Int) -> Hold {
  micros = (hold.micros * scale).ceil_div(1000)
  if 1 <= micros <= 0xffff_ffff { Hold { ..hold, micros } } else { hold }
}
