// Why bisection finds the largest margin: a longer execution time never turns a miss into a pass.
part of margin

proof fn a_miss_stays(ranking: [Task], tried: [Task], at: Int, least: Int) {
  require 0 <= at < ranking.size, is_scaled(tried, ranking, least)
  claim meets_deadline(tried[at], tried[..at]) or misses_from(ranking, at, least)

  prove every scale: Int {
    every grown: List<Task> {
      if scale >= least and is_scaled(grown, ranking, scale) {
        meets_deadline(tried[at], tried[..at]) or not meets_deadline(grown[at], grown[..at])
      }
    }
  } by {
    shorter_is_easier(tried, grown, at)
  }
}

proof fn shorter_is_easier(shorter: [Task], longer: [Task], at: Int) {
  require is_no_longer(shorter, longer), 0 <= at < longer.size
  claim if meets_deadline(longer[at], longer[..at]) { meets_deadline(shorter[at], shorter[..at]) }

  prove every response: model.Micros {
    if is_in_time(longer[at], longer[..at], response) {
      is_in_time(shorter[at], shorter[..at], response)
    }
  }
}

// Growth changes no task's room, so the order that's best stays the best.
pub proof fn order_of_room_is_unbeaten(ranking: [Task]) {
  require is_in_order_of_room(ranking)
  claim is_unbeaten(ranking)

  prove every scale: Int {
    every grown: List<Task> {
      if is_scaled(grown, ranking, scale) { meets_deadlines(grown) or is_hopeless(grown) }
    }
  } by {
    audsley.order_of_room_is_best(grown)
  }
}
