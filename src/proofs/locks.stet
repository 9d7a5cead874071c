// Why no hold is overlooked. The loops keep these true of the holds that they've seen so far.
part of locks

// No task that the hold can block has a shorter blocker.
spec fn is_counted(hold: Hold, holder: Int, ranking: [Task], blockers: [Blocker?]) -> Bool {
  0 <= holder < ranking.size and blockers.size == ranking.size and every at in 0..holder {
    if is_used(hold.lock, ranking[..at + 1]) { hold.micros <= wait_for(blockers[at]) }
  }
}

spec fn are_counted(holders: Int, ranking: [Task], blockers: [Blocker?]) -> Bool {
  0 <= holders <= ranking.size and every holder in 0..holders {
    every hold in ranking[holder].holds { is_counted(hold, holder, ranking, blockers) }
  }
}

// None of these holds can block `upper` for longer than `micros`.
spec fn is_covered(holds: [Hold], upper: [Task], micros: Int) -> Bool {
  every hold in holds {
    if is_used(hold.lock, upper) { hold.micros <= micros }
  }
}
