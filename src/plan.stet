// Ranks a task set both ways, and decides whether to accept the new ranking.
import ./audsley { are_rivals, is_hopeless, is_in_order_of_room, none_can_be_lowest }
import ./legacy { Legacy, was_always_right }
import ./margin { Margin, is_largest, is_scaled, is_unbeaten, unscaled }
import ./model { Task, longest_hold, meets_deadlines }
import ./timing { Fault, Timing }

pub type Plan { pub readonly by_period: Assessment, pub readonly proposal: Proposal }
  // Both halves are about the same tasks.
  claim match @proposal {
    :ranked(new) => is_permutation(new.timing.ranking, @by_period.timing.ranking)
    :stuck(rivals, closest) => are_rivals(rivals.ranking, rivals.below, @by_period.timing.ranking)
      and is_permutation(closest.timing.ranking, @by_period.timing.ranking)
      and is_in_order_of_room(closest.timing.ranking)
  }

pub type Proposal =
  | ranked(Assessment)
  // The rivals are the tasks that couldn't be placed, timed so that this can be cross-checked too.
  // The closest ranking is the one of all the tasks that needs the smallest cut to pass.
  | stuck(rivals: Timing, closest: Assessment)

pub type Assessment { pub readonly timing: Timing, pub readonly margin: Margin? }
  claim @timing.below.size == 0
  claim if @margin is some(found) {
    is_scaled(found.timing.ranking, @timing.ranking, found.scale) and found.timing.below.size == 0
  }

pub type Verdict = accepted | no_ranking | rejected(Objection)

pub type Objection =
  | as_given(Fault)
  | at_margin(Fault)
  | among_rivals(Fault)
  | margin_too_small
  | contradictory  // The C module's answers can't all be right.

pub fn Plan.of(tasks: [Task]) -> Plan {
  // Every task gets exactly one place in each ranking.
  claim is_permutation(result.by_period.timing.ranking, tasks)
  claim if result.proposal is :ranked(new) { is_permutation(new.timing.ranking, tasks) }

  // Only a wrong answer from the C module can make a plan wrong.
  claim if was_always_right() { result.is_right() }

  // Starting from the old ranking keeps its order among tasks with equal room.
  by_period = Legacy.rank_by_period(tasks)
  Plan {
    by_period: Assessment.of(by_period),
    proposal: match audsley.search(by_period) {
      :ranked(ranking) => :ranked(Assessment.of(ranking))
      :stuck(rivals, placed) =>
        :stuck(Timing.of(rivals, below: placed), Assessment.of(audsley.sorted_by_room(by_period)))
    },
  }
}

pub spec fn Plan.is_right(self) -> Bool {
  @by_period.is_right() and match @proposal {
    :ranked(new) => new.is_right()
      and meets_deadlines(new.timing.ranking)
      and is_in_order_of_room(new.timing.ranking)
    :stuck(rivals, closest) => rivals.is_right()
      and none_can_be_lowest(rivals.ranking, longest_hold(rivals.ranking, rivals.below))
      and closest.is_right()
  }
}

pub fn Plan.verdict(self) -> Verdict {
  claim terminates

  // An accepted ranking meets every deadline, whatever the C module answered.
  claim if result is :accepted {
    @proposal is :ranked(new) and meets_deadlines(new.timing.ranking)
  }

  // And no other ranking has a larger margin.
  claim if result is :accepted and @proposal is :ranked(new) { is_unbeaten(new.timing.ranking) }

  // Unless the result is rejected, both rankings' figures can be relied on.
  claim result is :rejected(_) or @by_period.is_sound()
  claim if @proposal is :ranked(new) { result is :rejected(_) or new.is_sound() }

  // So can the closest ranking's, and no other has a larger margin. It shows a miss, and its margin
  // is a cut.
  claim if result is not :rejected(_) and @proposal is :stuck(_, closest) {
    closest.is_sound()
      and is_unbeaten(closest.timing.ranking)
      and not closest.timing.passes()
      and (closest.margin?.scale else 0) < unscaled
  }

  // A plan that's right is never rejected. It's accepted if the old ranking passes, or any other.
  claim if @is_right() { result is not :rejected(_) }
  claim if @is_right() and meets_deadlines(@by_period.timing.ranking) { result is :accepted }
  claim if @is_right() and not is_hopeless(@by_period.timing.ranking) { result is :accepted }

  // A set that the old ranking passes is never called impossible.
  claim if @by_period.timing.passes() { result is not :no_ranking }

  // Whatever the C module answered, a set is only called impossible if no ranking passes. The
  // rivals are in the set, and each of them misses below the others.
  claim if result is :no_ranking { is_hopeless(@by_period.timing.ranking) }
  claim if result is :no_ranking {
    @proposal is :stuck(rivals, _)
      and rivals.ranking.size > 0
      and is_permutation(rivals.ranking + rivals.below, @by_period.timing.ranking)
      and none_can_be_lowest(rivals.ranking, longest_hold(rivals.ranking, rivals.below))
      and not rivals.has_overrun()
  }

  if @by_period.objection() is some(objection) { return :rejected(objection) }
  match @proposal {
    :stuck(rivals, closest) => {
      if rivals.fault() is some(fault) { return :rejected(:among_rivals(fault)) }
      if rivals.bounds[rivals.bounds.size - 1] is not none { return :rejected(:contradictory) }
      if closest.objection() is some(objection) { return :rejected(objection) }
      proof audsley.last_rival_decides(rivals.ranking, longest_hold(rivals.ranking, rivals.below))
      proof audsley.stuck_is_hopeless(rivals.ranking, rivals.below, @by_period.timing.ranking)
      proof margin.order_of_room_is_unbeaten(closest.timing.ranking)
      if closest.margin is some(found) {
        proof margin.less_growth_is_safe(closest.timing.ranking, found.timing.ranking)
      }

      :no_ranking
    }
    :ranked(new) => {
      if new.objection() is some(objection) { return :rejected(objection) }
      if not audsley.is_sorted_by_room(new.timing.ranking) { return :rejected(:contradictory) }

      // It's this order that gives the largest margin.
      proof margin.order_of_room_is_unbeaten(new.timing.ranking)
      if new.timing.passes() { :accepted } else { :rejected(:contradictory) }
    }
  }
}

fn Assessment.of(ranking: [Task]) -> Assessment {
  claim result.timing.ranking == ranking
  claim if was_always_right() { result.is_right() }

  Assessment { timing: Timing.of(ranking), margin: margin.find(ranking) }
}

pub spec fn Assessment.is_right(self) -> Bool {
  @timing.is_right()
    and @has_largest_margin()
    and if @margin is some(found) { found.is_right() } else { true }
}

pub spec fn Assessment.has_largest_margin(self) -> Bool { is_largest(@margin, @timing.ranking) }

// Every bound and miss is right, no simulated response is longer than its bound, and the margin is
// the largest at which every deadline is met.
pub spec fn Assessment.is_sound(self) -> Bool {
  @timing.is_right()
    and not @timing.has_overrun()
    and @has_largest_margin()
    and if @margin is some(found) {
      not found.timing.has_overrun() and meets_deadlines(found.timing.ranking)
    } else {
      true
    }
}

fn Assessment.objection(self) -> Objection? {
  claim if result is none { @is_sound() }
  claim if @is_right() { result is none }

  if @timing.fault() is some(fault) { return :as_given(fault) }
  if not margin.has_real_limit(@margin, @timing.ranking) { return :margin_too_small }
  found = try @margin
  if found.timing.fault() is some(fault) { return :at_margin(fault) }
  if found.timing.passes() { none } else { :contradictory }
}
