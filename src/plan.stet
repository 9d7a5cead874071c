// Ranks a task set both ways, and decides whether to accept the new ranking.
import ./audsley
import ./legacy { Legacy }
import ./model { Task, meets_deadlines }
import ./timing { Fault, Timing }

pub data Plan { by_period: Timing, proposal: Proposal }
pub type Proposal = ranked(Timing) | stuck(List<Task>)

pub type Verdict =
  | accepted
  | no_ranking
  | rejected(Fault)
  | contradictory  // The C module both passed and failed the same tasks.

pub fn Plan.of(tasks: [Task]) -> Plan {
  // Every task gets exactly one place.
  claim if result.proposal is :ranked(new) { is_permutation(new.ranking, tasks) }

  // Starting from the old ranking keeps its order wherever the search has no preference.
  by_period = Legacy.rank_by_period(tasks)
  Plan {
    by_period: Timing.of(by_period),
    proposal: match audsley.search(by_period) {
      :ranked(ranking) => :ranked(Timing.of(ranking))
      :stuck(rivals) => :stuck(rivals)
    },
  }
}

pub fn Plan.verdict(self) -> Verdict {
  // An accepted ranking meets every deadline, whatever the C module answered.
  claim if result is :accepted { @proposal is :ranked(new) and meets_deadlines(new.ranking) }

  // A simulated response that's longer than its bound, in either ranking, rejects the result.
  claim if @by_period.has_overrun() { result is :rejected(_) }
  claim if @proposal is :ranked(new) and new.has_overrun() { result is :rejected(_) }

  // A set that the old ranking passes is never called impossible.
  claim if @by_period.passes() { result is not :no_ranking }

  if @by_period.fault() is some(fault) { return :rejected(fault) }
  match @proposal {
    :stuck(_) => if @by_period.passes() { :contradictory } else { :no_ranking }
    :ranked(new) => {
      if new.fault() is some(fault) { return :rejected(fault) }
      if new.passes() { :accepted } else { :contradictory }
    }
  }
}
