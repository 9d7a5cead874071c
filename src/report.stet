// Words a plan for the engineer who reads it.
import unicode
import ./plan { Plan, Verdict }
import ./timing { Timing }

pub fn describe(plan: Plan, verdict: Verdict) -> Text {
  new = match plan.proposal {
    :ranked(timing) => ranking_table(timing)
    :stuck(rivals) => {
      names = rivals.map(task => task.name).join(", ")
      "None. Whichever of these ranks lowest can miss its deadline: {names}\n"
    }
  }

  "Old ranking: shortest period first (times in microseconds)\n{ranking_table(plan.by_period)}\n"
    + "New ranking: Audsley's algorithm\n{new}\n"
    + "{conclusion(verdict)}\n"
}

fn ranking_table(timing: Timing) -> Text {
  var rows: List<List<Text>> = [
    ["priority", "task", "period", "execution", "jitter", "deadline", "bound", "simulated"],
  ]
  for at, task in timing.ranking {
    simulated = timing.simulated.worst[at]
    rows.push([
      "{at + 1}",
      task.name,
      "{task.period}",
      "{task.execution}",
      "{task.jitter}",
      "{task.deadline}",
      if timing.bounds[at] is some(bound) { "{bound}" } else { "MISS" },
      if simulated.is_finished { "{simulated.micros}" } else { ">={simulated.micros}" },
    ])
  }

  unicode.format_table(rows, [:right, :left, :right, :right, :right, :right, :right, :right])
}

fn conclusion(verdict: Verdict) -> Text {
  match verdict {
    :accepted => "ACCEPTED: the new ranking meets every deadline, and the simulation agrees."
    :no_ranking => "NO RANKING: no order of priorities meets every deadline."
    :rejected(:overrun(name, bound, simulated)) =>
      "REJECTED: {name} took at least {simulated} in the simulation, but its bound is {bound}."
    :rejected(:unsafe_bound(name, bound)) =>
      "REJECTED: the model doesn't support the bound of {bound} for {name}."
    :contradictory => "REJECTED: the C module's answers contradict each other."
  }
}
