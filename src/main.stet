// priorities [--span US] [--priorities HIGHEST:LOWEST] FILE
//
// Reads a task set, and reports its old and new rankings. Only an accepted ranking exits with 0.
import cli
import io
import system
import ./audsley { is_hopeless }
import ./legacy { was_always_right }
import ./margin { can_pass_at }
import ./model { PositiveMicros, meets_deadlines }
import ./numbering { Range, has_enough_numbers }
import ./plan { Plan, Verdict }
import ./report
import ./task_file

// Assigns priorities that meet every deadline, and compares them with shortest period first.
data Options {
  // CSV with name,period_us,execution_us,deadline_us,jitter_us, and
  // optionally locks. That has each lock that a task takes and its longest
  // hold in microseconds, as in "can_tx:300 wheel_data:40"
  file: cli.FileOrDash,
  span: PositiveMicros?,  // draw only the first US microseconds of each timeline
  // spread each ranking's priorities and ceilings evenly over this range,
  // as in 40:10, in place of 1, 2, 3. Each end is from 0 to 65535. The range
  // may run up or down, and needs a number for every task
  priorities: Range?,
}

Options is cli.Cli {
  file as "FILE", span as "--span US", priorities as "--priorities HIGHEST:LOWEST"
}

type Outcome = reported(Verdict) | bad_input | output_lost

table exit_code(outcome: Outcome) -> u8 {
  :reported(:accepted)    => 0
  :reported(:no_ranking)  => 1
  :bad_input              => 2
  :reported(:rejected(_)) => 3
  :output_lost            => 4
}

fn report_error(outcome: Outcome, message: Str) -> u8 {
  io.report(exit_code(outcome), "priorities: {system.unquoted_line(message)}")
}

fn run(options: Options) -> u8 {
  // A build script that only looks at the exit code can't miss a rejection.
  claim if result == 0 { last Plan.verdict returned :accepted }

  // The one plan is of the tasks in the file that was named.
  claim before io.reader_or_stdin(path) { path == options.file.path() }
  claim before io.Reader.read_all(reader, _) {
    any io.reader_or_stdin(_) returned opened { identical(reader, opened) }
  }

  claim before task_file.parse(bytes) { last io.Reader.read_all returned input and bytes == input }
  claim before Plan.of(planned) { last task_file.parse returned tasks and planned == tasks }
  claim task_file.parse.calls.size <= 1 and Plan.of.calls.size <= 1

  // That plan and its own verdict are all that's printed, and the exit code says the same.
  claim (result == 2)
    == (io.reader_or_stdin failed _
      or io.Reader.read_all failed _
      or task_file.parse failed _
      or (last task_file.parse returned tasks
        and not has_enough_numbers(options.priorities, tasks.size)))
  claim if result == 2 { io.printed() == "".bytes }
  claim (result == 4) == (io.write_stdout failed _)
  claim if result != 2 and result != 4 {
    last Plan.of returned plan
      and io.printed()
        == report.describe(plan, plan.verdict(), options.span, options.priorities).bytes
      and (result == 0) == (plan.verdict() is :accepted)
      and (result == 1) == (plan.verdict() is :no_ranking)
      and (result == 3) == (plan.verdict() is :rejected(_))
  }

  // Whatever the C module answers, 0 means that the new ranking has each of the file's tasks once
  // and meets every deadline, and 1 means that no ranking does.
  claim if result == 0 {
    last task_file.parse returned tasks
      and last Plan.of returned plan
      and plan.proposal is :ranked(new)
      and is_permutation(new.timing.ranking, tasks)
      and meets_deadlines(new.timing.ranking)
  }

  claim if result == 1 { last task_file.parse returned tasks and is_hopeless(tasks) }

  // With 1, the closest ranking has each of the file's tasks once. If it has a margin, a file
  // that's cut by that much has a ranking that passes, so the next claim applies to it.
  claim if result == 1 {
    last task_file.parse returned tasks
      and last Plan.of returned plan
      and plan.proposal is :stuck(_, closest)
      and is_permutation(closest.timing.ranking, tasks)
      and if closest.margin is some(found) { can_pass_at(tasks, found.scale) } else { true }
  }

  // If C answers correctly, a set that any ranking passes is accepted, unless the report is lost
  // or the range is too narrow.
  claim if was_always_right() and last task_file.parse returned tasks and not is_hopeless(tasks) {
    result == 0 or result == 4 or not has_enough_numbers(options.priorities, tasks.size)
  }

  input = io.reader_or_stdin(options.file.path()).read_all() catch e {
    return report_error(:bad_input, "{e}")
  }

  tasks = task_file.parse(input) catch problem {
    return report_error(:bad_input, problem.message())
  }

  // The bounds only hold if no two tasks share a priority.
  if options.priorities is some(range) and tasks.size > range.capacity() {
    return report_error(
      :bad_input,
      "--priorities {range} is too narrow to give each of {tasks.size} tasks a priority of its own",
    )
  }

  plan = Plan.of(tasks)
  verdict = plan.verdict()

  // The claim on the closest ranking needs this for `can_pass_at`, which is about the tasks in the
  // file's order, and not in the ranking's.
  if plan.proposal is :stuck(_, closest) and closest.margin is some(found) {
    proof margin.margin_holds_for_the_set(tasks, closest.timing.ranking, found)
  }

  io.write_stdout(report.describe(plan, verdict, options.span, options.priorities)) catch e {
    return report_error(:output_lost, "the report is incomplete: {e}")
  }

  exit_code(:reported(verdict))
}

fn main() -> u8 {
  claim before run(options) {
    last cli.read<Options> returned given and identical(options, given)
  }

  claim cli.read<Options> failed _ or (last run returned code and result == code)

  options = cli.read<Options>("priorities", reject_repeats: true) catch e { return cli.report(e) }
  run(options)
}
