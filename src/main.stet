// priorities [--span US] FILE
//
// Reads a task set, and reports its old and new rankings. Only an accepted ranking exits with 0.
import cli
import io
import system
import ./model { PositiveMicros }
import ./plan { Plan, Verdict }
import ./report
import ./task_file

// Assigns priorities that meet every deadline, and compares them with shortest period first.
data Options {
  file: cli.FileOrDash,   // CSV with name,period_us,execution_us,deadline_us,jitter_us
  span: PositiveMicros?,  // draw only the first US microseconds of each timeline
}

Options is cli.Cli { file as "FILE", span as "--span US" }

const bad_input = 2
const output_lost = 4

table exit_code(verdict: Verdict) -> u8 {
  :accepted    => 0
  :no_ranking  => 1
  :rejected(_) => 3
}

fn report_error(code: u8, message: Str) -> u8 {
  io.report(code, "priorities: {system.unquoted_line(message)}")
}

fn run(options: Options) -> u8 {
  // A build script that only looks at the exit code can't miss a rejection.
  claim if result == 0 { last Plan.verdict returned :accepted }

  input = io.reader_or_stdin(options.file.path()).read_all() catch e {
    return report_error(bad_input, "{e}")
  }

  tasks = task_file.parse(input) catch problem { return report_error(bad_input, problem.message()) }
  plan = Plan.of(tasks)
  verdict = plan.verdict()
  io.write_stdout(report.describe(plan, verdict, options.span)) catch e {
    return report_error(output_lost, "the report is incomplete: {e}")
  }

  exit_code(verdict)
}

fn main() -> u8 {
  options = cli.read<Options>("priorities") catch e { return cli.report(e) }
  run(options)
}
