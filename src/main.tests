// These tests run the real main, and the real C module unless they set its answers. This file has
// the command line and the verdicts. Each other topic has a file in command/. In all of them, the
// tests of whole reports come last.
import ./legacy { Legacy }
import ./plain
import ./samples { late_input, task, to_csv }
import ./task_file

with main

pub fn run_on(contents: Str, arguments: [Str] = ["tasks.csv"]) -> u8 {
  Fs.files["tasks.csv"] = copy contents.bytes
  Env.arguments = arguments.map(argument => "{argument}")
  main()
}

// The file with every execution time and hold scaled, and rounded up.
pub fn scaled(file: Str, thousandths: Int) -> Text {
  to_csv(plain.grown(task_file.parse(file), thousandths))
}

test "an option that's given twice exits with 2, even with the same value" {
  (option, first, second) = each(
    ("--priorities", "40:10", "1:5"),
    ("--priorities", "junk", "40:10"),
    ("--priorities", "40:10", "40:10"),
    ("--span", "1200", "5"),
    ("--span", "junk", "1200"),
    ("--span", "1200", "1200"),
  )
  command = each(
    "{option} {first} {option} {second} tasks.csv",
    "{option}={first} tasks.csv {option} {second}",
  )
  expect run_on(to_csv(late_input()), command.words().list()) == 2
  expect Stdout.out == "" and Log.lines == ["priorities: {option} was given twice (see --help)"]
}

test "a second file doesn't replace the first" {
  expect run_on(to_csv(late_input()), [each("tasks.csv", "other.csv", "-"), "tasks.csv"]) == 2
  expect Stdout.out == ""
}

test "a hopeless set exits with 1, and names the rivals" {
  expect run_on(to_csv([task("hog", 5, 5), task("starved", 20, 2)])) == 1
  expect Stdout.out.contains("MISS       >=22\n")
  expect Stdout.out.contains("can miss its deadline: hog, starved\n")
  expect Stdout.out.ends_with("NO RANKING: no order of priorities meets every deadline.\n")
}

test "a bound that the simulation beats exits with 3" {
  Legacy.response_times.answer_next([3, 16])
  expect run_on(to_csv(late_input())) == 3
  expect Stdout.out.ends_with(
    "REJECTED: late took at least 17 in the simulation, but its bound is 16.\n"
  )
}

test "a wrong miss exits with 3" {
  Legacy.response_times.answer_next([none])
  expect run_on(to_csv([task("a", 5, 1)])) == 3
  expect Stdout.out.ends_with(
    "\nREJECTED: a is said to miss its deadline, but met it in the simulation, at 1.\n"
  )
}

test "a C module that contradicts itself exits with 3" {
  Legacy.response_time.answer_next(none)
  expect run_on(to_csv([task("a", 5, 1)])) == 3 and Stdout.out.contains("REJECTED")
}

test "a wrong bound in the closest ranking exits with 3" {
  // The old ranking, the one try for its margin and the rivals get the right answer.
  for _ in 0..3 { Legacy.response_times.answer_next([none]) }
  Legacy.response_times.answer_next([1])
  expect run_on(to_csv([task("a", 1, 1000, jitter: 1)])) == 3
  expect Stdout.out.contains("\nClosest ranking: ") and not Stdout.out.contains("NO RANKING")
}

test "a set that only the new ranking passes is accepted" {
  expect run_on(to_csv(late_input())) == 0
  expect Stdout.out == """
    Old ranking: shortest period first (times in microseconds)
    priority  task  period  execution  jitter  deadline  bound  simulated
           1  fast      10          3       0        10      3          3
           2  late      20          4      10        16   MISS         17
    Margin: -25.0% on every execution time, limited by late
    Timeline: 1 us per column, simulated until 7
          |0
    fast  ###....
    late  ...###!

    New ranking: Audsley's algorithm
    priority  task  period  execution  jitter  deadline  bound  simulated
           1  late      20          4      10        16     14         14
           2  fast      10          3       0        10      7          7
    Margin: +33.3% on every execution time, limited by fast
    Timeline: 1 us per column, simulated until 7
          |0
    late  ####...
    fast  ....###

    # running   + running part of the time   ! running past its deadline

    ACCEPTED: the new ranking meets every deadline, and the simulation agrees.

    """
}
