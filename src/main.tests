// These tests run the real main, and the real C module unless they set its answers.
import system { FakeDisk, FakeEnv, FakeLog, FakeStdout }
import ./legacy { Legacy }
import ./samples { late_input, task, to_csv }

with Env = FakeEnv.new(),
  Fs, Disk = FakeDisk.new(),
  Log = FakeLog.new(),
  Stdout, Console = FakeStdout.new()

fn run_on(contents: Str) -> u8 {
  Fs.files["tasks.csv"] = copy contents.bytes
  Env.arguments = ["tasks.csv"]
  main()
}

test "a set that only the new ranking passes is accepted" {
  expect run_on(to_csv(late_input())) == 0
  expect Stdout.out == """
    Old ranking: shortest period first (times in microseconds)
    priority  task  period  execution  jitter  deadline  bound  simulated
           1  fast      10          3       0        10      3          3
           2  late      20          4      10        16   MISS         17
    Margin: -25.0% on every execution time, limited by late
    Timeline: 1 us per column, simulated until 7
          |0
    fast  ###....
    late  ...###!

    New ranking: Audsley's algorithm
    priority  task  period  execution  jitter  deadline  bound  simulated
           1  late      20          4      10        16     14         14
           2  fast      10          3       0        10      7          7
    Margin: +33.3% on every execution time, limited by fast
    Timeline: 1 us per column, simulated until 7
          |0
    late  ####...
    fast  ....###

    # running   + running part of the time   ! running past its deadline

    ACCEPTED: the new ranking meets every deadline, and the simulation agrees.

    """
}

test "a hopeless set exits with 1, and names the tasks that clash" {
  expect run_on(to_csv([task("hog", 5, 5), task("starved", 20, 2)])) == 1
  expect Stdout.out.contains("MISS       >=22\n")
  expect Stdout.out.contains("can miss its deadline: hog, starved\n")
  expect Stdout.out.ends_with("NO RANKING: no order of priorities meets every deadline.\n")
}

test "a task that fits below a clash isn't named with it" {
  clash = [task("a", 100, 3, deadline: 5), task("b", 100, 3, deadline: 5)]
  expect run_on(to_csv([task("easy", 50, 1)] + clash)) == 1
  expect Stdout.out.contains(
    "\nNone. Whichever of these ranks lowest can miss its deadline: a, b\n"
  )
}

test "a bound that the simulation beats exits with 3" {
  Legacy.response_times.answer_next([3, 16])
  expect run_on(to_csv(late_input())) == 3
  expect Stdout.out.ends_with(
    "REJECTED: late took at least 17 in the simulation, but its bound is 16.\n"
  )
}

test "a wrong miss exits with 3" {
  Legacy.response_times.answer_next([none])
  expect run_on(to_csv([task("a", 5, 1)])) == 3
  expect Stdout.out.ends_with(
    "\nREJECTED: a is said to miss its deadline, but met it in the simulation, at 1.\n"
  )
}

test "a C module that contradicts itself exits with 3" {
  Legacy.response_time.answer_next(none)
  expect run_on(to_csv([task("a", 5, 1)])) == 3 and Stdout.out.contains("REJECTED")
}

test "a mistake in the file exits with 2, and gives its line" {
  expect run_on(to_csv(late_input()) + "fast,5,1,5,0\n") == 2
  expect Stdout.out == "" and Log.lines == ["priorities: line 4: there's already a task named fast"]
}
