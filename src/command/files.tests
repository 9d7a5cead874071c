// Which files are read, and how the others are refused. task_file.tests has the finer points.
import system { FakeStdin }
import ../main { run_on }
import ../samples { header, late_input, locks_header, task, to_csv, with_long_holds_of }

with main

test "a mistake in the file exits with 2, and gives its line" {
  expect run_on(to_csv(late_input()) + "fast,5,1,5,0\n") == 2
  expect Stdout.out == "" and Log.lines == ["priorities: line 4: there's already a task named fast"]
}

test "a name that's repeated with spaces around it exits with 2" {
  expect run_on("{header}pedal,100,20,100,0\n pedal ,200,10,200,0\n") == 2
  expect Stdout.out == ""
  expect Log.lines == ["priorities: line 3: there's already a task named pedal"]
}

test "a deadline that's longer than the period exits with 2" {
  expect run_on("{header}pedal,100,20,100,0\nlog,200,10,201,0\n") == 2
  expect Stdout.out == ""
  expect Log.lines
    == ["priorities: line 3: the analysis doesn't cover a deadline that's longer than the period"]
}

test "a hold that's longer than the execution time exits with 2" {
  file = "{locks_header}fast,10,2,10,0,bus:2\nslow,30,5,30,0,bus:6\n"
  expect run_on(file) == 2
  expect Stdout.out == ""
  expect Log.lines == [
    "priorities: line 3: the hold of bus must be a whole number from 1 to the execution time, 5",
  ]
}

test "a lock that's twice in a cell exits with 2" {
  file = "{locks_header}fast,10,2,10,0,bus:1 bus:2\nslow,30,5,30,0,bus:5\n"
  expect run_on(file) == 2
  expect Stdout.out == ""
  expect Log.lines == ["priorities: line 2: the lock bus is given twice"]
}

test "a lock that only one task uses exits with 2, and is named" {
  file = "{locks_header}fast,10,2,10,0,can_tx:1\nmid,20,2,20,0,can_tx:1\nslow,30,5,30,0,can_TX:5\n"
  expect run_on(file) == 2
  expect Stdout.out == ""
  expect Log.lines
    == ["priorities: line 4: no other task uses the lock can_TX, so it may be misspelled"]
}

test "a lock that's spelled two ways exits with 2, and can't hide a miss" {
  expect run_on(with_long_holds_of("CAN")) == 2
  expect Stdout.out == ""
  expect Log.lines == ["priorities: line 4: the locks CAN and can differ only in letter case"]
  expect run_on(with_long_holds_of("can")) == 1
}

const cut_short = "priorities: the last line doesn't end in LF or CRLF, so the file may have been "
  + "cut short. If it's whole, end that line"

test "a file that's cut short exits with 2, and can't hide a miss" {
  file = "{header}a,1000,200,1000,0\nb,10000,400,5000,470"
  expect run_on(file) == 2
  expect Stdout.out == "" and Log.lines == [cut_short]
  expect run_on("{file}0\n") == 1
}

test "standard input that's cut short exits with 2" with Stdin = FakeStdin.new("") {
  Stdin.input = copy with_long_holds_of("can").trim_suffix("0\n").bytes
  expect run_on("", ["-"]) == 2
  expect Stdout.out == "" and Log.lines == [cut_short]
}

test "a mistake is reported first, then a cut, then a second spelling, then a narrow range" {
  (file, message) = each(
    (with_long_holds_of("CAN") + "e,10,1,10,0,bus:2", "the hold of bus must be"),
    (with_long_holds_of("CAN") + "e,10,1,10,0,bus:1 bus:1", "the lock bus is given twice"),
    (with_long_holds_of("CAN") + "e,10,1,10,0,bus:1", "no other task uses the lock bus"),
    ("{with_long_holds_of("CAN").trim_end()} bus:1", "line 5: no other task uses the lock bus"),
    (with_long_holds_of("CAN") + "e,10,1,10,0,", "cut short"),
    ("{with_long_holds_of("CAN").trim_end()}", "cut short"),
    (with_long_holds_of("CAN"), "letter case"),
    (with_long_holds_of("can"), "too narrow"),
  )
  expect run_on(file, ["--priorities", "1:2", "tasks.csv"]) == 2
  expect Stdout.out == "" and Log.lines is [line] and line.contains(message)
}

test "a file may end in CRLF, and with a blank line" {
  tasks = [task("a", 1000, 200), task("b", 10000, 400, deadline: 5000, jitter: 4700)]
  expect run_on(to_csv(tasks).replace("\n", "\r\n") + "\r\n") == 1
  expect Stdout.out == """
    Old ranking: shortest period first (times in microseconds)
    priority  task  period  execution  jitter  deadline  bound  simulated
           1  a       1000        200       0      1000    200        200
           2  b      10000        400    4700      5000   MISS       5300
    Margin: -50.0% on every execution time, limited by b
    Timeline: 10 us per column, simulated until 600
       |0        |100      |200      |300      |400      |500
    a  ####################........................................
    b  ....................##########!!!!!!!!!!!!!!!!!!!!!!!!!!!!!!

    New ranking: Audsley's algorithm
    None. Whichever of these ranks lowest can miss its deadline: b

    Closest ranking: largest margin, but it misses as given
    priority  task  period  execution  jitter  deadline  bound  simulated
           1  b      10000        400    4700      5000   MISS       5100
           2  a       1000        200       0      1000    600        600
    Margin: -25.0% on every execution time, limited by b
    Timeline: 10 us per column, simulated until 600
       |0        |100      |200      |300      |400      |500
    b  ##############################!!!!!!!!!!....................
    a  ........................................####################

    # running   + running part of the time   ! running past its deadline

    NO RANKING: no order of priorities meets every deadline.

    """
}

test "a spreadsheet's file may have its columns reordered, padded and quoted" {
  file = "\u{feff}Jitter_us, Name ,period_us,DEADLINE_US,execution_us\r\n"
    + "0, \"pedal\" ,100,100,20\r\n\r\n60,yaw_rate, 200 ,100,\"10\"\r\n"
  expect run_on(file) == 0
  expect Stdout.out == """
    Old ranking: shortest period first (times in microseconds)
    priority  task      period  execution  jitter  deadline  bound  simulated
           1  pedal        100         20       0       100     20         20
           2  yaw_rate     200         10      60       100     90         90
    Margin: +30.0% on every execution time, limited by yaw_rate
    Timeline: 1 us per column, simulated until 30
              |0        |10       |20
    pedal     ####################..........
    yaw_rate  ....................##########

    New ranking: Audsley's algorithm
    priority  task      period  execution  jitter  deadline  bound  simulated
           1  yaw_rate     200         10      60       100     70         70
           2  pedal        100         20       0       100     30         30
    Margin: +230.0% on every execution time, limited by pedal
    Timeline: 1 us per column, simulated until 30
              |0        |10       |20
    yaw_rate  ##########....................
    pedal     ..........####################

    # running   + running part of the time   ! running past its deadline

    ACCEPTED: the new ranking meets every deadline, and the simulation agrees.

    """
}
