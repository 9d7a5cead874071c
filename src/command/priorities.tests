// Numbering the priorities from a range, with --priorities.
import system { FakeStdin }
import ../main { run_on, scaled }
import ../report { priorities_in }
import ../samples { braking, braking_locks, header, heavy_braking, late_input, task, to_csv }

with main

test "a range of any other form exits with 2, and names the option" {
  tasks = [task("pedal", 10, 2), task("valve", 20, 3, deadline: 12, jitter: 8), task("log", 50, 6)]
  expect run_on(to_csv(tasks), [
    "--priorities",
    each("40", "65536:0", "40:-1", "-1:40", ""),
    "tasks.csv",
  ]) == 2
  expect Stdout.out == ""
  expect Log.lines == [
    "priorities: --priorities must look like 40:10, with two whole numbers from 0 to 65535 (see --help)",
  ]
}

test "a range with fewer numbers than tasks exits with 2, whether or not a ranking passes" {
  range = each("4:1", "1:4", "7:7")
  file = each(heavy_braking, scaled(heavy_braking, 500))
  expect run_on(file, ["--priorities", range, "tasks.csv"]) == 2
  expect Stdout.out == ""
  expect Log.lines == [
    "priorities: --priorities {range} is too narrow to give each of 5 tasks a priority of its own",
  ]
}

fn printed_priorities() -> List<Int> { priorities_in(Stdout.out.utf8_lossy()) }

test "a range with just enough numbers is used" {
  (range, printed) = each(("1:0", [1, 0, 1, 0]), ("0:1", [0, 1, 0, 1]))
  expect run_on(to_csv(late_input()), ["--priorities", range, "tasks.csv"]) == 0
  expect printed_priorities() == printed
}

test "one number is enough for a lone task" {
  expect run_on(to_csv([task("only", 10, 1)]), ["--priorities", "7:7", "tasks.csv"]) == 0
  expect printed_priorities() == [7, 7]
}

test "five tasks are spread from 40 down to 10" {
  expect run_on(braking, ["--priorities", "40:10", "tasks.csv"]) == 0
  expect Stdout.out == """
    Old ranking: shortest period first (times in microseconds)
    priority  task           period  execution  jitter  deadline  bound  simulated
          40  wheel_speed      1000        200      50      1000    250        250
          33  valve_drive      2000        300     100      2000    600        600
          25  abs_control      5000        900     250      5000   1850       1850
          18  brake_request   10000        400    4600      6000   MISS       7100
          10  diagnostics     20000       1200       0     20000   3900       3900
    Margin: -30.0% on every execution time, limited by brake_request
    Timeline: 100 us per column, simulated until 4400
                   |0        |1000     |2000     |3000     |4000
    wheel_speed    ##.......+#+.......+#+.......+#+.......+#+..
    valve_drive    ..###..............+.+##...............+.+##
    abs_control    .....####+.+####............................
    brake_request  ................!!!.....!...................
    diagnostics    .........................####+.+#######.....

    New ranking: Audsley's algorithm
    priority  task           period  execution  jitter  deadline  bound  simulated
          40  wheel_speed      1000        200      50      1000    250        250
          33  brake_request   10000        400    4600      6000   5200       5200
          25  valve_drive      2000        300     100      2000   1000       1000
          18  abs_control      5000        900     250      5000   2750       2750
          10  diagnostics     20000       1200       0     20000   3900       3900
    Margin: +48.3% on every execution time, limited by abs_control
    Timeline: 100 us per column, simulated until 4400
                   |0        |1000     |2000     |3000     |4000
    wheel_speed    ##.......+#+.......+#+.......+#+.......+#+..
    brake_request  ..####......................................
    valve_drive    ......###..........+.+##...............+.+##
    abs_control    .........+.+#######.....#...................
    diagnostics    .........................####+.+#######.....

    # running   + running part of the time   ! running past its deadline

    ACCEPTED: the new ranking meets every deadline, and the simulation agrees.

    """
}

test "ceilings have their highest users' numbers" {
  expect run_on(braking_locks, ["--priorities", "255:1", "tasks.csv"]) == 0
  expect Stdout.out == """
    Old ranking: shortest period first (times in microseconds)
    priority  task           period  execution  jitter  deadline  bound  simulated  blocking  blocker
         255  wheel_speed      1000        200      50      1000    310        310        60  abs_control (wheel_data)
         192  valve_drive      2000        300     100      2000    660        660        60  abs_control (wheel_data)
         128  abs_control      5000        900     250      5000   1890       1890        40  diagnostics (wheel_data)
          65  brake_request   10000        400    4600      6000   MISS       7400       300  diagnostics (can_tx)
           1  diagnostics     20000       1200       0     20000   3900       3900         0  -
    Ceilings: wheel_data 255, can_tx 65
    Margin: -39.3% on every execution time, limited by brake_request
    Timeline: 100 us per column, simulated until 4400, with diagnostics holding can_tx
                   |0        |1000     |2000     |3000     |4000
    wheel_speed    ##.......+#+.......+#+.......+#+.......+#+..
    valve_drive    ..###..............+.+##...............+.+##
    abs_control    .....####+.+####............................
    brake_request  ........................!!!!................
    diagnostics    ................###.........#+.+#######.....

    New ranking: Audsley's algorithm
    priority  task           period  execution  jitter  deadline  bound  simulated  blocking  blocker
         255  wheel_speed      1000        200      50      1000    310        310        60  abs_control (wheel_data)
         192  brake_request   10000        400    4600      6000   5500       5500       300  diagnostics (can_tx)
         128  valve_drive      2000        300     100      2000   1500       1500       300  diagnostics (can_tx)
          65  abs_control      5000        900     250      5000   3050       3050       300  diagnostics (can_tx)
           1  diagnostics     20000       1200       0     20000   3900       3900         0  -
    Ceilings: wheel_data 255, can_tx 192
    Margin: +27.0% on every execution time, limited by brake_request
    Timeline: 100 us per column, simulated until 4400, with diagnostics holding can_tx
                   |0        |1000     |2000     |3000     |4000
    wheel_speed    ##.......+#+.......+#+.......+#+.......+#+..
    brake_request  .....####...................................
    valve_drive    .........+.+##.....+.+##...............+.+##
    abs_control    ..............#####.....####................
    diagnostics    ..###.......................#+.+#######.....

    # running   + running part of the time   ! running past its deadline

    ACCEPTED: the new ranking meets every deadline, and the simulation agrees.

    """
}

test "a range that runs up numbers the closest ranking too" with Stdin = FakeStdin.new("") {
  file = braking_locks.replace("can_tx:300", "can_tx:850")
  Stdin.input = copy file.bytes
  expect run_on("", ["--span", "1200", "--priorities", "8:31", "-"]) == 1
  expect Stdout.out == """
    Old ranking: shortest period first (times in microseconds)
    priority  task           period  execution  jitter  deadline  bound  simulated  blocking  blocker
           8  wheel_speed      1000        200      50      1000    310        310        60  abs_control (wheel_data)
          13  valve_drive      2000        300     100      2000    660        660        60  abs_control (wheel_data)
          19  abs_control      5000        900     250      5000   1890       1890        40  diagnostics (wheel_data)
          25  brake_request   10000        400    4600      6000   MISS       8150       850  diagnostics (can_tx)
          31  diagnostics     20000       1200       0     20000   3900       3900         0  -
    Ceilings: wheel_data 8, can_tx 25
    Margin: -51.0% on every execution time, limited by brake_request
    Timeline: 20 us per column, simulated until 4400, with diagnostics holding can_tx
                   |0        |200      |400      |600      |800      |1000
    wheel_speed    ##########.....................................+#########+..
    valve_drive    ..........###############...................................
    abs_control    .........................######################+.........+##
    brake_request  ............................................................
    diagnostics    ............................................................

    New ranking: Audsley's algorithm
    None. Whichever of these ranks lowest can miss its deadline: wheel_speed, brake_request, valve_drive

    Closest ranking: largest margin, but it misses as given
    priority  task           period  execution  jitter  deadline  bound  simulated  blocking  blocker
           8  wheel_speed      1000        200      50      1000    310        310        60  abs_control (wheel_data)
          13  brake_request   10000        400    4600      6000   MISS       6250       850  diagnostics (can_tx)
          19  valve_drive      2000        300     100      2000   MISS       2050       850  diagnostics (can_tx)
          25  abs_control      5000        900     250      5000   3800       3800       850  diagnostics (can_tx)
          31  diagnostics     20000       1200       0     20000   3900       3900         0  -
    Ceilings: wheel_data 8, can_tx 13
    Margin: -15.3% on every execution time, limited by brake_request
    Timeline: 20 us per column, simulated until 4400, with diagnostics holding can_tx
                   |0        |200      |400      |600      |800      |1000
    wheel_speed    ##########.....................................+#########+..
    brake_request  ............................................................
    valve_drive    ............................................................
    abs_control    ............................................................
    diagnostics    ..........#####################################+.........+##

    # running   + running part of the time   ! running past its deadline

    NO RANKING: no order of priorities meets every deadline.

    """
}

test "a range may end at 0" {
  file = "{header}pedal,10,2,10,0\nvalve,20,3,12,8\nlog,50,6,50,0\n"
  expect run_on(file, ["--priorities", "2:0", "tasks.csv"]) == 0
  expect Stdout.out == """
    Old ranking: shortest period first (times in microseconds)
    priority  task   period  execution  jitter  deadline  bound  simulated
           2  pedal      10          2       0        10      2          2
           1  valve      20          3       8        12   MISS         13
           0  log        50          6       0        50     16         16
    Margin: -33.4% on every execution time, limited by valve
    Timeline: 1 us per column, simulated until 16
           |0        |10
    pedal  ##........##....
    valve  ..##!.......###.
    log    .....#####.....#

    New ranking: Audsley's algorithm
    priority  task   period  execution  jitter  deadline  bound  simulated
           2  valve      20          3       8        12     11         11
           1  pedal      10          2       0        10      5          5
           0  log        50          6       0        50     16         16
    Margin: +33.3% on every execution time, limited by valve
    Timeline: 1 us per column, simulated until 16
           |0        |10
    valve  ###.........###.
    pedal  ...##.....##....
    log    .....#####.....#

    # running   + running part of the time   ! running past its deadline

    ACCEPTED: the new ranking meets every deadline, and the simulation agrees.

    """
}

test "a lone task gets the highest number" {
  file = "{header}watchdog,100,10,100,0\n"
  expect run_on(file, ["--priorities", "65535:0", "tasks.csv"]) == 0
  expect Stdout.out == """
    Old ranking: shortest period first (times in microseconds)
    priority  task      period  execution  jitter  deadline  bound  simulated
       65535  watchdog     100         10       0       100     10         10
    Margin: +900.0% on every execution time, limited by watchdog
    Timeline: 1 us per column, simulated until 10
              |0
    watchdog  ##########

    New ranking: Audsley's algorithm
    priority  task      period  execution  jitter  deadline  bound  simulated
       65535  watchdog     100         10       0       100     10         10
    Margin: +900.0% on every execution time, limited by watchdog
    Timeline: 1 us per column, simulated until 10
              |0
    watchdog  ##########

    # running   + running part of the time   ! running past its deadline

    ACCEPTED: the new ranking meets every deadline, and the simulation agrees.

    """
}
