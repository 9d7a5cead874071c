// What's reported when no ranking passes.
import ../main { run_on, scaled }
import ../samples { heavy_braking, task, to_csv }

with main

test "a task that fits below the rivals isn't named with them" {
  rivals = [task("a", 100, 3, deadline: 5), task("b", 100, 3, deadline: 5)]
  expect run_on(to_csv([task("easy", 50, 1)] + rivals)) == 1
  expect Stdout.out.contains(
    "\nNone. Whichever of these ranks lowest can miss its deadline: a, b\n"
  )
}

test "when no ranking passes, the closest one shows how small a cut is enough" {
  expect run_on(heavy_braking) == 1
  expect Stdout.out == """
    Old ranking: shortest period first (times in microseconds)
    priority  task           period  execution  jitter  deadline  bound  simulated
           1  wheel_speed      1000        200      50      1000    250        250
           2  valve_drive      2000        300     100      2000    600        600
           3  abs_control      5000       2500     250      5000   4150       4150
           4  brake_request   10000        400    4600      6000   MISS      13300
           5  diagnostics     20000       1200       0     20000  19400      19400
    Margin: -61.2% on every execution time, limited by brake_request
    Timeline: 500 us per column, simulated until 19400
                   |0        |5000     |10000    |15000
    wheel_speed    +++++++++++++++++++++++++++++++++++++++
    valve_drive    +..++..++..++..++..++..++..++..++..++..
    abs_control    .+++++++.+++++++++.+++++++++.+++++++++.
    brake_request  ........!!.......!+..................++
    diagnostics    ..................++.......+++........+

    New ranking: Audsley's algorithm
    None. Whichever of these ranks lowest can miss its deadline: wheel_speed, brake_request, valve_drive, abs_control

    Closest ranking: largest margin, but it misses as given
    priority  task           period  execution  jitter  deadline  bound  simulated
           1  wheel_speed      1000        200      50      1000    250        250
           2  brake_request   10000        400    4600      6000   5200       5200
           3  valve_drive      2000        300     100      2000   1000       1000
           4  abs_control      5000       2500     250      5000   MISS       5050
           5  diagnostics     20000       1200       0     20000  19400      19400
    Margin: -1.1% on every execution time, limited by abs_control
    Timeline: 500 us per column, simulated until 19400
                   |0        |5000     |10000    |15000
    wheel_speed    +++++++++++++++++++++++++++++++++++++++
    brake_request  ++........++..................++.......
    valve_drive    .+.++..++..++..++..++..++..++..++..++..
    abs_control    .++++++++!++++++++++++++++++.++++++++++
    diagnostics    ..................++.......+++........+

    # running   + running part of the time   ! running past its deadline

    NO RANKING: no order of priorities meets every deadline.

    """
}

test "after that cut, the closest ranking is accepted" {
  expect run_on(scaled(heavy_braking, 1000 - 11)) == 0
  expect Stdout.out == """
    Old ranking: shortest period first (times in microseconds)
    priority  task           period  execution  jitter  deadline  bound  simulated
           1  wheel_speed      1000        198      50      1000    248        248
           2  valve_drive      2000        297     100      2000    595        595
           3  abs_control      5000       2473     250      5000   4109       4109
           4  brake_request   10000        396    4600      6000   MISS       9350
           5  diagnostics     20000       1187       0     20000  14744      14744
    Margin: -60.8% on every execution time, limited by brake_request
    Timeline: 500 us per column, simulated until 14744
                   |0        |5000     |10000
    wheel_speed    +++++++++++++++++++++++++++++.
    valve_drive    +..++..++..++..++..++..++..++.
    abs_control    ++++++++.+++++++++.+++++++++..
    brake_request  .......!!!.......++...........
    diagnostics    ..................++.......+++

    New ranking: Audsley's algorithm
    priority  task           period  execution  jitter  deadline  bound  simulated
           1  wheel_speed      1000        198      50      1000    248        248
           2  brake_request   10000        396    4600      6000   5194       5194
           3  valve_drive      2000        297     100      2000    991        991
           4  abs_control      5000       2473     250      5000   5000       5000
           5  diagnostics     20000       1187       0     20000  14744      14744
    Margin: +0.0% on every execution time, limited by abs_control
    Timeline: 500 us per column, simulated until 14744
                   |0        |5000     |10000
    wheel_speed    +++++++++++++++++++++++++++++.
    brake_request  ++........++..................
    valve_drive    .+.++..++..++..++..++..++..++.
    abs_control    .+++++++++++++++++++++++++++..
    diagnostics    ..................++.......+++

    # running   + running part of the time   ! running past its deadline

    ACCEPTED: the new ranking meets every deadline, and the simulation agrees.

    """
}

test "the closest ranking is printed even if it's the old one" {
  tasks = [task("pump", 10, 6), task("valve", 20, 10)]
  expect run_on(to_csv(tasks)) == 1
  expect Stdout.out == """
    Old ranking: shortest period first (times in microseconds)
    priority  task   period  execution  jitter  deadline  bound  simulated
           1  pump       10          6       0        10      6          6
           2  valve      20         10       0        20   MISS       >=22
    Margin: -16.7% on every execution time, limited by valve
    Timeline: 1 us per column, simulated until 20
           |0        |10
    pump   ######....######....
    valve  ......####......####

    New ranking: Audsley's algorithm
    None. Whichever of these ranks lowest can miss its deadline: pump, valve

    Closest ranking: largest margin, but it misses as given
    priority  task   period  execution  jitter  deadline  bound  simulated
           1  pump       10          6       0        10      6          6
           2  valve      20         10       0        20   MISS       >=22
    Margin: -16.7% on every execution time, limited by valve
    Timeline: 1 us per column, simulated until 20
           |0        |10
    pump   ######....######....
    valve  ......####......####

    # running   + running part of the time   ! running past its deadline

    NO RANKING: no order of priorities meets every deadline.

    """
}

test "the closest ranking is printed even if it has no margin" {
  tasks = [task("fast", 10, 2), task("late", 30, 1, deadline: 8, jitter: 8)]
  expect run_on(to_csv(tasks)) == 1
  expect Stdout.out == """
    Old ranking: shortest period first (times in microseconds)
    priority  task  period  execution  jitter  deadline  bound  simulated
           1  fast      10          2       0        10      2          2
           2  late      30          1       8         8   MISS         11
    Margin: none, since it misses even at -99.9%
    Timeline: 1 us per column, simulated until 3
          |0
    fast  ##.
    late  ..!

    New ranking: Audsley's algorithm
    None. Whichever of these ranks lowest can miss its deadline: late

    Closest ranking: largest margin, but it misses as given
    priority  task  period  execution  jitter  deadline  bound  simulated
           1  late      30          1       8         8   MISS          9
           2  fast      10          2       0        10      3          3
    Margin: none, since it misses even at -99.9%
    Timeline: 1 us per column, simulated until 3
          |0
    late  !..
    fast  .##

    # running   + running part of the time   ! running past its deadline

    NO RANKING: no order of priorities meets every deadline.

    """
}

test "the closest ranking has the tasks that aren't rivals, and ties keep the old order" {
  tasks = [
    task("slow", 40, 6, deadline: 14, jitter: 4),
    task("twin_b", 20, 3, deadline: 10),
    task("twin_a", 20, 3, deadline: 12, jitter: 2),
    task("log", 50, 2),
  ]
  expect run_on(to_csv(tasks)) == 1
  expect Stdout.out == """
    Old ranking: shortest period first (times in microseconds)
    priority  task    period  execution  jitter  deadline  bound  simulated
           1  twin_b      20          3       0        10      3          3
           2  twin_a      20          3       2        12      8          8
           3  slow        40          6       4        14   MISS         16
           4  log         50          2       0        50     14         14
    Margin: -33.4% on every execution time, limited by slow
    Timeline: 1 us per column, simulated until 14
            |0        |10
    twin_b  ###...........
    twin_a  ...###........
    slow    ......####!!..
    log     ............##

    New ranking: Audsley's algorithm
    None. Whichever of these ranks lowest can miss its deadline: twin_b, twin_a, slow

    Closest ranking: largest margin, but it misses as given
    priority  task    period  execution  jitter  deadline  bound  simulated
           1  twin_b      20          3       0        10      3          3
           2  twin_a      20          3       2        12      8          8
           3  slow        40          6       4        14   MISS         16
           4  log         50          2       0        50     14         14
    Margin: -33.4% on every execution time, limited by slow
    Timeline: 1 us per column, simulated until 14
            |0        |10
    twin_b  ###...........
    twin_a  ...###........
    slow    ......####!!..
    log     ............##

    # running   + running part of the time   ! running past its deadline

    NO RANKING: no order of priorities meets every deadline.

    """
}

test "a lone task that misses is its own closest ranking" {
  tasks = [task("only", 10, 8, deadline: 6)]
  expect run_on(to_csv(tasks)) == 1
  expect Stdout.out == """
    Old ranking: shortest period first (times in microseconds)
    priority  task  period  execution  jitter  deadline  bound  simulated
           1  only      10          8       0         6   MISS        >=8
    Margin: -25.0% on every execution time, limited by only
    Timeline: 1 us per column, simulated until 6
          |0
    only  ######

    New ranking: Audsley's algorithm
    None. Whichever of these ranks lowest can miss its deadline: only

    Closest ranking: largest margin, but it misses as given
    priority  task  period  execution  jitter  deadline  bound  simulated
           1  only      10          8       0         6   MISS        >=8
    Margin: -25.0% on every execution time, limited by only
    Timeline: 1 us per column, simulated until 6
          |0
    only  ######

    # running   + running part of the time   ! running past its deadline

    NO RANKING: no order of priorities meets every deadline.

    """
}
