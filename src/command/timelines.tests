// How much time a timeline covers.
import ../main { run_on }
import ../samples { header, heavy_braking, longest }

with main

test "a span applies to the closest ranking's timeline too" {
  expect run_on(heavy_braking, ["--span", "1200", "tasks.csv"]) == 1
  expect Stdout.out == """
    Old ranking: shortest period first (times in microseconds)
    priority  task           period  execution  jitter  deadline  bound  simulated
           1  wheel_speed      1000        200      50      1000    250        250
           2  valve_drive      2000        300     100      2000    600        600
           3  abs_control      5000       2500     250      5000   4150       4150
           4  brake_request   10000        400    4600      6000   MISS      13300
           5  diagnostics     20000       1200       0     20000  19400      19400
    Margin: -61.2% on every execution time, limited by brake_request
    Timeline: 20 us per column, simulated until 19400
                   |0        |200      |400      |600      |800      |1000
    wheel_speed    ##########.....................................+#########+..
    valve_drive    ..........###############...................................
    abs_control    .........................######################+.........+##
    brake_request  ............................................................
    diagnostics    ............................................................

    New ranking: Audsley's algorithm
    None. Whichever of these ranks lowest can miss its deadline: wheel_speed, brake_request, valve_drive, abs_control

    Closest ranking: largest margin, but it misses as given
    priority  task           period  execution  jitter  deadline  bound  simulated
           1  wheel_speed      1000        200      50      1000    250        250
           2  brake_request   10000        400    4600      6000   5200       5200
           3  valve_drive      2000        300     100      2000   1000       1000
           4  abs_control      5000       2500     250      5000   MISS       5050
           5  diagnostics     20000       1200       0     20000  19400      19400
    Margin: -1.1% on every execution time, limited by abs_control
    Timeline: 20 us per column, simulated until 19400
                   |0        |200      |400      |600      |800      |1000
    wheel_speed    ##########.....................................+#########+..
    brake_request  ..........####################..............................
    valve_drive    ..............................###############...............
    abs_control    .............................................##+.........+##
    diagnostics    ............................................................

    # running   + running part of the time   ! running past its deadline

    NO RANKING: no order of priorities meets every deadline.

    """
}

test "a span that's longer than the simulation only makes the columns wider" {
  expect run_on("{header}echo,10,2,10,25\nlog,60,9,60,0\n", ["--span", "200", "tasks.csv"]) == 1
  expect Stdout.out == """
    Old ranking: shortest period first (times in microseconds)
    priority  task  period  execution  jitter  deadline  bound  simulated
           1  echo      10          2      25        10   MISS         27
           2  log       60          9       0        60     19         19
    Margin: none, since it misses even at -99.9%
    Timeline: 5 us per column, simulated until 19
          |0
    echo  !!.+
    log   .+#+

    New ranking: Audsley's algorithm
    None. Whichever of these ranks lowest can miss its deadline: echo

    Closest ranking: largest margin, but it misses as given
    priority  task  period  execution  jitter  deadline  bound  simulated
           1  echo      10          2      25        10   MISS         27
           2  log       60          9       0        60     19         19
    Margin: none, since it misses even at -99.9%
    Timeline: 5 us per column, simulated until 19
          |0
    echo  !!.+
    log   .+#+

    # running   + running part of the time   ! running past its deadline

    NO RANKING: no order of priorities meets every deadline.

    """
}

test "the longest time there can be fits in a timeline" {
  expect run_on("{header}flash,{longest},{longest},{longest},0\n") == 0
  expect Stdout.out == """
    Old ranking: shortest period first (times in microseconds)
    priority  task       period   execution  jitter    deadline       bound   simulated
           1  flash  4294967295  4294967295       0  4294967295  4294967295  4294967295
    Margin: +0.0% on every execution time, limited by flash
    Timeline: 100000000 us per column, simulated until 4294967295
           |0        |1000000000         |3000000000
    flash  ##########################################+

    New ranking: Audsley's algorithm
    priority  task       period   execution  jitter    deadline       bound   simulated
           1  flash  4294967295  4294967295       0  4294967295  4294967295  4294967295
    Margin: +0.0% on every execution time, limited by flash
    Timeline: 100000000 us per column, simulated until 4294967295
           |0        |1000000000         |3000000000
    flash  ##########################################+

    # running   + running part of the time   ! running past its deadline

    ACCEPTED: the new ranking meets every deadline, and the simulation agrees.

    """
}
