// The reports on tasks that take locks.
import ../main { run_on }
import ../samples { braking_locks, locks_header, with_long_holds_of }

with main

test "the braking example with locks is accepted with less margin" {
  expect run_on(braking_locks) == 0
  expect Stdout.out == """
    Old ranking: shortest period first (times in microseconds)
    priority  task           period  execution  jitter  deadline  bound  simulated  blocking  blocker
           1  wheel_speed      1000        200      50      1000    310        310        60  abs_control (wheel_data)
           2  valve_drive      2000        300     100      2000    660        660        60  abs_control (wheel_data)
           3  abs_control      5000        900     250      5000   1890       1890        40  diagnostics (wheel_data)
           4  brake_request   10000        400    4600      6000   MISS       7400       300  diagnostics (can_tx)
           5  diagnostics     20000       1200       0     20000   3900       3900         0  -
    Ceilings: wheel_data 1, can_tx 4
    Margin: -39.3% on every execution time, limited by brake_request
    Timeline: 100 us per column, simulated until 4400, with diagnostics holding can_tx
                   |0        |1000     |2000     |3000     |4000
    wheel_speed    ##.......+#+.......+#+.......+#+.......+#+..
    valve_drive    ..###..............+.+##...............+.+##
    abs_control    .....####+.+####............................
    brake_request  ........................!!!!................
    diagnostics    ................###.........#+.+#######.....

    New ranking: Audsley's algorithm
    priority  task           period  execution  jitter  deadline  bound  simulated  blocking  blocker
           1  wheel_speed      1000        200      50      1000    310        310        60  abs_control (wheel_data)
           2  brake_request   10000        400    4600      6000   5500       5500       300  diagnostics (can_tx)
           3  valve_drive      2000        300     100      2000   1500       1500       300  diagnostics (can_tx)
           4  abs_control      5000        900     250      5000   3050       3050       300  diagnostics (can_tx)
           5  diagnostics     20000       1200       0     20000   3900       3900         0  -
    Ceilings: wheel_data 1, can_tx 2
    Margin: +27.0% on every execution time, limited by brake_request
    Timeline: 100 us per column, simulated until 4400, with diagnostics holding can_tx
                   |0        |1000     |2000     |3000     |4000
    wheel_speed    ##.......+#+.......+#+.......+#+.......+#+..
    brake_request  .....####...................................
    valve_drive    .........+.+##.....+.+##...............+.+##
    abs_control    ..............#####.....####................
    diagnostics    ..###.......................#+.+#######.....

    # running   + running part of the time   ! running past its deadline

    ACCEPTED: the new ranking meets every deadline, and the simulation agrees.

    """
}

test "a long hold by a task that's been placed leaves no ranking" {
  file = braking_locks
    .replace("wheel_data:20", "")
    .replace("wheel_data:60", "")
    .replace("can_tx:300 wheel_data:40", "can_tx:850")
  expect run_on(file, ["--span", "2400", "tasks.csv"]) == 1
  expect Stdout.out == """
    Old ranking: shortest period first (times in microseconds)
    priority  task           period  execution  jitter  deadline  bound  simulated  blocking  blocker
           1  wheel_speed      1000        200      50      1000    250        250         0  -
           2  valve_drive      2000        300     100      2000    600        600         0  -
           3  abs_control      5000        900     250      5000   1850       1850         0  -
           4  brake_request   10000        400    4600      6000   MISS       8150       850  diagnostics (can_tx)
           5  diagnostics     20000       1200       0     20000   3900       3900         0  -
    Ceilings: can_tx 4
    Margin: -51.0% on every execution time, limited by brake_request
    Timeline: 50 us per column, simulated until 4400, with diagnostics holding can_tx
                   |0        |500      |1000     |1500     |2000
    wheel_speed    ####...............####................####.....
    valve_drive    ....######............................#....#####
    abs_control    ..........#########....#########................
    brake_request  ................................................
    diagnostics    ................................######..........

    New ranking: Audsley's algorithm
    None. Whichever of these ranks lowest can miss its deadline: wheel_speed, brake_request, valve_drive

    Closest ranking: largest margin, but it misses as given
    priority  task           period  execution  jitter  deadline  bound  simulated  blocking  blocker
           1  wheel_speed      1000        200      50      1000    250        250         0  -
           2  brake_request   10000        400    4600      6000   MISS       6250       850  diagnostics (can_tx)
           3  valve_drive      2000        300     100      2000   MISS       2050       850  diagnostics (can_tx)
           4  abs_control      5000        900     250      5000   3800       3800       850  diagnostics (can_tx)
           5  diagnostics     20000       1200       0     20000   3900       3900         0  -
    Ceilings: can_tx 2
    Margin: -15.3% on every execution time, limited by brake_request
    Timeline: 50 us per column, simulated until 4400, with diagnostics holding can_tx
                   |0        |500      |1000     |1500     |2000
    wheel_speed    ####...............####................####.....
    brake_request  .........................###!!!!!...............
    valve_drive    .................................#####!....#####
    abs_control    ................................................
    diagnostics    ....###############....##.......................

    # running   + running part of the time   ! running past its deadline

    NO RANKING: no order of priorities meets every deadline.

    """
}

test "equal holds go to the highest task and its first entry, and ceilings are in ASCII order" {
  file = """
    Locks,name,period_us,execution_us,deadline_us,jitter_us
    ,top,5,1,5,0
    "b:1  a:2 Z:1",mid,20,2,9,0
     Z:1 b:4 a:4 ,log,40,4,40,0
    a:4,bg,60,5,60,0

    """
  expect run_on(file) == 0
  expect Stdout.out == """
    Old ranking: shortest period first (times in microseconds)
    priority  task  period  execution  jitter  deadline  bound  simulated  blocking  blocker
           1  top        5          1       0         5      1          1         0  -
           2  mid       20          2       0         9      8          8         4  log (b)
           3  log       40          4       0        40     13         13         4  bg (a)
           4  bg        60          5       0        60     14         14         0  -
    Ceilings: Z 2, a 2, b 2
    Margin: +0.0% on every execution time, limited by mid
    Timeline: 1 us per column, simulated until 14, with log holding b
         |0        |10
    top  #....#....#...
    mid  ......##......
    log  .####.........
    bg   ........##.###

    New ranking: Audsley's algorithm
    priority  task  period  execution  jitter  deadline  bound  simulated  blocking  blocker
           1  top        5          1       0         5      1          1         0  -
           2  mid       20          2       0         9      8          8         4  log (b)
           3  log       40          4       0        40     13         13         4  bg (a)
           4  bg        60          5       0        60     14         14         0  -
    Ceilings: Z 2, a 2, b 2
    Margin: +0.0% on every execution time, limited by mid
    Timeline: 1 us per column, simulated until 14, with log holding b
         |0        |10
    top  #....#....#...
    mid  ......##......
    log  .####.........
    bg   ........##.###

    # running   + running part of the time   ! running past its deadline

    ACCEPTED: the new ranking meets every deadline, and the simulation agrees.

    """
}

test "a hold that's the whole execution blocks an overloaded processor" {
  file = "{locks_header}pump,10,6,10,0,bus:1\nvalve,12,5,12,0,\nlog,30,7,30,0,bus:7\n"
  expect run_on(file) == 1
  expect Stdout.out == """
    Old ranking: shortest period first (times in microseconds)
    priority  task   period  execution  jitter  deadline  bound  simulated  blocking  blocker
           1  pump       10          6       0        10   MISS         13         7  log (bus)
           2  valve      12          5       0        12   MISS         30         7  log (bus)
           3  log        30          7       0        30   MISS       >=37         0  -
    Ceilings: bus 1
    Margin: -50.0% on every execution time, limited by valve
    Timeline: 1 us per column, simulated until 30, with log holding bus
           |0        |10       |20
    pump   .......###!!!######.######....
    valve  ...................!......!!!!
    log    #######.......................

    New ranking: Audsley's algorithm
    None. Whichever of these ranks lowest can miss its deadline: pump, valve, log

    Closest ranking: largest margin, but it misses as given
    priority  task   period  execution  jitter  deadline  bound  simulated  blocking  blocker
           1  pump       10          6       0        10   MISS         13         7  log (bus)
           2  valve      12          5       0        12   MISS         30         7  log (bus)
           3  log        30          7       0        30   MISS       >=37         0  -
    Ceilings: bus 1
    Margin: -50.0% on every execution time, limited by valve
    Timeline: 1 us per column, simulated until 30, with log holding bus
           |0        |10       |20
    pump   .......###!!!######.######....
    valve  ...................!......!!!!
    log    #######.......................

    # running   + running part of the time   ! running past its deadline

    NO RANKING: no order of priorities meets every deadline.

    """
}

test "a lock's name may have capitals" {
  expect run_on(with_long_holds_of("CAN2")) == 0
  expect Stdout.out == """
    Old ranking: shortest period first (times in microseconds)
    priority  task  period  execution  jitter  deadline  bound  simulated  blocking  blocker
           1  a        100         10       0        50     15         15         5  b (can)
           2  b        200         10       0       200     20         20         0  -
           3  c       1000         90       0      1000    200        200        80  d (CAN2)
           4  d       1000         90       0      1000    230        230         0  -
    Ceilings: can 1, CAN2 3
    Margin: +200.0% on every execution time, limited by d
    Timeline: 5 us per column, simulated until 230, with b holding can
       |0        |50       |100      |150      |200
    a  .##.................##..................##....
    b  #..#......................................##..
    c  ....################..##......................
    d  ........................################....##

    New ranking: Audsley's algorithm
    priority  task  period  execution  jitter  deadline  bound  simulated  blocking  blocker
           1  a        100         10       0        50     15         15         5  b (can)
           2  b        200         10       0       200     20         20         0  -
           3  c       1000         90       0      1000    200        200        80  d (CAN2)
           4  d       1000         90       0      1000    230        230         0  -
    Ceilings: can 1, CAN2 3
    Margin: +200.0% on every execution time, limited by d
    Timeline: 5 us per column, simulated until 230, with b holding can
       |0        |50       |100      |150      |200
    a  .##.................##..................##....
    b  #..#......................................##..
    c  ....################..##......................
    d  ........................################....##

    # running   + running part of the time   ! running past its deadline

    ACCEPTED: the new ranking meets every deadline, and the simulation agrees.

    """
}

test "a locks column that's empty changes nothing in the report" {
  file = "{locks_header}fast,10,2,10,0,\nslow,30,5,30,0, \n"
  expect run_on(file) == 0
  expect Stdout.out == """
    Old ranking: shortest period first (times in microseconds)
    priority  task  period  execution  jitter  deadline  bound  simulated
           1  fast      10          2       0        10      2          2
           2  slow      30          5       0        30      7          7
    Margin: +150.0% on every execution time, limited by slow
    Timeline: 1 us per column, simulated until 7
          |0
    fast  ##.....
    slow  ..#####

    New ranking: Audsley's algorithm
    priority  task  period  execution  jitter  deadline  bound  simulated
           1  fast      10          2       0        10      2          2
           2  slow      30          5       0        30      7          7
    Margin: +150.0% on every execution time, limited by slow
    Timeline: 1 us per column, simulated until 7
          |0
    fast  ##.....
    slow  ..#####

    # running   + running part of the time   ! running past its deadline

    ACCEPTED: the new ranking meets every deadline, and the simulation agrees.

    """
}

test "eighteen tasks that overload the processor each wait for their own blocker" {
  fast = List.filled_by(15, at => {
    locks = if at == 2 { "a:1" } else if at == 9 { "b:2" } else { "" }
    "f{at},{40 + 2 * at},2,{40 + 2 * at},{at % 4},{locks}\n"
  })

  slow = "mid,120,12,110,30,a:3 c:4\nslow,150,14,150,0,b:5\nlog,160,20,100,0,c:9\n"
  expect run_on(locks_header + fast.join("") + slow, ["--priorities", "0:34", "tasks.csv"]) == 1
  expect Stdout.out == """
    Old ranking: shortest period first (times in microseconds)
    priority  task  period  execution  jitter  deadline  bound  simulated  blocking  blocker
           0  f0        40          2       0        40      2          2         0  -
           2  f1        42          2       1        42      5          5         0  -
           4  f2        44          2       2        44     11         11         3  mid (a)
           6  f3        46          2       3        46     14         14         3  mid (a)
           8  f4        48          2       0        48     13         13         3  mid (a)
          10  f5        50          2       1        50     16         16         3  mid (a)
          12  f6        52          2       2        52     19         19         3  mid (a)
          14  f7        54          2       3        54     22         22         3  mid (a)
          16  f8        56          2       0        56     21         21         3  mid (a)
          18  f9        58          2       1        58     26         26         5  slow (b)
          20  f10       60          2       2        60     29         29         5  slow (b)
          22  f11       62          2       3        62     32         32         5  slow (b)
          24  f12       64          2       0        64     31         31         5  slow (b)
          26  f13       66          2       1        66     34         34         5  slow (b)
          28  f14       68          2       2        68     37         37         5  slow (b)
          30  mid      120         12      30       110   MISS        113         9  log (c)
          32  slow     150         14       0       150    147        147         9  log (c)
          34  log      160         20       0       100   MISS      >=159         0  -
    Ceilings: a 4, b 18, c 30
    Margin: -50.0% on every execution time, limited by log
    Timeline: 5 us per column, simulated until 150
          |0        |50       |100
    f0    +.......+.......+.......+.....
    f1    +.......+.......+........+....
    f2    ++......++.......+........+...
    f3    .+.......+.......++........+..
    f4    .+.......+.........+........++
    f5    ..+.......+........++........+
    f6    ..+.......+.........+.........
    f7    ..++......++.........+........
    f8    ...+.......+..........+.......
    f9    ...+.......+...........+......
    f10   ....+.......+..........+......
    f11   ....+.......+...........+.....
    f12   ....++......++...........+....
    f13   .....+.......+............+...
    f14   .....+.......+............++..
    mid   ......##......+...+++++.......
    slow  ..............+#++....++......
    log   ........................!!.!!!

    New ranking: Audsley's algorithm
    None. Whichever of these ranks lowest can miss its deadline: f0, f1, f2, f3, f4, f5, f6, f7, f8, f9, f10, f11, f12, f13, f14, mid, log, slow

    Closest ranking: largest margin, but it misses as given
    priority  task  period  execution  jitter  deadline  bound  simulated  blocking  blocker
           0  f0        40          2       0        40      2          2         0  -
           2  f1        42          2       1        42      5          5         0  -
           4  f2        44          2       2        44     11         11         3  mid (a)
           6  f3        46          2       3        46     14         14         3  mid (a)
           8  f4        48          2       0        48     13         13         3  mid (a)
          10  f5        50          2       1        50     16         16         3  mid (a)
          12  f6        52          2       2        52     19         19         3  mid (a)
          14  f7        54          2       3        54     22         22         3  mid (a)
          16  f8        56          2       0        56     21         21         3  mid (a)
          18  f9        58          2       1        58     26         26         5  slow (b)
          20  f10       60          2       2        60     29         29         5  slow (b)
          22  f11       62          2       3        62     32         32         5  slow (b)
          24  f12       64          2       0        64     31         31         5  slow (b)
          26  f13       66          2       1        66     34         34         5  slow (b)
          28  f14       68          2       2        68     37         37         5  slow (b)
          30  mid      120         12      30       110   MISS        113         9  log (c)
          32  log      160         20       0       100   MISS        149         5  slow (b)
          34  slow     150         14       0       150   MISS      >=159         0  -
    Ceilings: a 4, b 18, c 30
    Margin: -40.0% on every execution time, limited by log
    Timeline: 5 us per column, simulated until 150, with slow holding b
          |0        |50       |100
    f0    +.......+.......+.......+.....
    f1    +.......+.......+........+....
    f2    ++......++.......+........+...
    f3    .+.......+.......++........+..
    f4    .+.......+.........+........++
    f5    ..+.......+........++........+
    f6    ..+.......+.........+.........
    f7    ..++......++.........+........
    f8    ...+.......+..........+.......
    f9    ....+......+...........+......
    f10   .....+......+..........+......
    f11   .....+......+...........+.....
    f12   .....++.....++...........+....
    f13   ......+......+............+...
    f14   ......+......+............++..
    mid   .......#......#+..+++++.......
    log   ...............+++....!!!!.!!!
    slow  ...++.........................

    # running   + running part of the time   ! running past its deadline

    NO RANKING: no order of priorities meets every deadline.

    """
}
