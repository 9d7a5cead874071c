# Priorities That Meet Deadlines

This command is for braking software engineers whose repeating tasks have to finish on time, even
when their inputs arrive late. You give it the tasks' times. It gives each task a priority so that
every deadline is met, or tells you that no order of priorities can do that.

The old C module in legacy/ ranks tasks shortest period first, which can make a task with a late
input miss its deadline. This command keeps that module's calculation of response times, but fills
the priorities from the bottom up with Audsley's algorithm. It reports both rankings, and
cross-checks each one with a simulation.

## Running it

List your tasks in a CSV file, with times in whole microseconds. This is examples/braking.csv:

    name,period_us,execution_us,deadline_us,jitter_us
    wheel_speed,1000,200,1000,50
    valve_drive,2000,300,2000,100
    abs_control,5000,900,5000,250
    brake_request,10000,400,6000,4600
    diagnostics,20000,1200,20000,0

Each period brings one job, which needs at most `execution_us` of the processor. The job is ready
once its input arrives, up to `jitter_us` into the period. Deadlines and responses count from the
start of the period, and a deadline can't be longer than the period. One processor always runs the
ready task of highest priority. Switching costs aren't modeled.

Build the program, which needs a C compiler, and run it from the top of this project:

    stet build
    tmp/main examples/braking.csv

It prints this report, in which 1 is the highest priority:

    Old ranking: shortest period first (times in microseconds)
    priority  task           period  execution  jitter  deadline  bound  simulated
           1  wheel_speed      1000        200      50      1000    250        250
           2  valve_drive      2000        300     100      2000    600        600
           3  abs_control      5000        900     250      5000   1850       1850
           4  brake_request   10000        400    4600      6000   MISS       7100
           5  diagnostics     20000       1200       0     20000   3900       3900
    Margin: -30.0% on every execution time, limited by brake_request
    Timeline: 100 us per column, simulated until 4400
                   |0        |1000     |2000     |3000     |4000
    wheel_speed    ##.......+#+.......+#+.......+#+.......+#+..
    valve_drive    ..###..............+.+##...............+.+##
    abs_control    .....####+.+####............................
    brake_request  ................!!!.....!...................
    diagnostics    .........................####+.+#######.....

    New ranking: Audsley's algorithm
    priority  task           period  execution  jitter  deadline  bound  simulated
           1  wheel_speed      1000        200      50      1000    250        250
           2  brake_request   10000        400    4600      6000   5200       5200
           3  valve_drive      2000        300     100      2000   1000       1000
           4  abs_control      5000        900     250      5000   2750       2750
           5  diagnostics     20000       1200       0     20000   3900       3900
    Margin: +48.3% on every execution time, limited by abs_control
    Timeline: 100 us per column, simulated until 4400
                   |0        |1000     |2000     |3000     |4000
    wheel_speed    ##.......+#+.......+#+.......+#+.......+#+..
    brake_request  ..####......................................
    valve_drive    ......###..........+.+##...............+.+##
    abs_control    .........+.+#######.....#...................
    diagnostics    .........................####+.+#######.....

    # running   + running part of the time   ! running past its deadline

    ACCEPTED: the new ranking meets every deadline, and the simulation agrees.

The old ranking puts brake_request fourth because its period is long. But its input can be 4,600 us
late, so it finishes at 7,100 and misses its deadline of 6,000. The new ranking puts it second, and
then every task is on time.

Give `-` as the file to read standard input. Either way, the last line has to end in LF or CRLF, or
the input is refused, since it may have been cut short. The loss of whole rows goes unnoticed.

You can also list the [locks](#locks) that your tasks take, and number the priorities from
[your own range](#your-kernels-numbers). If you move the program, keep tmp/main.foreign beside it.

## Reading the report

- **bound** is the C module's worst response, or MISS if that's past the deadline.
- **simulated** is the longest response when every first input arrives at once, as late as it may,
  and the later ones are on time. The simulation ends when the processor is first idle, or at the
  longest deadline. `>=` marks a job that hadn't finished by then.
- **Margin** is how far all execution times can grow together, in steps of 0.1%, with each rounded
  up to a microsecond. If it's negative, they have to shrink by that much.
- **Timeline** draws the simulation. To zoom in on its first 1,200 us, add `--span 1200`.

The last line is the verdict, and the exit code agrees with it.

| Exit code | Meaning |
|-|-|
| 0 | The new ranking is accepted. |
| 1 | No ranking meets every deadline. |
| 2 | The file or the command line is wrong, an option is given twice, or `--priorities` has too few numbers for the tasks. |
| 3 | The result is rejected, because an answer from the C module failed a cross-check. |
| 4 | The report couldn't be written. |

## When no ranking passes

This runs the example with abs_control's execution time raised to 2500:

    sed 's/,900,/,2500,/' examples/braking.csv | tmp/main -

Now no ranking passes, and the old one's margin is -61.2%. The report names the *rivals*, which are
the tasks that couldn't be placed: whichever of them ranks lowest can miss. Then it shows that a far
smaller cut is enough:

    Closest ranking: largest margin, but it misses as given
    priority  task           period  execution  jitter  deadline  bound  simulated
           1  wheel_speed      1000        200      50      1000    250        250
           2  brake_request   10000        400    4600      6000   5200       5200
           3  valve_drive      2000        300     100      2000   1000       1000
           4  abs_control      5000       2500     250      5000   MISS       5050
           5  diagnostics     20000       1200       0     20000  19400      19400
    Margin: -1.1% on every execution time, limited by abs_control

Its timeline follows, and the verdict is NO RANKING. Cut every execution time by that margin,
rounding up to a microsecond, and the command accepts this ranking.

## Locks

The optional `locks` column lists the locks that a task takes, as in examples/braking_locks.csv:

    name,period_us,execution_us,deadline_us,jitter_us,locks
    wheel_speed,1000,200,1000,50,wheel_data:20
    valve_drive,2000,300,2000,100,
    abs_control,5000,900,5000,250,wheel_data:60
    brake_request,10000,400,6000,4600,can_tx:50
    diagnostics,20000,1200,20000,0,can_tx:300 wheel_data:40

A cell is empty, or has entries between spaces. Each gives a lock and its *hold*: the longest that
the task keeps it at a time, from 1 us up to the execution time, which it's part of. A lock's name
has only ASCII letters, digits and underscores. A file is refused if a lock is twice in one cell.
It's also refused if only one task uses a lock, or if two locks' names differ only in letter case,
since those are probably misspelled. Any other misspelling that two tasks share goes unnoticed. It
counts as another lock, and can hide a miss.

Holds may nest, so their sum may exceed the execution time, and an outer hold includes the inner
ones. They're assumed not to overlap in any other way. If a task takes a second lock and then
releases the first while it keeps the second, give both the length of the whole chain, or the bounds
can be too short.

A lock's *ceiling* is the priority of its highest user. While a task holds it, only tasks above the
ceiling can preempt that task. If any task has a lock, each ranking shows what that costs:

    New ranking: Audsley's algorithm
    priority  task           period  execution  jitter  deadline  bound  simulated  blocking  blocker
           1  wheel_speed      1000        200      50      1000    310        310        60  abs_control (wheel_data)
           2  brake_request   10000        400    4600      6000   5500       5500       300  diagnostics (can_tx)
           3  valve_drive      2000        300     100      2000   1500       1500       300  diagnostics (can_tx)
           4  abs_control      5000        900     250      5000   3050       3050       300  diagnostics (can_tx)
           5  diagnostics     20000       1200       0     20000   3900       3900         0  -
    Ceilings: wheel_data 1, can_tx 2
    Margin: +27.0% on every execution time, limited by brake_request
    Timeline: 100 us per column, simulated until 4400, with diagnostics holding can_tx

- **blocking** is the longest single hold, by a lower task, of a lock whose ceiling is at or above
  this task, even if it uses no lock itself. The bound counts it once, as extra work of the task's
  own. It counts in the search too, where the tasks that are already placed can block.
- **blocker** is that hold's task and lock. Ties go to the highest task, then to its first entry.
- **simulated** comes from the task's own run, in which its blocker's first job has just taken the
  lock at time 0, and keeps it until it has run for the hold. No other lock is taken. (To save
  time, the higher tasks catch up before the hold is played, which gives the same response.)
- **Margin** grows or shrinks the holds with the execution times, each rounded up. So a cut by the
  closest ranking's margin has to cut the holds too.
- **Timeline** draws the run of the task with the least deadline minus simulated response, or the
  highest one if several tie.

## Your kernel's numbers

`--priorities HIGHEST:LOWEST` spreads each ranking evenly over a range, which may run up or down.
Each end is a whole number from 0 to 65535, written only in digits. With `--priorities 40:10`, the
example with locks has:

    priority  task           period  execution  jitter  deadline  bound  simulated  blocking  blocker
          40  wheel_speed      1000        200      50      1000    310        310        60  abs_control (wheel_data)
          33  brake_request   10000        400    4600      6000   5500       5500       300  diagnostics (can_tx)
          25  valve_drive      2000        300     100      2000   1500       1500       300  diagnostics (can_tx)
          18  abs_control      5000        900     250      5000   3050       3050       300  diagnostics (can_tx)
          10  diagnostics     20000       1200       0     20000   3900       3900         0  -
    Ceilings: wheel_data 40, can_tx 33

The highest task gets HIGHEST and the lowest gets LOWEST. If those are d apart, then counting from 0
at the top, task k of n is k × d / (n − 1) away from HIGHEST, with that quotient rounded down. A
lone task gets HIGHEST. Only the `priority` columns and the ceilings' numbers change, and the
highest still comes first.

The range needs a number for every task, so five tasks fit in `5:1` but not in `4:1`. A narrower one
is refused with exit code 2, because the bounds don't hold for tasks that share a priority.

## How long it takes

A set of a few hundred tasks usually takes less than a second.

| Set | Time |
|-|-:|
| 200 tasks with periods from 1 ms to 1 s, and fifty locks | 0.1 s |
| 1,000 tasks with periods from 10 ms to 10 s, with or without locks | 1 s |
| 10,000 such tasks, without locks | 2 min |
| 43% load, with locks: 190 tasks at 1 ms, and ten hourly ones | 10 s |
| The same, but with 190 different periods, from 1,000 to 1,189 us | 50 s |
| Overloaded, with locks: 133 tasks at 1 ms, 67 at 1 s, and one that runs once a minute | 1 s |
| The same, but that one is hourly | 1 min |
| Overloaded: 100 tasks from 1 ms to 1 s, and an hourly one | 20 s |
| Overloaded, with locks: 200 tasks from 1 ms to 1 s, and an hourly one | 1 min |
| Overloaded: 1,000 tasks from 10 ms to 10 s, and an hourly one | 35 s |

The simulation plays every job, so a very long deadline beside short periods is slow if the
processor stays busy. An overloaded one always does. A lightly loaded one can too, since each
ranking is also simulated at its margin. Locks can about double that time, but it hardly matters how
many different blockers there are, unless their holds are very long.

## What's proved

Here "meets its deadline" means the standard response-time inequality with blocking, in
src/model.stet. Each order of priorities is judged with its own ceilings and blocking.

### The limits of the proofs

- They start from the tasks and options that were read. Reading them rightly is only tested.
- They're about the figures that are worked out. That the report shows each in its place is only
  tested, and so is that every table uses the range that you gave to `--priorities`.
- They cover runs that finish. Parsing, simulating, checking and wording the report are proved to
  end, but the searches that call C aren't. Nor is it proved that no run panics, which exits with
  101.

### What's checked on every run

Nothing is proved about the C code, so its answers are checked on every run instead.

- Each bound and miss is checked against the inequality and the simulation. That check is proved to
  reject every unsafe bound and false miss, and nothing else. So it allows a bound that's longer
  than it need be.
- The miss that limits each margin is checked, and so is the new ranking's order.
- The old ranking has to have each task once, or the program panics.

### Proved whatever the C module answers

Thanks to those checks, you can rely on the verdict.

- An accepted ranking meets every deadline.
- NO RANKING means that no order of priorities passes, the old one included. The rivals are tasks
  from the set, and each of them misses when it's below the other rivals and above the rest.
- A simulated response that's longer than its bound rejects the result. That's so in every ranking,
  as given or at its margin, and whether or not the task is blocked.
- Unless the command line or the file is refused, the command prints one report. It ends with the
  verdict on that file's tasks, and the exit code agrees. If the report can't be written, the exit
  code is 4.

You can rely on the margins, unless the result is rejected.

- Each ranking meets every deadline at its margin, and so with any shorter execution times and
  holds. The task that limits the margin misses at every larger margin, as long as the times still
  fit in 32 bits.
- No ranking has a larger margin than the accepted one, or with NO RANKING, than the closest.
- The closest ranking is in order of deadline minus jitter, and some task in it misses. If it has a
  margin, that's negative, and the set passes once it's cut by that much.

The blockers and the simulated responses are the worst cases.

- Each task's blocker is a hold that can block it, and no other can block it for longer. Which of
  several equal holds is named is only tested.
- A simulated response is the shortest one that satisfies the inequality, or is past the deadline if
  none does.

Every task has a priority of its own.

- The new ranking, or the closest, has each task exactly once, and no two rows of a table have the
  same priority number.
- A table that's numbered from a range stays within it, and follows the formula. A lock's ceiling
  has its highest user's number in that table.
- A range is refused as too narrow just when it has fewer numbers than there are tasks. It has no
  other effect on the rankings, bounds, margins or verdict.

A file never gets a report if its last line has no end, if two of its tasks have the same name, or
if two of their locks have names that differ only in letter case.

### Proved if the C module's bounds and misses are right

No result is rejected, and a set is accepted whenever the old ranking or any other passes, unless
the range is too narrow for it. So a set that's been cut by its closest ranking's margin is
accepted. That it's then given the very same ranking, ties included, is only tested.

## What's only tested

The tests compare the program with a plain processor that runs a microsecond at a time. They check
the following on generated sets of up to five tasks, with and without locks.

- The C module's bounds are the true worst responses, and other timings of the inputs don't beat
  them. Nor does an accepted ranking miss when its jobs take their locks at random places, nested or
  apart, as given or at its margin. Only this ties the inequality to every schedule that the model
  allows.
- The simulation runs the jobs that a processor would, and the timeline shows them.
- Every task that isn't a rival fits below the rivals.
- The rankings, bounds, blockers and margins are right when they're read back from the report, and
  so is the order of ties in the closest ranking.

Other tests use generated sets of up to 40 tasks, with times of up to 32 bits.

- The C module ranks by period, and its bounds agree with the simulation. It's also tried at
  deadlines that are only just met, and on a processor that's exactly full.
- A set that's cut by its closest ranking's margin is accepted in that same ranking.
- To save time, the tasks' runs share their start, and each stops once its task has caught up. That
  changes no response, even one that's past its deadline, which the proofs don't cover.
- A report under a random range matches the same report numbered from 1, line by line.

The rest has tests of its own.

- The file's rows, columns, times and locks are read rightly. Names that differ only in invisible
  characters, or in how a space or an accent is typed, are refused.
- A file that's cut anywhere is refused, or has only lost whole rows.
- A range is read rightly, and an option that's given twice is refused.
- A large or a rejected report is printed whole. Each timeline draws the right run, and the report
  is worded as shown here.
- Scripts run the built program on thousands of tasks, and on 200 with locks and deadlines of up to
  an hour.

To run the proofs and the tests, use `stet prove --thorough` and `stet test --thorough --scripts`.
