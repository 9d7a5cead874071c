# Priorities That Meet Deadlines

Assigns priorities to periodic tasks whose inputs may arrive late. The old C module in legacy/ ranks
them shortest period first. This command keeps that module's response-time calculation, and fills
the priorities from the bottom up with Audsley's algorithm. It reports both rankings, their margins
and a simulated timeline of each. If no ranking passes, it shows the one that comes closest.

## Running it

Building needs a C compiler. Keep tmp/main.foreign beside the program.

    stet build
    tmp/main examples/braking.csv
    tmp/main --span 1200 examples/braking.csv    # zooms the timelines in on the first 1,200 us
    tmp/main --priorities 40:10 examples/braking.csv    # numbers the priorities from 40 down to 10

The file (or `-` for standard input) has these five columns, in whole microseconds:

    name,period_us,execution_us,deadline_us,jitter_us
    wheel_speed,1000,200,1000,50
    valve_drive,2000,300,2000,100
    abs_control,5000,900,5000,250
    brake_request,10000,400,6000,4600
    diagnostics,20000,1200,20000,0

The last line has to end in LF or CRLF, or the file is refused, since it may have been cut short. The
loss of whole rows goes unnoticed.

One processor always runs the ready task of highest priority, which is 1 unless you give
[your own range](#your-kernels-numbers). A job is ready once its input arrives, up to `jitter_us`
into its period. Deadlines and responses count from the start of the period, and a deadline can't be
longer than the period. A sixth column can give each task's [locks](#locks). Switching costs aren't
modeled.

In this example, the old ranking makes brake_request miss. The report goes on:

    New ranking: Audsley's algorithm
    priority  task           period  execution  jitter  deadline  bound  simulated
           1  wheel_speed      1000        200      50      1000    250        250
           2  brake_request   10000        400    4600      6000   5200       5200
           3  valve_drive      2000        300     100      2000   1000       1000
           4  abs_control      5000        900     250      5000   2750       2750
           5  diagnostics     20000       1200       0     20000   3900       3900
    Margin: +48.3% on every execution time, limited by abs_control
    Timeline: 100 us per column, simulated until 4400
                   |0        |1000     |2000     |3000     |4000
    wheel_speed    ##.......+#+.......+#+.......+#+.......+#+..
    brake_request  ..####......................................
    valve_drive    ......###..........+.+##...............+.+##
    abs_control    .........+.+#######.....#...................
    diagnostics    .........................####+.+#######.....

    # running   + running part of the time   ! running past its deadline

    ACCEPTED: the new ranking meets every deadline, and the simulation agrees.

- **bound** is the C module's worst response, or MISS if that's past the deadline.
- **simulated** is the longest response when every first input arrives at once, as late as it may,
  and the later ones are on time. The simulation ends when the processor is first idle, or at the
  longest deadline. `>=` marks a job that hadn't finished by then.
- **Margin** is how far all execution times can grow together, in steps of 0.1%, with each rounded
  up to a microsecond. If it's negative, they have to shrink by that much.

With abs_control's execution raised to 2500, no ranking passes, and the old one's margin is -61.2%.
The report names the tasks that clash, and then shows that a far smaller cut is enough:

    Closest ranking: largest margin, but it misses as given
    priority  task           period  execution  jitter  deadline  bound  simulated
           1  wheel_speed      1000        200      50      1000    250        250
           2  brake_request   10000        400    4600      6000   5200       5200
           3  valve_drive      2000        300     100      2000   1000       1000
           4  abs_control      5000       2500     250      5000   MISS       5050
           5  diagnostics     20000       1200       0     20000  19400      19400
    Margin: -1.1% on every execution time, limited by abs_control

Its timeline follows, and the verdict is NO RANKING. Cut every execution time by that margin,
rounding up to a microsecond, and the command accepts this ranking.

| Exit code | Meaning |
|-|-|
| 0 | The new ranking is accepted. |
| 1 | No ranking meets every deadline. |
| 2 | The file or the command line is wrong, an option is given twice, or `--priorities` has too few numbers for the tasks. |
| 3 | The result is rejected, because an answer from the C module failed a cross-check. |
| 4 | The report couldn't be written. |

## How long it takes

| Set | Time |
|-|-:|
| 200 tasks with periods from 1 ms to 1 s, and fifty locks | 0.1 s |
| 1,000 tasks with periods from 10 ms to 10 s, with or without locks | 1 s |
| 10,000 such tasks, without locks | 2 min |
| 43% load, with locks: 190 tasks at 1 ms, and ten hourly ones | 10 s |
| The same, but with 190 different periods, from 1,000 to 1,189 us | 50 s |
| Overloaded, with locks: 133 tasks at 1 ms, 67 at 1 s, and one that runs once a minute | 1 s |
| The same, but that one is hourly | 1 min |
| Overloaded: 100 tasks from 1 ms to 1 s, and an hourly one | 20 s |
| Overloaded, with locks: 200 tasks from 1 ms to 1 s, and an hourly one | 1 min |
| Overloaded: 1,000 tasks from 10 ms to 10 s, and an hourly one | 35 s |

The simulation plays every job, so a very long deadline beside short periods is slow if the processor
stays busy. An overloaded one always does. A lightly loaded one can too, since each ranking is also
simulated at its margin. Locks can about double that time, but it hardly matters how many different
blockers there are, unless their holds are very long.

## Locks

The optional `locks` column lists the locks that a task takes, as in examples/braking_locks.csv:

    name,period_us,execution_us,deadline_us,jitter_us,locks
    wheel_speed,1000,200,1000,50,wheel_data:20
    valve_drive,2000,300,2000,100,
    abs_control,5000,900,5000,250,wheel_data:60
    brake_request,10000,400,6000,4600,can_tx:50
    diagnostics,20000,1200,20000,0,can_tx:300 wheel_data:40

A cell is empty, or has entries between spaces. Each gives a lock and its *hold*: the longest that
the task keeps it at a time, from 1 us up to the execution time, which it's part of. A lock's name
has only ASCII letters, digits and underscores. A file is refused if a lock is twice in one cell. It's
also refused if only one task uses a lock, or if two locks' names differ only in letter case, since
those are probably misspelled. Any other misspelling that two tasks share goes unnoticed. It counts
as another lock, and can hide a miss.

Holds may nest, so their sum may exceed the execution time, and an outer hold includes the inner
ones. They're assumed not to overlap in any other way. If a task takes a second lock and then
releases the first while it keeps the second, give both the length of the whole chain, or the bounds
can be too short.

A lock's *ceiling* is the priority of its highest user. While a task holds it, only tasks above the
ceiling can preempt that task. If any task has a lock, each ranking shows what that costs:

    New ranking: Audsley's algorithm
    priority  task           period  execution  jitter  deadline  bound  simulated  blocking  blocker
           1  wheel_speed      1000        200      50      1000    310        310        60  abs_control (wheel_data)
           2  brake_request   10000        400    4600      6000   5500       5500       300  diagnostics (can_tx)
           3  valve_drive      2000        300     100      2000   1500       1500       300  diagnostics (can_tx)
           4  abs_control      5000        900     250      5000   3050       3050       300  diagnostics (can_tx)
           5  diagnostics     20000       1200       0     20000   3900       3900         0  -
    Ceilings: wheel_data 1, can_tx 2
    Margin: +27.0% on every execution time, limited by brake_request
    Timeline: 100 us per column, simulated until 4400, with diagnostics holding can_tx

- **blocking** is the longest single hold, by a lower task, of a lock whose ceiling is at or above
  this task, even if it uses no lock itself. The bound counts it once, as extra work of the task's
  own. It counts in the search too, where the tasks that are already placed can block.
- **blocker** is that hold's task and lock. Ties go to the highest task, then to its first entry.
- **simulated** comes from the task's own run, in which its blocker's first job has just taken the
  lock at time 0, and keeps it until it has run for the hold. No other lock is taken. (To save
  time, the higher tasks catch up before the hold is played, which gives the same response.)
- **Margin** grows or shrinks the holds with the execution times, each rounded up. So a cut by the
  closest ranking's margin has to cut the holds too.
- **Timeline** draws the run of the task with the least deadline minus simulated response, or the
  highest one if several tie.

## Your kernel's numbers

`--priorities HIGHEST:LOWEST` spreads each ranking evenly over a range, which may run up or down.
Each end is a whole number from 0 to 65535, written only in digits. With `--priorities 40:10`, the
example with locks has:

    priority  task           period  execution  jitter  deadline  bound  simulated  blocking  blocker
          40  wheel_speed      1000        200      50      1000    310        310        60  abs_control (wheel_data)
          33  brake_request   10000        400    4600      6000   5500       5500       300  diagnostics (can_tx)
          25  valve_drive      2000        300     100      2000   1500       1500       300  diagnostics (can_tx)
          18  abs_control      5000        900     250      5000   3050       3050       300  diagnostics (can_tx)
          10  diagnostics     20000       1200       0     20000   3900       3900         0  -
    Ceilings: wheel_data 40, can_tx 33

The highest task gets HIGHEST and the lowest gets LOWEST. If those are d apart, then counting from 0
at the top, task k of n is k × d / (n − 1) away from HIGHEST, with that quotient rounded down. A lone
task gets HIGHEST. Only the `priority` columns and the ceilings' numbers change, and the highest
still comes first.

The range needs a number for every task, so five tasks fit in `5:1` but not in `4:1`. A narrower one
is refused with exit code 2, because the bounds don't hold for tasks that share a priority.

## What's proved

Here "meets its deadline" means the standard response-time inequality with blocking, in
src/model.stet. Each order of priorities is judged with its own ceilings and blocking.

The proofs have these limits:

- They start from the tasks and options that were read. Reading them rightly is only tested.
- They're about the figures that are worked out. That the report shows each in its place is only
  tested, and so is that every table uses the range that you gave to `--priorities`.
- They cover runs that finish. Parsing, simulating, checking and wording the report are proved to
  end, but the searches that call C aren't. Nor is it proved that no run panics, which exits with 101.

Nothing is proved about the C code. Its answers are **checked on every run** instead:

- Each bound and miss is checked against the inequality and the simulation. That check is proved to
  reject every unsafe bound and false miss, and nothing else. So it allows a bound that's longer than
  it need be.
- The miss that limits each margin is checked, and so is the new ranking's order.
- The old ranking has to have each task once, or the program panics.

Thanks to those checks, these are proved whatever the C module answers:

- The new ranking, or the closest, gives each task exactly one priority, which no other has. No two
  tasks have the same name.
- A file whose last line has no end never gets a report. Nor do tasks with two locks whose names
  differ only in letter case.
- No two rows of a table have the same priority number. A table that's numbered from a range stays
  within it, and follows the formula. A lock's ceiling has its highest user's number in that table.
- A range is refused as too narrow just when it has fewer numbers than there are tasks. It has no
  other effect on the rankings, bounds, margins or verdict.
- Each task's blocker is a hold that can block it, and no other can block it for longer. Which of
  several equal holds is named is only tested.
- An accepted ranking meets every deadline, and no other ranking has a larger margin.
- Unless the result is rejected, each ranking meets every deadline at its margin, and so with any
  shorter execution times and holds. The task that limits the margin misses at every larger margin,
  as long as the times still fit in 32 bits.
- A simulated response that's longer than its bound rejects the result, in any of the rankings, as
  given or at its margin, and blocked or not.
- NO RANKING means that no order of priorities passes, the old one included. The tasks that are
  blamed are from the set, and each of them misses when it's below the others and above the
  rest of the set.
- With NO RANKING, the closest ranking is in order of deadline minus jitter, some task in it misses,
  and no other ranking has a larger margin. If it has a margin, that's negative, and the set passes
  once it's cut by that much.
- A simulated response is the shortest one that satisfies the inequality, or is past the deadline if
  none does.
- Unless the command line or the file is refused, the command prints one report. It ends with the
  verdict on that file's tasks, and the exit code agrees. If the report can't be written, the exit
  code is 4.

As long as the C module's bounds and misses are right, no result is rejected, and a set is accepted
whenever the old ranking or any other passes, unless the range is too narrow for it. So a set that's
been cut by its closest ranking's margin is accepted. That it's then given the very same ranking,
ties included, is only tested.

## What's only tested

These are compared with a plain processor that runs a microsecond at a time, on generated sets of up
to five tasks, with and without locks:

- The C module's bounds are the true worst responses, and other timings of the inputs don't beat
  them. Nor does an accepted ranking miss when its jobs take their locks at random places, nested or
  apart, as given or at its margin. Only this ties the inequality to every schedule that the model
  allows.
- The simulation runs the jobs that a processor would, and the timeline shows them.
- Every task that isn't blamed for NO RANKING fits below those that are.
- The printed rankings, bounds, blockers and margins, which a test reads back from the report. That
  includes the order of ties in the closest ranking.

The C module is also tested against the simulation on sets of up to 40 tasks with times of up to 32
bits, at deadlines that are only just met, and on a processor that's exactly full. That it ranks by
period is tested too. Sets of all these kinds are cut by their closest ranking's margin and planned
again. The tasks' runs share their start, and each stops once its task has caught up. That this
changes no response that's past its deadline is only tested. Scripts run the built program on
thousands of tasks, and on 200 with locks and deadlines of up to an hour.

Reports under random ranges are compared, line by line, with the same reports numbered from 1.

Reading the file's rows, columns, times and locks, that a file that's cut anywhere is refused or has
only lost whole rows, reading a range, refusing a repeated option, which names look alike, that a
large or a rejected plan is printed whole, which run a timeline draws, and the rest of the report's
wording have tests of their own.
