# Reviews

## 2027-01-08, at 6d1b072

**No bug was found.**

### What was tried
- 12,000 random runs, with up to five tasks, times up to 32 bits, and with and without locks,
  `--priorities` and `--span`. A separate model, which tries every order, agreed on each exit code,
  ranking, priority, bound, blocker, ceiling and margin. On the three quarters with short times, it
  also agreed on each simulated response and each mark of the timelines.
- Odd files: repeated columns, stray and unclosed quotes, cells over several lines, blank lines,
  byte-order marks, UTF-16, odd numbers and names, the same content twice, a link, a folder, and a
  report piped back in. Malformed ranges too. Each was read as the notes say, or refused.
- The extreme times, a jitter longer than the period, and up to 1,000 tasks with 50 locks.

### For the owner to decide
1. **Locks multiply the wait for an overloaded set with one long deadline.** You chose not to stop
   such a simulation early. But each blocker may now need a run of that length, and README.md's times
   don't cover the two together. Take the last 200-task set in test/large.sh ("The slowest kind"),
   which takes 3 s, and add the row `minute,60000000,5000,60000000,0,`. It then takes 145 s, or 5 s
   without its `locks` column. With an hourly task in that row's place, it was stopped after four
   minutes, and would take over two hours at that rate. A plainer set of 200 at 110% load, with an
   hourly task, took 135 s with locks and 48 s without. Is that acceptable?
2. **A file that's cut short can be accepted.** The rows `a,1000,200,1000,0` and
   `b,10000,400,5000,4700` get NO RANKING. Without the last digit and the line's end, they're
   ACCEPTED with no warning. That's still valid CSV, as is a file that has lost whole rows. Should a
   last line with no end get a warning?
3. **A lock that's misspelled the same way twice counts as another lock.** The rows
   `a,100,10,50,0,can:5`, `b,200,10,200,0,can:5`, `c,1000,90,1000,0,CAN:80` and
   `d,1000,90,1000,0,CAN:80` are ACCEPTED. With `can` in all four, there's NO RANKING. Case matters,
   as you asked. Should names that differ only in case get a warning?
4. **Holds that overlap in a chain can hide a miss,** as README.md warns. The rows
   `hi,100,10,60,0,a:1 b:1` and `lo,1000,80,1000,0,a:40 b:40` are ACCEPTED, but hi misses if lo's
   holds form a chain of 79 us. Following the advice (`a:79 b:79`) gives NO RANKING. You've said that
   your holds are nested or apart, so this only matters if that changes.

## 2027-01-08, a second review, at cb05278

**No bug was found.** This one looked where the first didn't, and leaves its four gaps as they are.

### What was tried
- 6,000 random sets of 6 to 40 tasks, half of them full of ties, with up to 12 locks, shuffled
  columns, and quoted, accented and Chinese names. A separate model wrote each whole report, and
  agreed on every line and its alignment, including the blamed tasks, each `>=`, and timelines with
  times up to 32 bits. Each set that had a margin was then run again. At that margin it was accepted
  in the same order, and 0.1% beyond it there was NO RANKING.
- Ways of starting it: through a link or the PATH, with no environment, with closed streams, without
  main.foreign, under tight limits, and 64 at once. Odd file names, slow pipes in and out, and a
  report appended to its own input.
- Trouble during a run: the file replaced, a long pause, signals, and the C module's process killed.
  No lost report exited with 0 or 1, and no process was left behind. Losing the C module is a panic
  (101), and so is any run under `ulimit -f 100`.
- README.md's times, at loads from 30% to 120%. A thousand tasks took 1.4 to 2.3 s, or up to 5 s with
  250 locks. Ten thousand took two minutes and 19 MB. No set of 200 with fifty locks and periods up
  to 1 s took over 3 s.

### For the owner to decide
1. **A lightly loaded set that's accepted can take minutes too.** This one has a load of 43%, and took
   264 s:

       echo name,period_us,execution_us,deadline_us,jitter_us,locks
       for i in $(seq 0 189); do echo "fast$i,1000,2,1000,0,l$((i % 10)):1"; done
       for i in $(seq 0 9); do echo "slow$i,3600000000,18000000,3600000000,0,l$i:$((90 - i))"; done

   With `10000,20,10000` for the fast tasks it took 55 s, or 11 s without the locks. The timelines
   don't show why, since they end at 290 s: each margin is simulated too, and there the processor is
   nearly full for most of the hour. It isn't counted as a bug, since you said that the cross-check
   matters more and that hourly tasks are rare. But you said that of overloaded sets, and README.md
   only gives times for those. Is the wait acceptable here too?
2. **If `--priorities` is given twice, the last one wins, with no warning.** So
   `--priorities 40:10 --priorities 1:5` numbers the tasks the other way up, as could happen when a
   script adds its own range after yours. The first isn't even checked:
   `--priorities junk --priorities 40:10` exits with 0. Many commands do the same. Should a repeat be
   refused?
3. **Some names still look alike, or blank.** `abs` and `аbs`, with a Cyrillic first letter, are both
   allowed, and so is a name that's just U+2800, the empty Braille cell. The figures are right, but a
   reader can't tell which row is whose. Likewise, the name `"a, b"` reads as two tasks in the "None."
   line. This only matters if your names aren't plain identifiers.
