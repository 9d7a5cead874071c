# Reviews

## 2027-01-08, at 6d1b072

**No bug was found.**

### What was tried
- 12,000 random runs, with up to five tasks, times up to 32 bits, and with and without locks,
  `--priorities` and `--span`. A separate model, which tries every order, agreed on each exit code,
  ranking, priority, bound, blocker, ceiling and margin. On the three quarters with short times, it
  also agreed on each simulated response and each mark of the timelines.
- Odd files: repeated columns, stray and unclosed quotes, cells over several lines, blank lines,
  byte-order marks, UTF-16, odd numbers and names, the same content twice, a link, a folder, and a
  report piped back in. Malformed ranges too. Each was read as the notes say, or refused.
- The extreme times, a jitter longer than the period, and up to 1,000 tasks with 50 locks.

### For the owner to decide
1. **Locks multiply the wait for an overloaded set with one long deadline.** You chose not to stop
   such a simulation early. But each blocker may now need a run of that length, and README.md's times
   don't cover the two together. Take the last 200-task set in test/large.sh ("The slowest kind"),
   which takes 3 s, and add the row `minute,60000000,5000,60000000,0,`. It then takes 145 s, or 5 s
   without its `locks` column. With an hourly task in that row's place, it was stopped after four
   minutes, and would take over two hours at that rate. A plainer set of 200 at 110% load, with an
   hourly task, took 135 s with locks and 48 s without. Is that acceptable?
2. **A file that's cut short can be accepted.** The rows `a,1000,200,1000,0` and
   `b,10000,400,5000,4700` get NO RANKING. Without the last digit and the line's end, they're
   ACCEPTED with no warning. That's still valid CSV, as is a file that has lost whole rows. Should a
   last line with no end get a warning?
3. **A lock that's misspelled the same way twice counts as another lock.** The rows
   `a,100,10,50,0,can:5`, `b,200,10,200,0,can:5`, `c,1000,90,1000,0,CAN:80` and
   `d,1000,90,1000,0,CAN:80` are ACCEPTED. With `can` in all four, there's NO RANKING. Case matters,
   as you asked. Should names that differ only in case get a warning?
4. **Holds that overlap in a chain can hide a miss,** as README.md warns. The rows
   `hi,100,10,60,0,a:1 b:1` and `lo,1000,80,1000,0,a:40 b:40` are ACCEPTED, but hi misses if lo's
   holds form a chain of 79 us. Following the advice (`a:79 b:79`) gives NO RANKING. You've said that
   your holds are nested or apart, so this only matters if that changes.
