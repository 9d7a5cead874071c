# Notes

## Open questions
- **Is this the model that the engineers mean?** SPEC.md only says "simple". Here tasks are
  preemptive and independent, a late input is release jitter, and a deadline is no longer than its
  period. There are no locks, offsets or switching costs. A file that asks for more is refused.
- **Should a ranking that already passes be left alone?** The command prefers the ranking with the
  largest margin, so it may reorder a set that the old rule passed.
- **Are 32 bits of microseconds (71 minutes) enough?** That's what the old module was written with.
- **Should a bound that's longer than the simulated response reject the result?** It doesn't, if it's
  safe, since SPEC.md only rejects one that's shorter. The report still says that the simulation
  agrees. The two are equal in this model, so a difference would mean that the C module had changed.
- **Should NO RANKING show the best ranking anyway?** It only names the tasks that clash, so the one
  margin shown is the old ranking's. That may ask for more shrinking than the best ranking needs.
- **May the simulation of an overloaded set stop early?** It runs to the longest deadline, which can
  take minutes (see README.md). Stopping sooner would shorten the timeline, and leave the later
  misses to be confirmed by calculation alone.

## Rules that must always hold
1. Every task gets a priority, and no two tasks get the same one.
2. If a ranking is accepted, every task meets its deadline in the model, however late within its
   jitter each input arrives.
3. A task set that passed with the old ranking still passes.
4. If a simulated response is longer than its calculated bound, the result is rejected.
5. If every execution time grows by the reported margin, every deadline is still met.

## Other rules
- The old ranking leaves tasks with equal periods in the file's order.
- When several tasks could take the lowest free priority, it goes to the one with the longest
  deadline minus jitter. Ties keep the old ranking's order.
- A response that equals the deadline meets it.
- An execution time or a jitter that's longer than the deadline is a miss, and not a mistake in the
  file.
- Columns may come in any order and any letter case. Spaces around a cell are ignored, though only
  plain spaces and tabs may be outside its quotes. A file with no tasks is refused.
- Names must differ, and can't be blank or have control characters. Letter case tells names apart.
  Invisible characters don't, and nor does the way that a space or an accent is typed.
- A rejected result is still printed in full, so that the disagreement can be looked into.
- A miss that the simulation doesn't show rejects the result, as a wrong bound does. So does a search
  that gave up although one of its remaining tasks fits below the others, a new ranking that isn't
  in order of deadline minus jitter, and a margin that could be larger.
- A timeline only counts time that was simulated, so its last column may show `+` for a task that
  never stops. A `--span` that's longer than the simulation makes the columns wider, and shows no
  more time.
