# Notes

## Open questions
None.

## Rules that must always hold
1. Every task gets a priority, and no two tasks get the same one, with or without `--priorities`. So
   a range with fewer numbers than there are tasks is refused.
2. If a ranking is accepted, every task meets its deadline in the model, however late within its
   jitter each input arrives, and wherever in their jobs the tasks take their locks.
3. A task set that passed with the old ranking still passes, with blocking counted in both.
4. If a simulated response is longer than its calculated bound, the result is rejected, whether or
   not the task is blocked. Every ranking is simulated without the C module, as given and at its
   margin, however long that takes.
5. If every execution time and hold grows by the reported margin, every deadline is still met.
6. Unless the result is rejected, no order of priorities has a larger margin than the new ranking,
   or than the closest, which is shown when none passes. Blocking counts in every order.
7. If every execution time and hold is cut by the closest ranking's margin, and rounded up to a
   microsecond, the command accepts that same ranking.
8. A ranking that misses as given is never called accepted, by the report or by the exit code.
9. Every priority that's printed under `--priorities` is within its range.
10. A lock's ceiling shows the same number as its highest user does in that table.
11. `--priorities` changes no order of tasks, and no bound, margin or timeline.
12. A file with two locks whose names differ only in letter case never gets a report.
13. A file that's cut off in the middle of a line never gets a report.
14. No value on the command line is silently overridden by another.

## Other rules
- The old ranking leaves tasks with equal periods in the file's order.
- When several tasks could take the lowest free priority, it goes to the one with the longest
  deadline minus jitter. Ties keep the old ranking's order.
- A set that the old ranking passes may still be reordered, for a larger margin.
- The closest ranking has every task, in order of deadline minus jitter, shortest first. Ties keep
  the old ranking's order. It's printed even if it's the same as the old ranking, or has no margin.
- A time has to fit in 32 bits of microseconds, which is 71 minutes.
- A response that equals the deadline meets it.
- An execution time or a jitter that's longer than the deadline is a miss, and not a mistake in the
  file.
- Columns may come in any order and any letter case. Spaces around a cell are ignored, though only
  plain spaces and tabs may be outside its quotes. A file with no tasks is refused.
- Any kind of space may separate the entries of a `locks` cell. If several locks have only one user,
  the first in the file is named, and only once every row has been read without a mistake.
- A last line with no end is reported before a lock's second spelling. Any other mistake in the file
  comes before both, even that only one task uses that spelling.
- If a row has several lines, a message about its locks gives the first.
- A task that's waiting is let in between two holds that are apart, so only one of them blocks it.
- The numbers in `--priorities` may have leading zeros. They may be equal, which leaves room for one
  task. A mistake in the file is reported before a range that's too narrow.
- Names must differ, and can't be blank or have control characters. Letter case tells names apart.
  Invisible characters don't, and nor does the way that a space or an accent is typed.
- A rejected result is still printed in full, so that the disagreement can be looked into. If
  the search gave up, that includes the closest ranking under its usual heading, even where a wrong
  miss made it give up and that ranking passes.
- The closest ranking's bounds, misses and margin are cross-checked like the other rankings'.
- A miss that the simulation doesn't show rejects the result, as a wrong bound does. So does a search
  that gave up although one of its remaining tasks fits below the others, a new ranking that isn't
  in order of deadline minus jitter, and a margin that could be larger.
- A `>=` response counts the work that the job itself has left, and not what's left of its blocker's
  hold.
- A timeline only counts time that was simulated, so its last column may show `+` for a task that
  never stops. A `--span` that's longer than the simulation makes the columns wider, and shows no
  more time.
