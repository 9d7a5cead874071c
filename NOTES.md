# Notes

## Rules that must always hold
1. Every task gets a priority of its own, so a range with fewer numbers than there are tasks is
   refused. `--priorities` changes only the numbers, which stay within its range, and a lock's
   ceiling always shows the number that its highest user has in that table.
2. A ranking is only called accepted, by the report or by the exit code, if every task meets its
   deadline in the model with the times as given. That's so however late within its jitter each
   input arrives, and wherever in their jobs the tasks take their locks.
3. A task set that passed with the old ranking still passes, with blocking counted in both.
4. Every ranking, including the closest, is simulated without the C module, as given and at its
   margin, however long that takes. Any of these rejects the result:
   - a simulated response that's longer than its bound, whether or not the task is blocked
   - a bound that the model doesn't support, or a miss that the simulation doesn't show
   - a margin that could be larger
   - a search that gave up although one of its remaining tasks fits below the others
   - a new ranking that isn't in order of deadline minus jitter
5. If every execution time and hold grows or is cut by a ranking's margin, and is rounded up to a
   microsecond, that ranking meets every deadline. After a cut by the closest ranking's margin, the
   command accepts that same ranking.
6. Unless the result is rejected, no order of priorities has a larger margin than the new ranking,
   or than the closest, which is shown when none passes. Blocking counts in every order.
7. A file never gets a report if it's cut off in the middle of a line, or has two locks whose names
   differ only in letter case.
8. No value on the command line is silently overridden by another.

## Other rules

### Input
- Columns may come in any order and any letter case. Spaces around a cell are ignored, though only
  plain spaces and tabs may be outside its quotes. Any kind of space may separate the entries of a
  `locks` cell.
- A time has to fit in 32 bits of microseconds, which is 71 minutes.
- Names must differ, and can't be blank or have control characters. Letter case tells names apart,
  and so does a look-alike letter from another alphabet. Invisible characters don't, and nor does
  the way that a space or an accent is typed.
- The numbers in `--priorities` may have leading zeros. They may be equal, if there's just one task.
- Only the first reason to refuse a file is reported, in this order:
  1. a mistake in its encoding, its header or a row
  2. having no tasks
  3. a lock that only one task uses (the first in the file), even if it's a second spelling
  4. a last line with no end
  5. a lock's second spelling
  6. having more tasks than `--priorities` has numbers
- If a row has several lines, a message about its locks gives the first.

### Rankings
- A response that equals the deadline meets it. An execution time or a jitter that's longer than the
  deadline is a miss, and not a mistake in the file.
- The new ranking and the closest have every task in order of deadline minus jitter, shortest first.
  So a set that the old ranking passes may still be reordered, for a larger margin.
- Tasks that tie keep the file's order in the old ranking, and the old ranking's order in the
  others.
- A task that's waiting is let in between two holds that are apart, so only one of them blocks it.

### The report
- The closest ranking is printed even if it's the same as the old ranking, or has no margin.
- A rejected result is still printed in full, so that the disagreement can be looked into. If
  the search gave up, that includes the closest ranking under its usual heading, even where a wrong
  miss made it give up and that ranking passes.
- A `>=` response counts the work that the job itself has left, and not what's left of its blocker's
  hold.
- A timeline only counts time that was simulated, so its last column may show `+` for a task that
  never stops. A `--span` that's longer than the simulation makes the columns wider, and shows no
  more time.
