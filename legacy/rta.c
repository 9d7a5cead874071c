#include "rta.h"

/* Whether the higher tasks' average load alone leaves less than `execution` free out of `limit`.
 * The iteration would find that too, but on a full processor it may take a step per microsecond.
 * The load is rounded down, to 32 binary places, so this never refuses a task that fits. */
static bool is_overloaded(uint64_t execution, uint64_t limit, const rta_task *higher,
                          size_t count) {
  uint64_t whole = execution, fraction = 0;
  for (size_t i = 0; i < count && whole <= limit; i++) {
    uint64_t work = limit * higher[i].execution;
    fraction += ((work % higher[i].period) << 32) / higher[i].period;
    whole += work / higher[i].period + (fraction >> 32);
    fraction &= UINT32_MAX;
  }
  return whole > limit || (whole == limit && fraction > 0);
}

/* Finds the least w = C + sum(ceil((w + Jj) / Tj) * Cj), and answers w + J. */
bool rta_response_time(const rta_task *task, const rta_task *higher, size_t count,
                       uint32_t *response) {
  if (task->jitter >= task->deadline) return false;
  uint64_t limit = task->deadline - task->jitter;
  if (is_overloaded(task->execution, limit, higher, count)) return false;

  /* The higher tasks' load is now below 1, so the demand stays below 2^35. */
  uint64_t window = task->execution;
  while (window <= limit) {
    uint64_t demand = task->execution;
    for (size_t i = 0; i < count; i++) {
      uint64_t jobs = (window + higher[i].jitter + higher[i].period - 1) / higher[i].period;
      demand += jobs * higher[i].execution;
    }
    if (demand == window) {
      *response = (uint32_t)(window + task->jitter);
      return true;
    }
    window = demand;
  }
  return false;
}

void rta_rank_by_period(const rta_task *tasks, size_t count, size_t *order) {
  for (size_t next = 0; next < count; next++) {
    size_t at = next;
    for (; at > 0 && tasks[order[at - 1]].period > tasks[next].period; at--) {
      order[at] = order[at - 1];
    }
    order[at] = next;
  }
}
