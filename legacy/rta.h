/* The old timing module: response-time analysis, and shortest-period-first priorities.
 *
 * The model is one processor that always runs the ready task of highest priority. Each period of a
 * task brings one job, which becomes ready when its input arrives, at most `jitter` after the
 * period starts. Deadlines and responses both count from the start of the period.
 *
 * Nothing here allocates memory or keeps state.
 */
#ifndef RTA_H
#define RTA_H

#include <stdbool.h>
#include <stddef.h>
#include <stdint.h>

/* Times are in microseconds. Only the jitter may be 0, and the deadline is at most the period. */
typedef struct {
  uint32_t period;
  uint32_t execution;
  uint32_t deadline;
  uint32_t jitter;
} rta_task;

/* Calculates the worst response of `task` below the tasks in `higher`, whose order doesn't matter.
 * Returns false, and leaves `response` alone, if the task can miss its deadline. */
bool rta_response_time(const rta_task *task, const rta_task *higher, size_t count,
                       uint32_t *response);

/* Fills `order` with the `count` indexes of `tasks`, highest priority first. A shorter period ranks
 * higher, and tasks with equal periods keep their order. */
void rta_rank_by_period(const rta_task *tasks, size_t count, size_t *order);

#endif
