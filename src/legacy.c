// Answers legacy.stet's port by calling the old module.
// files: legacy
// cc: -Ilegacy legacy/rta.c
#include "rta.h"
#include "stet.h"

// Task's own types keep each time within 32 bits.
static rta_task convert(Task task) {
  return (rta_task){
      .period = (uint32_t)task.period,
      .execution = (uint32_t)task.execution,
      .deadline = (uint32_t)task.deadline,
      .jitter = (uint32_t)task.jitter,
  };
}

static rta_task *convert_all(TaskList tasks) {
  rta_task *converted = stet_allocate(tasks.size * sizeof *converted);
  for (size_t i = 0; i < tasks.size; i++) converted[i] = convert(tasks.data[i]);
  return converted;
}

// The old module knows nothing of locks, so blocking is added to the task's own work. A sum that
// doesn't fit in 32 bits is longer than any deadline.
static IntOrNone bound_of(rta_task task, int64_t blocking, const rta_task *higher, size_t count) {
  if (task.execution + blocking > UINT32_MAX) return (IntOrNone){.is_some = false};
  task.execution += (uint32_t)blocking;

  uint32_t response = 0;
  bool meets_deadline = rta_response_time(&task, higher, count, &response);
  return (IntOrNone){.is_some = meets_deadline, .value = response};
}

static IntOrNone legacy_response_time(Task task, TaskList higher, int64_t blocking) {
  return bound_of(convert(task), blocking, convert_all(higher), higher.size);
}

static IntOrNoneList legacy_response_times(TaskList ranking, IntList blocking) {
  rta_task *tasks = convert_all(ranking);
  IntOrNoneList bounds = {0};
  for (size_t i = 0; i < ranking.size; i++) {
    stet_push(&bounds, bound_of(tasks[i], blocking.data[i], tasks, i));
  }
  return bounds;
}

static TaskList legacy_rank_by_period(TaskList tasks) {
  size_t *order = stet_allocate(tasks.size * sizeof *order);
  rta_rank_by_period(convert_all(tasks), tasks.size, order);

  TaskList ranking = {0};
  for (size_t i = 0; i < tasks.size; i++) stet_push(&ranking, tasks.data[order[i]]);
  return ranking;
}
