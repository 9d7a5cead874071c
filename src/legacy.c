// Answers legacy.stet's port by calling the old module.
// files: legacy
// cc: -Ilegacy legacy/rta.c
#include "rta.h"
#include "stet.h"

// Task's own types keep each time within 32 bits.
static rta_task convert(Task task) {
  return (rta_task){
      .period = (uint32_t)task.period,
      .execution = (uint32_t)task.execution,
      .deadline = (uint32_t)task.deadline,
      .jitter = (uint32_t)task.jitter,
  };
}

static rta_task *convert_all(TaskList tasks) {
  rta_task *converted = stet_allocate(tasks.size * sizeof *converted);
  for (size_t i = 0; i < tasks.size; i++) converted[i] = convert(tasks.data[i]);
  return converted;
}

static IntOrNone bound_of(rta_task task, const rta_task *higher, size_t count) {
  uint32_t response = 0;
  bool meets_deadline = rta_response_time(&task, higher, count, &response);
  return (IntOrNone){.is_some = meets_deadline, .value = response};
}

static IntOrNone legacy_response_time(Task task, TaskList higher) {
  return bound_of(convert(task), convert_all(higher), higher.size);
}

static IntOrNoneList legacy_response_times(TaskList ranking) {
  rta_task *tasks = convert_all(ranking);
  IntOrNoneList bounds = {0};
  for (size_t i = 0; i < ranking.size; i++) stet_push(&bounds, bound_of(tasks[i], tasks, i));
  return bounds;
}

static TaskList legacy_rank_by_period(TaskList tasks) {
  size_t *order = stet_allocate(tasks.size * sizeof *order);
  rta_rank_by_period(convert_all(tasks), tasks.size, order);

  TaskList ranking = {0};
  for (size_t i = 0; i < tasks.size; i++) stet_push(&ranking, tasks.data[order[i]]);
  return ranking;
}
