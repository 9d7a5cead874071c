// The timing model: periodic tasks on one processor, which always runs the ready task of highest
// priority. Times are in microseconds.
//
// A *ranking* is a list of tasks, highest priority first, so two tasks can't share a priority.

// The C module counts in 32 bits.
pub type Micros = Int where 0 <= it <= 0xffff_ffff
pub type PositiveMicros = Micros where it >= 1

// Each period brings one job, which is ready once its input has arrived.
pub data Task {
  name: Text,
  period: PositiveMicros,
  execution: PositiveMicros,  // The most processor time that one job needs.
  deadline: PositiveMicros,   // This counts from the start of the period, as a response does.
  jitter: Micros,             // How long after the start of the period the input may arrive.
} where deadline <= period
