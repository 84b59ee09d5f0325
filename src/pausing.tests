// Pauses some work just before one of its file operations, so that a test can interfere.
import sim

// An apply of one small move makes fewer file operations than this.
pub const operations_per_move = 650

pub data Pause { operation: Int, is_past_the_end: Bool = false }

// Runs the test once for each operation of work that makes fewer than `limit`.
pub fn each_pause(limit: Int = operations_per_move) -> Pause {
  operation = each(1..=limit)
  Pause { operation, is_past_the_end: operation == limit }
}

// Returns both results. The second is none if the work ended first. `change` is given the process
// that's paused.
pub fn Pause.interrupt<A, B>(
  self,
  work: concurrent fn() -> A,
  change: concurrent fn(Int) -> B,
) -> (A, B?) {
  results = sim.pause_at_file_operation(@operation, 1m, work, change)
  if @is_past_the_end { expect results.1 is none }  // So no moment was left out.
  results
}
