// What the tests and the scripts share for running jobs. running.tests has more for the tests.
import pausable { Progress }

pub const plenty = Int.max_value()

pub fn is_within_a_fifth(estimate: Int, operations: Int) -> Bool {
  (estimate - operations).abs() <= operations / 5
}

// Whether a finished job's estimate was within a fifth of the truth.
pub fn has_close_estimate(progress: Progress) -> Bool {
  is_within_a_fifth(progress.estimate, progress.operations)
}
