// What the tests and the scripts share for running jobs. running.tests has more for the tests.
import pausable { Job, Progress }

pub const plenty = Int.max_value()

pub fn is_within_a_fifth(estimate: Int, operations: Int) -> Bool {
  (estimate - operations).abs() <= operations / 5
}

// Whether a finished job's estimate was within a fifth of the truth.
pub fn has_close_estimate(progress: Progress) -> Bool {
  is_within_a_fifth(progress.estimate, progress.operations)
}

// A script can't use `expect`, so it fails with this.
pub data Mismatch { problem: Text }

pub fn check(holds: Bool, problem: Str) {
  if not holds { fail Mismatch { problem } }
}

// Returns a long job's answer, and leaves its progress to be read.
pub fn run_to_end<Answer: Owned>(edit job: Job<Answer>) -> Answer {
  while job.advance(1_000_000).is_running() {}
  job.take_answer() else panic("nothing canceled this job")
}
