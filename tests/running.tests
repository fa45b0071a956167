// Ways for the tests to run a job to its end.
import pausable { Job }

pub type Budget = Int where 1 <= it <= 5000

pub const plenty = Int.max_value()

// Advances the job by `budget` at a time, and checks what each call reports.
pub fn finish<Answer: Owned>(take job: Job<Answer>, budget: Int = plenty) -> Answer {
  while job.progress.is_running() {
    before = job.progress
    after = job.advance(budget)
    spent = after.operations - before.operations
    expect if after.is_running() { spent == budget } else { 1 <= spent <= budget }
    expect before.fraction() <= after.fraction()
    expect (after.fraction() < 1.0) == after.is_running()
  }

  job.take_answer() else panic("a finished job has an answer")
}
