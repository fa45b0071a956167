// Ways for the tests to run a job to its end.
import pausable { Job }

pub type Budget = Int where 1 <= it <= 5000

// Advances the job by `budget` at a time, and checks what each call reports.
pub fn finish<Answer: Owned>(take job: Job<Answer>, budget: Int = plenty) -> Answer {
  while job.progress.is_running() {
    before = job.progress
    after = job.advance(budget)
    spent = after.operations - before.operations
    expect if after.is_running() { spent == budget } else { 1 <= spent <= budget }
    expect before.fraction() <= after.fraction()
    expect (after.fraction() < 1.0) == after.is_running()
  }

  job.take_answer() else panic("a finished job has an answer")
}

// Runs the job in slices, whose budgets are taken from `budgets` in turn. It has to end with the
// same answer and progress as a copy that runs whole.
pub fn check_slicing<Answer: Owned + Equal>(take job: Job<Answer>, budgets: [Int]) {
  var whole = copy job
  whole.advance(plenty)
  var turn = 0
  while job.advance(budgets[turn % budgets.size]).is_running() { turn += 1 }
  expect job.progress == whole.progress
  expect job.take_answer() == whole.take_answer()
}

// The job's answer, once it's been checked at a tiny, a small and a large budget.
pub fn answer_however_sliced<Answer: Owned + Equal>(take job: Job<Answer>) -> Answer {
  for budget in [1, 7, 1_000_000] { check_slicing(copy job, [budget]) }
  finish(job)
}
