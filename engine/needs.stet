// What a job needs, which is worked out from the sizes of its operands before it starts.
pub data Needs {
  scratch_words: Size,
  stack_tasks: Size,
  output_words: [Size; 2] = [0, 0],
  estimated_work: Int,
}
