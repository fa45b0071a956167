// The explicit stack, which holds what a job still has to do in place of a call stack.
import ./convolution { Blocks }
import ./division { Method }
import ./long_division { Layout }
import ./pass { Pass, Ripple }
import ./printing { Level }
import ./reduction { Reduction, Wrapped }
import ./span { Span }

// A task either runs a pass, or is a plan, which replaces itself with smaller tasks. `free` is
// where the scratch memory that nothing else is using begins.
pub type Task =
  | run(Pass)
  | ripple(Ripple)
  | trim(answer: Span)
  | compare_factors(matched: Size)
  | multiply(to: Span, a: Span, b: Span, free: Size)
  | blocks(Blocks)
  | divide(method: Method, left: Size)
  | settle(layout: Layout, matched: Size)
  | rows(Layout)
  | correct(Layout)
  | reciprocal(divisor: Span, reciprocal: Span)
  | reduce(reduction: Reduction, free: Size)
  | reduce_wrapped(Wrapped)
  | unwrap(kept: Span, lowest: u64)
  | leaves(rest: Span, at: Size)
  | level(Level)
  | merge(level: Level, index: Size, lowest: Size)
  | write_out(number: Span)

// Its room is fixed when it's made. The next task is the last of `tasks[..size]`.
pub type Stack { tasks: List<Task>, size: Size } where size <= tasks.size

pub fn Stack.new(room: Size) -> Stack {
  unused = Task.run(:assign(span.empty, span.empty))
  Stack { tasks: List.filled(room, unused), size: 0 }
}

pub fn Stack.is_empty(self) -> Bool { @size == 0 }

// The tasks that are still to be done, with the next one last.
pub fn Stack.waiting(self) -> [Task] { @tasks[..@size] }

pub fn Stack.pop(edit self) -> Task {
  @size -= 1
  @tasks[@size]
}

// Has the job do `tasks` next, in the order that they're given.
pub inline fn Stack.schedule(edit self, tasks: [Task]) {
  for task in reverse tasks {
    // An empty pass would take a turn of the machine's loop without spending any of the budget.
    if task is :run(pass) and pass.length() == 0 { continue }
    @tasks[@size] = task
    @size += 1
  }
}
