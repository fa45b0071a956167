// The explicit stack, which holds what a job still has to do in place of a call stack.
import ./banks { Operands }
import ./convolution { Blocks }
import ./division { Method }
import ./grouping { Grouping }
import ./long_division { Layout }
import ./memory { Arithmetic }
import ./merging { Level }
import ./needs { Cost }
import ./pass { Pass, Ripple }
import ./reduction { Reduction, Wrapped }
import ./room { Room, Use }
import ./span { Span }

// A task either runs a pass, or is a plan, which replaces itself with smaller tasks. `free` is
// where the scratch memory that nothing else is using begins.
pub type Task =
  | run(Pass)
  | ripple(Ripple)
  | trim(answer: Span)
  | compare_factors(matched: Size)
  | multiply(to: Span, a: Span, b: Span, free: Size)
  | blocks(Blocks)
  | divide(method: Method, left: Size)
  | settle(layout: Layout, matched: Size)
  | rows(Layout)
  | correct(Layout)
  | reciprocal(divisor: Span, reciprocal: Span)
  | reduce(reduction: Reduction, free: Size)
  | reduce_wrapped(Wrapped)
  | unwrap(kept: Span, lowest: u64)
  | leaves(rest: Span, at: Size)
  | level(Level)
  | merge(level: Level, index: Size, lowest: Size)
  | write_out(number: Span, grouping: Grouping?)
  | check_text(length: Size)
  | convert(most: Size, used: Size)
  | chunks(rest: Span)

// Its room is fixed when it's made. The next task is the last of `tasks[..size]`.
pub type Stack { tasks: List<Task>, size: Size, pub readonly room: ProofOnly<Room> }
  where size <= tasks.size

pub fn Stack.new(room: Room) -> Stack {
  unused = Task.run(:assign(span.empty, span.empty))
  Stack { tasks: List.filled(room.cost.stack_tasks, unused), size: 0, room: proof_only(room) }
}

pub fn Stack.is_empty(self) -> Bool { @size == 0 }

// The tasks that are still to be done, with the next one last.
pub fn Stack.waiting(self) -> [Task] { @tasks[..@size] }

pub spec fn Stack.capacity(self) -> Int { @tasks.size }

// Every waiting task fits. Nothing here ties `room` to the list's size, so no proof of this can
// lean on the panic in `schedule`.
pub spec fn Stack.all_fit(self) -> Bool {
  opaque

  every i in 0..@size { @room.fits(@tasks[i], i) }
}

pub spec fn Stack.has_room_for(self, task: Task) -> Bool { @all_fit() and @room.fits(task, @size) }

pub spec fn Stack.can_hold(self, used: Use) -> Bool { @all_fit() and @room.holds(used, @size) }

// Since `before`, only tasks that come to at most `used` have been scheduled.
pub spec fn Stack.grew_by(self, before: Stack, used: Use) -> Bool {
  @size <= before.size + used.tasks and if before.can_hold(used) { @all_fit() } else { true }
}

// The stack is ready for a job's first tasks.
pub spec fn Stack.is_made_for(
  self,
  cost: Cost,
  arithmetic: Arithmetic,
  operands: Operands,
) -> Bool {
  @size == 0 and @room.cost == cost and @room.arithmetic == arithmetic and @room.is_for(operands)
}

pub fn Stack.pop(edit self) -> Task {
  @size -= 1
  @tasks[@size]
}

// Has the job do `tasks` next, in the order that they're given.
pub inline fn Stack.schedule(edit self, tasks: [Task]) {
  spec top = old @size + tasks.size - 1
  spec fit = (old self).all_fit()
    and every i in 0..tasks.size { (old self).room.fits(tasks[i], top - i) }
  claim @size <= top + 1
  claim if fit { @all_fit() }

  for at, task in reverse tasks {
    invariant @size <= top + 1 - at
    invariant if fit { @all_fit() }

    // An empty pass would take a turn of the machine's loop without spending any of the budget.
    if task is :run(pass) and pass.length() == 0 { continue }
    @tasks[@size] = task
    @size += 1
  }
}
