// Follows the plans of many jobs without doing their arithmetic, which is quick enough to try every
// small shape, and shapes of millions of digits. It keeps its own record of what the memory holds,
// and fails if a task goes outside what was reserved, or spoils what another still needs. To try
// more of the large shapes, build this and give it a count.
import big { Integer, Nat }
import random { Rng }
import ../engine/grouping { Grouping }
import ../engine/leaf
import ../engine/long_division { Layout }
import ../engine/machine { Machine }
import ../engine/needs { Cost, Needs }
import ../engine/pass { Pass }
import ../engine/powers { packed_digits }
import ../engine/span { Span }
import ../engine/stack { Task }
import ../engine/transform { Cycle, Spectrum }
import ../tests/machines { Calculation }
import ../tests/running { Mismatch, check, is_within_a_fifth }

type Kind = product | square | lookalike | quotient | decimal | grouped | reading

// A text that's read is long enough for `a_size` packed words, and its number has `b_size`.
data Shape { kind: Kind, a_size: Size, b_size: Size, largest_cycle: Cycle }
data BadPlan { shape: Shape, problem: Text }

// The words or lines `start..end`.
data Extent { start: Int, end: Int }

fn Extent.meets(self, other: Extent) -> Bool { max(@start, other.start) < min(@end, other.end) }

fn words_of(number: Span) -> Extent { Extent { start: number.at, end: number.end() } }

fn lines_of(x: Spectrum) -> Extent { Extent { start: x.at, end: x.end() } }

fn overlap(a: Span, b: Span) -> Bool { a.bank == b.bank and words_of(a).meets(words_of(b)) }

// Some lines hold a number of `words` words. They're only of use until the plan that filled them
// has finished, which is when the stack is back at `height`.
type Stage = opened | transformed | convolved
data Held { x: Spectrum, stage: Stage, words: Size, height: Int }

// A plan that's under way, until the stack is back at `height`. If it has a `result`, that and the
// scratch memory from `free` on are all that it may write.
data Scope { height: Int, result: Span? = none, free: Int = 0 }

// `spoiled` is the scratch memory that a finished plan was free to use, and that hasn't been
// written since.
type Audit {
  machine: Machine,
  needs: Needs,
  packed_words: Size,
  held: List<Held> = [],
  scopes: List<Scope> = [],
  spoiled: List<Extent> = [],
  operations: Int = 0,
}

fn Audit.height(self) -> Int { @machine.stack.waiting().size }

fn Audit.check_room(self, number: Span) {
  check(number.end() <= @machine.memory.banks.all_of(number.bank).size, "words run out")
}

fn Audit.read(self, number: Span) {
  @check_room(number)
  if number.bank is not :scratch { return }
  check(not @spoiled.any(gone => gone.meets(words_of(number))), "it reads another's leftovers")
}

fn Audit.write(edit self, number: Span, sources: [Span] = []) {
  @check_room(number)
  for source in sources {
    @read(source)
    check(not overlap(number, source), "it writes over what it reads")
  }

  for scope in @scopes {
    result = scope.result else continue
    is_result =
      number.bank == result.bank and result.at <= number.at and number.end() <= result.end()
    check(
      is_result or (number.bank is :scratch and number.at >= scope.free),
      "it writes outside its plan",
    )
  }

  if number.bank is not :scratch or not @spoiled.any(gone => gone.meets(words_of(number))) {
    return
  }

  @spoiled = @spoiled.flat_map(gone => {
    [
      Extent { ..gone, end: min(gone.end, number.at) },
      Extent { ..gone, start: max(gone.start, number.end()) },
    ].filter(part => part.start < part.end)
  })
}

fn Audit.change(edit self, number: Span, sources: [Span] = []) {
  @read(number)
  @write(number, sources)
}

fn Audit.overwrite_lines(edit self, lines: Extent) {
  check(lines.start >= transform.workbench_lines, "it writes over the workbench")
  check(lines.end <= @needs.cost.lines, "lines run out")
  @held.retain(held => not lines_of(held.x).meets(lines))
}

// Moves a spectrum on from one stage to another, and returns how many words it was opened with.
fn Audit.move_on(edit self, x: Spectrum, from: Stage, to: Stage) -> ignorable Size {
  edit held = @held.first_where(held => held.x == x and held.stage == from)
    else fail Mismatch { problem: "a spectrum isn't {from} when it's needed" }
  held.stage = to
  held.words
}

// The bound in engine/convolution.stet needs this of the words that were really opened.
fn check_digits(a_words: Size, b_words: Size) {
  check(4 * (a_words + b_words) + 2 <= 1 << 16, "a transform has too many digits")
}

fn Audit.follow_pass(edit self, pass: Pass) {
  match pass {
    :assign(to, source) => @write(to, [source.low(min(source.size, to.size))])
    :fill(to, _) => @write(to)
    :move_up(number, _) | :pack(number, _) | :to_binary(number) => @change(number)
    :add(to, _, amount) | :subtract_multiple(to, amount, _) => @change(to, [amount])
    :schoolbook(to, a, b) => @write(to, [a, b])
    :divide_by_word(to, source, _) => @write(to, [source])
    :open(x, source) => {
      @read(source)
      check(source.size < x.cycle(), "a number is too long for its cycle")
      @overwrite_lines(lines_of(x))
      @held.push(Held {
        x,
        stage: :opened,
        words: source.size,
        height: @scopes.last()?.height else 0,
      })
    }
    :forward(x) => @move_on(x, :opened, :transformed)
    :convolve(x, factor) => {
      check(x.rows == factor.rows and x.end() <= factor.at, "a factor is out of place")
      check_digits(@move_on(x, :opened, :convolved), @move_on(factor, :transformed, :transformed))
    }
    :square(x) => {
      words = @move_on(x, :opened, :convolved)
      check_digits(words, words)
    }
    :convolve_by_power(x) => check_digits(@move_on(x, :opened, :convolved), x.cycle() / 2)
    :gather(x, target) => {
      @move_on(x, :convolved, :convolved)
      @read(target.to.low(min(target.kept, target.to.size)))
      @check_room(target.to)
      @write(target.to.low(min(target.to.size, x.cycle())))
    }
    :leaf(to, source) => {
      @write(to, [source])
      start = transform.workbench_lines
      @overwrite_lines(Extent { start, end: start + leaf.lines_for(source.size) })
    }
    :spell(number, _) => @read(number)
    :separate(_, _) => {}
  }
}

// Has the machine run the plan that's on top.
fn Audit.expand(edit self, scope: Scope, budget: Int = 1) {
  @scopes.push(scope)
  @operations += @machine.run(budget)
  check(@height() <= @needs.cost.stack_tasks, "the stack runs out")
}

// Makes a remainder look out of range, so that the plan on top schedules a correction, and follows
// that. Few numbers need one, so its work isn't counted.
fn Audit.force_correction(edit self, remainder: Span) {
  @read(remainder)
  height = @height() - 1
  @machine.memory.banks.place(remainder)[remainder.size - 1] = 1
  @expand(Scope { height })
  check(@height() > height, "a remainder wasn't corrected")
  @machine.memory.banks.place(remainder)[remainder.size - 1] = 0
  while @height() > height {
    match @machine.stack.pop() {
      :run(pass) => @follow_pass(pass)
      :ripple(ripple) => @change(ripple.number)
      else => {}
    }
  }
}

fn Audit.follow(edit self, task: Task) {
  height = @height() - 1
  match task {
    :run(pass) => {
      @follow_pass(pass)
      @skip(pass.length())
    }
    :ripple(ripple) => {
      @change(ripple.number)
      @skip(1)
    }
    :trim(number) | :unwrap(number, _) => {
      @change(number)
      @skip(1)
    }
    :write_out(number, _) => {
      @machine.memory.banks.place(number)[number.size - 1] = 1
      @expand(Scope { height })
    }
    :settle(layout, _) | :correct(layout) => @force_correction(layout.wide_remainder())
    :multiply(to, a, b, free) => {
      for number in [to, a, b] {
        check(
          number.bank is not :scratch or number.end() <= free,
          "a product's words count as free",
        )
      }

      check(not overlap(to, a) and not overlap(to, b), "a product overlaps a factor")
      @expand(Scope { height, result: to, free })
    }
    :reduce(step, free) =>
      @expand(Scope { height, result: step.number.low(step.divisor.size + 1), free })
    :rows(Layout { quotient, divisor, dividend }) if quotient.size > 2 => {
      // All rows are alike, so this only follows the last two.
      @write(quotient, [divisor, dividend])
      @skip((quotient.size - 2) * long_division.row_length(divisor.size))
      last = Layout { quotient: quotient.low(2), divisor, dividend: dividend.low(divisor.size + 2) }
      @machine.stack.schedule([:rows(last)])
    }
    :rows(layout) => {
      @write(layout.quotient, [layout.divisor, layout.dividend])
      @expand(Scope { height })
    }
    // A lookalike's factors first differ in their last word but one.
    :compare_factors(0) =>
      @expand(Scope { height }, @machine.memory.banks.all_of(:first_operand).size - 1)
    // These hold nothing, and a scope for each would make every later write slower to check.
    :leaves(_, _) | :chunks(_) => {
      @expand(Scope { height })
      @scopes.pop()
    }
    // All of a text's bytes are alike, so this only checks the last.
    :check_text(length) => {
      @machine.memory.checker.position = length - 1
      @operations += length - 1
      @expand(Scope { height })
    }
    :convert(most, used) if used > @packed_words => {
      @skip(used - @packed_words)
      @machine.stack.schedule([:convert(most, @packed_words)])
    }
    :convert(_, used) => {
      @machine.memory.banks.place(Span { size: used })[used - 1] = 1
      @expand(Scope { height })
    }
    else => @expand(Scope { height })
  }
}

fn Audit.skip(edit self, operations: Int) {
  _ = @machine.stack.pop()
  @operations += operations
}

fn Audit.end_finished_plans(edit self) {
  height = @height()
  while @scopes.last() is some(scope) and scope.height >= height {
    @scopes.pop()
    @held.retain(held => held.height < height)
    if scope.result is none { continue }
    @spoiled.retain(gone => gone.start < scope.free)
    @spoiled.push(Extent { start: scope.free, end: @needs.cost.scratch_words })
  }
}

fn Audit.finish(edit self) {
  check(@height() <= @needs.cost.stack_tasks, "the stack runs out")
  while @machine.stack.waiting().last() is some(top) {
    task = top
    @follow(task)
    @end_finished_plans()
  }
}

fn operand(size: Size, word: u64, last_but_one: u64 = 1) -> Frozen<Integer> {
  var limbs = List.filled(size, word)
  if size > 2 { limbs[size - 2] = last_but_one }
  Frozen.of(Nat { limbs }.to_integer())
}

fn Shape.calculation(self) -> Calculation {
  a = operand(@a_size, 1)
  match @kind {
    :product => :product(a, operand(@b_size, 2))
    :square => :product(a, a)
    :lookalike => :product(a, operand(@a_size, 1, 2))
    :quotient => :quotient(a, operand(@b_size, 2))
    :decimal => :printing(a, none)
    :grouped => :printing(a, Grouping { size: 1 + @a_size % 10, separator: :space })
    :reading => :reading(Frozen.of("7".repeat(packed_digits * @a_size)))
  }
}

fn Audit.new(shape: Shape) -> Audit {
  var needs = Needs { cost: Cost {} }
  machine = machines.started_with(shape.calculation(), shape.largest_cycle, needed => {
    needs = needed

    // No pass is run, so there are no lines or characters. The spare tasks turn a stack that's too
    // small from a panic into a report.
    cost = Cost { ..needed.cost, lines: 0, stack_tasks: needed.cost.stack_tasks + 20 }
    Needs { ..needed, cost, text_bytes: 0 }
  })

  Audit { machine, needs, packed_words: shape.b_size }
}

fn try_shape(shape: Shape) {
  var audit = Audit(shape)
  audit.finish() catch e { fail BadPlan { shape, problem: e.problem } }

  // Users only get the real cycle, and the estimates are made for that.
  if shape.largest_cycle < transform.largest_cycle { return }
  (estimate, operations) = (audit.needs.cost.work, audit.operations)
  if not is_good_estimate(shape, estimate, operations) {
    fail BadPlan { shape, problem: "it takes {operations} operations, and not {estimate}" }
  }
}

fn is_good_estimate(shape: Shape, estimate: Int, operations: Int) -> Bool {
  is_close = is_within_a_fifth(estimate, operations)
  match shape.kind {
    :square => is_close and operations <= estimate
    :lookalike => is_close
    // A text that isn't all digits may finish early.
    :reading if shape.b_size < shape.a_size and operations < estimate => true
    else => is_close or operations < 10_000
  }
}

fn try_one_size(size: Size, largest_cycle: Cycle) {
  for kind in [Kind.square, :lookalike, :decimal, :grouped, :reading] {
    try_shape(Shape { kind, a_size: size, b_size: size, largest_cycle })
  }
}

fn try_two_sizes(a_size: Size, b_size: Size, largest_cycle: Cycle) {
  try_shape(Shape { kind: :product, a_size, b_size, largest_cycle })
  try_shape(Shape { kind: :quotient, a_size: a_size + b_size - 1, b_size, largest_cycle })
  try_shape(Shape { kind: :reading, a_size: a_size + b_size, b_size, largest_cycle })
}

// Plans change at multiples of powers of two, so half of these sizes are near one.
fn any_size(edit rng: Rng, most_bits: Int) -> Size {
  bits = rng.below(most_bits + 1)
  if rng.below(2) == 0 { return 1 + rng.below(1 << bits) }
  max(((1 + rng.below(8)) << bits) / 8 + rng.below(17) - 12, 1)
}

fn main() {
  for largest_cycle in [128, 256, 512, transform.largest_cycle] {
    for size in 1..=4000 { try_one_size(size, largest_cycle) }
    for a_size in 1..=450 {
      for b_size in 1..=450 { try_two_sizes(a_size, b_size, largest_cycle) }
    }
  }

  // This reaches every size of square that a transform takes, and two levels of Karatsuba's method.
  for size in 4001..=25_000 {
    for kind in [Kind.square, :lookalike] {
      try_shape(Shape { kind, a_size: size, b_size: size, largest_cycle: transform.largest_cycle })
    }
  }

  count = Env.args().first()?.to_int() else 5000
  for seed in 0..count {
    var rng = random.new(seed)
    largest_cycle = if seed % 2 == 0 { transform.largest_cycle } else { 128 << rng.below(7) }

    // This reaches several levels of Karatsuba's method, even in a division.
    most_bits = largest_cycle.trailing_zeros() + 5
    (a_size, b_size) = (any_size(edit rng, most_bits), any_size(edit rng, most_bits))
    try_one_size(a_size, largest_cycle)
    try_two_sizes(a_size, b_size, largest_cycle)
  }
}
