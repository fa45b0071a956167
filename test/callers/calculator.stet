// A library that offers every kind of job to JavaScript, as a caller would write it.
pub module

import big { Division, Integer }
import pausable {
  DivisionByZero, Grouping, Job, Operand, OverAllowance, Progress, Reading, UnusableGrouping,
}

// The operands are handles, so that they're made before any job is measured.
pub type Number { operand: Operand }
pub type Paste { text: Frozen<Text> }

export fn Number.new(take integer: Integer) -> Number { Number { operand: Frozen.of(integer) } }

export fn Paste.new(take text: Text) -> Paste { Paste { text: Frozen.of(text) } }

type AnyJob =
  | product(Job<Integer>)
  | division(Job<Division>)
  | printing(Job<Text>)
  | reading(Job<Reading>)

pub type Answer = product(Integer) | division(Division) | printing(Text) | reading(Reading)

pub type Calculation { job: AnyJob }

export fn multiply(a: Number, b: Number, allowance: Int) -> Calculation fails OverAllowance {
  Calculation { job: :product(pausable.multiply(a.operand, b.operand, allowance)) }
}

export fn divide(a: Number, b: Number, allowance: Int) -> Calculation
    fails DivisionByZero | OverAllowance {
  Calculation { job: :division(pausable.divide(a.operand, b.operand, allowance)) }
}

export fn print(a: Number, allowance: Int) -> Calculation fails OverAllowance {
  Calculation { job: :printing(pausable.to_decimal(a.operand, allowance)) }
}

export fn print_in_groups(a: Number, grouping: Grouping, allowance: Int) -> Calculation
    fails OverAllowance | UnusableGrouping {
  Calculation { job: :printing(pausable.to_grouped_decimal(a.operand, grouping, allowance)) }
}

export fn read_number(paste: Paste, allowance: Int) -> Calculation fails OverAllowance {
  Calculation { job: :reading(pausable.from_decimal(paste.text, allowance)) }
}

export fn Calculation.advance(edit self, budget: Size) -> Progress {
  match edit @job {
    :product(job) => job.advance(budget)
    :division(job) => job.advance(budget)
    :printing(job) => job.advance(budget)
    :reading(job) => job.advance(budget)
  }
}

export fn Calculation.take_answer(edit self) -> Answer? {
  match edit @job {
    :product(job) => :product(try job.take_answer())
    :division(job) => :division(try job.take_answer())
    :printing(job) => :printing(try job.take_answer())
    :reading(job) => :reading(try job.take_answer())
  }
}

export fn Calculation.duplicate(self) -> Calculation { copy self }

export fn Calculation.cancel(edit self) {
  match edit @job {
    :product(job) => job.cancel()
    :division(job) => job.cancel()
    :printing(job) => job.cancel()
    :reading(job) => job.cancel()
  }
}
