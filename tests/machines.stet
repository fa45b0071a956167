// Starts a machine for any kind of job. Unlike the public calls, this can lower the largest cycle,
// so that short numbers take the steps that otherwise only huge ones do.
import pausable { Operand }
import ../engine/division
import ../engine/grouping { Grouping }
import ../engine/machine { Machine }
import ../engine/memory { Arithmetic, Memory }
import ../engine/multiplication
import ../engine/needs { Needs }
import ../engine/printing
import ../engine/reading
import ../engine/transform { Cycle }

pub type Calculation =
  | product(Operand, Operand)
  | quotient(Operand, Operand)
  | printing(Operand, Grouping?)
  | reading(Frozen<Text>)

// `reserving` is given what the job needs, and returns what its machine should have.
pub fn started_with(
  calculation: Calculation,
  largest_cycle: Cycle,
  reserving: fn(Needs) -> Needs,
) -> Machine {
  binary = Arithmetic { largest_cycle }
  decimal = Arithmetic { radix: :decimal, largest_cycle }
  match calculation {
    :product(a, b) => {
      needs = multiplication.needs(binary, a.value, b.value)
      var machine = Machine(:pair(a, b), binary, reserving(needs))
      multiplication.start(edit machine.stack, binary, machine.memory.banks.operands)
      machine
    }
    :quotient(a, b) => {
      needs = division.needs(binary, a.value, b.value)
      var machine = Machine(:pair(a, b), binary, reserving(needs))
      division.start(edit machine.stack, binary, machine.memory.banks)
      machine
    }
    :printing(number, groups) => {
      needs = printing.needs(decimal, number.value, groups)
      var machine = Machine(:single(number), decimal, reserving(needs))
      printing.start(edit machine.stack, machine.memory.banks.operands, groups)
      machine
    }
    :reading(text) => {
      needs = reading.needs(binary, text.size)
      var machine = Machine(:text(text), binary, reserving(needs))
      reading.start(edit machine.stack, text.size)
      machine
    }
  }
}

pub fn started(calculation: Calculation, largest_cycle: Cycle) -> Machine {
  started_with(calculation, largest_cycle, needs => needs)
}

// Runs a machine to its end, and returns what `collect` takes from its memory.
pub fn answer<Answer: Owned>(
  calculation: Calculation,
  largest_cycle: Cycle,
  collect: fn(edit Memory) -> Answer,
) -> Answer {
  var machine = started(calculation, largest_cycle)
  _ = machine.run(Int.max_value())
  collect(edit machine.memory)
}
