// Everything that a job reads and writes. It's all reserved when the job starts.
import ./banks { Banks }
import ./line { Line }
import ./loops { Radix }
import ./syntax { Checker }
import ./text { TextOutput }
import ./transform { Cycle }

pub data Memory { banks: Banks, lines: List<Line>, text: TextOutput, checker: Checker = Checker {} }

// How a job adds and multiplies. Tests lower `largest_cycle`, so that short numbers take the steps
// that otherwise only huge ones do.
pub data Arithmetic { radix: Radix = :binary, largest_cycle: Cycle = transform.largest_cycle }
  where largest_cycle.is_power_of_two()
