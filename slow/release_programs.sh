#!/bin/sh
# Releases programs that use the package, each in a new project, and runs them. Run it from the
# package's top folder.
set -eu
. test/callers/project.sh

# Releases its input as the program $1, whose last line of output has to be $2. If the input has no
# main function, it's the body of one.
check() {
  source=$(cat)
  new_caller "$1" tool
  case $source in
    *'fn main()'*) printf '%s\n' "$source" ;;
    *)
      case $source in *Integer*) echo 'import big { Integer }' ;; esac
      printf 'import local/pausable\n\nfn main() {\n'
      printf '%s\n' "$source" | sed 's/^/  /'
      echo '}'
      ;;
  esac >src/main.stet

  stet release --fresh
  last=$(out/main | tail -n 1)
  if [ "$last" != "$2" ]; then
    echo "$1 printed $last, and not $2" >&2
    exit 1
  fi
}

readme_example() {
  awk -v wanted="$1" '/^```/ { inside = /stet/ && ++seen == wanted; next } inside' README.md
}

readme_example 1 | check product '280736 bits'
readme_example 2 | check groups -1,234,567
readme_example 3 | check reading -1234567

# What a release has to prove depends on the calls that it makes, so the others get programs too.
check division '6 and 2 over' <<'END'
(a, b) = (Frozen.of(Integer.from_int(44)), Frozen.of(Integer.from_int(7)))
var job = pausable.divide(a, b, pausable.memory_to_divide(a, b))
while job.advance(1000).is_running() {}
answer = job.take_answer() else return
Console.print("{answer.quotient} and {answer.remainder} over")
END

check printing -1200 <<'END'
number = Frozen.of(Integer.from_int(-1200))
var job = pausable.to_decimal(number, pausable.memory_to_print(number))
while job.advance(1000).is_running() {}
Console.print(job.take_answer() else return)
END

check copying 'canceled 49' <<'END'
a = Frozen.of(Integer.from_int(7))
var job = pausable.multiply(a, a, pausable.memory_to_multiply(a, a))
var twin = copy job
job.cancel()
twin.advance(1000)
Console.print("{job.progress.status} {twin.take_answer() else return}")
END
