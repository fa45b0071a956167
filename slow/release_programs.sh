#!/bin/sh
# Releases programs that use the package, each in a new project, and runs them. Run it from the
# package's top folder.
set -eu
. test/callers/project.sh

# Releases its input as the program $1, whose last line of output has to be $2.
check() {
  source=$(cat)
  new_caller "$1" tool
  printf '%s\n' "$source" >src/main.stet
  stet release --fresh
  last=$(out/main | tail -n 1)
  if [ "$last" != "$2" ]; then
    echo "$1 printed $last, and not $2" >&2
    exit 1
  fi
}

# The same, for the body of a main function.
check_body() {
  {
    printf 'import big { Integer }\nimport local/pausable\n\nfn main() {\n'
    sed 's/^/  /'
    echo '}'
  } | check "$@"
}

readme_example() {
  awk -v wanted="$1" '/^```/ { inside = /stet/ && ++seen == wanted; next } inside' README.md
}

# README.md's examples have to run just as they're shown.
readme_example 1 | check product '280736 bits'
readme_example 2 | check groups -1,234,567
readme_example 3 | check reading -1234567

# What a release has to prove depends on the calls that it makes, so the others get programs too.
check_body division '6 and 2 over' <<'END'
(a, b) = (Frozen.of(Integer.from_int(44)), Frozen.of(Integer.from_int(7)))
var job = pausable.divide(a, b, pausable.memory_to_divide(a, b))
while job.advance(1000).is_running() {}
answer = job.take_answer() else return
Console.print("{answer.quotient} and {answer.remainder} over")
END

check_body printing -1200 <<'END'
number = Frozen.of(Integer.from_int(-1200))
var job = pausable.to_decimal(number, pausable.memory_to_print(number))
while job.advance(1000).is_running() {}
Console.print(job.take_answer() else return)
END

check_body copying 'canceled 49' <<'END'
a = Frozen.of(Integer.from_int(7))
var job = pausable.multiply(a, a, pausable.memory_to_multiply(a, a))
var twin = copy job
job.cancel()
twin.advance(1000)
Console.print("{job.progress.status} {twin.take_answer() else return}")
END
