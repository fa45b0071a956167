#!/bin/sh
# Releases programs that use the package, each in a new project, and runs them. Run it from the
# package's top folder.
set -eu
. test/callers/project.sh

# Releases its input as the program $1, whose last line of output has to be $2. If the input has no
# main function, it's the body of one.
check() {
  source=$(cat)
  new_caller "$1" tool
  case $source in
    *'fn main()'*) printf '%s\n' "$source" ;;
    *)
      case $source in *Integer*) echo 'import big { Integer }' ;; esac
      printf 'import local/pausable\n\nfn main() {\n'
      printf '%s\n' "$source" | sed 's/^/  /'
      echo '}'
      ;;
  esac >src/main.stet

  stet release --fresh
  last=$(out/main | tail -n 1)
  if [ "$last" != "$2" ]; then
    echo "$1 printed $last, and not $2" >&2
    exit 1
  fi
}

readme_example() {
  awk -v wanted="$1" '/^```/ { inside = /stet/ && ++seen == wanted; next } inside' README.md
}

readme_example 1 | check product '280736 bits'
readme_example 2 | check groups -1,234,567
readme_example 3 | check reading -1234567
