#!/bin/sh
# Measures what jobs hold in JavaScript. Set NODE to choose the engine.
set -eu

node=${NODE:-$(command -v nodejs || command -v node || true)}
if [ -z "$node" ]; then
  echo "it needs node" >"${SKIP_FILE:-/dev/stderr}"
  exit 0
fi

library=$(mktemp -d)
trap 'rm -rf "$library"' EXIT
stet build test/callers/calculator.stet --lib js -o "$library"
"$node" --expose-gc test/callers/memory.mjs "$library/index.js"
