#!/bin/sh
# Releases a new library that offers every kind of job, for JavaScript. slow/release_programs.sh
# does the same for programs.
set -eu
. test/callers/project.sh

new_caller calculator package
sed 's|^import pausable|import local/pausable|' "$package/test/callers/calculator.stet" \
  >calculator.stet
stet release calculator.stet --lib js -o dist --fresh
test -s dist/index.js
