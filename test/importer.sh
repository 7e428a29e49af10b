#!/bin/sh
# Runs README.md's example in a project of its own, as a user would.
set -eu

. test/readme/project.sh

expected='pressure falls
compressor on
compressor off
restart in 180 s
compressor on
defrost in 400 s
valve reversed
power cut
valve reversed
compressor on
compressor off
valve back'
test "$(stet run src/main.stet)" = "$expected"

# A `proved require` on any `pub fn` here, even in core/, makes every user redo our proofs.
stet prove > proved.txt 2>&1
if grep '^Proved' proved.txt; then
  echo "a program with no claims of its own had to prove the package's" >&2
  exit 1
fi

# The tests end in .in, since they only compile beside README.md's code.
for tests in "$package"/test/readme/*.in; do
  cp "$tests" "src/$(basename "$tests" .in)"
done
sed 's|^import modes|import acme/modes|' "$package/tests/helpers.tests" > src/helpers.tests
sed 's/timer: 2700/timer: 420/' src/main.stet > src/longer.stet
stet test
