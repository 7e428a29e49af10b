#!/bin/sh
# Runs the tests in test/readme/. They end in .in, since they only compile beside README.md's code.
# Tests that only need its chart use the copy in tests/, so this checks that the copy matches.
set -eu

. test/readme/project.sh

# Prints a file's tree and rows, without comments or blank lines.
chart_in() { sed 's/^pub //' "$1" | sed -n '/^const tree/,/^]$/p' | grep -Ev '^ *(//|$)'; }

chart_in src/main.stet > "$folder/chart"
chart_in "$package/tests/readme_chart.tests" | diff "$folder/chart" -

for tests in "$package"/test/readme/*.in; do
  cp "$tests" "src/$(basename "$tests" .in)"
done

for helper in helpers readme_chart rig; do
  as_importer "tests/$helper.tests" > "src/$helper.tests"
done

# "Leaving room for a shift" supposes that `clear` has a timer of 420. So its tests get their own
# copy of README.md's code, with just that change.
sed 's/leaf(:clear, timer: 2700)/leaf(:clear, timer: 420)/' src/main.stet > src/room_for_shift.stet

stet test
