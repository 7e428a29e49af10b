#!/bin/sh
# Puts mistakes in README.md's charts and the demo's. Each has to stop the build, and be named.
set -eu

. test/readme/project.sh
first_example stet > "$folder/first"
heat_pump stet > "$folder/pump"
as_importer demo/main.stet > "$folder/demo"

status=0

# Takes a program, a sed script that spoils it, and what the build should then say.
expect_named() {
  sed "$2" "$folder/$1" > src/main.stet
  if stet build > built.txt 2>&1 || ! grep -qF "$3" built.txt; then
    echo "$1: the build should stop with \"$3\", but said: $(head -n 1 built.txt)" >&2
    status=1
  fi
}

add_row() { echo "s/Row { from: :running,/Row { $1 }, &/"; }

no_timer='has a transition on timeout or is named as spent, but has no timer'
crosses="clear can't lead to running, which is in a part parallel to it"

expect_named first 's/:event(:satisfied)/:timeout/' "running $no_timer"
expect_named demo 's/:event(:demand)/:timeout/' "idle $no_timer"
expect_named pump "$(add_row 'from: :running, on: :timeout, to: :delayed')" "running $no_timer"
expect_named pump "$(add_row 'from: :clear, on: :event(:frost), to: :running')" "$crosses"

cases=$(printf ' | extra_%s' $(seq 64))
leaves=$(printf ', leaf(:extra_%s)' $(seq 64))

# Each case of ChartError.
for program in pump demo; do
  expect_named $program "s/| running$/&$cases/; s/leaf(:running)/&$leaves/" \
    'a chart has room for 64 modes, counting its groups'
  expect_named $program "s/| high_pressure$/&$cases/" 'a chart has room for 64 conditions'
  expect_named $program 's/timer: 180/timer: 1 << 60/' 'the timers need 75 bits, and there are 64'
  expect_named $program 's/leaf(:running)/&, leaf(:clear)/' 'clear is in the tree twice'
  expect_named $program 's/leaf(:running)/one_of(:running, [])/' \
    'running is a group of alternatives, but has none'
  expect_named $program 's/, leaf(:running)//' "a transition names running, which isn't in the tree"
  expect_named $program 's/:spent(:delayed)/:spent(:coil)/' "coil $no_timer"
  expect_named $program "$(add_row 'from: :clear, on: :automatic, to: :running')" "$crosses"
done

exit $status
