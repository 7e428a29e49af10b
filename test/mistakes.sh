#!/bin/sh
# Puts mistakes in README.md's chart and the demo's. Each has to stop the build, and be named.
set -eu

. test/readme/project.sh
cp src/main.stet "$folder/readme"
sed 's|^import modes|import acme/modes|' "$package/demo/main.stet" > "$folder/demo"

status=0

# Takes a program, a sed script that spoils it, and what the build should then say.
expect_named() {
  sed "$2" "$folder/$1" > src/main.stet
  if stet build > built.txt 2>&1 || ! grep -qF "$3" built.txt; then
    echo "$1: the build should stop with \"$3\", but said: $(head -n 1 built.txt)" >&2
    status=1
  fi
}

add_row() { echo "s/Row { from: :running,/Row { $1 }, &/"; }

no_timer='has a transition on timeout or is named as spent, but has no timer'
crosses="clear can't lead to running, which is in a part parallel to it"

expect_named demo 's/:event(:demand)/:timeout/' "idle $no_timer"
expect_named readme "$(add_row 'from: :running, on: :timeout, to: :delayed')" "running $no_timer"
expect_named readme "$(add_row 'from: :clear, on: :event(:frost), to: :running')" "$crosses"

exit $status
