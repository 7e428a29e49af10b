#!/bin/sh
# Runs README.md's two programs as a user would. Each has to print just what README.md shows.
set -eu

. test/readme/project.sh

for program in first_example heat_pump; do
  $program stet > src/main.stet
  $program text > "$folder/expected"
  stet run > "$folder/printed"
  diff "$folder/expected" "$folder/printed"
done
