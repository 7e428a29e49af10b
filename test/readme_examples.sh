#!/bin/sh
# Runs README.md's example in a project of its own, as a user would.
set -eu

. test/readme/project.sh

expected='pressure falls
compressor on
compressor off
restart in 180 s
compressor on
defrost in 400 s
valve reversed
power cut
valve reversed
compressor on
compressor off
valve back'
test "$(stet run src/main.stet)" = "$expected"
