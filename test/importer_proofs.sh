#!/bin/sh
# Checks that importing the package gives a program nothing to prove. A `proved require` on any
# `pub fn` here, even in core/, would make every user redo our proofs.
set -eu

. test/readme/project.sh

stet prove > proved.txt 2>&1
if grep '^Proved' proved.txt; then
  echo "a program with no claims of its own had to prove the package's" >&2
  exit 1
fi
