#!/bin/sh
# Runs each program in large_tests/. Some check a time, and a .stet script isn't optimized, so
# they're built as a user's program would be, and run one after another.
set -e
programs=$(grep -l '^fn main' large_tests/*.stet)
for program in $programs; do
  echo "$program"
  stet build "$program" -o tmp/large_test
  tmp/large_test
done
