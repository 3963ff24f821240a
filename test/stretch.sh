#!/bin/sh
# Stretches scans with the optimized code, whole and by rows. The program fails if the bytes differ.
set -e

stet build demo/stretch.stet -o tmp/test-stretch

# Making a wide scan narrow and tall takes "a few seconds at most", when it's given whole.
expect_quick() {
  found=$(tmp/test-stretch "$@")
  echo "$*: $found"
  test "${found% *}" -lt 5000
}

expect_quick turned 300000 2 300000 2
expect_quick cut 500000 40 10 500000
expect_quick lines 1048576 1 1 1048576
expect_quick scaled 1048576 1 1 1048576
