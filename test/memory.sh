#!/bin/sh
# Checks that a Scaler's memory as a whole doesn't grow with the scan's height. Only the result and
# the weights of the pass down may. It compares two runs, so what the machine adds to each cancels.
set -e

if [ ! -r /proc/self/status ]; then
  echo "it reads a program's peak memory from /proc" > "$SKIP_FILE"
  exit 0
fi

stet build bench/memory.stet -o tmp/test-memory

# Takes WIDTH NEW_WIDTH, then the HEIGHT NEW_HEIGHT of a short scan, and those of a tall one.
expect_no_growth() {
  short=$(tmp/test-memory "$1" "$3" "$2" "$4")
  tall=$(tmp/test-memory "$1" "$5" "$2" "$6")

  # A source row has six weights of 4 bytes, and an output row has its pixels and a kernel. The
  # allocator rounds those up, and may use pages of 2 MB.
  allowed=$((($5 - $3) * 32 + ($6 - $4) * ($2 * 3 + 128) + 4194304))
  echo "$1 by $5 to $2 by $6 takes $((tall - short)) bytes more than a short scan, of $allowed allowed"
  test $((tall - short)) -le $allowed
}

expect_no_growth 2000 150 2000 100 200000 100    # The same thumbnail of a scan of 1.2 GB.
expect_no_growth 2000 1 2000 1 200000 1          # One kernel that's as tall as the scan.
expect_no_growth 1000 500 2000 1000 100000 50000 # The result grows, but isn't held twice.
expect_no_growth 100 200 2000 4000 50000 100000  # Enlarging.
