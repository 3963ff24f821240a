#!/bin/sh
# Stretches scans with the optimized code, whole and by rows. The program fails if the bytes differ.
set -e

stet build bench/stretch.stet -o tmp/test-stretch

# Making a wide scan narrow and tall takes "a few seconds at most", when it's given whole.
expect_quick() {
  found=$(tmp/test-stretch "$@")
  echo "$*: $found"
  test "${found% *}" -lt 5000
}

expect_quick turned 300000 2 300000 2
expect_quick cut 500000 40 10 500000
expect_quick lines 1048576 1 1 1048576
expect_quick scaled 1048576 1 1 1048576

# No shape takes far longer whole than by rows. This uses one core, so that it compares the work,
# however many the machine has. A pause of the machine's can only add time, so it gets three tries.
expect_like_rows() {
  for try in 1 2 3; do
    found=$(STET_CORES=1 tmp/test-stretch "$@")
    if [ "${found% *}" -le $((5 * ${found#* } + 100)) ]; then return; fi
  done

  echo "$* takes ${found% *} ms whole, and ${found#* } ms by rows"
  exit 1
}

sides="1 20 900 100000" most=2000000
for width in $sides; do
  for height in $sides; do
    for new_width in $sides; do
      for new_height in $sides; do
        # Only those whose scan, result or pass across is too large to be quick are left out.
        if [ $((width * height)) -gt $most ] || [ $((new_width * new_height)) -gt $most ] ||
          [ $((new_width * height)) -gt $most ]; then continue; fi

        expect_like_rows scaled $width $height $new_width $new_height
        expect_like_rows turned $width $height $new_height $new_width
      done
    done
  done
done
