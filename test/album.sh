#!/bin/sh
# Cuts up large pages with the optimized code. Each has to give the same bytes whole, by rows and on
# one core, in "a few seconds at most", and by rows it has to stay within a limit on its memory.
set -e

if [ ! -r /proc/self/status ]; then
  echo "it reads a program's peak memory from /proc" > "$SKIP_FILE"
  exit 0
fi

stet build bench/album.stet -o tmp/test-album

# Takes the page, the number of its pictures, their bytes in all, and the limit in MB.
expect_page() {
  page=$1 expected="$2 $3" limit=$4 checksum=
  for how in whole rows; do
    for cores in "" STET_CORES=1; do
      found=$(env $cores tmp/test-album "$page" $how)
      echo "$page $how $cores: $found"
      set -- $found
      test "$1 $2" = "$expected"
      test "$3" = "${checksum:=$3}"
      test "$4" -le 5000
      test $how = whole || test "$5" -le $((limit * 1000000))
    done
  done
}

expect_page stamps 48 10940400 40     # The page is 144 MB.
expect_page close_ups 48 10940400 40
expect_page one_scale 48 3541824 40   # Each picture is 143 by 172, before its turn.
expect_page sideways 1 144000000 330  # A picture is held twice while it's turned.

# These cuts' bands would take over 600 MB if they were all held at once. On the tallest page, each
# would also take far too long if it spent anything on the rows that it doesn't read.
expect_page crowded 100000 4800000 80
expect_page tallest 100000 4800000 80

# The widest page's weights take seconds on one core, so only its bytes are checked.
whole=$(tmp/test-album widest whole)
by_rows=$(tmp/test-album widest rows)
test "${whole% * *}" = "${by_rows% * *}"
