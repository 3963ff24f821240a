#!/bin/sh
# Runs the optimized code on 48-megapixel scans, and on the longest sides that are allowed. The
# benchmark fails if a picture comes out wrong.
set -e

stet build bench/large.stet -o tmp/test-large
tmp/test-large > tmp/large-times.txt
cat tmp/large-times.txt

# Each scan may take "a few seconds at most".
awk '$1 > 5000 { print "too slow: " $0; is_slow = 1 } END { exit is_slow || NR == 0 }' tmp/large-times.txt
