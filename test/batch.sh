#!/bin/sh
# Runs the optimized code on the collector's batch, on one core and on all of them. The checksum is
# what the package gave before it was tuned, when it filtered a row at a time as tests/plain.tests
# does. The second build has the code that a processor without AVX-512 runs.
set -e

expected="checksum 2689593910"

stet build bench/batch.stet -o tmp/test-batch
test "$(tmp/test-batch)" = "$expected"
test "$(STET_CORES=1 tmp/test-batch)" = "$expected"

stet build bench/batch.stet --no-avx512 -o tmp/test-batch
test "$(tmp/test-batch)" = "$expected"
