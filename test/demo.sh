#!/bin/sh
# Runs the demo as README.md says to, and checks the thumbnail that it saves.
set -e

stet build demo/main.stet -o tmp/test-demo
rm -rf tmp/test-samples
tmp/test-demo tmp/test-samples

thumbnail=tmp/test-samples/thumbnail.ppm
test "$(head -n 3 $thumbnail | tr "\n" " ")" = "P6 375 450 255 "
test "$(wc -c < $thumbnail)" -eq $((15 + 375 * 450 * 3))

# The last pixel is in the flat page around the stamp.
test "$(tail -c 3 $thumbnail | od -An -tu1 | tr -s ' ')" = " 34 34 38"

rm -r tmp/test-samples
