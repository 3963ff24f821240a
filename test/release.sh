#!/bin/sh
# Proves and releases a program that does nothing but cut up a whole scan. slow/callers.sh tries the
# other calls.
set -e

. test/caller.inc

expect_released '
import stamps/lanczos { Area, Cut, Dimensions, Image }

fn main() {
  scan = Image(Dimensions(2, 2), :gray, [10, 20, 30, 40])
  cuts = [Cut { area: Area(0, 0, 2, 2), size: :exactly(Dimensions(2, 2)), turn: :quarter }]
  Console.print("{lanczos.cut_up(scan, cuts)[0].pixels.map(level => Int(level))}")
}' "[30, 10, 40, 20]"
