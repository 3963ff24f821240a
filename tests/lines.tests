// Rule 2 in NOTES.md, right up to its limit, and the coarser lines that it leaves out.

import lanczos { Dimensions, Image, scale }
import ./helpers/pictures { painted, turned, white_if }
import ./reference { level_of, light_of }

// Of every `pitch` pixels, the last `white` are white.
data Lines { pitch: Int, white: Int }

const alternate = Lines { pitch: 2, white: 1 }

fn Lines.row(self, length: Int, phase: Int = 0) -> Image {
  painted(Dimensions(length, 1), :gray, (x, _, _) => {
    white_if((x + phase) % @pitch >= @pitch - @white)
  })
}

// The level of the gray that gives off as much light.
fn Lines.level(self) -> F64 { level_of(F64(@white) / F64(@pitch)) }

// The most output pixels in which the lines still repeat three times in every four.
fn Lines.limit(self, length: Int) -> Int { 4 * length / (3 * @pitch) }

fn Lines.expect_even(self, levels: [u8]) {
  for level in levels[3..levels.size - 3] { expect (F64(level) - @level()).abs() <= 2.0 }
}

test "alternate lines are from 186 to 189 at 1.5 to 1 or more, right up to the edges" {
  set_time_limit(120s)
  row = alternate.row(1200)
  for width in 7..=800 {
    expect scale(row, Dimensions(width, 1)).pixels.all(level => 186 <= level <= 189)
  }
}

test "lines that are 14 apart are within 2 of their gray, at every width up to the limit" {
  lines = Lines { pitch: 14, white: 5 }
  expect lines.limit(1200) == 114 and (lines.level() - 161.15).abs() < 0.005

  row = lines.row(1200)
  for width in 7..=114 { lines.expect_even(scale(row, Dimensions(width, 1)).pixels) }
}

// The ripple is strongest about 3% inside the limit, and not at it.
test "so are lines of every thickness and small pitch, at the limit and near it" {
  set_time_limit(120s)
  for pitch in 2..=16 {
    for white in 1..pitch {
      lines = Lines { pitch, white }
      row = lines.row(75 * pitch)
      for width in 94..=100 { lines.expect_even(scale(row, Dimensions(width, 1)).pixels) }
    }
  }
}

type Pitch = Int where 2 <= it <= 200

test "and any lines within the limit, along the rows or the columns" (
  pitch: Pitch,
  thickness: u8,
  phase: u8,
  extra: u16,
  inside: u8,
) {
  lines = Lines { pitch, white: 1 + thickness % (pitch - 1) }
  length = 6 * pitch + extra % (40 * pitch)
  row = lines.row(length, phase)
  for side in [lines.limit(length), max(lines.limit(length) - inside % 16, 7), 7] {
    lines.expect_even(scale(row, Dimensions(side, 1)).pixels)
    lines.expect_even(scale(turned(row, 1), Dimensions(1, side)).pixels)
  }
}

test "outside the limit, alternate lines ripple" {
  levels = scale(alternate.row(1200), Dimensions(1100, 1)).pixels
  expect levels.min() == 111 and levels.max() == 236
}

test "and coarse lines move the brightness" {
  lines = Lines { pitch: 24, white: 1 }
  levels = scale(lines.row(1200, 23), Dimensions(150, 1)).pixels
  var total = 0.0
  for level in levels { total += light_of(level) }
  expect (lines.level() - 57.5).abs() < 0.05 and (level_of(total / 150.0) - 64.4).abs() < 0.05
}
