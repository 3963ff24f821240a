// What becomes of fine lines: rule 2 in NOTES.md right up to its limit, the coarser lines that it
// leaves out, slanting hairlines, the border at an edge, and a whole stamp.

import lanczos { Dimensions, Image, scale }
import ../demo/engravings { hairlines, stamp }
import ./helpers/pictures { painted, turned, white_if }
import ./reference { level_of, light_of }

// Of every `pitch` pixels, the last `white` are white.
data Lines { pitch: Int, white: Int }

const alternate = Lines { pitch: 2, white: 1 }

fn Lines.row(self, length: Int, phase: Int = 0) -> Image {
  painted(Dimensions(length, 1), :gray, (x, _, _) => {
    white_if((x + phase) % @pitch >= @pitch - @white)
  })
}

// The level of the gray that gives off as much light.
fn Lines.level(self) -> F64 { level_of(F64(@white) / F64(@pitch)) }

// The most output pixels in which the lines still repeat three times in every four.
fn Lines.limit(self, length: Int) -> Int { 4 * length / (3 * @pitch) }

fn Lines.expect_even(self, levels: [u8]) {
  for level in levels[3..levels.size - 3] { expect (F64(level) - @level()).abs() <= 2.0 }
}

// The level of the flat gray that gives off as much light as the picture.
fn overall_level(picture: Image) -> F64 {
  var total = 0.0
  for level in picture.pixels { total += light_of(level) }
  level_of(total / F64(picture.pixels.size))
}

// Leaves out the three pixels at each edge, whose kernels see the pattern's mirror image.
fn interior(picture: Image) -> List<u8> {
  var levels = List<u8>()
  for y in 3..picture.dimensions.height - 3 {
    levels.extend(picture.row(y)[3..picture.dimensions.width - 3])
  }

  levels
}

test "alternate black and white lines shrink to 188, right up to the edges" {
  is_upright = each(true, false)
  side = each(10, 20, 30, 60)
  lines = painted(Dimensions(120, 120), :gray, (x, y, _) => {
    white_if((if is_upright { x } else { y }) % 2 == 0)
  })

  expect scale(lines, Dimensions(side, side)).pixels.all(level => level == 188)
}

test "alternate lines are from 186 to 189 at 1.5 to 1 or more, right up to the edges" {
  set_time_limit(120s)
  row = alternate.row(1200)
  for width in 7..=800 {
    expect scale(row, Dimensions(width, 1)).pixels.all(level => 186 <= level <= 189)
  }
}

test "lines that are 14 apart are within 2 of their gray, at every width up to the limit" {
  lines = Lines { pitch: 14, white: 5 }
  expect lines.limit(1200) == 114 and (lines.level() - 161.15).abs() < 0.005

  row = lines.row(1200)
  for width in 7..=114 { lines.expect_even(scale(row, Dimensions(width, 1)).pixels) }
}

// The ripple is strongest about 3% inside the limit, and not at it.
test "lines of every thickness and small pitch are within 2 of their gray, at and near the limit" {
  set_time_limit(120s)
  for pitch in 2..=16 {
    for white in 1..pitch {
      lines = Lines { pitch, white }
      row = lines.row(75 * pitch)
      for width in 94..=100 { lines.expect_even(scale(row, Dimensions(width, 1)).pixels) }
    }
  }
}

type Pitch = Int where 2 <= it <= 200

test "any lines within the limit are within 2 of their gray, along the rows or the columns" (
  pitch: Pitch,
  thickness: u8,
  phase: u8,
  extra: u16,
  inside: u8,
) {
  lines = Lines { pitch, white: 1 + thickness % (pitch - 1) }
  length = 6 * pitch + extra % (40 * pitch)
  row = lines.row(length, phase)
  for side in [lines.limit(length), max(lines.limit(length) - inside % 16, 7), 7] {
    lines.expect_even(scale(row, Dimensions(side, 1)).pixels)
    lines.expect_even(scale(turned(row, 1), Dimensions(1, side)).pixels)
  }
}

test "outside the limit, alternate lines ripple" {
  levels = scale(alternate.row(1200), Dimensions(1100, 1)).pixels
  expect levels.min() == 111 and levels.max() == 236
}

test "outside the limit, coarse lines move the brightness" {
  lines = Lines { pitch: 24, white: 1 }
  scaled = scale(lines.row(1200, 23), Dimensions(150, 1))
  expect (lines.level() - 57.5).abs() < 0.05 and (overall_level(scaled) - 64.4).abs() < 0.05
}

test "hairlines shrink to an even gray with the same light, whatever their pitch and slope" {
  (pitch, degrees) = each((3.0, 0.0), (4.0, 90.0), (2.9, 30.0), (3.7, 52.0), (5.3, 75.0))
  lines = hairlines(Dimensions(300, 300), pitch, degrees, each(0.4, 0.7))
  level = overall_level(lines)

  // Neither size divides 300, so the lines drift against the new pixels. That's what makes moiré.
  side = each(13, 23)
  expect interior(scale(lines, Dimensions(side, side)))
    .all(found => (F64(found) - level).abs() < 1.5)
}

test "lines that run along an edge change its pixels by no more than README.md says" {
  (reduction, limit) = each((8, 12.5), (20, 4.5))
  (pitch, white_lines) = each((3, 1), (3, 2), (4, 1), (4, 2), (4, 3))
  phase = each(0..4)
  lines = painted(Dimensions(12 * reduction, 1), :gray, (x, _, _) => {
    white_if((x + phase) % pitch < white_lines)
  })

  level = overall_level(lines)
  for x, found in scale(lines, Dimensions(12, 1)).pixels {
    allowed = match min(x, 11 - x) {
      0 => limit
      1 | 2 => 2.5
      else => 0.75
    }

    expect (F64(found) - level).abs() <= allowed
  }
}

test "a stamp keeps its brightness at every size" {
  scan = stamp(300)
  level = overall_level(scan)
  for width in [1, 10, 35, 100] {
    scaled = scale(scan, Dimensions(width, width * 6 / 5))
    expect (overall_level(scaled) - level).abs() < 1.5
  }
}
