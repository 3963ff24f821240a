import lanczos { Dimensions, Image, scale }
import ../demo/engravings { hairlines, stamp }
import ./helpers/pictures { painted, white_if }
import ./reference { level_of, light_of }

// The level of the flat gray that gives off as much light as the picture.
fn overall_level(picture: Image) -> F64 {
  var total = 0.0
  for level in picture.pixels { total += light_of(level) }
  level_of(total / F64(picture.pixels.size))
}

// Leaves out the three pixels at each edge, whose kernels see the pattern's mirror image.
fn interior(picture: Image) -> List<u8> {
  var levels = List<u8>()
  for y in 3..picture.dimensions.height - 3 {
    levels.extend(picture.row(y)[3..picture.dimensions.width - 3])
  }

  levels
}

test "alternate black and white lines shrink to 188, right up to the edges" {
  is_upright = each(true, false)
  side = each(10, 20, 30, 60)
  lines = painted(Dimensions(120, 120), :gray, (x, y, _) => {
    white_if((if is_upright { x } else { y }) % 2 == 0)
  })

  expect scale(lines, Dimensions(side, side)).pixels.all(level => level == 188)
}

test "hairlines shrink to an even gray with the same light, whatever their pitch and slope" {
  (pitch, degrees) = each((3.0, 0.0), (4.0, 90.0), (2.9, 30.0), (3.7, 52.0), (5.3, 75.0))
  lines = hairlines(Dimensions(300, 300), pitch, degrees, each(0.4, 0.7))
  level = overall_level(lines)

  // Neither size divides 300, so the lines drift against the new pixels. That's what makes moiré.
  side = each(13, 23)
  expect interior(scale(lines, Dimensions(side, side)))
    .all(found => (F64(found) - level).abs() < 1.5)
}

test "lines that run along an edge change its pixels by no more than README.md says" {
  (reduction, limit) = each((8, 12.5), (20, 4.5))
  (pitch, white_lines) = each((3, 1), (3, 2), (4, 1), (4, 2), (4, 3))
  phase = each(0..4)
  lines = painted(Dimensions(12 * reduction, 1), :gray, (x, _, _) => {
    white_if((x + phase) % pitch < white_lines)
  })

  level = overall_level(lines)
  for x, found in scale(lines, Dimensions(12, 1)).pixels {
    allowed = match min(x, 11 - x) {
      0 => limit
      1 | 2 => 2.5
      else => 0.75
    }

    expect (F64(found) - level).abs() <= allowed
  }
}

test "a stamp keeps its brightness at every size" {
  scan = stamp(300)
  level = overall_level(scan)
  for width in [1, 10, 35, 100] {
    scaled = scale(scan, Dimensions(width, width * 6 / 5))
    expect (overall_level(scaled) - level).abs() < 1.5
  }
}
