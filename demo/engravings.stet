// Generates sample engravings. Every pixel is either ink or paper, so all of their shading comes
// from the widths of the lines, as on a real stamp.

import lanczos { Dimensions, Image }
import math { pi }

// Straight black lines on white. `pitch` is the pixels from one line to the next, `degrees` is
// their slope, and `coverage` is the part of the paper that's inked.
pub fn hairlines(dimensions: Dimensions, pitch: F64, degrees: F64, coverage: F64) -> Image {
  (sine, cosine) = (degrees.to_radians().sin(), degrees.to_radians().cos())
  var pixels = List<u8>()
  for y in 0..dimensions.height {
    for x in 0..dimensions.width {
      phase = ((F64(x) + 0.5) * sine + (F64(y) + 0.5) * cosine) / pitch
      pixels.push(if is_on_line(phase, coverage) { 0 } else { 255 })
    }
  }

  Image(dimensions, :gray, pixels) catch _ { panic("every pixel was drawn") }
}

// A perforated stamp with a boat at sunrise, on a dark page. It's 6/5 as high as it is wide.
pub fn stamp(width: Int) -> Image {
  dimensions = Dimensions(width, width * 6 / 5)
  var pixels = List<u8>()
  for y in 0..dimensions.height {
    for x in 0..width {
      place = Place { x: (F64(x) + 0.5) / F64(width) - 0.5, y: (F64(y) + 0.5) / F64(width) - 0.6 }
      pixels.extend(
        if not place.is_on_paper() { page } else if place.is_inked() { ink } else { paper }
      )
    }
  }

  Image(dimensions, :rgb, pixels) catch _ { panic("every pixel was drawn") }
}

const page: [u8; 3] = [34, 34, 38]
const paper: [u8; 3] = [250, 244, 226]
const ink: [u8; 3] = [16, 38, 84]

const lines_per_width = 410.0
const horizon = 0.1

// A point on the stamp, measured from its center in widths of the picture. y grows downward.
data Place { x: F64, y: F64 }

// A line is centered on each whole number of `phase`.
fn is_on_line(phase: F64, coverage: F64) -> Bool { (phase - phase.round()).abs() <= coverage / 2.0 }

fn length(x: F64, y: F64) -> F64 { (x * x + y * y).sqrt() }

// The distance inward from the paper's edge.
fn Place.depth(self) -> F64 { min(0.45 - @x.abs(), 0.55 - @y.abs()) }

fn Place.is_on_paper(self) -> Bool {
  from_hole = length(@x - (@x * 20.0).round() / 20.0, @y - (@y * 20.0).round() / 20.0)
  @depth() > 0.02 or (@depth() > 0.0 and from_hole > 0.014)
}

fn Place.is_inked(self) -> Bool {
  depth = @depth()
  if depth < 0.065 { return 0.045 < depth < 0.052 or depth > 0.06 }

  oval = length(@x / 0.33, @y / 0.42)
  if oval > 1.0 { return @is_on_lathework() }
  if oval > 0.93 { return oval < 0.94 or 0.965 < oval < 0.985 }
  if @boat_coverage() is some(coverage) {
    return is_on_line((0.83 * @x + 0.56 * @y) * lines_per_width, coverage)
  }

  if @y > horizon { @is_on_sea_line() } else { @is_on_sky_line() }
}

// Two crossing sets of lines, which swell and thin in a rosette.
fn Place.is_on_lathework(self) -> Bool {
  radius = length(@x, @y)
  petal = 0.018 * (24.0 * @y.atan2(@x)).sin()
  is_on_line((radius + petal) * lines_per_width, 0.6 + 0.25 * (60.0 * pi * (radius + petal)).sin())
    or is_on_line((radius - petal) * lines_per_width, 0.6)
}

// Returns how darkly the boat is shaded here, or none if it isn't here.
fn Place.boat_coverage(self) -> F64? {
  from_mast = @x - 0.07
  if 0.16 < @y < 0.21 and from_mast.abs() < 0.33 - @y { return 1.0 }
  if -0.2 < @y <= 0.16 and from_mast.abs() < 0.004 { return 1.0 }

  sail_width = 0.15 * (max(@y + 0.18, 0.0) / 0.32).pow(0.7)
  if @y < 0.14 and 0.01 < from_mast < sail_width { return 0.95 - 0.45 * from_mast / sail_width }
  if @y < 0.14 and 0.01 < -from_mast < (@y + 0.14) * 0.5 { return 0.75 }
  none
}

fn Place.is_on_sea_line(self) -> Bool {
  nearness = @y - horizon + 0.03
  swell = (70.0 * nearness.sqrt() + 0.9 * (9.0 * @x / nearness.sqrt()).sin()).sin()
  glitter = (-((@x + 0.13) / 0.08).powi(2)).exp()
  is_on_line((@y + 0.001 * swell) * lines_per_width, 0.72 + 0.18 * swell - 0.45 * glitter)
}

fn Place.is_on_sky_line(self) -> Bool {
  (from_sun_x, from_sun_y) = (@x + 0.13, @y - horizon + 0.03)
  from_sun = length(from_sun_x, from_sun_y)
  ray = (16.0 * from_sun_y.atan2(from_sun_x)).sin()
  from_sun > 0.075 and is_on_line(from_sun * lines_per_width, 0.2 + from_sun * (0.8 + 0.3 * ray))
}
