// Engraves a stamp, shrinks it with the package and carelessly, and saves the three pictures in the
// folder that's named on the command line.

import io
import lanczos { Dimensions, Image }
import ./engravings

fn main() -> u8 {
  [argument] = Env.args() else {
    Log.line("usage: demo FOLDER")
    return 2
  }

  folder: Path = "{argument}"
  io.make_folders(folder)

  scan = engravings.stamp(3000)
  small = lanczos.thumbnail(scan, Dimensions(450, 450))

  save(scan, "{folder}/scan.ppm")
  save(small, "{folder}/thumbnail.ppm")
  save(shrink_carelessly(scan, small.dimensions), "{folder}/careless.ppm")
  0
}

// Averages the levels of the pixels under each new one. That darkens hairlines, and makes them
// ripple.
fn shrink_carelessly(scan: Image, target: Dimensions) -> Image {
  Dimensions { width, height } = scan.dimensions
  var pixels = List<u8>()
  for y in 0..target.height {
    for x in 0..target.width {
      for channel in 0..3 {
        var total = 0, count = 0
        for scan_y in y * height / target.height..(y + 1) * height / target.height {
          for scan_x in x * width / target.width..(x + 1) * width / target.width {
            total += scan.row(scan_y)[3 * scan_x + channel]
            count += 1
          }
        }

        pixels.push(u8((total + count / 2) / count))
      }
    }
  }

  Image(target, :rgb, pixels)
}

// Saves an RGB picture in the PPM format, which is a short header and then the pixels.
fn save(picture: Image, path: Path) {
  Dimensions { width, height } = picture.dimensions
  io.save(path, concat(["P6\n{width} {height}\n255\n", picture.pixels]))
  Console.print("{path}: {width} by {height}")
}
