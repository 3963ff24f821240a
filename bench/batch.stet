// Times the package on a collector's batch of scans, each shrunk to fit three frames. Half of the
// scans are given whole, and half a row at a time.
//
// It prints a checksum of the thumbnails, so that two builds can be compared, and logs the time
// that was spent in the package. An argument says how many times to repeat the batch.
// test/batch.sh checks the checksum.

import crc
import lanczos { Dimensions, Image, Layout, Scaler }
import ../demo/engravings

const frame_sides = [150, 400, 1600]

data Format { dimensions: Dimensions, layout: Layout }

fn main() -> u8 {
  repeats = match Env.args() {
    [] => 1
    [count] if count.to_int() is some(number) and number > 0 => number
    else => {
      Log.line("usage: batch [REPEATS]")
      return 2
    }
  }

  design = engravings.stamp(1200)
  var whole = 0s, streamed = 0s, checksum = u32(0)
  for _ in 0..repeats {
    for number, scan in batch() {
      thumbnails = if number % 2 == 0 {
        shrink_whole(design, scan, edit whole)
      } else {
        shrink_by_rows(design, scan, edit streamed)
      }

      for picture in thumbnails { checksum = crc.crc32(checksum, picture.pixels) }
    }
  }

  Console.print("checksum {checksum}")
  Log.line("a batch takes {(whole + streamed).ms() / repeats} ms")
  Log.line("{whole.ms() / repeats} ms whole, and {streamed.ms() / repeats} ms by rows")
  0
}

// No two of the scans are quite the same size.
fn batch() -> List<Format> {
  var scans = List<Format>()
  for n in 0..24 {
    scans.push(Format { dimensions: Dimensions(2365 + 3 * n, 2905 - 5 * n), layout: :rgb })
  }

  for n in 0..8 {
    scans.push(Format { dimensions: Dimensions(4761 + 11 * n, 5746 - 13 * n), layout: :rgb })
  }

  for n in 0..4 {
    layout: Layout = if n < 3 { :rgb } else { :gray }
    scans.push(Format { dimensions: Dimensions(7969 + 21 * n, 6026 - 17 * n), layout })
  }

  scans
}

fn shrink_whole(design: Image, scan: Format, edit spent: Duration) -> List<Image> {
  var pixels = List<u8>()
  pixels.reserve(scan.dimensions.width * scan.dimensions.height * scan.layout.channels)
  for y in 0..scan.dimensions.height { read_row(design, scan, y, edit pixels) }
  picture = Image(scan.dimensions, scan.layout, pixels)

  start = Clock.monotonic()
  thumbnails = frame_sides.map(side => lanczos.thumbnail(picture, Dimensions(side, side)))
  spent += Clock.monotonic() - start
  thumbnails
}

// Reads the scan once, and gives each row to a scaler for each frame.
fn shrink_by_rows(design: Image, scan: Format, edit spent: Duration) -> List<Image> {
  start = Clock.monotonic()
  var scalers = frame_sides.map(side => {
    Scaler(scan.dimensions, scan.dimensions.fit_within(Dimensions(side, side)), scan.layout)
  })

  var row = List<u8>(), reading = 0s
  for y in 0..scan.dimensions.height {
    before = Clock.monotonic()
    row.clear()
    read_row(design, scan, y, edit row)
    reading += Clock.monotonic() - before

    for edit scaler in scalers { scaler.add_row(row) }
  }

  var thumbnails = List<Image>()
  for scaler in take scalers { thumbnails.push(scaler.finish()) }
  spent += Clock.monotonic() - start - reading
  thumbnails
}

// Stands in for a decoder. Engraving a whole scan would take far longer than shrinking it, so this
// repeats one design across and down. A gray scan takes each of the design's samples as a pixel.
fn read_row(design: Image, scan: Format, y: Int, edit pixels: List<u8>) {
  pattern = design.row(y % design.dimensions.height)
  end = pixels.size + scan.dimensions.width * scan.layout.channels
  while pixels.size < end { pixels.extend(pattern.first_items(end - pixels.size)) }
}
