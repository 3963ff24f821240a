// Makes one picture from a scan that's given whole, and again by rows. It prints the milliseconds
// that each took, and fails if the picture comes out wrong. It's only here for test/stretch.sh.

import lanczos { Area, Cut, Cutter, Dimensions, Image, Scaler, Turn }
import random

// `lines` scales alternate black and white columns. The others scale RGB noise, or cut all of it.
type Job = lines | scaled | cut | turned

data WrongPicture {}

fn main() -> u8 {
  args = Env.args().map(arg => "{arg}")
  sides = args.filter_map(arg => arg.to_int())
  if args.size == 5 and sides.size == 4 and Job.from_name(args[0]) is some(job) {
    job.report(Dimensions(sides[0], sides[1]), Dimensions(sides[2], sides[3]))
    return 0
  }

  Log.line("usage: stretch lines|scaled|cut|turned WIDTH HEIGHT NEW_WIDTH NEW_HEIGHT")
  2
}

fn Job.report(self, source: Dimensions, target: Dimensions) {
  scan = if self == :lines { lines(source) } else { noise(source) }
  turn: Turn = if self == :turned { :quarter } else { :unturned }
  cuts = [Cut { area: Area(0, 0, source.width, source.height), size: :exactly(target), turn }]
  is_cut = self is :cut | :turned

  start = Clock.monotonic()
  whole = if is_cut { lanczos.cut_up(scan, cuts)[0] } else { lanczos.scale(scan, target) }
  middle = Clock.monotonic()
  by_rows = if is_cut { cut_by_rows(scan, cuts)[0] } else { scale_by_rows(scan, target) }
  Console.print("{(middle - start).ms()} {(Clock.monotonic() - middle).ms()}")

  if whole != by_rows or whole.dimensions != target { fail WrongPicture {} }
  if self == :lines and whole.pixels.any(level => level != 188) { fail WrongPicture {} }
}

fn lines(size: Dimensions) -> Image {
  Image(size, :gray, List.filled_by(size.width * size.height, at => u8(at % size.width % 2 * 255)))
}

fn noise(size: Dimensions) -> Image {
  var rng = random.new(1)
  Image(size, :rgb, List.filled_by(size.width * size.height * 3, _ => u8(rng.below(256))))
}

fn scale_by_rows(scan: Image, target: Dimensions) -> Image {
  var scaler = Scaler(scan.dimensions, target, scan.layout)
  for y in 0..scan.dimensions.height { scaler.add_row(scan.row(y)) }
  scaler.finish()
}

fn cut_by_rows(scan: Image, cuts: [Cut]) -> List<Image> {
  var cutter = Cutter(scan.dimensions, cuts, scan.layout)
  for y in 0..scan.dimensions.height { cutter.add_row(scan.row(y)) }
  cutter.finish()
}
