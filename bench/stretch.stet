// Makes one picture from a scan that's given whole, and again by rows. It prints the milliseconds
// that each took, and fails if the picture comes out wrong. It's only here for test/stretch.sh.

import lanczos { Area, Cut, Dimensions, Turn }
import ./scans

// `lines` scales alternate black and white columns. The others scale RGB noise, or cut all of it.
type Mode = lines | scaled | cut | turned

data WrongPicture {}

fn main() -> u8 {
  args = Env.args().map(arg => "{arg}")
  sides = args.filter_map(arg => arg.to_int())
  if args.size == 5 and sides.size == 4 and Mode.from_name(args[0]) is some(mode) {
    mode.report(Dimensions(sides[0], sides[1]), Dimensions(sides[2], sides[3]))
    return 0
  }

  Log.line("usage: stretch lines|scaled|cut|turned WIDTH HEIGHT NEW_WIDTH NEW_HEIGHT")
  2
}

fn Mode.report(self, source: Dimensions, target: Dimensions) {
  scan = if self == :lines { scans.lines(source) } else { scans.noise(source) }
  image = scan.whole()
  turn: Turn = if self == :turned { :quarter } else { :unturned }
  cuts = [Cut { area: Area(0, 0, source.width, source.height), size: :exactly(target), turn }]
  is_cut = self is :cut | :turned

  start = Clock.monotonic()
  whole = if is_cut { lanczos.cut_up(image, cuts)[0] } else { lanczos.scale(image, target) }
  middle = Clock.monotonic()
  by_rows = if is_cut { scan.cut_by_rows(cuts)[0] } else { scan.scale_by_rows(target) }
  Console.print("{(middle - start).ms()} {(Clock.monotonic() - middle).ms()}")

  if whole != by_rows or whole.dimensions != target { fail WrongPicture {} }
  if self == :lines and whole.pixels.any(level => level != 188) { fail WrongPicture {} }
}
