// Cuts up a large RGB page, whole or by rows. It prints the number of pictures, their bytes in all,
// their checksum, the milliseconds taken and the most bytes that the program held. It needs Linux.
// test/album.sh checks those figures.

import crc
import lanczos { Area, Cut, Dimensions, Edges, Image, Reduction, Turn }
import ./peak { peak_bytes }
import ./scans

table Page  | width: Int | height: Int {
  stamps    | 8000       | 6000
  close_ups | 8000       | 6000
  one_scale | 8000       | 6000
  sideways  | 8000       | 6000
  crowded   | 100        | 100
  tallest   | 100        | 1_048_576
  widest    | 1_048_576  | 48
}

fn main() -> u8 {
  args = Env.args().map(arg => "{arg}")
  if args is [name, how] and Page.from_name(name) is some(page) and how is "whole" | "rows" {
    report(page, how == "whole")
    return 0
  }

  Log.line("usage: album stamps|close_ups|one_scale|sideways|crowded|tallest|widest whole|rows")
  2
}

fn report(page: Page, is_whole: Bool) {
  (scan, cuts) = (scans.mottled(Dimensions(page.width, page.height)), page.cuts())
  whole: Image? = if is_whole { scan.whole() } else { none }

  start = Clock.monotonic()
  pictures = if whole is some(image) { lanczos.cut_up(image, cuts) } else { scan.cut_by_rows(cuts) }
  elapsed = Clock.monotonic() - start
  var checksum = u32(0)
  for picture in pictures { checksum = crc.crc32(checksum, picture.pixels) }
  bytes = pictures.sum(picture => picture.pixels.size)
  Console.print("{pictures.size} {bytes} {checksum} {elapsed.ms()} {peak_bytes()}")
}

fn Page.cuts(self) -> List<Cut> {
  match self {
    :stamps => stamps()
    :close_ups => varied(stamps())
    :one_scale => varied(stamps().map(stamp => Cut { ..stamp, size: :reduced(Reduction(7)) }))
    :sideways => {
      [
        Cut {
          area: Area(0, 0, @width, @height),
          size: :frame(Dimensions(8000, 8000)),
          turn: :quarter,
        },
      ]
    }
    :crowded | :tallest => varied(List.filled_by(100_000, n => {
      area = Area(n % 90, n * 7919 % (@height - 10), 10, 10)
      Cut { area, size: :exactly(Dimensions(4, 4)) }
    }))
    :widest => varied(List.filled_by(8, n => {
      Cut { area: Area(n, n, @width - n, 40), size: :exactly(Dimensions(1 + n, 3)) }
    }))
  }
}

// Four rows of six stamps, each in two sizes.
fn stamps() -> List<Cut> {
  List.filled_by(48, n => {
    (column, row, side) = (n / 2 % 6, n / 12, if n % 2 == 0 { 150 } else { 400 })
    area = Area(200 + 1300 * column, 200 + 1400 * row, 1000, 1200)
    Cut { area, size: :frame(Dimensions(side, side)) }
  })
}

// Gives the cuts each turn and each kind of edge.
fn varied(cuts: [Cut]) -> List<Cut> {
  List.filled_by(cuts.size, n => Cut {
    ..cuts[n],
    turn: Turn.all[n % 4],
    edges: Edges.all[n / 4 % 2],
  })
}
