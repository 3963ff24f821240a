// Times the scaler on large scans, and checks what comes out. The scans are streamed a row at a
// time, so the program's memory is the scaler's own. test/large.sh checks the times.

import lanczos { Dimensions, Image, Layout, Scaler }

data Job { source: (Int, Int), target: (Int, Int), layout: Layout = :rgb }

const longest = 1 << 20

const jobs: List<Job> = [
  Job { source: (8000, 6000), target: (400, 300) },
  Job { source: (8000, 6000), target: (400, 300), layout: :gray },
  Job { source: (8000, 6000), target: (2000, 1500) },
  Job { source: (8000, 6000), target: (1, 1) },
  Job { source: (8000, 6000), target: (8000, 1) },
  Job { source: (longest, 48), target: (1, 1) },
  Job { source: (48, longest), target: (1, 1) },
  Job { source: (longest, 48), target: (longest, 1) },
]

data WrongColor {}

fn main() {
  for job in jobs {
    source = Dimensions(job.source.0, job.source.1)
    target = Dimensions(job.target.0, job.target.1)

    start = Clock.monotonic()
    scaled = scale_checkerboard(source, target, job.layout)
    elapsed = Clock.monotonic() - start

    Console.print("{elapsed.ms()} ms: {job.layout} {job.source} to {job.target}")
    if not has_half_the_light(scaled) { fail WrongColor {} }
  }
}

// The squares are single pixels, in black and white.
fn scale_checkerboard(source: Dimensions, target: Dimensions, layout: Layout) -> Image {
  rows = List.filled_by(2, y => List.filled_by(source.width * layout.channels, at => {
    u8(255 * ((at / layout.channels + y) % 2))
  }))

  var scaler = Scaler(source, target, layout)
  for y in 0..source.height { scaler.add_row(rows[y % 2]) }
  scaler.finish()
}

fn has_half_the_light(scaled: Image) -> Bool { scaled.pixels.all(level => level == 188) }
