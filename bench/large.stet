// Times the scaler on large scans, and checks what comes out. The scans are streamed a row at a
// time, so the program's memory is the scaler's own. test/large.sh checks the times.

import lanczos { Dimensions, Image, Layout }
import ./scans

data Trial { source: (Int, Int), target: (Int, Int), layout: Layout = :rgb }

const longest = 1 << 20

const trials: List<Trial> = [
  Trial { source: (8000, 6000), target: (400, 300) },
  Trial { source: (8000, 6000), target: (400, 300), layout: :gray },
  Trial { source: (8000, 6000), target: (2000, 1500) },
  Trial { source: (8000, 6000), target: (1, 1) },
  Trial { source: (8000, 6000), target: (8000, 1) },
  Trial { source: (longest, 48), target: (1, 1) },
  Trial { source: (48, longest), target: (1, 1) },
  Trial { source: (longest, 48), target: (longest, 1) },
]

data WrongColor {}

fn main() {
  for trial in trials {
    source = Dimensions(trial.source.0, trial.source.1)
    target = Dimensions(trial.target.0, trial.target.1)

    start = Clock.monotonic()
    scaled = scans.checkerboard(source, trial.layout).scale_by_rows(target)
    elapsed = Clock.monotonic() - start

    Console.print("{elapsed.ms()} ms: {trial.layout} {trial.source} to {trial.target}")
    if not has_half_the_light(scaled) { fail WrongColor {} }
  }
}

fn has_half_the_light(scaled: Image) -> Bool { scaled.pixels.all(level => level == 188) }
