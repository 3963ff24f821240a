// What a Scaler and a Cutter both do when they're copied, or refuse something, partway down a scan.

import lanczos { Area, Cutter, Dimensions, Scaler, WrongByteCount, WrongRowCount }
import ./helpers/cuts { exactly }

// Shrinks a gray scan of 2 by 2 to one pixel.
type Shrinker = scaler(Scaler) | cutter(Cutter)

fn shrinkers() -> List<Shrinker> {
  scan = Dimensions(2, 2)
  [
    :scaler(Scaler(scan, Dimensions(1, 1), :gray)),
    :cutter(Cutter(scan, [exactly(Area(0, 0, 2, 2), 1, 1)], :gray)),
  ]
}

fn Shrinker.add_row(edit self, row: [u8]) {
  match edit self {
    :scaler(scaler) => scaler.add_row(row)
    :cutter(cutter) => cutter.add_row(row)
  }
}

fn Shrinker.finish(take self) -> List<u8> {
  match take self {
    :scaler(scaler) => scaler.finish().pixels
    :cutter(cutter) => cutter.finish()[0].pixels
  }
}

test "a copy of a Scaler or a Cutter goes on apart from the original" {
  var original = each(shrinkers())
  original.add_row([0, 0])
  var other = copy original
  other.add_row([255, 255])
  original.add_row([0, 0])
  expect other.finish() == [188]
  expect original.finish() == [0]
}

test "finishing a copy too early is refused, and the original goes on" {
  var original = each(shrinkers())
  original.add_row([0, 0])
  expect (copy original).finish() fails WrongRowCount { expected: 2, found: 1 }
  original.add_row([0, 0])
  expect original.finish() == [0]
}

test "a row too many is refused for its bytes first, and is never counted" {
  var shrinker = each(shrinkers())
  for _ in 0..2 { shrinker.add_row([0, 0]) }
  expect shrinker.add_row([255, 255, 255]) fails WrongByteCount { expected: 2, found: 3 }
  for _ in 0..2 {
    expect shrinker.add_row([255, 255]) fails WrongRowCount { expected: 2, found: 3 }
  }

  expect shrinker.finish() == [0]
}
