test "a side that's out of range is refused" {
  side = each(Int.min_value(), -1, 0, 1_048_577, Int.max_value())
  expect Dimensions(side, 1) fails BadDimensions { .. }
  expect Dimensions(1, side) fails BadDimensions { .. }
}

test "an image needs exactly its pixels" {
  found = each(0, 6, 17, 19)
  expect Image(Dimensions(3, 2), :rgb, List.filled(found, u8(0))) fails WrongByteCount {
    expected: 18,
    ..,
  }
}

test "rows run from the top" {
  image = Image(Dimensions(1, 2), :rgb, [1, 2, 3, 4, 5, 6])
  expect image.row(0) == [1, 2, 3] and image.row(1) == [4, 5, 6]
}

test "a refusal says what was wrong" {
  expect "{BadDimensions { width: 0, height: 7 }}"
    == "each side has to be 1 to 1048576 pixels, not 0 by 7"
  expect "{WrongByteCount { expected: 18, found: 6 }}" == "expected 18 bytes of pixels, but got 6"
}

fn fitted_to_300_by_200(width: Side, height: Side) -> (Int, Int) {
  fitted = Dimensions { width, height }.fit_within(Dimensions { width: 300, height: 200 })
  (fitted.width, fitted.height)
}

test fitted_to_300_by_200 {
  6000, 4000 => (300, 200)
  6000, 1000 => (300, 50)
  4000, 6000 => (133, 200)
  5000, 6000 => (167, 200)
  9000, 1    => (300, 1)
  1, 9000    => (1, 200)
  30, 20     => (30, 20)
}
