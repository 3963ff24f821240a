fn gray_scaler(source_height: Int, target_height: Int) -> Scaler {
  Scaler(Dimensions(2, source_height), Dimensions(1, target_height), :gray)
}

test "black and white average to the gray with half the light" {
  var scaler = gray_scaler(1, 1)
  scaler.add_row([0, 255])
  expect scaler.finish().pixels == [188]
}

test "the channels stay apart" {
  var scaler = Scaler(Dimensions(1, 2), Dimensions(2, 1), :rgb)
  scaler.add_row([255, 0, 70])
  scaler.add_row([0, 0, 70])
  expect scaler.finish().pixels == [188, 0, 70, 188, 0, 70]
}

test "a row of the wrong size is refused, and leaves no trace" {
  var scaler = gray_scaler(1, 1)
  expect scaler.add_row(List.filled(each(0, 1, 3), u8(255))) fails WrongByteCount {
    expected: 2,
    ..,
  }

  scaler.add_row([9, 9])
  expect scaler.finish().pixels == [9]
}

test "a Scaler refuses a row too many, which leaves no trace" {
  var scaler = gray_scaler(1, 1)
  scaler.add_row([9, 9])
  expect scaler.add_row([255, 255]) fails WrongRowCount { expected: 1, found: 2 }
  expect scaler.finish().pixels == [9]
}

test "a scan that ends early gives no picture" {
  var scaler = gray_scaler(3, 1)
  for _ in 0..each(0, 1, 2) { scaler.add_row([9, 9]) }
  expect scaler.finish() fails WrongRowCount { expected: 3, .. }
  expect "{WrongRowCount { expected: 3, found: 2 }}" == "expected 3 rows, but got 2"
}

fn most_rows_in_band(source_height: Int, target_height: Int) -> Int {
  gray_scaler(source_height, target_height).strips.band_rows()
}

test "shrinking never holds more than six unfinished rows" {
  for source in 1..=40 {
    for target in 1..=source { expect most_rows_in_band(source, target) <= 6 }
  }

  for target in [1, 7, 100, 2999] { expect most_rows_in_band(3000, target) <= 6 }
}

test "a batch is one block of long rows, or a little over 128 KB of short ones" {
  (width, rows) = each((8000, 16), (2400, 32), (100, 448))
  scaler = Scaler(Dimensions(width, 3000), Dimensions(1, 1), :rgb)
  expect scaler.feed.batch.size == rows * width * 3
}

test "a Scaler's batch is shorter when each row finishes more of the result" {
  scaler = Scaler(Dimensions(100, 3000), Dimensions(200, 6000), :rgb)
  expect scaler.feed.batch.size == 96 * 100 * 3
}

test "a Scaler has a strip for each 16 columns up to four, and eight from 1,024 columns" {
  (width, count) = each((16, 1), (17, 2), (48, 3), (49, 4), (1023, 4), (1024, 8), (5000, 8))
  scaler = Scaler(Dimensions(8000, 100), Dimensions(width, 1), :gray)
  expect strips.count_of(scaler.strips) == count
}

test "a Scaler has one strip if its whole scan is a block short of a batch" {
  // A batch would be 128 rows.
  (height, count) = each((112, 1), (113, 4))
  scaler = Scaler(Dimensions(1024, height), Dimensions(64, 1), :gray)
  expect strips.count_of(scaler.strips) == count
}
