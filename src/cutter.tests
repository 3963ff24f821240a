import ./cut { Area, Edges }

fn to_one_pixel(area: Area, edges: Edges = :alone) -> Cut {
  Cut { area, size: :exactly(Dimensions { width: 1, height: 1 }), edges }
}

fn Cutter.add_flat_rows(edit self, count: Int) {
  row = List.filled(@feed.row_size(), u8(9))
  for _ in 0..count { @add_row(row) }
}

test "finishing needs every row, even those that no cut does" {
  cuts = List.filled(each(0, 1), to_one_pixel(Area(0, 0, 10, 10)))
  var cutter = Cutter(Dimensions(100, 60), cuts, :gray)
  cutter.add_flat_rows(59)
  expect cutter.finish() fails WrongRowCount { expected: 60, found: 59 }
}

test "a row of the wrong size is refused above, in or below a cut, and leaves no trace" {
  var cutter = Cutter(Dimensions(4, 60), [to_one_pixel(Area(1, 20, 2, 10))], :rgb)
  before = each(0, 25, 59)
  cutter.add_flat_rows(before)
  expect cutter.add_row(List.filled(each(0, 4, 6, 13), u8(255))) fails WrongByteCount {
    expected: 12,
    ..,
  }

  cutter.add_flat_rows(60 - before)
  expect cutter.finish()[0].pixels == [9, 9, 9]
}

test "a Cutter refuses a row too many, which leaves no trace" {
  var cutter = Cutter(Dimensions(2, 3), [to_one_pixel(Area(0, 2, 2, 1), :in_place)], :gray)
  cutter.add_flat_rows(3)
  expect cutter.add_row([255, 255]) fails WrongRowCount { expected: 3, found: 4 }
  expect cutter.finish()[0].pixels == [9]
}

test "a cut is active only from the first batch that it reads to the last" {
  // A batch is 16 rows. The second cut reads from row 15 up to row 75.
  area = Area(5, 40, 10, 10)
  var cutter =
    Cutter(Dimensions(8192, 96), [to_one_pixel(area), to_one_pixel(area, :in_place)], :gray)
  active = List.filled_by(6, _ => {
    cutter.add_flat_rows(16)
    cutter.active.map(entry => entry.place)
  })

  expect "{active}" == "[[1], [1], [1, 0], [1], [], []]"
}

test "a Cutter's batch goes by the cut that finishes the most for each row" {
  enlarged = Cut { area: Area(0, 0, 10, 10), size: :exactly(Dimensions(200, 20)) }
  small = to_one_pixel(Area(0, 0, 10, 10))
  (cuts, rows) = each(
    (List<Cut>(), 448),
    (List.filled(2, small), 448),
    (List.filled(1, small) + [enlarged, enlarged, small], 96),
  )

  expect Cutter(Dimensions(100, 3000), cuts, :rgb).feed.batch.size == rows * 100 * 3
}

test "a cut's strips go by its width before its turn, however small its area is" {
  // A batch is 16 rows, and the area has a row in each of the first two.
  (width, count) = each((16, 1), (17, 2), (1023, 4), (1024, 8))
  cut = Cut { area: Area(0, 15, 2, 2), size: :exactly(Dimensions(1, width)), turn: :quarter }
  var cutter = Cutter(Dimensions(8192, 32), [cut], :gray)
  cutter.add_flat_rows(16)
  expect cutter.active[0].stage is :filtering(started) and strips.count_of(started) == count
}
