// Cuts whose size is a reduction: their dimensions, what they take in, and their limits.

import lanczos { Area, BadReduction, Cut, Dimensions, Edges, Image, Reduction, Turn }
import ./helpers/cuts { cut_one, cut_up, exactly, expect_refused, reduced }
import ./helpers/levels { expect_near }
import ./helpers/pictures { Noise, copied, flat, noisy, numbered, painted, turned, uneven_row }
import ./reference

test "a reduction is from 1 to 4,000" {
  factor = each(1, 8, 4000)
  expect Reduction(factor).factor == factor
}

test "a reduction outside 1 to 4,000 is refused, and the refusal gives it" {
  factor = each(0, -1, 4001, Int.min_value(), Int.max_value())
  expect Reduction(factor) fails BadReduction(bad) and bad.factor == factor
}

expect "{BadReduction { factor: 4001 }}" == "a reduction has to be 1 to 4000, not 4001"

test "two stamps come out at one scale, in a list with the other kinds of size" {
  set_time_limit(120s)
  scan = noisy(Dimensions(4000, 2000), :rgb, :any_level, 1)
  (narrow, wide) = (Area(200, 200, 1000, 1200), Area(1500, 200, 2000, 1200))
  found = cut_up(scan, [
    reduced(narrow, 8),
    reduced(wide, 8),
    Cut { ..reduced(wide, 8), turn: :quarter },
    exactly(narrow, 125, 150),
    exactly(wide, 250, 150),
    Cut { ..exactly(wide, 150, 250), turn: :quarter },
    Cut { area: wide, size: :frame(Dimensions(150, 150)) },
  ])

  expect found[..3].map(picture => picture.dimensions)
    == [Dimensions(125, 150), Dimensions(250, 150), Dimensions(150, 250)]
  expect found[..3] == found[3..6]
  expect found[6].dimensions == Dimensions(150, 90)
}

test "a reduced picture's dimensions are the same wherever its area lies" {
  scan = flat(Dimensions(11, 9), :gray, [7])
  (turn, edges) = (each(Turn.all), each(Edges.all))
  cuts = List.filled_by(25, n => Cut { ..reduced(Area(n % 5, n / 5, 7, 5), 3, edges), turn })
  expected = if turn.is_sideways { Dimensions(2, 3) } else { Dimensions(3, 2) }
  expect cut_up(scan, cuts).all(picture => picture.dimensions == expected)
}

test "a reduction of 1 copies the area" {
  scan = numbered(Dimensions(4, 3))
  expect cut_one(scan, reduced(Area(1, 1, 3, 2), 1, each(Edges.all)))
    == Image(Dimensions(3, 2), :gray, [60, 70, 80, 100, 110, 120])
}

test "in place, a reduced cut takes in the columns that make up its last pixel" {
  found = cut_one(uneven_row(), reduced(Area(1, 0, 7, 1), 3, :in_place))
  expect_near(found.pixels, [169.62, 202.09, 169.77])
  expect found == cut_one(uneven_row(), exactly(Area(1, 0, 9, 1), 3, 1, :in_place))
}

test "in place, a reduced cut takes in only as many columns as the scan has" {
  found = cut_one(uneven_row(), reduced(Area(4, 0, 7, 1), 3, :in_place))
  expect_near(found.pixels, [209.60, 172.05, 146.34])
  expect found == cut_one(uneven_row(), exactly(Area(4, 0, 8, 1), 3, 1, :in_place))
}

test "alone, a reduced cut takes in nothing, so the page never shows" {
  scan = painted(Dimensions(30, 30), :gray, (x, y, _) => {
    if 5 <= x < 18 and 5 <= y < 14 { 200 } else { 0 }
  })

  stamp = Area(5, 5, 13, 9)
  expect cut_up(scan, [reduced(stamp, 4), reduced(stamp, 4000)])
    == [flat(Dimensions(4, 3), :gray, [200]), flat(Dimensions(1, 1), :gray, [200])]
}

test "alone, a reduced cut is the same whatever lies past its area" {
  row = uneven_row()
  outside: u8? = each(none, 0, 255)
  scan = painted(row.dimensions, :gray, (x, _, _) => {
    if 1 <= x < 8 { row.pixels[x] } else { outside else row.pixels[x] }
  })

  expect cut_one(scan, reduced(Area(1, 0, 7, 1), 3)).pixels == [140, 213, 163]
}

test "a reduced cut takes in pixels before its turn, along just the side that has room" {
  (scan, area) = (numbered(Dimensions(5, 4)), Area(0, 1, 3, 3))
  upright = [
    reduced(area, 2, :in_place),
    exactly(Area(0, 1, 4, 3), 2, 2, :in_place),
    reduced(area, 2),
  ]
  found = cut_up(scan, upright.map(cut => Cut { ..cut, turn: :three_quarters }))

  expect found.all(picture => picture.dimensions == Dimensions(2, 2))
  expect_near(found[0].pixels, [97.25, 175.31, 74.82, 152.30])
  expect found[0] == found[1]
  expect_near(found[2].pixels, [83.61, 167.42, 66.38, 151.03])
}

test "a reduced cut in place has the bytes of that part of the scaled scan" {
  scan = noisy(Dimensions(100, 60), :rgb, :any_level, 2)
  piece = copied(lanczos.scale(scan, Dimensions(25, 15)), Area(2, 1, 11, 6))
  upright = reduced(Area(8, 4, 41, 22), 4, :in_place)
  expect cut_up(scan, [upright, Cut { ..upright, turn: :quarter }]) == [piece, turned(piece, 1)]
}

test "a reduced cut of the whole scan is spread evenly over its pixels" {
  scan = noisy(Dimensions(100, 60), :rgb, :any_level, 2)
  (factor, target) = each((7, Dimensions(15, 9)), (4000, Dimensions(1, 1)))
  expect cut_one(scan, reduced(Area(0, 0, 100, 60), factor, :in_place))
    == lanczos.scale(scan, target)
}

test "the greatest reduction matches the reference, whether or not the scan has enough" {
  (size, area, taken) = each(
    (Dimensions(40_000, 1), Area(9001, 0, 8001, 1), Area(9001, 0, 12_000, 1)),
    (Dimensions(1, 40_000), Area(0, 21_000, 1, 1), Area(0, 21_000, 1, 4000)),
    (Dimensions(1, 40_000), Area(0, 31_000, 1, 8001), Area(0, 31_000, 1, 9000)),
  )

  scan = noisy(size, :gray, each(Noise.all), 1)
  found = cut_one(scan, reduced(area, 4000, :in_place))
  target = Dimensions(area.width.ceil_div(4000), area.height.ceil_div(4000))
  expect_near(found.pixels, reference.scale_in_place(scan, taken, target))
}

test "the last pixel of the longest side comes out as itself at the greatest reduction" {
  last = 1_048_575
  scan = painted(Dimensions(last + 1, 1), :gray, (x, _, _) => if x == last { 200 } else { 0 })
  expect cut_one(scan, reduced(Area(last, 0, 1, 1), 4000, each(Edges.all)))
    == flat(Dimensions(1, 1), :gray, [200])
}

test "a reduced area that's empty or partly outside the scan is refused, and not trimmed" {
  area = each(Area(91, 50, 10, 10), Area(5, 5, 0, 5), Area(5, 5, 5, Int.max_value()))
  expect_refused(flat(Dimensions(100, 60), :gray, [7]), [reduced(area, 4, each(Edges.all))], 0)
}
