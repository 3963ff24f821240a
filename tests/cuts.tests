// The cases that the owner gave for cuts.

import lanczos { Area, BadArea, Cut, Dimensions, Edges, Image, Turn }
import ./helpers/cuts as cutting { cut_one, cut_up, exactly, expect_refused }
import ./helpers/levels { expect_near }
import ./helpers/pictures { copied, flat, noisy, painted, turned, white_if }

test "four turns of one area come out in the list's order" {
  edges = each(Edges.all)
  scan = Image(Dimensions(4, 3), :gray, [10, 20, 30, 40, 50, 60, 70, 80, 90, 100, 110, 120])
  upright = Cut { area: Area(1, 1, 3, 2), size: :frame(Dimensions(10, 10)), edges }
  expect cut_up(scan, Turn.all.map(turn => Cut { ..upright, turn })) == [
    Image(Dimensions(3, 2), :gray, [60, 70, 80, 100, 110, 120]),
    Image(Dimensions(2, 3), :gray, [100, 60, 110, 70, 120, 80]),
    Image(Dimensions(3, 2), :gray, [120, 110, 100, 80, 70, 60]),
    Image(Dimensions(2, 3), :gray, [80, 120, 70, 110, 60, 100]),
  ]
}

test "a size describes the picture after its turn" {
  scan = noisy(Dimensions(800, 500), :gray, :any_level, 1)
  area = Area(100, 50, 600, 400)
  framed = Cut { area, size: :frame(Dimensions(150, 100)) }
  found = cut_up(scan, [
    framed,
    Cut { ..framed, turn: :quarter },
    Cut { ..exactly(area, 30, 90), turn: :quarter },
    exactly(area, 90, 30),
  ])

  expect found[0].dimensions == Dimensions(150, 100) and found[1].dimensions == Dimensions(67, 100)
  expect found[2].dimensions == Dimensions(30, 90) and found[2] == turned(found[3], 1)
}

test "the black around a square shows in place, and not alone" {
  scan = painted(Dimensions(120, 120), :gray, (x, y, _) => {
    if 40 <= x < 80 and 40 <= y < 80 { 200 } else { 0 }
  })

  square = Cut { area: Area(40, 40, 40, 40), size: :exactly(Dimensions(5, 5)) }
  expect cut_one(scan, square).pixels == List.filled(25, u8(200))

  in_place = cut_one(scan, Cut { ..square, edges: :in_place })
  expect_near(in_place.row(0), [187.91, 195.37, 193.09, 195.37, 187.91])
  expect_near(in_place.row(2), [193.09, 200.73, 198.39, 200.73, 193.09])
}

test "hairlines leave a border alone, and none in place" {
  scan = painted(Dimensions(160, 8), :gray, (x, _, _) => white_if(x % 4 >= 2))
  area = Area(48, 0, 64, 8)
  expect cut_one(scan, exactly(area, 8, 1)).pixels == [180, 189, 187, 188, 188, 188, 186, 195]
  expect_near(cut_one(scan, exactly(area, 8, 1, :in_place)).pixels, [187.52; 8])
}

test "a cut mirrors at its own edges alone, and at the scan's in place" {
  scan = Image(Dimensions(12, 1), :gray, [0, 255, 0, 0, 255, 255, 40, 200, 90, 255, 0, 128])
  found = cut_up(scan, [
    exactly(Area(1, 0, 7, 1), 3, 1),
    exactly(Area(1, 0, 7, 1), 3, 1, :in_place),
    exactly(Area(9, 0, 2, 1), 5, 1),
    exactly(Area(9, 0, 2, 1), 5, 1, :in_place),
  ])

  expect_near(found[0].pixels, [140.30, 212.60, 163.14])
  expect_near(found[1].pixels, [145.94, 211.20, 175.14])
  expect_near(found[2].pixels, [230.51, 252.28, 187.52, 42.93, 124.89])
  expect_near(found[3].pixels, [236.25, 252.75, 200.73, 78.31, 0.00])
}

test "a cut in place has the bytes of that part of the scaled scan" {
  scan = noisy(Dimensions(100, 60), :rgb, :any_level, 2)
  scaled = lanczos.scale(scan, Dimensions(30, 24))
  found = cut_up(scan, [
    exactly(Area(10, 5, 50, 25), 15, 10, :in_place),
    exactly(Area(60, 30, 40, 30), 12, 12, :in_place),
    exactly(Area(0, 0, 100, 60), 30, 24, each(Edges.all)),
  ])

  expect found == [copied(scaled, Area(3, 2, 15, 10)), copied(scaled, Area(18, 12, 12, 12)), scaled]
}

test "the first area that's empty or outside the scan refuses the list" {
  scan = flat(Dimensions(100, 60), :gray, [7])
  areas = [Area(90, 50, 10, 10), Area(91, 50, 10, 10), Area(-1, 0, 5, 5), Area(5, 5, 0, 5)]
  cuts = areas.map(area => exactly(area, 2, 2))
  expect_refused(scan, cuts[..3], 1)
  expect cut_one(scan, cuts[0]).pixels == [7, 7, 7, 7]
  expect_refused(scan, [cuts[2]], 0)
  expect_refused(scan, [cuts[3]], 0)
}

test "so does any one number that's out of range, however far" {
  bad = each(Int.min_value(), -1, 4, 1 << 32, Int.max_value())
  area = each(Area(bad, 1, 1, 1), Area(1, bad, 1, 1), Area(1, 1, bad, 1), Area(1, 1, 1, bad))
  expect_refused(flat(Dimensions(4, 4), :gray, [7]), [exactly(area, 1, 1, each(Edges.all))], 0)
}

test "a refusal says which cut was wrong" {
  expect "{BadArea { place: 1, area: Area(91, 50, 10, 12), scan: Dimensions(100, 60) }}"
    == "cut 1 has to have an area of at least one pixel, all inside the 100 by 60 scan, "
      + "not 10 by 12 at (91, 50)"
}

test "an empty list gives no pictures" {
  expect cut_up(flat(Dimensions(100, 60), :gray, [7]), []).is_empty()
}
