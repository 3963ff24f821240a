// A cut's turn, and what it means for the cut's size.

import lanczos { Area, Cut, Dimensions, Edges, Image, Turn }
import ./helpers/cuts { cut_one, cut_up, exactly }
import ./helpers/pictures { flat, noisy, numbered, turned }

test "four turns of one area come out in the list's order" {
  edges = each(Edges.all)
  scan = numbered(Dimensions(4, 3))
  upright = Cut { area: Area(1, 1, 3, 2), size: :frame(Dimensions(10, 10)), edges }
  expect cut_up(scan, Turn.all.map(turn => Cut { ..upright, turn })) == [
    Image(Dimensions(3, 2), :gray, [60, 70, 80, 100, 110, 120]),
    Image(Dimensions(2, 3), :gray, [100, 60, 110, 70, 120, 80]),
    Image(Dimensions(3, 2), :gray, [120, 110, 100, 80, 70, 60]),
    Image(Dimensions(2, 3), :gray, [80, 120, 70, 110, 60, 100]),
  ]
}

test "a size describes the picture after its turn" {
  scan = noisy(Dimensions(800, 500), :gray, :any_level, 1)
  area = Area(100, 50, 600, 400)
  framed = Cut { area, size: :frame(Dimensions(150, 100)) }
  found = cut_up(scan, [
    framed,
    Cut { ..framed, turn: :quarter },
    Cut { ..exactly(area, 30, 90), turn: :quarter },
    exactly(area, 90, 30),
  ])

  expect found[0].dimensions == Dimensions(150, 100) and found[1].dimensions == Dimensions(67, 100)
  expect found[2].dimensions == Dimensions(30, 90) and found[2] == turned(found[3], 1)
}

test "a thin area that's turned keeps one pixel across its frame" {
  scan = flat(Dimensions(1000, 1), :gray, [90])
  cut = Cut { area: Area(0, 0, 1000, 1), size: :frame(Dimensions(10, 10)), turn: :quarter }
  expect cut_one(scan, cut) == flat(Dimensions(1, 10), :gray, [90])
}
