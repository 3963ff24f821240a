import ../tests/helpers/pictures { LongSide }

fn expect_sound_axis(source: Side, target: Side) {
  kernels = for_axis(source, target)
  expect kernels[0].first == 0 and kernels[target - 1].end() == source

  for position, kernel in kernels {
    expect kernel.weights.sum(weight => Int(weight)) == one
    expect kernel.weights.sum(weight => Int(weight).abs()) < one * 156 / 100
    if position > 0 {
      before = kernels[position - 1]
      expect before.first <= kernel.first <= before.end() <= kernel.end()
    }
  }
}

test "the kernels of every short axis sum to one and cover it in order" {
  for source in 1..=40 {
    for target in 1..=40 { expect_sound_axis(source, target) }
  }
}

test "the kernels of a long axis sum to one and cover it in order" (
  source: LongSide,
  target: LongSide,
) {
  expect_sound_axis(source, target)
}

test "in place, the kernels of every span of a short axis keep within their limit" {
  for size in 1..=10 {
    for start in 0..size {
      for length in 1..=size - start {
        for target in 1..=16 {
          for kernel in in_place(Span { size, start, length, target }) {
            expect kernel.weights.sum(weight => Int(weight).abs()) < one * 156 / 100
          }
        }
      }
    }
  }
}

test "a span reads just itself alone, and more in place" {
  span = Span { size: 120, start: 40, length: 40, target: 5 }
  expect alone(span)[0].first == 40 and alone(span)[4].end() == 80
  expect in_place(span)[0].first == 20 and in_place(span)[4].end() == 100
}

test "a span at the far end of the longest axis has the whole axis's kernels" {
  size = max_side / 7000 * 7000
  whole = for_axis(size, size / 7000 * 3)
  expect in_place(Span { size, start: size - 14_000, length: 14_000, target: 6 })
    == whole.last_items(6)
}

test "at the same size, a pixel takes all of its light from itself" {
  for position, kernel in for_axis(9, 9) {
    for at, weight in kernel.weights {
      expect weight == if kernel.first + at == position { one } else { 0 }
    }
  }
}

test "halving gives the usual Lanczos-3 weights" {
  kernel = for_axis(40, 20)[10]
  expect kernel.first == 15

  ten_thousandths = kernel.weights.map(weight => (Int(weight) * 10_000 + one / 2).floor_div(one))
  expect ten_thousandths == [37, 151, -340, -666, 1355, 4464, 4464, 1355, -666, -340, 151, 37]
}

test "the kernel widens with the reduction" {
  reduction = each(2, 10, 100)
  expect for_axis(20 * reduction, 20)[10].weights.size == 6 * reduction
}

test "each pixel counts about the same, and one at the edge counts half" {
  var totals = List.filled(100, 0)
  for kernel in for_axis(100, 10) {
    for at, weight in kernel.weights { totals[kernel.first + at] += weight }
  }

  // The edge pixel has no mirror image, and its other half is spread over its neighbors.
  for pixel, total in totals {
    share = if pixel is 0 | 99 { one / 20 } else { one / 10 }
    expect (total - share).abs() < share / 8
  }
}

test mirrored {
  -1, 3 => 1
  -2, 3 => 2
  -3, 3 => 1
  -4, 3 => 0
  3, 3  => 1
  6, 3  => 2
  -9, 1 => 0
}
