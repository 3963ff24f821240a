import ../tests/helpers/pictures { Small, noisy }
import ./image { Layout }

test "a quarter turn takes the bottom left pixel to the top left, with its channels in order" {
  turned = Turn.quarter.apply(Image(Dimensions(1, 2), :rgb, [1, 2, 3, 4, 5, 6]))
  expect turned == Image(Dimensions(2, 1), :rgb, [4, 5, 6, 1, 2, 3])
}

test "each turn is a quarter more than the last, and four make none" (
  size: Small,
  layout: Layout,
  seed: u32,
) {
  picture = noisy(size.dimensions(), layout, :any_level, seed)
  for quarters, turn in Turn.all {
    expect Turn.quarter.apply(turn.apply(picture)) == Turn.all[(quarters + 1) % 4].apply(picture)
  }
}
