import random
import ./image { Layout }

type ShortSide = Int where 1 <= it <= 20

test "a quarter turn takes the bottom left pixel to the top left, with its channels in order" {
  turned = Turn.quarter.apply(Image(Dimensions(1, 2), :rgb, [1, 2, 3, 4, 5, 6]))
  expect turned == Image(Dimensions(2, 1), :rgb, [4, 5, 6, 1, 2, 3])
}

test "each turn is a quarter more than the last, and four make none" (
  width: ShortSide,
  height: ShortSide,
  layout: Layout,
  seed: u32,
) {
  var rng = random.new(seed)
  pixels = List.filled_by(width * height * layout.channels, _ => u8(rng.below(256)))
  picture = Image(Dimensions(width, height), layout, pixels)
  for quarters, turn in Turn.all {
    expect Turn.quarter.apply(turn.apply(picture)) == Turn.all[(quarters + 1) % 4].apply(picture)
  }
}
