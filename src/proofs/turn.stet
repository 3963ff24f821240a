// Why a picture that isn't turned keeps its levels as they are.

part of turn

pub proof fn unturned_is_same(pixels: [u8], sides: Dimensions, layout: Layout) {
  require pixels.size == sides.width * layout.channels * sides.height
  claim Turn.unturned.levels(pixels, sides, layout) == pixels
}
