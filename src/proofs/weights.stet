// Why a kernel's split weights give its weighted sum, and why that sum's parts fit.

part of across

// What the lowest bit of a high part is worth.
spec fn high_unit(pairs: Int) -> Int {
  if pairs == 1 { 1 << 16 } else if pairs == 2 { 1 << 15 } else { 1 << 14 }
}

spec fn high_part(weight: Int, pairs: Int) -> Int {
  if pairs == 1 { return (weight + (1 << 15)).floor_div(1 << 16) }
  if pairs == 2 { return (weight + (1 << 14)).floor_div(1 << 15) }
  (weight + (1 << 13)).floor_div(1 << 14)
}

spec fn low_part(weight: Int, pairs: Int) -> Int {
  weight - high_part(weight, pairs) * high_unit(pairs)
}

// The total magnitude of the high parts of a kernel's even or odd pairs, for the pixels before
// `end`.
spec fn high_total(column: Kernel, pairs: Int, parity: Int, end: Int) -> Int {
  decreases end - column.first
  claim result >= 0

  if end <= column.first { return 0 }
  is_counted = ((end - 1) / 2 - column.first / 2) % 2 == parity
  high_total(column, pairs, parity, end - 1)
    + if is_counted { high_part(model.weight_at(column, end - 1), pairs).abs() } else { 0 }
}

// What `Split.fits` checks.
spec fn suits(column: Kernel, pairs: Int) -> Bool {
  opaque

  (every at in 0..column.weights.size { high_part(column.weights[at], pairs).abs() < 1 << 15 })
    and (pairs != 4 or every parity in 0..2 {
      high_total(column, pairs, parity, column.end()) + column.weights.size + 4 < 1 << 16
    })
}

// No weight is over one and a half, so the last resort needs no check.
proof fn any_kernel_suits_16_bits(column: Kernel) {
  about suits(column, 1)
  claim suits(column, 1)
}

spec fn are_weights(both: PairWeights, column: Kernel, pair: Int, pairs: Int) -> Bool {
  opaque

  pixel = 2 * (column.first / 2 + pair)
  (first, second) = (model.weight_at(column, pixel), model.weight_at(column, pixel + 1))
  i16.wrap(both.high) == high_part(first, pairs)
    and both.high >> 16 == high_part(second, pairs)
    and i16.wrap(both.low) == low_part(first, pairs)
    and both.low >> 16 == low_part(second, pairs)
}

// `weights` has those of two columns in turn, a pair at a time.
spec fn are_couple_weights(
  weights: [PairWeights],
  left: Kernel,
  right: Kernel,
  pairs: Int,
) -> Bool {
  opaque

  every at in 0..weights.size {
    are_weights(weights[at], if at % 2 == 0 { left } else { right }, at / 2, pairs)
  }
}

proof fn low_parts_are_small<pairs>(weights: [PairWeights], left: Kernel, right: Kernel) {
  require are_couple_weights(weights, left, right, pairs)
  claim has_small_low_parts<pairs>(weights)
}

// The halves of `both` are the lights from `pixel` on. Past the row's end they can be anything.
spec fn are_lights(both: i32, lights: [Int], pixel: Int) -> Bool {
  (lights.get(pixel) is not some(first) or i16.wrap(both) == first - light.middle)
    and (lights.get(pixel + 1) is not some(second) or both >> 16 == second - light.middle)
}

// The totals make up the kernel's sum for the pixels before `end`, and each is within its limit.
spec fn Totals.are_for<pairs>(self, column: Kernel, lights: [Int], end: Int) -> Bool {
  @value<pairs>() == model.partial_sum(column, lights, end)
    and (pairs != 4
      or (@even.abs() <= 32_768 * high_total(column, pairs, 0, end)
        and @odd.abs() <= 32_768 * high_total(column, pairs, 1, end)
        and @low.abs() <= (1 << 28) * (end - column.first).clamp(0, column.weights.size)))
}

spec fn Totals.plus_pixel<pairs>(self, weight: Int, value: Int, is_even: Bool) -> Totals {
  high = value * high_part(weight, pairs)
  Totals {
    low: @low + value * low_part(weight, pairs),
    even: @even + if is_even { high } else { 0 },
    odd: @odd + if is_even { 0 } else { high },
  }
}

proof fn pixel_is_summed<pairs>(
  before: Totals,
  column: Kernel,
  lights: [Int],
  pixel: Int,
  value: Int,
  is_even: Bool,
) {
  spec weight = model.weight_at(column, pixel)

  require before.are_for<pairs>(column, lights, pixel), pixel >= 0, column.end() <= lights.size
  require value.abs() <= 32_768, pixel >= lights.size or value == lights[pixel] - light.middle
  require pairs != 4 or is_even == ((pixel / 2 - column.first / 2) % 2 == 0)

  claim before.plus_pixel<pairs>(weight, value, is_even).are_for<pairs>(column, lights, pixel + 1)

  if column.first <= pixel < column.end() {
    model.product_is_bounded(high_part(weight, pairs), value, 32_768)
    model.product_is_bounded(low_part(weight, pairs), value, 32_768)
    prove model.partial_sum(column, lights, pixel + 1)
      == model.partial_sum(column, lights, pixel) + weight * value
  }
}

// Row `y` of the couple's result `sum` has this kernel's weights and these lights.
spec fn CoupleInputs.has_lane<channels, pairs>(
  self,
  sum: Int,
  y: Int,
  column: Kernel,
  lights: [Int],
) -> Bool {
  require 0 <= sum < 2 * channels, 0 <= y < block_rows

  side = sum / channels
  every pair in 0..@weights.size / 2 {
    both = ring_item(@ring, @couple.places[side] + pair * channels + sum % channels)[y]
    are_weights(@weights[2 * pair + side], column, pair, pairs)
      and are_lights(both, lights, 2 * (column.first / 2 + pair))
  }
}

proof fn totals_are_sums<channels, pairs>(
  inputs: CoupleInputs,
  sum: Int,
  y: Int,
  column: Kernel,
  lights: [Int],
  count: Int,
) {
  require 0 <= sum < 2 * channels, 0 <= y < block_rows, 0 <= count <= inputs.weights.size / 2
  require inputs.has_lane<channels, pairs>(sum, y, column, lights), column.end() <= lights.size
  decreases count
  claim lane_totals<channels, pairs>(inputs, sum, y, count).are_for<pairs>(
    column,
    lights,
    2 * (column.first / 2 + count),
  )

  unfold lane_totals<channels, pairs>(inputs, sum, y, count)
  if count > 0 {
    (side, pair) = (sum / channels, count - 1)
    totals_are_sums<channels, pairs>(inputs, sum, y, column, lights, pair)
    both = ring_item(inputs.ring, inputs.couple.places[side] + pair * channels + sum % channels)[y]
    pair_is_summed<pairs>(
      lane_totals<channels, pairs>(inputs, sum, y, pair),
      column,
      lights,
      pair,
      both,
      inputs.weights[2 * pair + side],
    )
  }
}

proof fn pair_is_summed<pairs>(
  before: Totals,
  column: Kernel,
  lights: [Int],
  pair: Int,
  both: i32,
  weights: PairWeights,
) {
  spec pixel = 2 * (column.first / 2 + pair)
  spec is_even = pair % pairs % 2 == 0

  require before.are_for<pairs>(column, lights, pixel), pair >= 0, column.end() <= lights.size
  require are_weights(weights, column, pair, pairs), are_lights(both, lights, pixel)

  claim before.plus(both, weights, is_even).are_for<pairs>(column, lights, pixel + 2)

  between = before.plus_pixel<pairs>(model.weight_at(column, pixel), i16.wrap(both), is_even)
  pixel_is_summed<pairs>(before, column, lights, pixel, i16.wrap(both), is_even)
  pixel_is_summed<pairs>(between, column, lights, pixel + 1, both >> 16, is_even)
}

proof fn padding_adds_nothing(column: Kernel, pairs: Int, parity: Int, end: Int) {
  require end >= column.end()
  decreases end - column.end()
  claim high_total(column, pairs, parity, end) == high_total(column, pairs, parity, column.end())

  if end > column.end() { padding_adds_nothing(column, pairs, parity, end - 1) }
}

// A lane's totals fit, and round to the model's light.
proof fn lane_is_filtered<channels, pairs>(
  inputs: CoupleInputs,
  sum: Int,
  y: Int,
  column: Kernel,
  lights: [Int],
) {
  spec end = 2 * (column.first / 2 + inputs.weights.size / 2)
  spec exact = lane_totals<channels, pairs>(inputs, sum, y, inputs.weights.size / 2)

  require 0 <= sum < 2 * channels,
    0 <= y < block_rows,
    inputs.has_lane<channels, pairs>(sum, y, column, lights)
  require column.end() <= min(end, lights.size), suits(column, pairs), model.are_lights(lights)

  claim exact.fit<pairs>()
  claim (exact.value<pairs>() + kernel.one / 2).floor_div(kernel.one) + light.middle
    == model.filtered(column, lights)

  totals_are_sums<channels, pairs>(inputs, sum, y, column, lights, inputs.weights.size / 2)
  model.sum_is_complete(column, lights, end)
  model.overshoot_is_bounded(column, lights)
  padding_adds_nothing(column, pairs, 0, end)
  padding_adds_nothing(column, pairs, 1, end)
}
