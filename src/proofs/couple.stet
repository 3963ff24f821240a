// Why `filter_couple` gives exact sums, though its operators wrap.
//
// Each of a lane's three accumulators is tied to an exact total, modulo 2^32. Where the code shifts
// one, the total is shown to fit an i32, so the two are equal.

part of across

// What `filter_couple` was given.
spec data CoupleInputs { ring: List<Pairs>, couple: Couple, weights: List<PairWeights> }

// The exact sums of a lane's products with the weights' low parts, and with their high parts in a
// step's even and odd pairs.
spec data Totals { low: Int, even: Int, odd: Int }

// The whole weighted sum.
spec fn Totals.value<pairs>(self) -> Int { @low + (@even + @odd) * (1 << low_bits(pairs)) }

// The end of `filter_couple` can put these together without losing a bit.
spec fn Totals.fit<pairs>(self) -> Bool {
  if pairs == 4 {
    @even.abs() < 1 << 31 and (@odd + @low.floor_div(1 << 14)).abs() < (1 << 31) - (3 << 15)
  } else {
    -(1 << 46) <= @value<pairs>() + kernel.one / 2 < 1 << 46
  }
}

spec fn products(lights: i32, weights: i32) -> Int {
  opaque

  Int(i16.wrap(lights)) * i16.wrap(weights) + Int(lights >> 16) * (weights >> 16)
}

// The ring's item at `place`, which may be on its second time around.
spec fn ring_item(ring: [Pairs], place: Int) -> Pairs {
  ring.get(around(place, ring.size - ring_margin)) else [i32(0); block_rows]
}

spec fn around(place: Int, ring_size: Int) -> Int {
  if place < ring_size { place } else { place - ring_size }
}

spec fn has_margin(ring: [Pairs]) -> Bool {
  ring.size >= 2 * ring_margin
    and every at in 0..ring_margin { ring[ring.size - ring_margin + at] == ring[at] }
}

// The totals of the first `count` pairs, for row `y` of a couple's result `sum`.
spec fn lane_totals<channels, pairs>(inputs: CoupleInputs, sum: Int, y: Int, count: Int) -> Totals {
  opaque

  require 0 <= sum < 2 * channels, 0 <= y < block_rows
  decreases count

  if count <= 0 { return Totals { low: 0, even: 0, odd: 0 } }
  (side, pair) = (sum / channels, count - 1)
  lane_totals<channels, pairs>(inputs, sum, y, pair).plus(
    ring_item(inputs.ring, inputs.couple.places[side] + pair * channels + sum % channels)[y],
    inputs.weights.get(2 * pair + side) else PairWeights { high: 0, low: 0 },
    pair % pairs % 2 == 0,
  )
}

spec fn Totals.plus(self, lights: i32, weights: PairWeights, is_even: Bool) -> Totals {
  high = products(lights, weights.high)
  Totals {
    low: @low + products(lights, weights.low),
    even: @even + if is_even { high } else { 0 },
    odd: @odd + if is_even { 0 } else { high },
  }
}

spec fn has_small_low_parts<pairs>(weights: [PairWeights]) -> Bool {
  limit = 1 << (low_bits(pairs) - 1)
  every at in 0..weights.size {
    -limit <= i16.wrap(weights[at].low) < limit and -limit <= weights[at].low >> 16 < limit
  }
}

// A lane's accumulators stand for `now`. The last carry was made at `start`, and `steps_left` steps
// hadn't been done then.
spec fn accumulates<pairs>(
  low: i32,
  even: i32,
  odd: i32,
  start: Totals,
  now: Totals,
  steps_left: Int,
) -> Bool {
  opaque

  bits = low_bits(pairs)
  carries = start.low.floor_div(65_536)
  low == i32.wrap(now.low - (carries + 1) * 65_536)
    and even == i32.wrap(now.even)
    and odd == i32.wrap(
      now.odd + (steps_left + carries) * (1 << (16 - bits)) + (1 << (fraction_bits - bits - 1))
    )
}

proof fn pair_is_added<pairs>(
  low: i32,
  even: i32,
  odd: i32,
  start: Totals,
  now: Totals,
  steps_left: Int,
  lights: i32,
  weights: PairWeights,
  is_even: Bool,
) {
  require accumulates<pairs>(low, even, odd, start, now, steps_left)
  claim accumulates<pairs>(
    i32.wrap(low + products(lights, weights.low)),
    if is_even { i32.wrap(even + products(lights, weights.high)) } else { even },
    if is_even { odd } else { i32.wrap(odd + products(lights, weights.high)) },
    start,
    now.plus(lights, weights, is_even),
    steps_left,
  )

  unfold accumulates
}

// One step's low products have room in an i32 that starts from 1 to 65,536 below zero.
spec fn is_one_step(start: Totals, now: Totals) -> Bool {
  65_536 - (1 << 31) <= now.low - start.low <= 1 << 31
}

proof fn step_has_room<channels, pairs>(
  inputs: CoupleInputs,
  sum: Int,
  y: Int,
  done: Int,
  more: Int,
) {
  require 0 <= sum < 2 * channels, 0 <= y < block_rows, done >= 0, 0 <= more <= pairs
  require has_small_low_parts<pairs>(inputs.weights)
  decreases more

  spec added = lane_totals<channels, pairs>(inputs, sum, y, done + more).low
    - lane_totals<channels, pairs>(inputs, sum, y, done).low

  claim -more * (32_767 << low_bits(pairs)) <= added <= more * (32_768 << low_bits(pairs))

  if more > 0 {
    step_has_room<channels, pairs>(inputs, sum, y, done, more - 1)
    low_products_are_small<pairs>(
      ring_item(
        inputs.ring,
        inputs.couple.places[sum / channels] + (done + more - 1) * channels + sum % channels,
      )[y],
      (inputs.weights.get(2 * (done + more - 1) + sum / channels)
        else PairWeights { high: 0, low: 0 }).low,
    )
  }
}

proof fn low_products_are_small<pairs>(lights: i32, weights: i32) {
  spec limit = 1 << (low_bits(pairs) - 1)

  require -limit <= i16.wrap(weights) < limit, -limit <= weights >> 16 < limit

  claim -2 * 32_767 * limit <= products(lights, weights) <= 2 * 32_768 * limit
}

proof fn carry_keeps_totals<pairs>(
  low: i32,
  even: i32,
  odd: i32,
  start: Totals,
  now: Totals,
  steps_left: Int,
  carry_factor: i32,
) {
  require accumulates<pairs>(low, even, odd, start, now, steps_left), is_one_step(start, now)
  require carry_factor == 1 << (32 - low_bits(pairs))
  claim accumulates<pairs>(
    low | -65_536,
    even,
    i32.wrap(odd + products(low, carry_factor)),
    now,
    now,
    steps_left - 1,
  )

  unfold accumulates

  // The low sum hasn't wrapped, so its top half is the true carry.
  prove low == now.low - (start.low.floor_div(65_536) + 1) * 65_536
}

proof fn last_step_is_exact<pairs>(low: i32, even: i32, odd: i32, start: Totals, now: Totals) {
  require accumulates<pairs>(low, even, odd, start, now, 1), is_one_step(start, now)
  require now.fit<pairs>()
  claim rounded<pairs>(low, even, odd)
    == (now.value<pairs>() + kernel.one / 2).floor_div(kernel.one)

  unfold accumulates

  // What the carries added to `odd` cancels what they took from `low`, which leaves the rounding.
  prove odd +% (low >> low_bits(pairs)) == i32.wrap(
    now.odd + now.low.floor_div(1 << low_bits(pairs)) + (1 << (fraction_bits - low_bits(pairs) - 1))
  )
}

// The rest of this file says the same of all 16 lanes at once.

spec fn with_products(sums: Lanes, pairs: Pairs, weights: i32) -> Lanes {
  opaque

  claim every y in 0..block_rows { result[y] == i32.wrap(sums[y] + products(pairs[y], weights)) }

  var lanes = sums
  for y in 0..block_rows { lanes[y] = i32.wrap(sums[y] + products(pairs[y], weights)) }
  lanes
}

spec fn without_carry(low: Lanes) -> Lanes {
  opaque

  claim every y in 0..block_rows { result[y] == low[y] | -65_536 }

  var lanes = low
  for y in 0..block_rows { lanes[y] = low[y] | -65_536 }
  lanes
}

// How many of a step's pairs have been added to `sum`, when the loops have got this far.
spec fn added<channels, pairs>(sum: Int, side: Int, pair: Int, channel: Int) -> Int {
  if sum < side * channels { return pairs }
  if sum >= (side + 1) * channels { return 0 }
  if sum < side * channels + channel { pair + 1 } else { pair }
}

// The accumulators of `sum` have the `done` pairs of the earlier steps, and `more` of this one.
spec fn is_summed<channels, pairs>(
  inputs: CoupleInputs,
  sum: Int,
  done: Int,
  more: Int,
  low: Lanes,
  even: Lanes,
  odd: Lanes,
) -> Bool {
  opaque

  require 0 <= sum < 2 * channels

  every y in 0..block_rows {
    accumulates<pairs>(
      low[y],
      even[y],
      odd[y],
      lane_totals<channels, pairs>(inputs, sum, y, done),
      lane_totals<channels, pairs>(inputs, sum, y, done + more),
      (inputs.weights.size / 2 - done) / pairs,
    )
  }
}

// All of a couple's accumulators have the `done` pairs of the earlier steps, and this step's up to
// `next`, which is a side, a pair and a channel.
spec fn are_summed<channels, pairs>(
  inputs: CoupleInputs,
  done: Int,
  next: (Int, Int, Int),
  low: [Lanes; 2 * channels],
  even: [Lanes; 2 * channels],
  odd: [Lanes; 2 * channels],
) -> Bool {
  every sum in 0..2 * channels {
    more = added<channels, pairs>(sum, next.0, next.1, next.2)
    is_summed<channels, pairs>(inputs, sum, done, more, low[sum], even[sum], odd[sum])
  }
}

proof fn nothing_is_summed<channels, pairs>(
  inputs: CoupleInputs,
  low: [Lanes; 2 * channels],
  even: [Lanes; 2 * channels],
  odd: [Lanes; 2 * channels],
) {
  spec bits = low_bits(pairs)

  require every sum in 0..2 * channels {
    every y in 0..block_rows {
      low[sum][y] == -65_536
        and even[sum][y] == 0
        and odd[sum][y]
          == ((inputs.weights.size / (2 * pairs)) << (16 - bits))
            + (1 << (fraction_bits - bits - 1))
    }
  }

  claim every sum in 0..2 * channels {
    is_summed<channels, pairs>(inputs, sum, 0, 0, low[sum], even[sum], odd[sum])
  }

  unfold is_summed
  unfold accumulates
  unfold lane_totals
}

proof fn pairs_are_added<channels, pairs>(
  inputs: CoupleInputs,
  side: Int,
  channel: Int,
  done: Int,
  pair: Int,
  low: Lanes,
  even: Lanes,
  odd: Lanes,
) {
  spec sum = side * channels + channel
  spec lights =
    ring_item(inputs.ring, inputs.couple.places[side] + (done + pair) * channels + channel)
  spec both = inputs.weights[2 * (done + pair) + side]

  require 0 <= side < 2, 0 <= channel < channels, 0 <= pair < pairs, done >= 0, done % pairs == 0
  require 2 * (done + pairs) <= inputs.weights.size
  require is_summed<channels, pairs>(inputs, sum, done, pair, low, even, odd)

  claim is_summed<channels, pairs>(
    inputs,
    sum,
    done,
    pair + 1,
    with_products(low, lights, both.low),
    if pair % 2 == 0 { with_products(even, lights, both.high) } else { even },
    if pair % 2 == 0 { odd } else { with_products(odd, lights, both.high) },
  )

  unfold is_summed
  steps_left = (inputs.weights.size / 2 - done) / pairs
  prove every y in 0..block_rows {
    accumulates<pairs>(
      with_products(low, lights, both.low)[y],
      if pair % 2 == 0 { with_products(even, lights, both.high)[y] } else { even[y] },
      if pair % 2 == 0 { odd[y] } else { with_products(odd, lights, both.high)[y] },
      lane_totals<channels, pairs>(inputs, sum, y, done),
      lane_totals<channels, pairs>(inputs, sum, y, done + pair + 1),
      steps_left,
    )
  } by {
    start = lane_totals<channels, pairs>(inputs, sum, y, done)
    now = lane_totals<channels, pairs>(inputs, sum, y, done + pair)
    prove lane_totals<channels, pairs>(inputs, sum, y, done + pair + 1)
      == now.plus(lights[y], both, pair % 2 == 0)

    pair_is_added<pairs>(
      low[y],
      even[y],
      odd[y],
      start,
      now,
      steps_left,
      lights[y],
      both,
      pair % 2 == 0,
    )
  }
}

proof fn lanes_carry<channels, pairs>(
  inputs: CoupleInputs,
  sum: Int,
  done: Int,
  low: Lanes,
  even: Lanes,
  odd: Lanes,
  carry_factor: i32,
) {
  spec carried = with_products(odd, low, carry_factor)

  require 0 <= sum < 2 * channels, done >= 0, 2 * (done + pairs) <= inputs.weights.size
  require has_small_low_parts<pairs>(inputs.weights), carry_factor == 1 << (32 - low_bits(pairs))
  require is_summed<channels, pairs>(inputs, sum, done, pairs, low, even, odd)

  claim is_summed<channels, pairs>(inputs, sum, done + pairs, 0, without_carry(low), even, carried)

  unfold is_summed
  steps_left = (inputs.weights.size / 2 - done) / pairs
  prove every y in 0..block_rows {
    now = lane_totals<channels, pairs>(inputs, sum, y, done + pairs)
    accumulates<pairs>(without_carry(low)[y], even[y], carried[y], now, now, steps_left - 1)
  } by {
    step_has_room<channels, pairs>(inputs, sum, y, done, pairs)
    carry_keeps_totals<pairs>(
      low[y],
      even[y],
      odd[y],
      lane_totals<channels, pairs>(inputs, sum, y, done),
      lane_totals<channels, pairs>(inputs, sum, y, done + pairs),
      steps_left,
      carry_factor,
    )
  }
}

// Each lane has its rounded total, if that fits.
spec fn is_exact<channels, pairs>(inputs: CoupleInputs, sum: Int, lanes: Lanes) -> Bool {
  require 0 <= sum < 2 * channels

  every y in 0..block_rows {
    exact = lane_totals<channels, pairs>(inputs, sum, y, inputs.weights.size / 2)
    if exact.fit<pairs>() {
      lanes[y] == (exact.value<pairs>() + kernel.one / 2).floor_div(kernel.one)
    }
  }
}

proof fn lanes_are_exact<channels, pairs>(
  inputs: CoupleInputs,
  sum: Int,
  done: Int,
  low: Lanes,
  even: Lanes,
  odd: Lanes,
  lanes: Lanes,
) {
  require 0 <= sum < 2 * channels, done >= 0, 2 * (done + pairs) == inputs.weights.size
  require has_small_low_parts<pairs>(inputs.weights)
  require is_summed<channels, pairs>(inputs, sum, done, pairs, low, even, odd)
  require every y in 0..block_rows { lanes[y] == rounded<pairs>(low[y], even[y], odd[y]) }
  claim is_exact<channels, pairs>(inputs, sum, lanes)

  unfold is_summed
  prove inputs.weights.size / 2 == done + pairs
  prove every y in 0..block_rows {
    exact = lane_totals<channels, pairs>(inputs, sum, y, done + pairs)
    if exact.fit<pairs>() {
      lanes[y] == (exact.value<pairs>() + kernel.one / 2).floor_div(kernel.one)
    }
  } by {
    start = lane_totals<channels, pairs>(inputs, sum, y, done)
    now = lane_totals<channels, pairs>(inputs, sum, y, done + pairs)
    step_has_room<channels, pairs>(inputs, sum, y, done, pairs)
    last_step_is_exact<pairs>(low[y], even[y], odd[y], start, now)
  }
}
