// Why the ring has the pixels that a couple needs, at the places where the couple looks for them.

part of across

// The kernel on one side of a couple. A last column that has no partner is on both.
spec fn kernel_of(kernels: [Kernel], couple: Int, side: Int) -> Kernel {
  require 0 <= 2 * couple < kernels.size, 0 <= side < 2

  kernels[min(2 * couple + side, kernels.size - 1)]
}

// The first of a row's Pairs that a kernel reads.
spec fn Plan.start_of(self, column: Kernel) -> Int { column.first / 2 * @layout.channels }

spec fn Plan.ring_size(self) -> Int { @ring_chunks * chunk_size }

// The plan has room for two neighboring kernels: in its steps, in its split and in its ring.
spec fn Plan.has_room(self, left: Kernel, right: Kernel) -> Bool {
  @first_chunk * chunk_size <= @start_of(left) <= @start_of(right)
    and @start_of(right) - @start_of(left) + @padded_pairs() * @layout.channels + chunk_size
      <= @ring_size()
    and left.end() <= 2 * (left.first / 2 + @padded_pairs())
    and right.end() <= 2 * (right.first / 2 + @padded_pairs())
    and suits(left, @split.pairs)
    and suits(right, @split.pairs)
}

spec fn Plan.is_couple(self, couple: Couple, left: Kernel, right: Kernel) -> Bool {
  opaque

  @has_room(left, right)
    and couple.places[0] == (@start_of(left) - @first_chunk * chunk_size).floor_mod(@ring_size())
    and couple.places[1] == (@start_of(right) - @first_chunk * chunk_size).floor_mod(@ring_size())
    and couple.chunk_end
      == (@start_of(right) + @padded_pairs() * @layout.channels).ceil_div(chunk_size)
}

// `couples` and `weights` are laid out for the first of the kernels, or for all of them.
spec fn Plan.lays_out(self, kernels: [Kernel], couples: [Couple], weights: [PairWeights]) -> Bool {
  opaque

  size = 2 * @padded_pairs()
  2 * couples.size <= kernels.size + 1
    and weights.size == couples.size * size
    and every x in 0..couples.size {
      (left, right) = (kernel_of(kernels, x, 0), kernel_of(kernels, x, 1))
      @is_couple(couples[x], left, right)
        and are_couple_weights(nth_chunk(weights, x, size), left, right, @split.pairs)
    }
}

spec fn nth_chunk(weights: [PairWeights], number: Int, size: Int) -> [PairWeights] {
  opaque

  start = number * size
  if 0 <= start <= start + size <= weights.size { weights[start..start + size] } else { [] }
}

proof fn couple_is_laid_out(
  plan: Plan,
  kernels: [Kernel],
  couples: [Couple],
  weights: [PairWeights],
  couple: Couple,
  more: [PairWeights],
) {
  spec left = kernel_of(kernels, couples.size, 0)
  spec right = kernel_of(kernels, couples.size, 1)

  require 2 * couples.size < kernels.size, plan.lays_out(kernels, couples, weights)
  require plan.is_couple(couple, left, right), more.size == 2 * plan.padded_pairs()
  require are_couple_weights(more, left, right, plan.split.pairs)

  claim plan.lays_out(kernels, couples + [couple], weights + more)

  unfold Plan.lays_out
  size = 2 * plan.padded_pairs()
  prove nth_chunk(weights + more, couples.size, size) == more by { unfold nth_chunk }
}

// The window has the block's chunks before `next_chunk`, as many as there's room for.
spec fn Window.holds<channels>(self, plan: Plan, block: Block) -> Bool {
  opaque

  (first, end) = (plan.first_chunk * chunk_size, @next_chunk * chunk_size)
  @ring.size == plan.ring_size() + ring_margin
    and first <= end
    and @next_place == (end - first).floor_mod(plan.ring_size())
    and @next_place % chunk_size == 0
    and (first == end or has_margin(@ring))
    and every place in 0..plan.ring_size() {
      number = end - @next_place + place - if place < @next_place { 0 } else { plan.ring_size() }
      number < first or block.has_pairs<channels>(number, @ring[place])
    }
}

// The window has been left where couple `x` can carry on from.
spec fn Columns.is_ready<channels>(self, window: Window, block: Block, x: Int) -> Bool {
  window.holds<channels>(@plan, block)
    and (@couples.get(x) is not some(couple) or window.next_chunk <= couple.chunk_end)
}

proof fn moves_around(start: Int, step: Int, size: Int) {
  require start >= 0, 0 <= step <= size, size > 0
  claim (start + step).floor_mod(size) == around(start.floor_mod(size) + step, size)
}

proof fn couple_is_next(columns: Columns, x: Int) {
  spec left = kernel_of(columns.kernels, x, 0)
  spec right = kernel_of(columns.kernels, x, 1)
  spec weights = nth_chunk(columns.weights, x, 2 * columns.plan.padded_pairs())

  require 0 <= x < columns.couples.size

  claim columns.plan.is_couple(columns.couples[x], left, right)
  claim are_couple_weights(weights, left, right, columns.plan.split.pairs)
  claim x + 1 == columns.couples.size
    or columns.couples[x].chunk_end <= columns.couples[x + 1].chunk_end
}

// The couple's `side` finds a row's Pairs in the ring, from `start` on.
spec fn CoupleInputs.finds<channels>(self, block: Block, side: Int, start: Int) -> Bool {
  opaque

  require 0 <= side < 2

  every at in 0..@weights.size / 2 * channels {
    block.has_pairs<channels>(start + at, ring_item(@ring, @couple.places[side] + at))
  }
}

proof fn ring_has_couple<channels>(
  plan: Plan,
  window: Window,
  block: Block,
  inputs: CoupleInputs,
  left: Kernel,
  right: Kernel,
) {
  require plan.layout.channels == channels,
    window.holds<channels>(plan, block),
    inputs.ring == window.ring
  require plan.is_couple(inputs.couple, left, right), window.next_chunk == inputs.couple.chunk_end
  require inputs.weights.size == 2 * plan.padded_pairs()
  claim has_margin(inputs.ring) and plan.padded_pairs() * channels <= inputs.ring.size - ring_margin
  claim (inputs.ring.size - ring_margin) % channels == 0
  claim every side in 0..2 {
    inputs.couple.places[side] < inputs.ring.size - ring_margin
      and inputs.couple.places[side] % channels == 0
  }

  claim inputs.finds<channels>(block, 0, left.first / 2 * channels)
  claim inputs.finds<channels>(block, 1, right.first / 2 * channels)

  prove plan.padded_pairs() >= 1

  ring_has_side<channels>(plan, window, block, inputs, 0, left.first / 2 * channels)
  ring_has_side<channels>(plan, window, block, inputs, 1, right.first / 2 * channels)
}

proof fn ring_has_side<channels>(
  plan: Plan,
  window: Window,
  block: Block,
  inputs: CoupleInputs,
  side: Int,
  start: Int,
) {
  spec first = plan.first_chunk * chunk_size
  spec end = window.next_chunk * chunk_size

  require window.holds<channels>(plan, block), inputs.ring == window.ring, 0 <= side < 2
  require first <= start < end,
    start + inputs.weights.size / 2 * channels <= end <= start + plan.ring_size()
  require inputs.couple.places[side] == (start - first).floor_mod(plan.ring_size())

  claim has_margin(inputs.ring) and inputs.ring.size == plan.ring_size() + ring_margin
  claim inputs.couple.places[side] < plan.ring_size()
  claim inputs.finds<channels>(block, side, start)

  unfold Window.holds
  unfold CoupleInputs.finds
  moves_around(start - first, end - start, plan.ring_size())
}

// One of a couple's results has the model's light in every lane.
proof fn sum_is_filtered<channels, pairs>(
  columns: Columns,
  block: Block,
  inputs: CoupleInputs,
  x: Int,
  sum: Int,
  lanes: Lanes,
) {
  spec left = kernel_of(columns.kernels, x, 0)
  spec right = kernel_of(columns.kernels, x, 1)
  spec sample = 2 * channels * x + sum

  require columns.plan.layout.channels == channels, columns.plan.split.pairs == pairs
  require 0 <= x < columns.couples.size,
    0 <= sum < 2 * channels,
    columns.reads_within(block.row_size)
  require columns.plan.is_couple(inputs.couple, left, right),
    inputs.weights.size == 2 * columns.plan.padded_pairs()
  require are_couple_weights(inputs.weights, left, right, pairs),
    is_exact<channels, pairs>(inputs, sum, lanes)
  require inputs.finds<channels>(block, 0, left.first / 2 * channels)
  require inputs.finds<channels>(block, 1, right.first / 2 * channels)

  claim columns.has_lights(block, sample, lanes)

  if sample < columns.row_size {
    (side, channel) = (sum / channels, sum % channels)
    column = kernel_of(columns.kernels, x, side)
    prove suits(column, pairs)
        and column.end() <= 2 * (column.first / 2 + inputs.weights.size / 2) by {
      unfold Plan.is_couple
    }

    prove column.end() <= block.row_size / channels
    prove every y in 0..block_rows {
      lanes[y] + light.middle
        == model.across(block.row(y), columns.plan.layout, columns.kernels, sample)
    } by {
      lights = model.channel_lights(block.row(y), columns.plan.layout, channel)
      lane_is_found<channels, pairs>(block, columns.plan.layout, inputs, left, right, sum, y)
      lane_is_filtered<channels, pairs>(inputs, sum, y, column, lights)
      unfold model.across
    }
  }

  unfold Columns.has_lights
}

proof fn lane_is_found<channels, pairs>(
  block: Block,
  layout: Layout,
  inputs: CoupleInputs,
  left: Kernel,
  right: Kernel,
  sum: Int,
  y: Int,
) {
  spec side = sum / channels
  spec column = if side == 0 { left } else { right }
  spec lights = model.channel_lights(block.row(y), layout, sum % channels)

  require layout.channels == channels, 0 <= sum < 2 * channels, 0 <= y < block_rows
  require are_couple_weights(inputs.weights, left, right, pairs)
  require inputs.finds<channels>(block, side, column.first / 2 * channels)

  claim inputs.has_lane<channels, pairs>(sum, y, column, lights)

  prove every pair in 0..inputs.weights.size / 2 {
    both = ring_item(inputs.ring, inputs.couple.places[side] + pair * channels + sum % channels)[y]
    are_lights(both, lights, 2 * (column.first / 2 + pair))
  } by {
    at = pair * channels + sum % channels
    item = ring_item(inputs.ring, inputs.couple.places[side] + at)
    prove block.has_pairs<channels>(column.first / 2 * channels + at, item) by {
      unfold CoupleInputs.finds
    }
  }
}
