// The pass across, for 16 rows at once, with each row in a lane.
//
// A processor's quickest multiplication takes a pair of i16s by another pair, and adds the products
// to an i32. A weight has 30 bits, so it's split into a high and a low part, which are summed
// apart. The sums are exact. They use wrapping operators only because that instruction does, and
// the files in proofs/ show that nothing is lost by it.

part proofs/couple, proofs/ring, proofs/weights

import ./decode { Block, Lanes, Pairs, block_rows, chunk_size }
import ./image { Layout }
import ./kernel { Kernel, fraction_bits }
import ./light
import ./model

// The filtered light of 48 neighboring samples, less `light.middle`. Overshoot is kept, since the
// pass down may cancel it.
pub type Tile = [Lanes; tile_size]
pub const tile_size = 48

// Where the weights are split. The low parts' sum carries into the high parts' after each step, and
// a step is as long as an i32 allows: `2 * pairs` products of at most 2^(low_bits - 1) and 2^15. So
// fewer low bits mean fewer carries, but then a large weight's high part may not fit.
table Split | pairs: Int {
  at_bit_16 | 1
  at_bit_15 | 2
  at_bit_14 | 4
}

inline fn low_bits(pairs: Int) -> Int { 17 - pairs.bit_width() }

// The kernels of some neighboring output columns, laid out for the pass across. All of them are
// padded with zeros to the same number of steps, so that the loop's branches are easy to predict.
pub type Columns {
  pub readonly kernels: ProofOnly<List<Kernel>>,
  plan: Plan,
  // The samples in an output row.
  pub readonly row_size: Size,
  // Multiplying the low parts' sum by this pair gives its carry. It isn't a constant, or the
  // compiler would turn that one instruction into three.
  carry_factor: i32,
  couples: List<Couple>,
  // For each couple and each pair of pixels, the weights of its first column and then its second.
  weights: List<PairWeights>,
}
  claim @kernels.size > 0 and kernel.in_order(@kernels)
  claim @row_size == @kernels.size * @plan.layout.channels
  claim @carry_factor * high_unit(@plan.split.pairs) == 1 << 32
  claim @couples.size == (@kernels.size + 1) / 2 and @plan.lays_out(@kernels, @couples, @weights)

pub spec fn Columns.layout(self) -> Layout { @plan.layout }

// No kernel reaches past the end of a source row of this many bytes.
pub spec fn Columns.reads_within(self, row_size: Int) -> Bool {
  @kernels[@kernels.size - 1].end() * @layout().channels <= row_size
}

// Each lane has the model's light for one sample of its row, less `light.middle`. The last tile has
// room for samples past the row's end, which can be anything.
pub spec fn Columns.has_lights(self, block: Block, sample: Int, lanes: Lanes) -> Bool {
  opaque

  if 0 <= sample < @row_size {
    every y in 0..block_rows {
      lanes[y] + light.middle == model.across(block.row(y), @layout(), @kernels, sample)
    }
  }
}

// The window was made for these columns, and was last used for the block's tile before `number`.
pub spec fn Columns.is_at_tile(self, window: Window, block: Block, number: Int) -> Bool {
  opaque

  @has_window(window)
    and (number == 0 or match @layout() {
      :gray => @is_ready<1>(window, block, number * tile_size / 2)
      :rgb => @is_ready<3>(window, block, number * tile_size / 6)
    })
}

pub spec fn Columns.has_window(self, window: Window) -> Bool {
  window.ring.size == @plan.ring_size() + ring_margin
}

// What the columns that are laid out together have in common.
data Plan {
  layout: Layout,
  split: Split,
  steps: Count,
  // The first chunk of a source row that's needed, and how many are needed at once.
  first_chunk: Size,
  ring_chunks: Count,
}

// Returns the number of pairs that each kernel is padded to.
fn Plan.padded_pairs(self) -> Int { @steps * @split.pairs }

type Count = Int where 1 <= it < 1 << 24

// Two columns are filtered together, so that neither has to wait for its own multiplications.
// `places` are where their pixels start in the ring, once the chunks before `chunk_end` are in it.
data Couple { places: [u32; 2], chunk_end: u32 }

// Each half of a number is a part of one pixel's weight, in the same order as in `Pairs`.
data PairWeights { high: i32, low: i32 }

// The chunks of a block that were decoded last. It's a ring, so that it stays in the cache, and it
// ends with a copy of its start, so that a step never has to wrap around.
pub type Window { ring: List<Pairs>, next_chunk: Size = 0, next_place: Size = 0 }

// The longest step has 4 pairs of 3 channels, and its first pair is always inside the ring.
const ring_margin = 9

pub fn Columns.new(kernels: [Kernel], layout: Layout) -> Columns {
  require kernels.size > 0
  proved require kernel.in_order(kernels)
  claim result.kernels == kernels and result.layout() == layout

  plan = Plan(kernels, layout)
  var couples = List<Couple>(), weights = List<PairWeights>()
  weights.reserve_exact(kernels.size.round_up(2) * plan.padded_pairs())
  for x in 0..kernels.size.ceil_div(2) {
    (left, right) = (kernels[2 * x], kernels[min(2 * x + 1, kernels.size - 1)])
    prove plan.has_room(kernel_of(kernels, x, 0), kernel_of(kernels, x, 1))
    spec before = weights
    couple = plan.couple(left, right)
    plan.add_weights(left, right, edit weights)
    proof couple_is_laid_out(plan, kernels, couples, before, couple, weights[before.size..])
    couples.push(couple)
  }

  carry_factor = joined(0, 1 << (16 - low_bits(plan.split.pairs)))
  Columns {
    kernels: proof_only(kernels),
    plan,
    row_size: kernels.size * layout.channels,
    carry_factor,
    couples,
    weights,
  }
}

fn Plan.new(kernels: [Kernel], layout: Layout) -> Plan {
  require kernels.size > 0
  proved require kernel.in_order(kernels)
  claim result.layout == layout
  claim every x in 0..(kernels.size + 1) / 2 {
    result.has_room(kernel_of(kernels, x, 0), kernel_of(kernels, x, 1))
  }

  var longest = 0, widest_gap = 0
  for x, column in kernels {
    invariant every done in 0..x {
      kernels[done].end() <= 2 * (kernels[done].first / 2 + longest)
    }

    invariant widest_gap >= 0
    invariant every done in 1..x {
      kernels[done].first / 2 - kernels[done - 1].first / 2 <= widest_gap
    }

    longest = max(longest, column.end().ceil_div(2) - column.first / 2)
    if x > 0 {
      widest_gap = max(widest_gap, column.first / 2 - kernels[x - 1].first / 2)
    }
  }

  split = best_split(kernels, longest)
  steps = longest.ceil_div(split.pairs)
  padded_pairs = steps * split.pairs
  Plan {
    layout,
    split,
    steps,
    first_chunk: kernels[0].first / 2 * layout.channels / chunk_size,
    ring_chunks: ((padded_pairs + widest_gap) * layout.channels).ceil_div(chunk_size) + 1,
  }
}

// `longest` is the most pairs that a kernel touches. Long steps would add too much padding to a
// few.
fn best_split(kernels: [Kernel], longest: Int) -> Split {
  claim every column in kernels { suits(column, result.pairs) }

  if longest > 6 and kernels.all(column => Split.at_bit_14.fits(column)) { return :at_bit_14 }
  if kernels.all(column => Split.at_bit_15.fits(column)) { :at_bit_15 } else { :at_bit_16 }
}

// Each high part has to be an i16. A kernel at most doubles a light, so with 15 low bits or more,
// the high parts' sum then fits an i32. With 14, it needs one for the even pairs and another for
// the odd pairs, which also takes the carries and the rounding.
fn Split.fits(self, column: Kernel) -> Bool {
  claim if result { suits(column, @pairs) }

  var totals = [0; 2], largest = 0
  for at, weight in column.weights {
    invariant every done in 0..at { high_part(column.weights[done], @pairs).abs() <= largest }
    invariant totals[0] == high_total(column, @pairs, 0, column.first + at)
    invariant totals[1] == high_total(column, @pairs, 1, column.first + at)

    high = parts(weight, low_bits(@pairs)).0.abs()
    prove high == high_part(weight, @pairs).abs()
    largest = max(largest, high)
    totals[(at + column.first % 2) / 2 % 2] += high
  }

  largest < 1 << 15
    and (self is not :at_bit_14 or max(totals[0], totals[1]) + column.weights.size + 4 < 1 << 16)
}

// Returns a weight's high and low parts. The low one may be negative.
inline fn parts(weight: i32, bits: Int) -> (Int, Int) {
  high = (Int(weight) + (1 << (bits - 1))) >> bits
  (high, weight - (high << bits))
}

fn joined(first: Int, second: Int) -> i32 {
  claim result >> 16 == second and i16.wrap(result) == i16.wrap(first)

  i32((second << 16) | (first & 0xffff))
}

fn Plan.couple(self, left: Kernel, right: Kernel) -> Couple {
  proved require @has_room(left, right)
  claim @is_couple(result, left, right)

  Couple {
    places: [@place_of(left), @place_of(right)],
    chunk_end: u32(((right.first / 2 + @padded_pairs()) * @layout.channels).ceil_div(chunk_size)),
  }
}

fn Plan.place_of(self, column: Kernel) -> u32 {
  start = column.first / 2 * @layout.channels - @first_chunk * chunk_size
  u32(start % (@ring_chunks * chunk_size))
}

fn Plan.add_weights(self, left: Kernel, right: Kernel, edit weights: List<PairWeights>) {
  spec start = old weights.size

  proved require suits(left, @split.pairs) and suits(right, @split.pairs)
  claim weights.size == start + 2 * @padded_pairs() and weights[..start] == old weights
  claim are_couple_weights(weights[start..], left, right, @split.pairs)

  for pair in 0..@padded_pairs() {
    invariant weights.size == start + 2 * pair and weights[..start] == old weights

    weights.push(pair_weights(left, pair, @split))
    weights.push(pair_weights(right, pair, @split))
  }
}

// A pair starts at an even pixel, so a kernel may be padded before its first weight too.
inline fn pair_weights(column: Kernel, pair: Int, split: Split) -> PairWeights {
  claim if suits(column, split.pairs) { are_weights(result, column, pair, split.pairs) }

  bits = low_bits(split.pairs)
  at = 2 * pair - column.first % 2
  first = parts(column.weights.get(at) else 0, bits)
  second = parts(column.weights.get(at + 1) else 0, bits)
  PairWeights { high: joined(first.0, second.0), low: joined(first.1, second.1) }
}

pub fn Columns.tile_count(self) -> Size { @row_size.ceil_div(tile_size) }

pub fn Columns.new_window(self) -> Window {
  claim @has_window(result)

  Window { ring: List.filled(@plan.ring_chunks * chunk_size + ring_margin, [i32(0); block_rows]) }
}

// Filters a block's tile `number`.
pub fn Columns.filter(self, block: Block, number: u32, edit window: Window, edit tile: Tile) {
  proved require @reads_within(block.row_size) and @is_at_tile(window, block, number)
  claim @is_at_tile(window, block, number + 1)
  claim every at in 0..tile_size { @has_lights(block, number * tile_size + at, tile[at]) }

  if number == 0 {
    (window.next_chunk, window.next_place) = (@plan.first_chunk, 0)
    prove @is_ready<1>(window, block, 0) and @is_ready<3>(window, block, 0) by {
      unfold Window.holds
    }
  }

  match (@plan.layout, @plan.split) {
    (:gray, :at_bit_16) => filter_tile<1, 1>(self, block, number, edit window, edit tile)
    (:gray, :at_bit_15) => filter_tile<1, 2>(self, block, number, edit window, edit tile)
    (:gray, :at_bit_14) => filter_tile<1, 4>(self, block, number, edit window, edit tile)
    (:rgb, :at_bit_16) => filter_tile<3, 1>(self, block, number, edit window, edit tile)
    (:rgb, :at_bit_15) => filter_tile<3, 2>(self, block, number, edit window, edit tile)
    (:rgb, :at_bit_14) => filter_tile<3, 4>(self, block, number, edit window, edit tile)
  }
}

simd fn filter_tile<channels, pairs>(
  columns: Columns,
  block: Block,
  number: u32,
  edit window: Window,
  edit tile: Tile,
) {
  spec start = number * tile_size

  proved require columns.layout().channels == channels and columns.plan.split.pairs == pairs
  proved require columns.reads_within(block.row_size)
  proved require columns.is_ready<channels>(window, block, start / (2 * channels))
  claim columns.is_ready<channels>(window, block, (start + tile_size) / (2 * channels))
  claim columns.has_window(window) by { unfold Window.holds }
  claim every at in 0..tile_size { columns.has_lights(block, start + at, tile[at]) }

  tile_couples = tile_size / (2 * channels)
  first = Int(number) * tile_couples
  for x in 0..min(tile_couples, columns.couples.size - first) {
    invariant columns.is_ready<channels>(window, block, first + x)

    couple = columns.couples[first + x]
    while window.next_chunk < couple.chunk_end {
      window.advance<channels>(block, proof_only(columns.plan))
    }

    weights = columns.weights.chunk(first + x, 2 * pairs * columns.plan.steps)
    spec inputs = CoupleInputs { ring: window.ring, couple, weights }
    proof {
      (left, right) =
        (kernel_of(columns.kernels, first + x, 0), kernel_of(columns.kernels, first + x, 1))
      prove weights == nth_chunk(columns.weights, first + x, 2 * columns.plan.padded_pairs()) by {
        unfold nth_chunk
      }

      couple_is_next(columns, first + x)
      low_parts_are_small<pairs>(weights, left, right)
      ring_has_couple<channels>(columns.plan, window, block, inputs, left, right)
    }

    sums = filter_couple<channels, pairs>(window.ring, couple, weights, columns.carry_factor)
    for at in 0..2 * channels {
      invariant every done in 0..2 * channels * x + at {
        columns.has_lights(block, start + done, tile[done])
      }

      proof sum_is_filtered<channels, pairs>(columns, block, inputs, first + x, at, sums[at])
      tile[2 * channels * x + at] = sums[at]
    }
  }
}

inline fn Window.advance<channels>(edit self, block: Block, plan: ProofOnly<Plan>) {
  proved require @holds<channels>(plan, block)
  claim @holds<channels>(plan, block) and @next_chunk == old @next_chunk + 1

  proof unfold Window.holds
  ring_size = @ring.size - ring_margin
  end = @next_place + chunk_size
  decode.chunk<channels>(block, @next_chunk, edit @ring[@next_place..end])

  if @next_place == 0 {
    for at in 0..ring_margin { @ring[ring_size + at] = @ring[at] }
  }

  @next_chunk += 1
  @next_place = if end == ring_size { 0 } else { end }
}

// Returns the rounded sums for each channel of a couple's first column, and then of its second.
inline fn filter_couple<channels, pairs>(
  ring: [Pairs],
  couple: Couple,
  weights: [PairWeights],
  carry_factor: i32,
) -> [Lanes; 2 * channels] {
  spec inputs = CoupleInputs { ring, couple, weights }

  proved require weights.size > 0 and weights.size % (2 * pairs) == 0
  proved require has_small_low_parts<pairs>(weights) and carry_factor == 1 << (32 - low_bits(pairs))
  proved require has_margin(ring) and weights.size / 2 * channels <= ring.size - ring_margin
  proved require weights.size < 1 << 27 and (ring.size - ring_margin) % channels == 0
  proved require every side in 0..2 {
    couple.places[side] < ring.size - ring_margin and couple.places[side] % channels == 0
  }

  claim never panics
  claim every sum in 0..2 * channels { is_exact<channels, pairs>(inputs, sum, result[sum]) }

  // A low sum starts each step from 1 to 65,536 below zero, which leaves just room for the largest
  // step. `odd` starts with what that takes away in all, and with a half for the rounding.
  bits = low_bits(pairs)
  steps = weights.size / (2 * pairs)
  odd_start = i32((steps << (16 - bits)) + (1 << (fraction_bits - bits - 1)))
  var low = [[i32(-65_536); block_rows]; 2 * channels]
  var even = [[i32(0); block_rows]; 2 * channels], odd = [[odd_start; block_rows]; 2 * channels]

  ring_size = ring.size - ring_margin
  var places = [Int(couple.places[0]), Int(couple.places[1])], at: Size = 0
  spec var done = 0
  proof nothing_is_summed<channels, pairs>(inputs, low, even, odd)
  loop {
    invariant 0 <= done and done % pairs == 0 and at == 2 * done and at < weights.size
    invariant every s in 0..2 {
      places[s] == around(couple.places[s] + done * channels, ring_size)
    }

    invariant are_summed<channels, pairs>(inputs, done, (0, 0, 0), low, even, odd)

    step = weights[at..at + 2 * pairs]
    for side in 0..2 {
      invariant every s in 0..2 {
        places[s] == around(
          couple.places[s] + (if s < side { done + pairs } else { done }) * channels,
          ring_size,
        )
      }

      invariant are_summed<channels, pairs>(inputs, done, (side, 0, 0), low, even, odd)

      lights = ring[places[side]..places[side] + pairs * channels]
      for pair in 0..pairs {
        invariant are_summed<channels, pairs>(inputs, done, (side, pair, 0), low, even, odd)

        for channel in 0..channels {
          invariant are_summed<channels, pairs>(inputs, done, (side, pair, channel), low, even, odd)

          sum = side * channels + channel
          pair_lights = lights[pair * channels + channel]
          proof pairs_are_added<channels, pairs>(
            inputs,
            side,
            channel,
            done,
            pair,
            low[sum],
            even[sum],
            odd[sum],
          )
          add_products(edit low[sum], pair_lights, step[2 * pair + side].low)
          if pair % 2 == 0 {
            add_products(edit even[sum], pair_lights, step[2 * pair + side].high)
          } else {
            add_products(edit odd[sum], pair_lights, step[2 * pair + side].high)
          }
        }
      }

      places[side] += pairs * channels
      if places[side] >= ring_size { places[side] -= ring_size }
    }

    at += 2 * pairs
    if at >= weights.size { break }

    for sum in 0..2 * channels {
      invariant every s in 0..sum {
        is_summed<channels, pairs>(inputs, s, done + pairs, 0, low[s], even[s], odd[s])
      }

      proof lanes_carry<channels, pairs>(
        inputs,
        sum,
        done,
        low[sum],
        even[sum],
        odd[sum],
        carry_factor,
      )
      add_products(edit odd[sum], low[sum], carry_factor)
      drop_carry(edit low[sum])
    }

    spec done += pairs
  }

  var sums = [[i32(0); block_rows]; 2 * channels]
  for sum in 0..2 * channels {
    sums[sum] = rounded_lanes<pairs>(low[sum], even[sum], odd[sum])
    proof lanes_are_exact<channels, pairs>(
      inputs,
      sum,
      done,
      low[sum],
      even[sum],
      odd[sum],
      sums[sum],
    )
  }

  sums
}

// This is one instruction, as long as the two products are added to each other first.
inline fn add_products(edit sums: Lanes, pairs: Pairs, weights: i32) {
  claim sums == with_products(old sums, pairs, weights)

  for y in 0..block_rows {
    both = (low_half(pairs[y]) * low_half(weights)) +% ((pairs[y] >> 16) * (weights >> 16))
    prove both == i32.wrap(products(pairs[y], weights))
    sums[y] = sums[y] +% both
  }
}

inline fn drop_carry(edit low: Lanes) {
  claim low == without_carry(old low)

  for y in 0..block_rows { low[y] |= -65_536 }
}

inline fn rounded_lanes<pairs>(low: Lanes, even: Lanes, odd: Lanes) -> Lanes {
  claim every y in 0..block_rows { result[y] == rounded<pairs>(low[y], even[y], odd[y]) }

  var lanes = [i32(0); block_rows]
  for y in 0..block_rows { lanes[y] = rounded<pairs>(low[y], even[y], odd[y]) }
  lanes
}

// Puts a lane's three sums together, and drops the fraction.
inline fn rounded<pairs>(low: i32, even: i32, odd: i32) -> i32 {
  bits = low_bits(pairs)
  rest = odd +% (low >> bits)
  if bits == 14 {
    (even >> 16) +% (((even & 0xffff) +% rest) >> 16)
  } else {
    (even +% rest) >> (fraction_bits - bits)
  }
}

inline fn low_half(pair: i32) -> i32 { i32(i16.wrap(pair)) }
