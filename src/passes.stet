// The loops that run for every sample. They use only integers.
//
// Their sums never wrap. Light has 16 bits, a weight has 30 after its point, and a kernel at most
// doubles a value, so a sum is under 2^48 after both passes. They use wrapping operators only
// because a test for overflow would slow down their vector code.

import ./image { Layout }
import ./kernel { Kernel, one, rounded }
import ./light

// Converts one channel of a row to light.
pub fn decode(row: [u8], layout: Layout, channel: Size, edit lights: [u16]) {
  require row.size == lights.size * layout.channels, channel < layout.channels

  match layout {
    :gray => for x in 0..lights.size { lights[x] = light.from_level(row[x]) }
    :rgb => for x in 0..lights.size { lights[x] = light.from_level(row[3 * x + channel]) }
  }
}

// Filters one channel of a row. Overshoot is kept, since the pass down may cancel it.
pub simd fn filter_across(lights: [u16], kernels: [Kernel], edit filtered: [i32]) {
  require filtered.size == kernels.size

  // A flat row stays exactly as it was.
  claim if every value in lights { value == lights[0] } {
    every value in filtered { value == lights[0] }
  }

  for x, each_kernel in kernels {
    window = lights[each_kernel.first..each_kernel.end()]
    filtered[x] = i32(rounded(weighted_sum(each_kernel.weights, window)))
  }
}

inline fn weighted_sum(weights: [i32], lights: [u16]) -> Int {
  require lights.size == weights.size
  proved require magnitude(weights) <= 2 * one
  claim result == exact_sum(weights, lights)
  claim if lights.size > 0 and every value in lights { value == lights[0] } {
    result == lights[0] * weights.sum()
  }

  var sum = 0
  for at in 0..weights.size {
    invariant sum == exact_sum(weights[..at], lights[..at])
    invariant sum.abs() <= 65_535 * magnitude(weights[..at])
    invariant if lights.size > 0 and every value in lights { value == lights[0] } {
      sum == lights[0] * weights[..at].sum()
    }

    sum = sum +% (Int(weights[at]) * Int(lights[at]))
  }

  sum
}

spec fn magnitude(weights: [i32]) -> Int { weights.sum(weight => Int(weight).abs()) }

spec fn exact_sum(weights: [i32], lights: [u16]) -> Int {
  range_list(0, min(weights.size, lights.size)).sum(at => weights[at] * lights[at])
}

// Adds a filtered row's share to the sums of one output row.
pub simd fn filter_down(filtered: [i32], weight: i32, edit sums: [Int]) {
  require sums.size == filtered.size

  for at in 0..sums.size { sums[at] = sums[at] +% (Int(weight) * Int(filtered[at])) }
}

// Converts one channel's finished sums to levels, and puts them in their places in a row.
pub fn encode(sums: [Int], layout: Layout, channel: Size, edit row: [u8]) {
  require row.size == sums.size * layout.channels, channel < layout.channels

  match layout {
    :gray => for x, sum in sums { row[x] = light.to_level(rounded(sum)) }
    :rgb => for x, sum in sums { row[3 * x + channel] = light.to_level(rounded(sum)) }
  }
}
