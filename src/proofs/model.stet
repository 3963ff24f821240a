// Facts about a kernel's weighted sum, which both passes' proofs use.

part of model

pub spec fn weight_at(kernel: Kernel, pixel: Int) -> Int {
  kernel.weights.get(pixel - kernel.first) else 0
}

// The weighted sum of the pixels before `end`, as the passes keep it: with `light.middle` taken
// from each light.
pub spec fn partial_sum(kernel: Kernel, lights: [Int], end: Int) -> Int {
  decreases end - kernel.first

  if end <= kernel.first { return 0 }
  partial_sum(kernel, lights, end - 1)
    + weight_at(kernel, end - 1) * ((lights.get(end - 1) else 0) - light.middle)
}

pub proof fn sum_is_complete(kernel: Kernel, lights: [Int], end: Int) {
  require end >= kernel.end()
  decreases end - kernel.end()
  claim filtered(kernel, lights)
    == (partial_sum(kernel, lights, end) + one / 2).floor_div(one) + light.middle

  if end > kernel.end() {
    sum_is_complete(kernel, lights, end - 1)
  } else {
    sum_of_first(kernel, lights, kernel.weights.size)
  }
}

proof fn sum_of_first(kernel: Kernel, lights: [Int], count: Int) {
  require 0 <= count <= kernel.weights.size
  claim partial_sum(kernel, lights, kernel.first + count)
      + light.middle * kernel.weights[..count].sum()
    == range_list(0, count).sum(at => kernel.weights[at] * (lights.get(kernel.first + at) else 0))

  if count > 0 { sum_of_first(kernel, lights, count - 1) }
}

// No light is farther than `reach` from the middle.
pub spec fn is_within(lights: [Int], reach: Int) -> Bool {
  every x in 0..lights.size { (lights[x] - light.middle).abs() <= reach }
}

// A kernel at most doubles a light's distance from the middle.
pub proof fn sum_is_bounded(kernel: Kernel, lights: [Int], reach: Int, end: Int) {
  require reach >= light.middle, is_within(lights, reach)
  decreases end - kernel.first
  claim partial_sum(kernel, lights, end).abs() <= 2 * one * reach

  if end > kernel.end() {
    sum_is_bounded(kernel, lights, reach, end - 1)
  } else if end > kernel.first {
    first_are_bounded(kernel, lights, reach, end - kernel.first)
    prove magnitude(kernel.weights)
      == magnitude(kernel.weights[..end - kernel.first])
        + magnitude(kernel.weights[end - kernel.first..])
    mul_monotonic(magnitude(kernel.weights[..end - kernel.first]), 2 * one, reach)
  }
}

// Each light is from black's to white's.
pub spec fn are_lights(lights: [Int]) -> Bool {
  every x in 0..lights.size { 0 <= lights[x] <= light.white }
}

// The pass across overshoots by at most half of white's light.
pub proof fn overshoot_is_bounded(kernel: Kernel, lights: [Int]) {
  require are_lights(lights)
  claim -light.middle < filtered(kernel, lights) < 3 * light.middle

  first_overshoot(kernel, lights, kernel.weights.size)
  sum_is_complete(kernel, lights, kernel.end())
}

proof fn first_overshoot(kernel: Kernel, lights: [Int], count: Int) {
  require are_lights(lights), 0 <= count <= kernel.weights.size
  claim (
    2 * partial_sum(kernel, lights, kernel.first + count) + kernel.weights[..count].sum()
  ).abs() <= magnitude(kernel.weights[..count]) * light.white

  if count > 0 {
    weight = Int(kernel.weights[count - 1])
    first_overshoot(kernel, lights, count - 1)
    product_is_bounded(
      weight,
      2 * (lights.get(kernel.first + count - 1) else 0) - light.white,
      light.white,
    )
  }
}

spec fn magnitude(weights: [i32]) -> Int {
  claim result >= 0

  weights.sum(weight => Int(weight).abs())
}

proof fn first_are_bounded(kernel: Kernel, lights: [Int], reach: Int, count: Int) {
  require reach >= light.middle, is_within(lights, reach), 0 <= count <= kernel.weights.size
  claim partial_sum(kernel, lights, kernel.first + count).abs()
    <= magnitude(kernel.weights[..count]) * reach

  if count > 0 { first_are_bounded(kernel, lights, reach, count - 1) }
}

pub proof fn product_is_bounded(a: Int, b: Int, most: Int) {
  require b.abs() <= most
  claim (a * b).abs() <= a.abs() * most
}

// A flat line of light stays exactly as it was.
pub proof fn flat_stays_flat(kernel: Kernel, lights: [Int], value: Int) {
  require kernel.end() <= lights.size, every x in 0..lights.size { lights[x] == value }
  claim filtered(kernel, lights) == value

  flat_sum(kernel, lights, value, kernel.weights.size)
  sum_is_complete(kernel, lights, kernel.end())
}

proof fn flat_sum(kernel: Kernel, lights: [Int], value: Int, count: Int) {
  require kernel.end() <= lights.size, every x in 0..lights.size { lights[x] == value }
  require 0 <= count <= kernel.weights.size
  claim partial_sum(kernel, lights, kernel.first + count)
    == kernel.weights[..count].sum() * (value - light.middle)

  if count > 0 { flat_sum(kernel, lights, value, count - 1) }
}
