// Why an axis's kernels are in order, and why two output pixels that line up have the same kernel,
// whichever spans they're in.

part of kernel

// Where `centered_at` starts and ends a kernel. These are only for the proof of the kernels' order.
spec fn first_of(center: Int, source: Side, target: Side, size: Side) -> Int {
  opaque
  low = (center - 6 * max(source, target) - target).floor_div(2 * target) + 1
  max(min(low, size - 1 - if target > source { lobes } else { 0 }), 0)
}

spec fn end_of(center: Int, source: Side, target: Side, size: Side) -> Int {
  opaque

  claim result <= size

  high = (center + 6 * max(source, target) - target).ceil_div(2 * target)
  min(max(high, 1 + if target > source { lobes } else { 0 }), size)
}

proof fn kernels_move_forward(earlier: Int, later: Int, source: Side, target: Side, size: Side) {
  require earlier <= later

  about first_of(earlier, source, target, size), first_of(later, source, target, size)
  claim first_of(earlier, source, target, size) <= first_of(later, source, target, size)
  claim end_of(earlier, source, target, size) <= end_of(later, source, target, size)
}

pub proof fn lined_up_kernels_match(a: Span, i: Int, b: Span, j: Int) {
  require a.size == b.size, 0 <= i < a.target, 0 <= j < b.target, line_up(a, i, b, j)
  require in_place(a) returns _, in_place(b) returns _
  claim in_place(a)[i] == in_place(b)[j]

  ratios_match(a, b)
  centers_match(a, i, b, j, a.ratio())
}

proof fn centers_match(a: Span, i: Int, b: Span, j: Int, ratio: Ratio) {
  require line_up(a, i, b, j)
  require a.length * ratio.target == ratio.source * a.target
  require b.length * ratio.target == ratio.source * b.target
  claim a.start * ratio.target + i * ratio.source == b.start * ratio.target + j * ratio.source
}

proof fn ratios_match(a: Span, b: Span) {
  require a.length * b.target == b.length * a.target
  claim a.ratio() == b.ratio()

  (a_common, b_common) = (a.length.gcd(a.target), b.length.gcd(b.target))
  gcd_scales(a.length, a.target, b.target)
  gcd_scales(b.length, b.target, a.target)
  factor_cancels(a.ratio().target, b.ratio().target, a_common * b_common)
  factor_cancels(a.ratio().source, b.ratio().source, a.target * b.target)
}

proof fn gcd_scales(a: Side, b: Side, factor: Side) {
  claim (a * factor).gcd(b * factor) == a.gcd(b) * factor

  (small, large) = (a.gcd(b), (a * factor).gcd(b * factor))
  times = large / (small * factor)
  prove times >= 1 and large == small * times * factor
  multiple_scales(a, small * times, factor)
  multiple_scales(b, small * times, factor)
}

proof fn multiple_scales(number: Int, divisor: Int, factor: Int) {
  require number > 0, divisor > 0, factor > 0
  claim (number % divisor == 0) == ((number * factor) % (divisor * factor) == 0)
}

proof fn factor_cancels(a: Int, b: Int, factor: Int) {
  require factor > 0, a * factor == b * factor
  claim a == b
}
