// The cases that the owner gave for reductions, and those at their limits.

import lanczos { BadReduction, Reduction }

test "a reduction is from 1 to 4,000" {
  factor = each(1, 8, 4000)
  expect Reduction(factor).factor == factor
}

test "any other number is refused, and the refusal gives it" {
  factor = each(0, -1, 4001, Int.min_value(), Int.max_value())
  expect Reduction(factor) fails BadReduction(bad) and bad.factor == factor
}

expect "{BadReduction { factor: 4001 }}" == "a reduction has to be 1 to 4000, not 4001"
