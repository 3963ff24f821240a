// Makes a kernel that no curve would give, for a test of the passes' limits.
pub fn with_weights(take weights: List<i32>) -> Kernel {
  require weights.sum() == one

  Kernel { first: 0, weights }
}
