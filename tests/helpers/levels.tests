// Compares a picture's levels with unrounded ones.

// Half a level of this is the rounding to a byte. README.md accounts for the rest. It allows more
// at a great reduction, but only a picture like the one in tolerance.tests needs that.
const tolerance = 0.75

pub fn expect_near(levels: [u8], exact: [F64]) {
  expect levels.size == exact.size
  for at, level in levels { expect (F64(level) - exact[at]).abs() <= tolerance }
}
