// These are the standard's values, times 65,535.
test from_level {
  0   => 0
  1   => 20
  10  => 199
  11  => 219
  128 => 14_146
  188 => 32_957
  255 => 65_535
}

test "every level comes back from its light" {
  for level in 0..256 { expect to_level(from_level(u8(level))) == level }
}

test "more light gives the same level or the next one" {
  for light in 0..white { expect Int(to_level(light + 1)) - to_level(light) is 0 | 1 }
}

test "half of white's light is level 188" { expect to_level(32_768) == 188 }

test "overshoot stops at black and white" {
  expect to_level(each(-1, -white, Int.min_value())) == 0
  expect to_level(each(white + 1, 2 * white, Int.max_value())) == 255
}
