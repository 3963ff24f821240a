// Converts between sRGB levels and amounts of light. Levels can't be averaged, since level 128
// gives off only a fifth of the light of level 255.

part proofs/light

// The light that level 255 gives off. Black is 0, and the darkest levels are 20 apart.
pub const white = 65_535

// The passes work on light less this, which fits an i16.
pub const middle = 32_768

const light_by_level: [u16; 256] = light_table()
const level_by_light: List<u8> = List.filled_by(white + 1, light => nearest_level(light))

// The two bytes of each level's light less `middle`, in rows of 64 levels.
pub const low_bytes: [[u8; 64]; 4] = byte_table(0)
pub const high_bytes: [[u8; 64]; 4] = byte_table(8)

pub inline fn from_level(level: u8) -> u16 { light_by_level[level] }

// Returns two levels' lights less `middle`, as the i16s in the low and high halves of a number.
pub inline fn pair(first: u8, second: u8) -> i32 {
  claim i16.wrap(result) == from_level(first) - middle
  claim result >> 16 == from_level(second) - middle

  i32.wrap((u32(from_level(first)) | (u32(from_level(second)) << 16)) ^ 0x8000_8000)
}

// Returns the nearest level. A filter overshoots beside a sharp edge, so the light can be less than
// black's or more than white's.
pub inline fn to_level(light: Int) -> u8 {
  claim if light <= 0 { result == 0 }
  claim if light >= white { result == 255 }

  level_by_light[light.clamp(0, white)]
}

// Drops any overshoot ahead of `to_level`, so that vector code can do that part.
pub inline fn clamped(light: i32) -> u16 {
  claim to_level(result) == to_level(light)

  u16(light.clamp(0, white))
}

fn byte_table(shift: Int) -> [[u8; 64]; 4] {
  var quarters = [[u8(0); 64]; 4]
  for level in 0..256 {
    quarters[level / 64][level % 64] = u8.wrap((Int(light_by_level[level]) - middle) >> shift)
  }

  quarters
}

fn light_table() -> [u16; 256] {
  var lights = [u16(0); 256]
  for level in 0..256 {
    encoded = F64(level) / 255.0
    linear = if encoded <= 0.04045 { encoded / 12.92 } else { ((encoded + 0.055) / 1.055).pow(2.4) }
    lights[level] = u16((linear * F64(white)).round().to_int() else panic("sRGB's curve is finite"))
  }

  lights
}

fn nearest_level(light: Int) -> u8 {
  linear = F64(light) / F64(white)
  encoded = if linear <= 0.0031308 { linear * 12.92 } else { 1.055 * linear.pow(1.0 / 2.4) - 0.055 }
  u8((encoded * 255.0).round().to_int() else panic("sRGB's curve is finite"))
}
