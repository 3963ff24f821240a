// Converts 16 rows at once to light, and turns them so that each row has a lane of a vector.

import ./light

pub const block_rows = 16

// The 16 rows at the start of `pixels`. Reading past a row's end gives the next row, or black where
// there is none, which is harmless since no kernel has a weight there.
pub data Block { pixels: [u8], row_size: Size }

// A number for each row of a block.
pub type Lanes = [i32; block_rows]

// One channel of two neighboring pixels, for each row. A lane has the first pixel's light in its
// low half and the second's in its high half, each less `light.middle` so that it's an i16.
pub type Pairs = Lanes

// The rows are read in chunks of 60 bytes, which is a whole number of pairs in both layouts.
const chunk_bytes = 60
pub const chunk_size = chunk_bytes / 2

// A chunk is loaded as a whole vector, with the 4 bytes that follow it.
const load_bytes = 64

// Decodes the block's chunk `number`. The result has each channel of its first pair, then each of
// its second, and so on.
pub simd fn chunk<channels>(block: Block, number: Size, edit lights: [Pairs]) {
  require lights.size == chunk_size

  start = number * chunk_bytes
  if start + (block_rows - 1) * block.row_size + load_bytes <= block.pixels.size {
    convert<channels>(block.pixels[start..], block.row_size, edit lights)
    for y in 0..block_rows {
      block.pixels.prefetch(start + y * block.row_size + 2 * load_bytes)
    }
  } else {
    padded_chunk<channels>(block, start, edit lights)
  }
}

// Decodes a chunk that runs off the end of the block's pixels.
simd fn padded_chunk<channels>(block: Block, start: Size, edit lights: [Pairs]) {
  require lights.size == chunk_size

  var padded = [u8(0); block_rows * load_bytes]
  for y in 0..block_rows {
    from = y * block.row_size + start
    if from >= block.pixels.size { break }
    bytes = block.pixels[from..].first_items(load_bytes)
    padded[y * load_bytes..y * load_bytes + bytes.size].copy_from(bytes)
  }

  convert<channels>(padded, load_bytes, edit lights)
}

inline fn convert<channels>(pixels: [u8], row_size: Size, edit lights: [Pairs]) {
  require (block_rows - 1) * row_size + load_bytes <= pixels.size, lights.size == chunk_size

  var rows = [[u32(0); 16]; block_rows]
  for y in 0..block_rows {
    rows[y] = paired<channels>(pixels[y * row_size..y * row_size + load_bytes])
  }

  var columns = [[u32(0); block_rows]; 16]
  for x in 0..16 {
    for y in 0..block_rows { columns[x][y] = rows[y][x] }
  }

  for x in 0..chunk_size / 2 {
    both = lights_of(columns[x])
    lights[2 * x] = both[0]
    lights[2 * x + 1] = both[1]
  }
}

// Converts the pair in each word's even bytes, and the one in its odd bytes.
inline fn lights_of(words: [u32; 16]) -> [Pairs; 2] {
  claim same as one_at_a_time

  // AVX2's shuffles reach only 16 bytes, so they take twice as long as plain lookups. A caller's
  // unverified build answers false to both questions, and should still get the code for AVX-512.
  if has_x86_vectors() and not has_avx512() { one_at_a_time(words) } else { by_shuffles(words) }
}

inline fn one_at_a_time(words: [u32; 16]) -> [Pairs; 2] {
  var both = [[i32(0); block_rows]; 2]
  for y in 0..block_rows {
    both[0][y] = light.pair(u8.wrap(words[y]), u8.wrap(words[y] >> 16))
    both[1][y] = light.pair(u8.wrap(words[y] >> 8), u8.wrap(words[y] >> 24))
  }

  both
}

inline fn by_shuffles(words: [u32; 16]) -> [Pairs; 2] {
  levels = to_bytes(words)
  low = to_words(look_up(light.low_bytes, levels))
  high = to_words(look_up(light.high_bytes, levels))
  var both = [[i32(0); block_rows]; 2]
  for y in 0..block_rows {
    both[0][y] = i32.wrap((low[y] & 0x00ff_00ff) | ((high[y] <<% 8) & 0xff00_ff00))
    both[1][y] = i32.wrap(((low[y] >> 8) & 0x00ff_00ff) | (high[y] & 0xff00_ff00))
  }

  both
}

// Sorts a chunk's levels into words that have one pair in their even bytes, and the next in their
// odd bytes.
inline fn paired<channels>(levels: [u8]) -> [u32; 16] {
  require levels.size == load_bytes

  var loaded = [u8(0); 64], sorted = [u8(0); 64]
  for at in 0..64 { loaded[at] = levels[at] }
  for at in 0..64 {
    pair = at / 4 * 2 + at % 2
    pixel = pair / channels * 2 + at / 2 % 2
    sorted[at] = loaded[(pixel * channels + pair % channels) % 64]
  }

  to_words(sorted)
}

// A table of 64 bytes is read by a shuffle, where one of 256 would be read a byte at a time.
inline fn look_up(quarters: [[u8; 64]; 4], levels: [u8; 64]) -> [u8; 64] {
  (first, second, third, fourth) = (quarters[0], quarters[1], quarters[2], quarters[3])
  var found = [u8(0); 64]
  for k in 0..64 {
    at = Int(levels[k] & 63)
    found[k] = if levels[k] >= 128 {
      if levels[k] & 64 != 0 { fourth[at] } else { third[at] }
    } else {
      if levels[k] & 64 != 0 { second[at] } else { first[at] }
    }
  }

  found
}

inline fn to_words(bytes: [u8; 64]) -> [u32; 16] {
  var words = [u32(0); 16]
  for k in 0..16 {
    words[k] = u32(bytes[4 * k])
      | (u32(bytes[4 * k + 1]) << 8)
      | (u32(bytes[4 * k + 2]) << 16)
      | (u32(bytes[4 * k + 3]) << 24)
  }

  words
}

inline fn to_bytes(words: [u32; 16]) -> [u8; 64] {
  var bytes = [u8(0); 64]
  for k in 0..64 { bytes[k] = u8.wrap(words[k / 4] >> (8 * (k % 4))) }
  bytes
}
