// Converts 16 rows at once to light, and transposes them so that each row has a lane of a vector.

part proofs/decode

import ./grid
import ./light

pub const block_rows = 16

// The 16 rows at the start of `pixels`. Reading past a row's end gives the next row, or black where
// there is none, which is harmless since no kernel has a weight there.
pub data Block { pixels: [u8], row_size: Size }

// A number for each row of a block.
pub type Lanes = [i32; block_rows]

// One channel of two neighboring pixels, for each row. A lane has the first pixel's light in its
// low half and the second's in its high half, each less `light.middle` so that it's an i16.
pub type Pairs = Lanes

// The level of a byte of row `y`, which may be past the row's end.
pub spec fn Block.level(self, y: Int, at: Int) -> u8 { @pixels.get(y * @row_size + at) else 0 }

pub spec fn Block.row(self, y: Int) -> [u8] {
  opaque

  claim result.size == @row_size and every at in 0..@row_size { result[at] == @level(y, at) }

  range_list(0, @row_size).map(at => @level(y, at))
}

// The block has the source's rows from `top` on, as far as there are any.
pub spec fn Block.starts_at(self, source: [List<u8>], top: Int) -> Bool {
  every y in 0..block_rows { source.get(top + y) is not some(row) or @row(y) == row }
}

// Where the first pixel of a row's Pairs `number` has its level. The second's is a pixel later.
pub spec fn first_byte<channels>(number: Int) -> Int {
  number / channels * 2 * channels + number % channels
}

// These are the block's Pairs `number`, counting from the start of its rows.
pub spec fn Block.has_pairs<channels>(self, number: Int, pairs: Pairs) -> Bool {
  opaque

  at = first_byte<channels>(number)
  every y in 0..block_rows {
    pairs[y] == light.pair(@level(y, at), @level(y, at + channels))
  }
}

// The rows are read in chunks of 60 bytes, which is a whole number of pairs in both layouts.
const chunk_bytes = 60
pub const chunk_size = chunk_bytes / 2

// A chunk is loaded as a whole vector, with the 4 bytes that follow it.
const load_bytes = 64

// Decodes the block's chunk `number`. The result has each channel of its first pair, then each of
// its second, and so on.
pub simd fn chunk<channels>(block: Block, number: Size, edit lights: [Pairs]) {
  require lights.size == chunk_size
  claim every at in 0..chunk_size {
    block.has_pairs<channels>(number * chunk_size + at, lights[at])
  }

  start = number * chunk_bytes
  if start + (block_rows - 1) * block.row_size + load_bytes <= block.pixels.size {
    convert<channels>(block.pixels[start..], block.row_size, edit lights)
    for y in 0..block_rows {
      block.pixels.prefetch(start + y * block.row_size + 2 * load_bytes)
    }
  } else {
    padded_chunk<channels>(block, start, edit lights)
  }
}

spec fn is_chunk<channels>(block: Block, start: Int, lights: [Pairs]) -> Bool {
  require lights.size == chunk_size

  every at in 0..chunk_size {
    byte = start + first_byte<channels>(at)
    every y in 0..block_rows {
      lights[at][y] == light.pair(block.level(y, byte), block.level(y, byte + channels))
    }
  }
}

// Decodes a chunk that runs off the end of the block's pixels.
simd fn padded_chunk<channels>(block: Block, start: Size, edit lights: [Pairs]) {
  require lights.size == chunk_size
  claim is_chunk<channels>(block, start, lights)

  var padded = [u8(0); block_rows * load_bytes]
  for y in 0..block_rows {
    invariant every row in 0..block_rows {
      every at in 0..load_bytes {
        padded[row * load_bytes + at] == if row < y { block.level(row, start + at) } else { 0 }
      }
    }

    from = y * block.row_size + start
    if from >= block.pixels.size { break }
    bytes = block.pixels[from..].first_items(load_bytes)
    padded[y * load_bytes..y * load_bytes + bytes.size].copy_from(bytes)
  }

  convert<channels>(padded, load_bytes, edit lights)
}

inline fn convert<channels>(pixels: [u8], row_size: Size, edit lights: [Pairs]) {
  require (block_rows - 1) * row_size + load_bytes <= pixels.size, lights.size == chunk_size
  claim is_chunk<channels>(Block { pixels, row_size }, 0, lights)

  spec block = Block { pixels, row_size }
  var rows = [[u32(0); 16]; block_rows]
  for y in 0..block_rows {
    invariant every row in 0..y {
      every x in 0..chunk_size / 2 { block.has_word<channels>(row, x, rows[row][x]) }
    }

    rows[y] = paired<channels>(pixels[y * row_size..y * row_size + load_bytes])
  }

  var columns = [[u32(0); block_rows]; 16]
  for x in 0..16 {
    invariant every column in 0..x {
      every row in 0..block_rows { columns[column][row] == rows[row][column] }
    }

    for y in 0..block_rows {
      invariant every column in 0..x {
        every row in 0..block_rows { columns[column][row] == rows[row][column] }
      }

      columns[x][y] = rows[y][x]
    }
  }

  for x in 0..chunk_size / 2 {
    invariant every at in 0..2 * x { block.has_pairs<channels>(at, lights[at]) }

    both = lights_of(columns[x])
    prove every y in 0..block_rows { block.has_word<channels>(y, x, columns[x][y]) }
    prove block.has_pairs<channels>(2 * x, both[0])
        and block.has_pairs<channels>(2 * x + 1, both[1]) by {
      prove both == one_at_a_time(columns[x])
      unfold Block.has_word
      unfold Block.has_pairs
    }

    lights[2 * x] = both[0]
    lights[2 * x + 1] = both[1]
  }
}

// The word has the levels of row `y`'s Pairs `2 * x` in its even bytes, and the next's in the odd.
spec fn Block.has_word<channels>(self, y: Int, x: Int, word: u32) -> Bool {
  opaque

  (even, odd) = (first_byte<channels>(2 * x), first_byte<channels>(2 * x + 1))
  u8.wrap(word) == @level(y, even)
    and u8.wrap(word >> 16) == @level(y, even + channels)
    and u8.wrap(word >> 8) == @level(y, odd)
    and u8.wrap(word >> 24) == @level(y, odd + channels)
}

// Converts the pair in each word's even bytes, and the one in its odd bytes.
inline fn lights_of(words: [u32; 16]) -> [Pairs; 2] {
  claim same as one_at_a_time

  // AVX2's shuffles reach only 16 bytes, so they take twice as long as plain lookups. A caller's
  // unverified build answers false to both questions, and should still get the code for AVX-512.
  if has_x86_vectors() and not has_avx512() { one_at_a_time(words) } else { by_shuffles(words) }
}

inline fn one_at_a_time(words: [u32; 16]) -> [Pairs; 2] {
  claim every y in 0..block_rows {
    result[0][y] == light.pair(u8.wrap(words[y]), u8.wrap(words[y] >> 16))
      and result[1][y] == light.pair(u8.wrap(words[y] >> 8), u8.wrap(words[y] >> 24))
  }

  var both = [[i32(0); block_rows]; 2]
  for y in 0..block_rows {
    both[0][y] = light.pair(u8.wrap(words[y]), u8.wrap(words[y] >> 16))
    both[1][y] = light.pair(u8.wrap(words[y] >> 8), u8.wrap(words[y] >> 24))
  }

  both
}

inline fn by_shuffles(words: [u32; 16]) -> [Pairs; 2] {
  levels = to_bytes(words)
  low = to_words(look_up(light.low_bytes, levels))
  high = to_words(look_up(light.high_bytes, levels))
  var both = [[i32(0); block_rows]; 2]
  for y in 0..block_rows {
    both[0][y] = i32.wrap((low[y] & 0x00ff_00ff) | ((high[y] <<% 8) & 0xff00_ff00))
    both[1][y] = i32.wrap(((low[y] >> 8) & 0x00ff_00ff) | (high[y] & 0xff00_ff00))
  }

  both
}

// Sorts a chunk's levels into words that have one pair in their even bytes, and the next in their
// odd bytes.
inline fn paired<channels>(levels: [u8]) -> [u32; 16] {
  require levels.size == load_bytes
  claim every x in 0..chunk_size / 2 {
    (even, odd) = (first_byte<channels>(2 * x), first_byte<channels>(2 * x + 1))
    u8.wrap(result[x]) == levels[even]
      and u8.wrap(result[x] >> 16) == levels[even + channels]
      and u8.wrap(result[x] >> 8) == levels[odd]
      and u8.wrap(result[x] >> 24) == levels[odd + channels]
  }

  var loaded = [u8(0); 64], sorted = [u8(0); 64]
  for at in 0..64 { loaded[at] = levels[at] }
  for at in 0..64 {
    pair = at / 4 * 2 + at % 2
    pixel = pair / channels * 2 + at / 2 % 2
    sorted[at] = loaded[(pixel * channels + pair % channels) % 64]
  }

  to_words(sorted)
}

// A table of 64 bytes is read by a shuffle, where one of 256 would be read a byte at a time.
inline fn look_up(quarters: [[u8; 64]; 4], levels: [u8; 64]) -> [u8; 64] {
  (first, second, third, fourth) = (quarters[0], quarters[1], quarters[2], quarters[3])
  var found = [u8(0); 64]
  for k in 0..64 {
    at = Int(levels[k] & 63)
    found[k] = if levels[k] >= 128 {
      if levels[k] & 64 != 0 { fourth[at] } else { third[at] }
    } else {
      if levels[k] & 64 != 0 { second[at] } else { first[at] }
    }
  }

  found
}

inline fn to_words(bytes: [u8; 64]) -> [u32; 16] {
  var words = [u32(0); 16]
  for k in 0..16 {
    words[k] = u32(bytes[4 * k])
      | (u32(bytes[4 * k + 1]) << 8)
      | (u32(bytes[4 * k + 2]) << 16)
      | (u32(bytes[4 * k + 3]) << 24)
  }

  words
}

inline fn to_bytes(words: [u32; 16]) -> [u8; 64] {
  var bytes = [u8(0); 64]
  for k in 0..64 { bytes[k] = u8.wrap(words[k / 4] >> (8 * (k % 4))) }
  bytes
}
