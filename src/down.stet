// The pass down, for one tile of a block.
//
// Its sums never wrap. Light has 16 bits, a weight has 30 after its point, and a kernel at most
// doubles a value, so a sum is under 2^48 after both passes. It uses wrapping operators only
// because a test for overflow would slow down its vector code.

import ./across { Tile, tile_size }
import ./decode { block_rows }
import ./kernel { Kernel, fraction_bits, one }
import ./light

// A tile's 48 samples make 3 vectors of i32s, but 6 of Ints. The instruction that multiplies one
// into the other reads only the even lanes, so each 16 samples are held as the even ones and then
// the odd ones.
const part_count = tile_size / 8

// A tile that's been turned back into rows. Only a part's even lanes matter.
pub type TileRows = [[[i32; 16]; part_count]; block_rows]

// The sums of a tile of one output row.
pub type Sums = [[Int; 8]; part_count]

// A sum starts with the light that decoding took away, and a half for the rounding.
const initial_sum = light.middle * one + one / 2

// The output rows that a block has a share in. `top` is the block's first source row. The first
// output row keeps its sums in the band's `first_slot`, and the rest follow it around the band.
pub data Shares { kernels: [Kernel], top: u32, first_slot: Size }

pub simd fn turn(tile: Tile, edit rows: TileRows) {
  for third in 0..3 {
    var columns = [[i32(0); block_rows]; 16]
    for x in 0..16 { columns[x] = tile[16 * third + x] }
    for y in 0..block_rows {
      var row = [i32(0); 16], odd = [i32(0); 16]
      for x in 0..16 { row[x] = columns[x][y] }
      for x in 0..16 { odd[x] = row[x | 1] }
      rows[y][2 * third] = row
      rows[y][2 * third + 1] = odd
    }
  }
}

// Adds a tile's rows to the output rows. Those that this finishes go to `levels`, which has rows of
// `row_size` bytes and the tile at `left` in each. The others are left in the band.
pub simd fn filter(
  rows: TileRows,
  shares: Shares,
  edit band: [Sums],
  edit levels: [u8],
  left: u32,
  row_size: u32,
) {
  top = Int(shares.top)
  var lights = [u16(0); tile_size], slot = shares.first_slot, at = Int(left)
  for row in shares.kernels {
    var sums = [[initial_sum; 8]; part_count]
    if row.first < top {
      for part in 0..part_count { sums[part] = band[slot][part] }
    }

    (from, to) = (max(row.first, top), min(row.end(), top + block_rows))
    add_rows(rows[from - top..to - top], row.weights[from - row.first..to - row.first], edit sums)

    if to < row.end() {
      for part in 0..part_count { band[slot][part] = sums[part] }
    } else {
      round(sums, edit lights)
      edit finished = levels[at..at + min(tile_size, Int(row_size) - left)]
      for x in 0..finished.size { finished[x] = light.to_level(lights[x]) }
      at += row_size
    }

    slot = if slot + 1 == band.size { 0 } else { slot + 1 }
  }
}

inline fn add_rows(rows: [[[i32; 16]; part_count]], weights: [i32], edit sums: Sums) {
  require rows.size == weights.size

  for y, weight in weights {
    for part in 0..part_count {
      lights = rows[y][part]
      for x in 0..8 {
        sums[part][x] = sums[part][x] +% (Int(lights[2 * x]) * Int(weight))
      }
    }
  }
}

inline fn round(sums: Sums, edit lights: [u16; tile_size]) {
  for third in 0..3 {
    var merged = [i32(0); 16]
    for x in 0..8 {
      merged[2 * x] = i32.wrap(sums[2 * third][x] >> fraction_bits)
      merged[2 * x + 1] = i32.wrap(sums[2 * third + 1][x] >> fraction_bits)
    }

    for x in 0..16 { lights[16 * third + x] = light.clamped(merged[x]) }
  }
}
