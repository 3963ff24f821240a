// The pass down, for one tile of a block.
//
// Its sums never wrap. Light has 16 bits, a weight has 30 after its point, and a kernel at most
// doubles a value, so a sum is under 2^48 after both passes. It uses wrapping operators only
// because a test for overflow would slow down its vector code. proofs/down.stet has the proof.

part proofs/down

import ./across { Tile, tile_size }
import ./decode { block_rows }
import ./grid
import ./kernel { Kernel, fraction_bits, one }
import ./light
import ./model

// A tile's 48 samples make 3 vectors of i32s, but 6 of Ints. The instruction that multiplies one
// into the other reads only the even lanes, so each 16 samples are held as the even ones and then
// the odd ones.
const part_count = tile_size / 8

// A tile that's been transposed back into rows. Only a part's even lanes matter.
pub type TileRows = [[[i32; 16]; part_count]; block_rows]

// The sums of a tile of one output row.
pub type Sums = [[Int; 8]; part_count]

// A sum starts with the light that decoding took away, and a half for the rounding.
const initial_sum = light.middle * one + one / 2

// The output rows that a block has a share in. `top` is the block's first source row. The first
// output row keeps its sums in the band's `first_slot`, and the rest follow it around the band.
pub data Shares { kernels: [Kernel], top: u32, first_slot: Size }

pub spec fn Shares.slot(self, y: Int, band: [Sums]) -> Int {
  require band.size > 0

  slot_of(@first_slot + y, band.size)
}

// Each kernel has a share in the block, and a band of this size has room for those that are
// unfinished before it, and for those that are unfinished after it.
pub spec fn Shares.fit(self, band_size: Int, source_height: Int) -> Bool {
  bottom = @top + block_rows
  @first_slot < band_size and kernel.in_order(@kernels) and every y, row in @kernels {
    row.first < bottom
      and @top < row.end()
      and min(row.end(), bottom) <= source_height
      and (row.first >= @top or y < band_size)
      and (row.end() <= bottom or @kernels.size - y <= band_size)
  }
}

pub simd fn transpose(tile: Tile, edit rows: TileRows) {
  claim every y in 0..block_rows {
    every at in 0..tile_size { sample(rows[y], at) == tile[at][y] }
  }

  for third in 0..3 {
    var columns = [[i32(0); block_rows]; 16]
    for x in 0..16 { columns[x] = tile[16 * third + x] }
    for y in 0..block_rows {
      invariant every done in 0..block_rows {
        is_transposed(tile, rows[done], done, if done < y { third + 1 } else { third })
      }

      var row = [i32(0); 16], odd = [i32(0); 16]
      for x in 0..16 { row[x] = columns[x][y] }
      for x in 0..16 { odd[x] = row[x | 1] }

      rows[y][2 * third] = row
      rows[y][2 * third + 1] = odd
    }
  }
}

// Adds a tile's rows to the output rows. Those that this finishes go to `levels`, which has rows of
// `row_size` bytes and the tile at `left` in each. The others are left in the band.
pub simd fn filter(
  rows: TileRows,
  shares: Shares,
  edit band: [Sums],
  edit levels: [u8],
  left: u32,
  row_size: u32,
  lines: ProofOnly<Lines>,
) {
  spec kernels = shares.kernels
  spec bottom = shares.top + block_rows

  proved require lines.are_bounded() and lines.are_in(rows, shares.top)
  proved require lines.lights.size == min(tile_size, row_size - left)
  proved require shares.fit(band.size, lines.height)
  proved require every y, row in kernels {
    if row.first < shares.top {
      lines.are_summed(band[shares.slot(y, band)], row, shares.top)
    }
  }

  claim every y, row in kernels {
    if row.end() > bottom {
      lines.are_summed(band[shares.slot(y, band)], row, bottom)
    } else {
      lines.are_written(levels, row_size, left, y, row)
    }
  }

  // The earlier tiles are left alone.
  claim grid.agree_before(old levels, levels, row_size, left, kernels.size)

  top = Int(shares.top)
  var lights = [u16(0); tile_size], slot = shares.first_slot, at = Int(left)
  for y, row in shares.kernels {
    invariant slot == shares.slot(y, band)
    invariant at == y * row_size + left or (y > 0 and kernels[y - 1].end() > bottom)
    invariant every later in y..kernels.size {
      if kernels[later].first < top {
        lines.are_summed(band[shares.slot(later, band)], kernels[later], top)
      }
    }

    // A row that's left in the band stays there. No later one of this block takes its slot.
    invariant every done in 0..y {
      if kernels[done].end() > bottom {
        lines.are_summed(band[shares.slot(done, band)], kernels[done], bottom)
      }
    }

    var sums = [[initial_sum; 8]; part_count]
    if row.first < top { copy_sums(band[slot], edit sums) }

    (from, to) = (max(row.first, top), min(row.end(), top + block_rows))
    add_rows(
      rows[from - top..to - top],
      row.weights[from - row.first..to - row.first],
      edit sums,
      proof_only(Summing { lines, row, from }),
    )

    if to < row.end() {
      copy_sums(sums, edit band[slot])
    } else {
      round(sums, edit lights)
      proof narrowing_is_exact(lines, sums, row, lights)
      spec before = levels
      write(lights, edit levels[at..at + min(tile_size, Int(row_size) - left)])
      prove lines.are_written(levels, row_size, left, y, row) by { unfold grid.cell }
      proof grid.write_stays_in_row(
        before,
        levels,
        row_size,
        y,
        left,
        left + lines.lights.size,
        kernels.size,
      )
      at += row_size
    }

    slot = if slot + 1 == band.size { 0 } else { slot + 1 }
  }
}

inline fn copy_sums(from: Sums, edit to: Sums) {
  claim to == from

  for part in 0..part_count { to[part] = from[part] }
}

inline fn add_rows(
  rows: [[[i32; 16]; part_count]],
  weights: [i32],
  edit sums: Sums,
  summing: ProofOnly<Summing>,
) {
  spec lines = summing.lines
  spec row = summing.row
  spec from = summing.from

  require rows.size == weights.size
  proved require lines.are_bounded() and lines.are_in(rows, from)
  proved require row.first <= from and from + rows.size <= min(row.end(), lines.height)
  proved require weights == row.weights[from - row.first..from - row.first + rows.size]
  proved require lines.are_summed(sums, row, from)
  claim never panics
  claim lines.are_summed(sums, row, from + rows.size)

  for y, weight in weights {
    spec before = sums
    add_row(rows[y], weight, edit sums)
    proof share_is_exact(lines, before, sums, row, from + y, rows[y])
  }
}

inline fn add_row(row: [[i32; 16]; part_count], weight: i32, edit sums: Sums) {
  claim has_share(old sums, sums, row, weight)

  for part in 0..part_count {
    lights = row[part]
    for x in 0..8 {
      sums[part][x] = sums[part][x] +% (Int(lights[2 * x]) * Int(weight))
    }
  }
}

inline fn round(sums: Sums, edit lights: [u16; tile_size]) {
  claim never panics
  claim every at in 0..tile_size { is_rounded(sums, lights, at) }

  for third in 0..3 {
    var merged = [i32(0); 16]
    for x in 0..8 {
      merged[2 * x] = i32.wrap(sums[2 * third][x] >> fraction_bits)
      merged[2 * x + 1] = i32.wrap(sums[2 * third + 1][x] >> fraction_bits)
    }

    for x in 0..16 { lights[16 * third + x] = light.clamped(merged[x]) }
  }
}

inline fn write(lights: [u16; tile_size], edit levels: [u8]) {
  require levels.size <= tile_size
  claim every x in 0..levels.size { levels[x] == light.to_level(lights[x]) }

  for x in 0..levels.size { levels[x] = light.to_level(lights[x]) }
}
