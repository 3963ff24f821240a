fn halves(pair: i32) -> (Int, Int) { (Int(i16.wrap(pair)), Int(pair >> 16)) }

test "both ways of looking up agree on every level, in each of a word's bytes" {
  for start in 0..256 by 16 {
    var words = [u32(0); 16]
    for k in 0..16 {
      for byte in 0..4 { words[k] |= u32((start + k + 67 * byte) % 256) << (8 * byte) }
    }

    expect by_shuffles(words) == one_at_a_time(words)
  }
}

test "a chunk has each row in a lane, and is black past the end of the pixels" {
  (channels, rows, number) = (each(1, 3), each(1, 16, 17), each(0, 1))
  row_size = 66
  pixels = List.filled_by(rows * row_size, at => u8(at * 7 % 256))

  var lights = List.filled(chunk_size, [i32(0); block_rows])
  block = Block { pixels, row_size }
  if channels == 1 {
    chunk<1>(block, number, edit lights)
  } else {
    chunk<3>(block, number, edit lights)
  }

  for at, pairs in lights {
    for y in 0..block_rows {
      first = y * row_size + 60 * number + at / channels * 2 * channels + at % channels
      wanted = [first, first + channels].map(byte => {
        Int(light.from_level(pixels.get(byte) else 0)) - light.middle
      })

      expect halves(pairs[y]) == (wanted[0], wanted[1])
    }
  }
}
