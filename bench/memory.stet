// Streams one RGB scan through a Scaler, and prints the most memory that the program held, in
// bytes. It never holds more than a row of the scan itself. It needs Linux, and is only here
// for test/memory.sh.

import lanczos { Dimensions, Scaler }
import ./peak { peak_bytes }

fn main() -> u8 {
  sides = Env.args().filter_map(arg => arg.to_int())
  if sides.size != 4 or Env.args().size != 4 {
    Log.line("usage: memory WIDTH HEIGHT NEW_WIDTH NEW_HEIGHT")
    return 2
  }

  source = Dimensions(sides[0], sides[1])
  row = List.filled_by(source.width * 3, at => u8.wrap(at * 7))
  var scaler = Scaler(source, Dimensions(sides[2], sides[3]), :rgb)
  for _ in 0..source.height { scaler.add_row(row) }
  _ = scaler.finish()

  Console.print("{peak_bytes()}")
  0
}
