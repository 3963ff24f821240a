// Streams one RGB scan through a Scaler, and prints the most memory that the program held, in
// bytes. It never holds more than a row of the scan itself. It needs Linux, and is only here
// for test/memory.sh.

import lanczos { Dimensions }
import ./peak { peak_bytes }
import ./scans

fn main() -> u8 {
  sides = Env.args().filter_map(arg => arg.to_int())
  if sides.size != 4 or Env.args().size != 4 {
    Log.line("usage: memory WIDTH HEIGHT NEW_WIDTH NEW_HEIGHT")
    return 2
  }

  scan = scans.mottled(Dimensions(sides[0], sides[1]))
  _ = scan.scale_by_rows(Dimensions(sides[2], sides[3]))

  Console.print("{peak_bytes()}")
  0
}
