// Streams one RGB scan through a Scaler, and prints the most memory that the program held, in
// bytes. It never holds more than a row of the scan itself. It needs Linux.

import io
import lanczos { Dimensions, Scaler }

data NoPeak {}

fn main() -> u8 {
  sides = Env.args().filter_map(arg => arg.to_int())
  if sides.size != 4 or Env.args().size != 4 {
    Log.line("usage: memory WIDTH HEIGHT NEW_WIDTH NEW_HEIGHT")
    return 2
  }

  source = Dimensions(sides[0], sides[1])
  row = List.filled_by(source.width * 3, at => u8.wrap(at * 7))
  var scaler = Scaler(source, Dimensions(sides[2], sides[3]), :rgb)
  for _ in 0..source.height { scaler.add_row(row) }
  _ = scaler.finish()

  Console.print("{peak_bytes()}")
  0
}

fn peak_bytes() -> Int {
  status = io.read("/proc/self/status")
  line = status.split('\n').first_where(line => line.starts_with("VmHWM:")) else fail NoPeak {}
  kilobytes = line.words().get(1)?.to_int() else fail NoPeak {}
  kilobytes * 1024
}
