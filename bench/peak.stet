// Reads the most memory that the program has held. It needs Linux.

import io

data NoPeak {}

pub fn peak_bytes() -> Int {
  status = io.read("/proc/self/status")
  line = status.split('\n').first_where(line => line.starts_with("VmHWM:")) else fail NoPeak {}
  kilobytes = line.words().get(1)?.to_int() else fail NoPeak {}
  kilobytes * 1024
}
