// Rules that take several calls to state. Nothing runs this, but `stet prove` proves it.

import ./lanczos { Dimensions, Image, Scaler }

// A Scaler takes each of a picture's rows, and then gives just what `scale` does. So all that's
// claimed of `scale` holds for it too.
pub fn is_same_by_rows(source: Image, target: Dimensions) -> Bool {
  claim succeeds and result

  var scaler = Scaler(source.dimensions, target, source.layout)
  for y in 0..source.dimensions.height {
    invariant scaler.added() == source.rows()[..y]

    scaler.add_row(source.row(y))
  }

  scaler.finish() == lanczos.scale(source, target)
}
