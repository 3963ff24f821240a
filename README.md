# lanczos
Shrinks finely engraved scans, such as stamps, to thumbnails that keep their brightness and don't ripple. It converts pixels to linear light, filters across and then down with integer Lanczos-3 weights, and converts back. It uses no files, threads or other ports.

## Using it
Add this folder to your project with `stet add PATH stamps/lanczos`.

```stet
import stamps/lanczos { Dimensions, Image, Scaler }

fn main() {
  // 600 by 400 pixels of alternate black and white lines.
  pixels = List.filled_by(600 * 400, at => u8(at % 2 * 255))
  scan = Image(Dimensions(600, 400), :gray, pixels)

  small = lanczos.thumbnail(scan, Dimensions(60, 60))
  Console.print("{small.dimensions.width} by {small.dimensions.height}")  // 60 by 40
  Console.print("{small.pixels[0]}")  // 188, which has half of white's light. 128 would be too dark.

  // If you'd rather not hold the whole scan, add each row as your decoder gives it to you.
  var scaler = Scaler(scan.dimensions, small.dimensions, :gray)
  for y in 0..400 { scaler.add_row(scan.row(y)) }
  Console.print("{scaler.finish().pixels == small.pixels}")  // true
}
```

| Call | What it does | Fails with |
|-|-|-|
| `Dimensions(width, height)` | Checks that each side is 1 to 1,048,576 pixels | `BadDimensions` |
| `dimensions.fit_within(frame)` | Shrinks dimensions to fit in a frame, keeping their shape | |
| `Image(dimensions, layout, pixels)` | Takes 8-bit sRGB pixels, `:gray` or `:rgb`, from the top row down with no padding | `WrongByteCount` |
| `thumbnail(image, frame)` | Shrinks an image to fit in a frame. It never enlarges | |
| `scale(image, target)` | Scales an image to exactly `target`, smaller or larger | |
| `Scaler(source, target, layout)` | Starts to scale a picture a row at a time | |
| `scaler.add_row(row)` | Takes the next row | `WrongByteCount`, `WrongRowCount` |
| `scaler.finish()` | Returns the image, once every row has been added | `WrongRowCount` |

## The demo
    stet build demo/main.stet -o tmp/demo
    tmp/demo tmp/samples

This engraves a stamp and saves it as scan.ppm, with its thumbnail.ppm. Beside them is careless.ppm, made by averaging levels, which is too dark and has ripples in its sky.

## Precision and edges
**Every sample is within 0.75 of a level (of 255) of the same filter's unrounded result in floating point,** and so within 1 of its rounded result. Rounding to a byte accounts for 0.5. Keeping light in 16 bits adds at most 0.13, near black. The 30-bit weights add at most 0.12, for reductions of up to 4,000 to 1. Past that, the tolerance rests on tests alone.

Overshoot is kept between the passes, and clamped once at the end. Past an edge, the picture continues as its mirror image about the last pixel's center. Where lines run off the scan, a trace of them can remain in the outer three pixels of the thumbnail.

## Speed and memory
    stet build demo/benchmark.stet -o tmp/benchmark
    tmp/benchmark

| 8000 by 6000 (48 megapixels), on one Xeon core | Time |
|-|-|
| RGB, to 400 by 300 | 0.2 s |
| Gray, to 400 by 300 | 0.07 s |
| RGB, to 2000 by 1500 | 0.3 s |

Besides the weights and the result, a Scaler holds the latest row and a band of unfinished output rows, at 8 bytes a sample. Shrinking needs at most six of those. Enlarging needs about six times the enlargement.

## What's proved
- Every set of weights sums to exactly one.
- In the pass across, no weighted sum overflows, and a flat row of light stays exactly as it was.
- Converting back takes light at or below black's to 0, and light at or above white's to 255.
- Dimensions, an image's bytes and a Scaler's rows are accepted exactly when they fit. A refused row changes nothing, and `finish` succeeds only when every row has been added.
- `scale` returns the dimensions that were asked for, and a thumbnail is no larger than its frame or its source.

These cover calls that return. That none panics is only tested.

## What's checked at run time
The magnitudes of each set of weights are checked to total at most two, as the set is made. That's what rules out overflow. Indexes and conversions that aren't proved safe are checked too.

## What's only tested
- A flat color comes out exactly the same from end to end, since the tables and the pass down have no such proof. The tables are tested on all 256 levels.
- Overshoot doesn't wrap in the pass down.
- The tolerance, against the floating-point filter in tests/reference.tests. The 4,000 to 1 above is worked out by hand.
- Hairlines of several pitches and slopes shrink to an even gray with the same light, and a stamp keeps its brightness.
- A thumbnail keeps its source's shape.
- The size of the band, and the speed.
