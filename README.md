# lanczos
Shrinks finely engraved scans, such as stamps, to thumbnails that keep their brightness and don't ripple. It converts pixels to linear light, filters across and then down with integer Lanczos-3 weights, and converts back. It shares a large picture among the cores, and gives the same bytes on any number of them. It uses no files or other ports.

## Using it
Add this folder to your project with `stet add PATH stamps/lanczos`.

```stet
import stamps/lanczos { Dimensions, Image, Scaler }

fn main() {
  // 600 by 400 pixels of alternate black and white lines.
  pixels = List.filled_by(600 * 400, at => u8(at % 2 * 255))
  scan = Image(Dimensions(600, 400), :gray, pixels)

  small = lanczos.thumbnail(scan, Dimensions(60, 60))
  Console.print("{small.dimensions.width} by {small.dimensions.height}")  // 60 by 40
  Console.print("{small.pixels[0]}")  // 188, which has half of white's light. 128 would be too dark.

  // If you'd rather not hold the whole scan, add each row as your decoder gives it to you.
  var scaler = Scaler(scan.dimensions, small.dimensions, :gray)
  for y in 0..400 { scaler.add_row(scan.row(y)) }
  Console.print("{scaler.finish().pixels == small.pixels}")  // true
}
```

| Call | What it does | Fails with |
|-|-|-|
| `Dimensions(width, height)` | Checks that each side is 1 to 1,048,576 pixels | `BadDimensions` |
| `dimensions.fit_within(frame)` | Shrinks dimensions to fit in a frame, keeping their shape | |
| `Image(dimensions, layout, pixels)` | Takes 8-bit sRGB pixels, `:gray` or `:rgb`, from the top row down with no padding | `WrongByteCount` |
| `thumbnail(image, frame)` | Shrinks an image to fit in a frame. It never enlarges | |
| `scale(image, target)` | Scales an image to exactly `target`, smaller or larger | |
| `Scaler(source, target, layout)` | Starts to scale a picture a row at a time | |
| `scaler.add_row(row)` | Takes the next row | `WrongByteCount`, `WrongRowCount` |
| `scaler.finish()` | Returns the image, once every row has been added | `WrongRowCount` |

## The demo
    stet build demo/main.stet -o tmp/demo
    tmp/demo tmp/samples

This engraves a stamp and saves it as scan.ppm, with its thumbnail.ppm. Beside them is careless.ppm, made by averaging levels, which is too dark and has ripples in its sky.

## Precision and edges
**Every sample is within 0.75 of a level (of 255) of the same filter's unrounded result in floating point,** and so within 1 of its rounded result. Rounding to a byte accounts for 0.5. Keeping light in 16 bits adds at most 0.13, near black. The 30-bit weights add at most 0.12, for reductions of up to 4,000 to 1. Past that, the tolerance rests on tests alone.

Overshoot is kept between the passes, and clamped once at the end. Past an edge, the picture continues as its mirror image about the last pixel's center. Where lines run off the scan, a trace of them can remain in the outer three pixels of the thumbnail.

## Speed and memory
    stet build demo/batch.stet -o tmp/batch
    tmp/batch 5

This times a collector's batch of 36 scans, 575 megapixels in all, each shrunk to three frames. Half are given whole and half a row at a time. The machine is a shared Xeon, and when it's busy they take up to half as long again.

| A batch | Four cores | One core |
|-|-|-|
| With AVX-512 | 0.66 s | 1.9 s |
| With only AVX2 | 2.2 s | 5.5 s |

A page of 8000 by 6000 in RGB takes 15 to 30 ms whole, or 25 to 40 ms by rows, since those have to be copied. demo/benchmark.stet times some odder shapes.

Without AVX-512, a program should use `stet release`. A plain `stet build` doesn't let a package choose its code by processor, and takes 1.5 to 2 times as long there. `STET_CORES=1` keeps the work on one core. So does calling it in a server's request, as with any parallel loop.

Besides the weights and the result, which is allocated at the start, a Scaler holds:
- A batch of source rows. That's 16 of them, or about 128 KB if they're short.
- Their light, for about seven output pixels' width at a time, at 2 bytes a sample.
- A band of unfinished output rows, at 8 bytes a sample. Shrinking needs at most six of those. Enlarging needs about six times the enlargement.
- Finished rows that haven't yet been copied to the result. That's about 256 KB, plus what one batch finishes.

A program that streams that page to 150 by 112 peaks at 3 MB, and to 1600 by 1200 at 10 MB. `scale` and `thumbnail` read their source in place, and hold the light and a band for each core.

## How it works
Sixteen rows are filtered at once, with each in a lane of a vector.

| In src/ | What it does |
|-|-|
| kernel.stet | Works out the weights |
| decode.stet | Converts a block of 16 rows to light |
| across.stet | Filters them across, with each weight split into two i16s |
| down.stet | Adds them to the output rows, and converts those back |
| region.stet | Runs those for one rectangle of the output, and keeps its band |
| whole.stet, strips.stet | Give each core some rows of a whole picture's output, or some columns of a streamed one's |

None of that changes an answer. tests/plain.tests has the same filter a sample at a time, and is the one to read first.

## What's proved
- Every set of weights sums to exactly one.
- Looking up 64 levels by shuffles gives the same light as looking them up one at a time.
- Converting back takes light at or below black's to 0, and light at or above white's to 255. That the passes hand it the right light is only tested.
- Dimensions, an image's bytes and a Scaler's rows are accepted exactly when they fit. A refused row changes nothing, and `finish` succeeds only when every row has been added.
- `scale` returns the dimensions that were asked for, and a thumbnail is no larger than its frame or its source.

These cover calls that return. That none panics is only tested.

## What's checked at run time
The magnitudes of each set of weights are checked to total at most two, as the set is made. The pass across also checks that the weights' parts fit before it chooses where to split them. Those are what rule out overflow, by the reasoning in src/across.stet and src/down.stet. Indexes and conversions that aren't proved safe are checked too.

## What's only tested
- The weights and the pixels are exactly those of the plain integer filter in tests/plain.tests, whole or by rows, and however the work is shared.
- The pass across gives exact sums without overflow, even on the rows that make them largest, and keeps a flat row of light exactly as it was.
- A flat color comes out exactly the same from end to end. The tables are tested on all 256 levels.
- Overshoot doesn't wrap in the pass down.
- The tolerance, against the floating-point filter in tests/reference.tests. The 4,000 to 1 above is worked out by hand.
- Hairlines of several pitches and slopes shrink to an even gray with the same light, and a stamp keeps its brightness.
- A thumbnail keeps its source's shape.
- The size of the band, and the speed.
