# lanczos
This Stet package makes faithful thumbnails of finely engraved scans, such as stamps. Careless shrinking turns an engraving's hairlines into dark, rippling patches, but these thumbnails keep their brightness and stay even. The package can also cut every stamp from an album page in one pass.

You give it pixels and get pixels back, and it uses no files or other ports. It shares a large picture among the cores, and gives the same bytes on any number of them.

## Making a thumbnail
Add this folder to your project with `stet add PATH stamps/lanczos`, where PATH is the folder's path. Each example here is a whole program.

```stet
import stamps/lanczos { Dimensions, Image, Scaler }

fn main() {
  // 600 by 400 pixels of alternate black and white lines.
  pixels = List.filled_by(600 * 400, at => u8(at % 2 * 255))
  scan = Image(Dimensions(600, 400), :gray, pixels)

  small = lanczos.thumbnail(scan, Dimensions(60, 60))
  Console.print("{small.dimensions.width} by {small.dimensions.height}")  // 60 by 40
  Console.print("{small.pixels[0]}")  // 188, which has half of white's light. 128 would be too dark.

  // If you'd rather not hold the whole scan, add each row as your decoder gives it to you.
  var scaler = Scaler(scan.dimensions, small.dimensions, :gray)
  for y in 0..400 { scaler.add_row(scan.row(y)) }
  Console.print("{scaler.finish().pixels == small.pixels}")  // true
}
```

| Call | What it does | Fails with |
|-|-|-|
| `Dimensions(width, height)` | Checks that each side is 1 to 1,048,576 pixels | `BadDimensions` |
| `dimensions.fit_within(frame)` | Shrinks dimensions to fit in a frame, keeping their shape | |
| `Image(dimensions, layout, pixels)` | Takes 8-bit sRGB pixels, `:gray` or `:rgb`, from the top row down with no padding | `WrongByteCount` |
| `thumbnail(image, frame)` | Shrinks an image to fit in a frame. It never enlarges | |
| `scale(image, target)` | Scales an image to exactly `target`, smaller or larger | |
| `Scaler(source, target, layout)` | Starts to scale a picture a row at a time | |
| `scaler.add_row(row)` | Takes the next row | `WrongByteCount`, `WrongRowCount` |
| `scaler.finish()` | Returns the image, once every row has been added | `WrongRowCount` |

A thumbnail that's been shrunk fills its frame along one side. The other side is rounded to the nearest pixel, with a half rounded up, and is never less than one.

A row that's refused changes nothing. A row of the wrong size is refused with `WrongByteCount`, even if it's also one too many.

## Cutting up a page
Give a scan and a list of cuts, and you get a picture for each, in the list's order and the scan's layout. Cuts may overlap, repeat and come in any order.

```stet
import stamps/lanczos { Area, Cut, Cutter, Dimensions, Image }

fn main() {
  page = Image(Dimensions(3000, 2000), :rgb, List.filled(3000 * 2000 * 3, u8(200)))
  frame = Dimensions(150, 150)
  cuts = [
    // A stamp, one that's mounted on its side, and a close-up from inside the first.
    Cut { area: Area(200, 200, 1000, 1200), size: :frame(frame) },
    Cut { area: Area(1500, 200, 1200, 1000), size: :frame(frame), turn: :quarter },
    Cut { area: Area(500, 600, 400, 300), size: :exactly(Dimensions(200, 150)), edges: :in_place },
  ]

  pictures = lanczos.cut_up(page, cuts)
  for picture in pictures {
    // 125 by 150, 125 by 150 and 200 by 150
    Console.print("{picture.dimensions.width} by {picture.dimensions.height}")
  }

  // Or add each row once, and never hold the page.
  var cutter = Cutter(page.dimensions, cuts, :rgb)
  for y in 0..2000 { cutter.add_row(page.row(y)) }
  Console.print("{cutter.finish() == pictures}")  // true
}
```

| Field | What it holds |
|-|-|
| `area` | It's an `Area(left, top, width, height)`, in whole pixels from 0 at the scan's top left. |
| `size` | `:exactly(dimensions)` may enlarge or stretch the area, and `:frame(dimensions)` fits it as `thumbnail` does. Both describe the picture after its turn. `:reduced(reduction)` is for stamps at one scale, as below. A list may mix all three. |
| `turn` | It's `:unturned` by default, or `:quarter`, `:half` or `:three_quarters` clockwise. A turn only moves the scaled pixels. |
| `edges` | It's `:alone` by default, or `:in_place`. |

**Choose `:alone` for a whole stamp.** You get the bytes that you would by copying the area out and scaling that, so the page and the neighboring stamps never show. Inside an engraving, it can leave the false border that's described under "Fine lines and edges".

**Choose `:in_place` for a close-up, or for tiles that have to join.** The filter reads the scan's real pixels around the area, and mirrors only at the scan's own edges, so the area's edges leave no border. Where two such cuts have the same ratios and their pixels line up on the scan, the pixels that they share are the same to the byte. That includes `scale` of the whole scan. Around a whole stamp, it lets the page tint the outer pixels.

| Call | What it does | Fails with |
|-|-|-|
| `cut_up(image, cuts)` | Returns a picture for each cut | `BadArea` |
| `Cutter(scan, cuts, layout)` | Starts to cut up a scan of those dimensions a row at a time | `BadArea` |
| `cutter.add_row(row)` | Takes the next row, even if no cut needs it | `WrongByteCount`, `WrongRowCount` |
| `cutter.finish()` | Returns the pictures, once every row has been added | `WrongRowCount` |

An area with a side under 1, or with any part outside the scan, refuses the whole list. `BadArea` has the first such cut's `place` in the list, from 0, its `area`, and the dimensions of the `scan`.

### Stamps at one scale
A frame makes every stamp about as large as the next. To compare their sizes and perforations, give them all the same reduction.

```stet
import stamps/lanczos { Area, Cut, Dimensions, Image, Reduction }

fn main() {
  page = Image(Dimensions(6000, 4000), :gray, List.filled(6000 * 4000, u8(200)))
  one_in_twelve = Reduction(12)
  cuts = [
    Cut { area: Area(200, 200, 3000, 3600), size: :reduced(one_in_twelve) },
    Cut { area: Area(3600, 200, 1800, 2160), size: :reduced(one_in_twelve) },
  ]

  for picture in lanczos.cut_up(page, cuts) {
    // 250 by 300 and 150 by 180
    Console.print("{picture.dimensions.width} by {picture.dimensions.height}")
  }
}
```

`Reduction(n)` takes a whole number from 1 to 4,000. Any other fails with `BadReduction`, whose `factor` is that number. Each side of the picture is the area's divided by n, rounded up, wherever the area lies, and the picture is then turned. Each output pixel lies over n by n of the scan's, from the area's top left.

**The scale isn't always exact along a side that isn't a multiple of n.**
- **In place,** the cut takes in the next few columns on the right, or rows below, to make up its last pixel, which keeps the scale exact. If the scan ends too soon, it takes those that there are, and spreads that side evenly over the same number of pixels.
- **Alone,** the cut takes in nothing, since nothing outside its area may show. So it always spreads such a side.

A side that's spread comes out too long, by less than one output pixel in all. Reduced by 8, a side of 1,001 becomes 126 pixels, which is 7.94 to 1. That's another ratio, so it needn't join its neighbors without a seam. For an exact scale with either kind of edge, make the area's sides multiples of n.

## Limits to know about
### Pictures and memory
**Pictures are 8-bit sRGB, in gray or RGB.** Convert 16-bit scans, other color profiles and transparency first.

**A result that's too large for memory ends the program.** `scale`, a Scaler and a cut with `:exactly` don't refuse one, whole or by rows, since no one limit suits every machine. So bound any sizes that your users type.

**Cutting by rows can take more memory than holding the page,** if a cut is greatly enlarged or very many are tall. On a page of 144 MB, one pixel enlarged to 4000 by 4000 peaks at 495 MB by rows and 195 MB whole. A thousand cuts of 8 by 6000, in place and reduced by 8, peak at 196 MB by rows and 150 MB whole.

### What can be slow
**Making a tall scan or area much wider is slow.** Every source row is filtered to the target's width, so it takes far longer than either's size suggests. Scaling 8000 by 6000 in RGB to 1,048,576 by 1 takes 5 to 12 s, and a taller source can take minutes. Scale the height first in that case. `thumbnail` never widens, so it isn't affected. The opposite stretch isn't either, and 1,048,576 by 1 to 1 by 1,048,576 takes about 0.3 s.

**A result of eight rows or fewer uses one core if the scan is given whole.** A scan takes about as much work whole as by rows, whatever its shape and the result's, but a whole scan's result is shared among the cores by its rows. So making a tall scan that short and very wide takes up to four times as long whole as by rows, on four cores.

**Without AVX-512, build your program with `stet release`.** A plain `stet build` doesn't let a package choose its code by processor, and the work then takes 1.5 to 2 times as long. A program's first release takes a minute or two, since it proves some of this package's claims again.

**A call in a server's request stays on one core,** as any parallel loop does. Setting `STET_CORES=1` also keeps the work on one core.

### Fine lines and edges
**Fine lines shrink to an even gray, within a limit.** It covers black and white lines along the rows or columns, a whole number of pixels apart, that repeat at least three times in four output pixels. For alternate lines, that's a reduction of 1.5 to 1 or more. Outside the outer three pixels, every sample is then within 2 levels of the gray that gives off the same light.

**Coarser lines may ripple or move the brightness.** Shrunk to 1,100, a scan of 1,200 alternate columns ripples from 111 to 236. A black row of 1,200 with every 24th pixel white has the light of level 57.5, but shrunk to 150 it has that of 64.4, since its overshoot is clamped.

**The scan's outermost pixels count about half as much as the others.** Past an edge, the picture continues as its mirror image about the last pixel's center. That keeps alternate black and white lines even right up to the edge.

**Other hairlines that reach an edge can leave a pale or dark border** in the thumbnail's outer three pixels. For lines along the edge, 3 or 4 pixels apart, the outermost is up to about 12 levels off at 8 to 1, and 4 at 20 to 1. Coarser or slanting lines can leave more. A plain margin as wide as those three pixels avoids it, and so does a cut in place that's as far from the scan's edges.

### Precision
The package uses a Lanczos-3 filter, in integers. The tolerance is how far a sample can be from the same filter's unrounded result in floating point. It depends on the side that shrinks the most, which for a cut is a side of its area, with whatever it takes in. A reduced cut is always in the first row.

| Reduction | Tolerance, in levels of 255 |
|-|-|
| **Up to 4,000 to 1,** or any enlargement | **0.75** |
| Up to 12,000 to 1 | 1 |
| Greater | 5.7 |

Rounding to a byte accounts for 0.5. Keeping light in 16 bits adds at most 0.13, near black. The rest is from the weights, which are each off by up to 2^-30. That adds at most 0.03 for each 1,000 to 1, until a kernel covers the longest side. Those errors nearly cancel unless a picture is drawn to match them, so noise stays within 0.75 even there. The worst picture that's been found is just under 1.2 away, at 210,000 to 1.

## What's proved
These hold for every picture and every size:
- **Each output sample is exactly what the plain filter in src/model.stet gives.** That's the weighted sum across, rounded, and then the weighted sum down, rounded, clamped and converted to a level. It holds for `scale`, `thumbnail` and a Scaler, however the work is shared among the cores, and with or without AVX-512. So a Scaler gives the same bytes as `scale` (proved.stet).
- **No sum loses anything to overflow,** in either pass. That rests on a check of the weights at run time, as below.
- **Overshoot never wraps around.** Light at or below black's comes out as 0, and light at or above white's as 255.
- **A flat color comes out exactly the same,** right up to the edges. Every set of weights sums to exactly one, the pass across keeps a flat row's light as it was, and each level comes back from light as itself.
- **A thumbnail keeps its shape.** A scan that fits the frame keeps its size. Otherwise one side fills the frame, and the other is in proportion to the nearest pixel, or is one pixel if that would be less. It's never larger than the frame or the scan. `scale` returns the dimensions that were asked for.
- Dimensions, an image's bytes and a Scaler's rows are accepted exactly when they fit. A refused row changes nothing, and `finish` succeeds just when every row has been added. Each refusal has the right reason and the right numbers.
- Filtering a block of 16 rows allocates no memory. The compiler checks that here, but not in a caller's build.

These hold for every scan and every list of cuts (lanczos.stet and proved.stet):
- **A cut's bytes depend only on the scan and that cut.** They're what the same plain filter gives with the cut's weights, turned. They're the same whole or by rows, and in any list.
- **A cut that's alone is its area copied out, scaled and turned,** so nothing outside the area shows.
- **Cuts in place leave no seam, where their ratios are the same and their pixels line up on the scan.** The pixels that they share are then the same to the byte. `scale` of the whole scan counts as such a cut. The same reduction isn't always the same ratio, since a side may be spread where the scan ends.
- **A reduced picture's dimensions depend only on its area's sides, its reduction and its turn.** They're the sides divided by the reduction, rounded up and turned.
- **Where both sides are multiples of the reduction, the bytes are those from asking for the same dimensions exactly.**
- A reduced cut in place takes in the columns and rows that make up its last pixels, as many as the scan has. Its bytes are those from cutting that larger area at exactly the same dimensions.
- A reduction is accepted exactly when it's from 1 to 4,000, and a refusal gives the number.
- A turned cut is the unturned one, with its pixels moved clockwise. Each picture has the scan's layout and the size that its cut asks for.
- A list is accepted exactly when every area has a pixel and is inside the scan. A refusal gives the first wrong cut, with the right numbers. A Cutter accepts and refuses rows as a Scaler does.

### Where the proofs stop
- **The plain filter in src/model.stet uses the package's own weights and tables of light.** It's only tested that they're Lanczos-3's and sRGB's. So are the tolerance and the brightness, which depend on them, and that a cut in place is centered on its area and reaches the right distance past it.
- **The proofs cover calls that return.** The loops that sum in the two passes are proved never to panic. That nothing else panics, and that every call ends, is only tested. A result that's too large for memory isn't refused, and ends the program.

### What's checked at run time
The magnitudes of each set of weights are checked to total at most two, as the set is made, and the proofs about overflow rest on that. A set that failed would be a panic, and not a wrong picture. Indexes and conversions that aren't proved safe are checked too.

## What's only tested
- The weights are exactly those of the plain integer filter in tests/plain.tests. The pixels are compared with that filter's too, and the optimized code's with a checksum, with and without AVX-512.
- Samples are within the tolerance of the floating-point filter in tests/reference.tests. For each size that it tries, tests/tolerance.tests works out a limit on the error of every picture. That the table under "Precision" holds for all sizes is worked out by hand.
- Every entry of the tables is sRGB's, rounded, and more light never gives a lower level.
- Lines within the limit under "Fine lines and edges" shrink to an even gray with the same light. tests/lines.tests tries them right up to that limit.
- Slanting hairlines of several pitches that are too fine to show in the result shrink to such a gray too, away from the edges. A stamp keeps its brightness.
- Lines along an edge leave no more of a border than "Fine lines and edges" says.
- A picture that's scaled to its own size comes out unchanged.
- A thumbnail's side that falls halfway is rounded up.
- A row that's both the wrong size and one too many is refused for its size.
- Shrinking needs at most six rows in the band.
- A Scaler's memory as a whole doesn't grow with the scan's height, apart from the weights and the result. test/memory.sh compares the peaks of short and tall scans, on Linux.
- Cuts match the plain filter's bytes, and those in place are within the tolerance. In place, a color comes out exactly where the filter reaches no other.
- A cut holds a band, and takes time, only in the batches that it reads. test/album.sh checks the time and the peak memory of large pages, on Linux.
- A program that adds the package can be proved and released. test/release.sh checks one that calls only `cut_up`. slow/callers.sh checks the examples above and every choice of calls, which takes minutes, so run it by hand after changing a claim or the code under one.
- A scan of 48 megapixels takes a few seconds at most to shrink, which test/large.sh checks. No shape takes far longer whole than by rows, and test/stretch.sh compares the two over a range of shapes.

## The demo
Run these commands in this folder:

    stet build demo/main.stet -o tmp/demo
    tmp/demo tmp/samples

The demo engraves a stamp and saves it as scan.ppm, with its thumbnail.ppm. Beside them is careless.ppm, made by averaging levels, which is too dark and has ripples in its sky.

## Speed and memory
These figures are from a shared Xeon. When it's busy, the work takes up to half as long again.

### Thumbnails
A page of 8000 by 6000 in RGB takes 15 to 30 ms whole, or 25 to 40 ms by rows, since those have to be copied. A program that streams that page to 150 by 112 peaks at 3 MB, and one that streams it to 1600 by 1200 peaks at 10 MB.

    stet build bench/batch.stet -o tmp/batch
    tmp/batch 5

This times a collector's batch of 36 scans, 575 megapixels in all, each shrunk to three frames. Half are given whole and half a row at a time.

| A batch | Four cores | One core |
|-|-|-|
| With AVX-512 | 0.66 s | 1.9 s |
| With only AVX2 | 2.2 s | 5.5 s |

A Scaler allocates its result and works out all of its weights at the start. The weights of the pass down take about 24 bytes for each source row, and up to 100 more for each output row. Only they and the result grow with the height of the scan. It holds four other things:
- It holds a batch of source rows, which is 16 of them, or about 128 KB if they're short.
- It holds their light, for about seven output pixels' width at a time, at 2 bytes a sample.
- It holds a band of unfinished output rows, at 8 bytes a sample. Shrinking needs at most six of those rows, and enlarging needs about six times the enlargement.
- It holds the finished rows that haven't yet been copied to the result. They come to about 256 KB, plus what one batch finishes.

`scale` and `thumbnail` read their source in place, and hold the light and a band for each core.

### Cuts
    stet build bench/album.stet -o tmp/album
    tmp/album stamps rows

This cuts 24 stamps from a page of 8000 by 6000 in RGB, each in two sizes. It takes about 30 ms whole or 45 ms by rows, and 110 ms on one core. The page is 144 MB and the pictures total 11 MB, and by rows the program peaks at 23 MB.

A Cutter holds one batch of rows for all of its cuts. From the first batch that a cut reads to the last, it holds the rest of what a Scaler would. Before that it holds about 200 bytes, and afterward those and its picture. A picture is held twice for a moment, while it's turned.

A cut takes time by its own size, and not the page's. A list of 100,000 small ones takes 0.1 to 0.2 s, whether the page has 100 rows or a million. A reduced cut's size includes what it takes in.

## Working on the package
NOTES.md has the rules that must always hold. A change has to pass `stet prove --thorough`, and then `stet test --thorough --scripts`.

### How it works
The package converts pixels to linear light, filters across and then down with integer Lanczos-3 weights, and converts back. Overshoot is kept between the passes, and clamped once at the end. Sixteen rows are filtered at once, with each in a lane of a vector.

Callers import lanczos.stet. Of the files behind it, read src/model.stet first. `stet doc FILE --code` prints any of the others without its proofs.

| In src/ | What it does |
|-|-|
| model.stet | Says what the package has to compute, a sample at a time. It's never built |
| image.stet, light.stet | Hold pictures and their dimensions, and convert between levels and light |
| kernel.stet | Works out the weights |
| decode.stet | Converts a block of 16 rows to light |
| across.stet | Filters them across, with each weight split into two i16s |
| down.stet | Adds them to the output rows, and converts those back |
| region.stet | Runs those for one rectangle of the output, and keeps its band |
| whole.stet, strips.stet | Give each core some rows of a whole picture's output, or some columns of a streamed one's |
| feed.stet, scaler.stet | Check and batch the rows of a streamed picture, and pass them to its strips |
| cut.stet, turn.stet | Check a cut, choose its kernels, and turn its picture |
| cutter.stet | Gives each cut strips of its own, for just the batches that it reads |
| sharing.stet | Chooses how many runs of rows or strips of columns there are, and how long a batch is |
| grid.stet, proofs/ | Hold the lemmas, and aren't built either |

The rules that take several calls to state are in proved.stet, with one lemma of their own.

### Where the tests are
A module's own tests are beside it in src/. Those in tests/ check the package as a whole.

| In tests/ | What it does |
|-|-|
| scale.tests, lines.tests | Check flat colors, overshoot, thumbnails' sizes and fine lines |
| cut_lists.tests, cut_turns.tests, cut_edges.tests, cut_reductions.tests | Each check one side of cutting, both whole and by rows |
| by_rows.tests | Copies a Scaler and a Cutter partway down a scan, and has them refuse rows |
| exact.tests | Compares the bytes and the weights with those of plain.tests |
| accuracy.tests, tolerance.tests | Compare the levels with those of reference.tests, in noise and in the worst pictures |
| plain.tests, reference.tests | Are the slow integer and floating-point filters. Keep them apart from the package's code and from each other |
| helpers/ | Makes the sizes, pictures and cuts that all of the tests use |

The scripts in test/ check built programs. test/demo.sh runs the demo, test/release.sh releases a caller, and each of the others runs the program of the same name in bench/.

| In bench/ | What it measures | Who runs it |
|-|-|-|
| batch.stet | The time for a collector's batch of thumbnails | You, when you tune the code, and its script |
| album.stet | The time and memory for cutting up large pages | You and its script |
| large.stet | The time for large scans, and some odd shapes | You and its script |
| memory.stet | A Scaler's peak memory | Only its script |
| stretch.stet | The time for one shape, whole and by rows | Only its script |

The other two files there are helpers. scans.stet makes and streams the scans, and peak.stet reads a program's peak memory.
