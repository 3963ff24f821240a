# Reviews

## 2027-01-06, at 39e6b62
No bug found. Six things are left for the owner to decide, below.

### What was tried
All of it went through a separate project that added the package as README.md says.
- README.md's three examples print what they say.
- About 15,000 random cuts, in lists that mix all sizes, turns and edges, often at the scan's edge. The scans were noise, black and white, or nearly black, from 1 by 1 to 20,000 wide or 60,000 tall. Each had the dimensions of a floating-point filter written for this review, and was within 0.56 of a level of it. The bytes were the same whole and by rows, on 1, 3 and 4 cores, without AVX-512 and in a development build.
- The longest side, shrunk to one pixel, shrunk by one and made from one. A scan of 4.9 GB, a result of 4.4 GB, 8,000 cuts of one column each, and a page in tiles at six reductions. All agree whole and by rows.
- Every flat gray through each kind of size and edge, an empty list, areas with the largest and smallest Ints, and reductions out of range.
- Hairlines of several pitches, from barely shrunk to 60 to 1. The borders are as README.md says.

`stet release` and other processors weren't tried.

### For the owner to decide
1. **Lines ripple when a picture is only slightly shrunk.** A 1200 by 1200 scan of alternate black and white columns, in a frame of 1100 by 1100, has levels from 111 to 236, in bands 11 pixels apart. In a frame of 1000 it has 155 to 214. A row of it is within 2 of 188 from about 1.4 to 1. Rule 2 in NOTES.md promises no ripple, and sets no least reduction. This isn't counted as a bug, since Lanczos-3 in floating point does the same, within 0.5, and SPEC.md asks for that match. Should the rule have a limit, or the filter be wider there?
2. **Lines that still show in the result can change its brightness.** A row of 1,200 black pixels with every 24th white has the light of level 57.5. Scaled to 150 it has that of 64.4, and scaled to 50, of 56.7. White with every 8th pixel black goes from 240.4 to 237.9 at 2 to 1. That comes with clamping the overshoot, which SPEC.md asks for.
3. **A reduced cut that's alone takes nothing in,** which is NOTES.md's open question. Alone is the default, so most stamps are off the scale, by less than one output pixel. In the ticket's 12 by 1 scan, (1, 0, 7, 1) alone and reduced by 3 is 140 213 163. With two more columns it would be 153 204 171.
4. **Tiles in place at one reduction can disagree where the scan ends.** Take a 1001 by 1 scan of black and white bars 40 wide, reduced by 8. (0, 0, 504, 1) and (504, 0, 497, 1), side by side, differ from (0, 0, 1001, 1) by up to 100 levels. The ticket asks for that spreading. README.md's list of proofs said "no seam" without its conditions.
5. **Two extreme stretches take a minute or more.** 48 by 100,000 of RGB to 1,048,576 by 1 takes 147 s, as README.md warns. It doesn't warn of the other way: 1,048,576 by 1 to 1 by 1,048,576 takes about 70 s in `scale` or `cut_up`, and 0.2 s by rows. No likely scan comes near that, and 100,000 by 48 to 10 by 100,000 takes 0.6 s.
6. **A result that's too large for memory ends the program,** and isn't refused. One pixel scaled or cut to 1,048,576 by 1,048,576 does it, whole or by rows. That matters if a caller lets its users type exact dimensions.

## 2027-01-07, at 09fc366
One bug found, and one more thing for the owner to decide. This review looked where the last one didn't, starting with releases and other machines.

### Bug: a program that calls `cut_up` can't be released
**Input.** Make a project with `stet new DIR tool`, and delete its src/rules.stet, src/main.tests and test/run.sh. Add this package with `stet add PATH stamps/lanczos`. Put README.md's example from "Cutting up a page" or "Stamps at one scale" in src/main.stet, and run `stet release`. One cut of a 2 by 2 scan does it too.

**The right answer** is a released program. SPEC.md asks for a package that other programs import, a release is how a Stet program ships, and README.md itself says that a program should use `stet release`.

**What it did.** It exits with 1, and builds nothing:

    deps/stamps.lanczos/src/whole.stet:15: not proved: it needs a `proved require` to give an answer here, and that leads to `Kernel.end`, which is ordinary code that may panic or never return
    release: FAILED: the claim at deps/stamps.lanczos/src/whole.stet:15 isn't proved.

- It's the same with `--fresh`, `--thorough`, `--no-tests` or `--no-avx512`, and after `stet prove deps`, which passes. The caller's `stet prove` fails in the same way.
- `stet build` works, and the examples then print what they should. `stet release` of the package itself passes, and so did the gate, so neither shows it.
- Programs that use only `thumbnail`, `scale`, a Scaler or a Cutter are released. So until it's mended, a caller can use a Cutter in place of `cut_up`.

### What else was tried
None of this found anything. All but the demo went through separate projects that added the package.
- 4,000 random scans, each scaled and cut by a mixed list. The bytes were the same in a plain build, with `--min`, as Wasm, and in releases with and without AVX-512, which had to cut by rows. Another 600 were the same as JavaScript, and in a release on Valgrind's emulated processor.
- In each of those, a Scaler and a Cutter were refused a row and an early `finish` part way down, and were copied there. The copies were given other rows, and all finished with the right pictures.
- Every area of every row or column of up to 36 pixels, at every size up to 48, with both kinds of edge. None of those 1.6 million cuts panicked or differed by rows, and each was within 0.54 of a floating-point filter written for this review.
- Eight tasks cutting one page at once, whole and by rows, 61 times over. The bytes never changed, and the peak memory only went from 193 to 208 MB.
- A page of 8000 by 6000 in RGB, cut into a pyramid of tiles, swatches of one pixel, single rows, thin columns, large close-ups, and large cuts among small ones. The slowest took 2 s. Small cuts took under 0.1 s on pages from 100 to a million pixels wide.
- Each refusal's message, and the demo run twice, with an odd folder name, and with a file for its folder.

Arm, Mac and Windows weren't tried, since this toolchain can't build for them. Nor was a call from a server.

### For the owner to decide
1. **Cutting by rows can take more memory than holding the page.** On that page of 144 MB, one pixel enlarged to 4000 by 4000 peaks at 495 MB by rows, and 195 MB whole, page included. A thousand cuts of 8 by 6000, in place and reduced by 8, peak at 196 MB by rows and 150 MB whole, for 2 MB of pictures. Neither is counted as a bug, since README.md says what a band and the weights take, and neither is a likely cut.
