# Reviews

## 2027-01-06, at 39e6b62
No bug found. Six things are left for the owner to decide, below.

### What was tried
All of it went through a separate project that added the package as README.md says.
- README.md's three examples print what they say.
- About 15,000 random cuts, in lists that mix all sizes, turns and edges, often at the scan's edge. The scans were noise, black and white, or nearly black, from 1 by 1 to 20,000 wide or 60,000 tall. Each had the dimensions of a floating-point filter written for this review, and was within 0.56 of a level of it. The bytes were the same whole and by rows, on 1, 3 and 4 cores, without AVX-512 and in a development build.
- The longest side, shrunk to one pixel, shrunk by one and made from one. A scan of 4.9 GB, a result of 4.4 GB, 8,000 cuts of one column each, and a page in tiles at six reductions. All agree whole and by rows.
- Every flat gray through each kind of size and edge, an empty list, areas with the largest and smallest Ints, and reductions out of range.
- Hairlines of several pitches, from barely shrunk to 60 to 1. The borders are as README.md says.

`stet release` and other processors weren't tried.

### For the owner to decide
1. **Lines ripple when a picture is only slightly shrunk.** A 1200 by 1200 scan of alternate black and white columns, in a frame of 1100 by 1100, has levels from 111 to 236, in bands 11 pixels apart. In a frame of 1000 it has 155 to 214. A row of it is within 2 of 188 from about 1.4 to 1. Rule 2 in NOTES.md promises no ripple, and sets no least reduction. This isn't counted as a bug, since Lanczos-3 in floating point does the same, within 0.5, and SPEC.md asks for that match. Should the rule have a limit, or the filter be wider there?
2. **Lines that still show in the result can change its brightness.** A row of 1,200 black pixels with every 24th white has the light of level 57.5. Scaled to 150 it has that of 64.4, and scaled to 50, of 56.7. White with every 8th pixel black goes from 240.4 to 237.9 at 2 to 1. That comes with clamping the overshoot, which SPEC.md asks for.
3. **A reduced cut that's alone takes nothing in,** which is NOTES.md's open question. Alone is the default, so most stamps are off the scale, by less than one output pixel. In the ticket's 12 by 1 scan, (1, 0, 7, 1) alone and reduced by 3 is 140 213 163. With two more columns it would be 153 204 171.
4. **Tiles in place at one reduction can disagree where the scan ends.** Take a 1001 by 1 scan of black and white bars 40 wide, reduced by 8. (0, 0, 504, 1) and (504, 0, 497, 1), side by side, differ from (0, 0, 1001, 1) by up to 100 levels. The ticket asks for that spreading. README.md's list of proofs said "no seam" without its conditions.
5. **Two extreme stretches take a minute or more.** 48 by 100,000 of RGB to 1,048,576 by 1 takes 147 s, as README.md warns. It doesn't warn of the other way: 1,048,576 by 1 to 1 by 1,048,576 takes about 70 s in `scale` or `cut_up`, and 0.2 s by rows. No likely scan comes near that, and 100,000 by 48 to 10 by 100,000 takes 0.6 s.
6. **A result that's too large for memory ends the program,** and isn't refused. One pixel scaled or cut to 1,048,576 by 1,048,576 does it, whole or by rows. That matters if a caller lets its users type exact dimensions.
