# Notes

## Open questions
- SPEC.md leaves the image type to the builder. It's 8-bit sRGB, in gray or RGB. Would the cataloguing program need 16-bit scans, other color profiles or transparency? For now it has to convert those first.
- SPEC.md speaks of shrinking, but also of a flat color "at any size". So enlarging is allowed too, by the same filter.
- SPEC.md asks for a small tolerance. Past a reduction of 12,000 to 1, a contrived picture can be more than a level off. Is that small enough? Limiting a side to 25,000 pixels would keep every result within 0.75, but refuse long scans that work now. Wider weights would too, with slower inner loops.
- SPEC.md leaves the edges to the builder. A scan that's cropped into the engraving can get a pale or dark border, of 12 levels or more at 8 to 1. Is that acceptable? Ignoring what's past the edge, in place of mirroring it, would cut that 12 to 9, but give alternate lines a border of 3.5 where they have none.
- SPEC.md asks for a few seconds at most, and for filtering across and then down. Those conflict when a tall picture is made much wider: 8000 by 6000 to 1,048,576 by 1 takes up to 12 s. Does that matter? Filtering down first would be quick there, but departs from that order, and rounds differently.

## Rules that must always hold
1. A flat color comes out exactly the same at any size, right up to the edges, since every set of weights sums to exactly one.
2. Fine black and white lines shrink to the gray that gives off the same light, and not to a darker or a rippling one. The outer three pixels may differ, as README.md says.
3. Overshoot stops at black or white. It never wraps around.
4. No sample is farther from what the same filter gives in floating point than README.md's tolerance. That's 0.75 of a level in 255, for reductions of up to 4,000 to 1.
5. A scan of a few tens of megapixels takes a few seconds at most to shrink, with only a band of intermediate rows in memory. Of all that a Scaler holds, only the weights and the result grow with the scan's height.
6. Pixels that don't fit their stated size are refused. They're never padded, cut off or made into a wrong picture.
7. The result is the same to the byte, whole or by rows, on any processor and any number of cores.

## Other rules
- The side of a thumbnail that doesn't fill its frame is rounded to the nearest pixel, and is never less than one, however thin the scan is.
- A picture that's scaled to its own size comes out unchanged.
