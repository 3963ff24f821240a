# Notes

## Rules that must always hold
1. A flat color comes out exactly the same at any size, right up to the edges, since every set of weights sums to exactly one. In a cut, it does so wherever all that the filter reaches is that color.
2. Fine black and white lines shrink to an even gray with the same light. That covers lines along the rows or columns, a whole number of pixels apart, that repeat at least three times in four output pixels, which is 1.5 to 1 or more for alternate lines. Outside the outer three pixels, every sample is then within 2 levels of the gray that gives off the same light. Coarser lines may ripple or move the brightness.
3. Overshoot stops at black or white. It never wraps around.
4. No sample is farther from what the same filter gives in floating point than README.md's tolerance. That's 0.75 of a level in 255, for reductions of up to 4,000 to 1. A cut goes by the reduction of what it takes in.
5. Only a band of intermediate rows is in memory. Of all that a Scaler holds, only the weights and the result grow with the scan's height. Cutting by rows holds neither the page nor a whole area, and a cut that the rows haven't reached, or have passed, holds little more than its weights and its result.
6. Input that doesn't fit is refused, and is never padded, trimmed or made into a wrong picture. That covers pixels that don't fit their stated size, an area that's empty or partly outside the scan, and a reduction that isn't a whole number from 1 to 4,000. The first cut with such an area refuses the whole list, and a reduction is refused with its number. Both happen before any row is taken.
7. The result is the same to the byte, whole or by rows, on any processor and any number of cores. A cut's bytes depend only on the scan and that cut, and never on the other cuts.
8. Cuts in place leave no seam. Where two have the same ratios across and down, and their output pixels line up on the scan, the pixels that they share are the same to the byte. Scaling the whole scan counts as such a cut. A reduced cut has the ratios of what it takes in.
9. Nothing outside its area ever shows in a cut that's alone. Its bytes are those from copying the area out and scaling that. So a reduced cut that's alone takes in nothing past its area.
10. A cut's size describes the picture after its turn, which only rearranges the scaled pixels. A reduced picture's sides before the turn are its area's divided by the reduction and rounded up, wherever the area lies in the scan. Where both of the area's sides are multiples of the reduction, the bytes are those from asking for the same dimensions exactly.
11. A scan of a few tens of megapixels takes a few seconds at most to shrink. Filtering a cut takes time by the size of what it takes in, not the page's. A scan that's given whole never takes far longer than the same scan given by rows, whatever its shape and the result's.
12. A program that uses the package as README.md describes can be proved and released, whichever of its calls it uses or leaves out, and gives the same bytes once it's released.
