# Notes

## Open questions
None.

## Rules that must always hold
1. What I didn't paint over stays exactly as it was.
2. Every pixel that I painted over is filled, with an exact copy of the pixel that its recorded origin points to.
3. Scenery is only borrowed from patches that lie wholly inside the picture and clear of my paint.
4. The stranger leaves no trace: what was under the paint has no effect on the result.
5. The same picture, mask and seed give the same result, on any number of cores.
6. My picture and my mask are never overwritten.
7. A megapixel picture with a tenth painted out takes seconds at most.
