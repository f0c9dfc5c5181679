# Notes

## Open questions
The spec doesn't settle these. The first two can leave an origins.csv that doesn't describe the picture beside it.
1. Should a run that's stopped, or can't save a result, be able to leave old results beside new ones? It can today, and doesn't exit with 0. It could remove the old ones first, so that a folder is never mixed, but then a failed run would lose them.
2. Should a run with `--png` remove an earlier run's filled.ppm and origins.ppm, and the other way round? Today they stay, though origins.csv is replaced. It could remove them, or refuse to run.
3. Should `demo` replace a picture.ppm or a mask.ppm that's already in its folder? It does today, even if they're your own. It could refuse, but then a second demo would need another folder.

## Rules that must always hold
1. What I didn't paint over stays exactly as it was.
2. Every pixel that I painted over is filled, with an exact copy of the pixel that its recorded origin points to.
3. Scenery is only borrowed from patches that lie wholly inside the picture and clear of my paint.
4. The stranger leaves no trace: what was under the paint has no effect on the result.
5. The same picture, mask and seed give the same result, on any number of cores.
6. My picture and my mask are never overwritten.
7. A megapixel picture with a tenth painted out takes seconds at most.

## Other rules
- A mask's pixel is paint if the mean of its channels is 128 or more.
- A mask with no paint gives back the picture unchanged, however small it is.
- If there's paint, and no square of 8 by 8 pixels is clear of it, the fill is refused.
- A file is refused if it has bytes after its last pixel, a side of 2^31 pixels or more, or a comment between its 255 and its pixels.
- Results replace earlier ones of the same name. `fill` refuses to run if one would replace its picture or its mask, or if either is a hidden file that a stopped save left in the folder. `demo` has no inputs, and replaces the picture and the mask in its folder.
- Each file is saved whole, but on its own and in no fixed order, so a run that's stopped, or can't save one of them, may leave some old results beside new ones.
- Runs that share a folder take turns to save, by a lock on it, and wait as long as that takes. On a disk that has no locks they don't, and their results may be mixed.
- An input that changes while it's being read is read again.
- The exit code is 1 if an input can't be used or a result can't be saved, 2 for a wrong command line, and 102 if memory runs out. If the results were saved but the last line can't be printed, it's 101, or 141 for a closed pipe.
- A scrap is a piece of the gap whose pixels share an offset and are joined by their sides.
- Where scraps share a source, the map shows the smaller one. A map with a side under 200 pixels has no threads.
- The seed is 1 unless it's given. In `demo` it also chooses the scenery and where the stranger stands.
- A demo is 50 to 20,000 pixels wide, and 16/25 as high. By default it's 1250 by 800.
