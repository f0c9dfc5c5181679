# Notes

## Open questions
None.

## Rules that must always hold
The gap is my paint and its margin. The margin is every other pixel that isn't kept and is at most N across and N up or down from a painted one, where N is `--grow`.

1. What's outside the gap stays exactly as it was. So nothing farther than N pixels from my paint changes, and nor does whoever I keep, however wide the margin.
2. Every pixel of the gap is filled, with an exact copy of the pixel that its recorded origin points to.
3. Scenery is only borrowed from patches that lie wholly inside the picture and clear of the gap and of whoever I keep.
4. Nobody leaves a trace in the gap. Its old colors have no effect on any result, and those of whoever I keep have none on a filled pixel or its origin.
5. The same picture, masks, margin and seed give the same result, on any number of cores.
6. No command, `demo` included, ever changes a picture, a mask or a keep mask of mine, unless I piped it in. A refused demo changes none of the folder's files.
7. A megapixel picture with a tenth painted out takes seconds at most. A margin of any width takes about as long as painting that gap by hand.
8. The program reads only what the command line names, and writes only in the output folder.
9. No keep mask that I give is ever dropped without a word.

## Other rules
- A mask's pixel is paint, and a keep mask's is marked, if the mean of its channels is 128 or more.
- A mask with no paint gives back the picture unchanged, however small it is, however much is kept and however wide the margin.
- The margin carries on beyond a kept sliver, and paint that the keep mask also marks has a margin like any other.
- If there's paint, and no square of 8 by 8 pixels is clear of the gap and of the kept pixels, the fill is refused. With `--keep` the message names both masks, even if nothing is kept.
- The warning that a keep mask has no white comes after the results are saved and before the last line, so a fill that fails has none. A mark that's painted over is still a mark.
- A keep mask of another size is refused, even if there's no paint. A fault in the picture or the mask, its size included, is reported before any in the keep mask, and a lack of scenery after them all.
- A file is refused if it has bytes after its last pixel, a side of 2^31 pixels or more, or a comment between its 255 and its pixels.
- A result can't be saved if a symbolic link has its name. A save replaces any other file of that name, and clears away the hidden file that a stopped one left. `fill` refuses to run if any of its inputs would be lost in either way.
- A link in the output folder whose target is spelled as a place outside, with no name of that folder in it, counts as leading out, even if another link would lead back in.
- A symbolic link, or a file that can't be read, is in a demo's way whatever it holds. If several names are taken, the refusal names the first of picture, mask and keep.
- A file that takes one of a demo's names after the demo has looked at them is kept. Unless it has the demo's bytes, that's a failed save and not a refusal, so the made-up picture and mask may have been saved by then.
- The results are saved in no fixed order.
- On a disk that has no locks, a demo fails as busy if it meets another's save of its picture or one of its masks, or until the hidden file that a stopped one left is removed.
- The exit code is 1 if an input can't be used, a demo is refused or a result can't be saved, 2 for a wrong command line, and 102 if memory runs out. If the results were saved but the last line can't be printed, it's 101, or 141 for a closed pipe.
- A scrap is a piece of the gap whose pixels share an offset and are joined by their sides. Kept pixels aren't in the gap, so they join nothing.
- Where scraps share a source, the map shows the smaller one. A map with a side under 200 pixels has no threads. The gap's outline and the threads are drawn over the kept area.
- Of any option but `--keep` that's given more than once, the last counts.
- In `demo` the seed also chooses the scenery and where the stranger stands.
- The demo's friend stands just left of the stranger. The paint stops at her edge, and her keep mask marks exactly her.
- A demo is 50 to 20,000 pixels wide, and 16/25 as high. By default it's a beach of 1250 by 800.
