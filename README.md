# Holiday Snap Vanishing Act

Paint over the stranger in a holiday snap, and `vanish` fills the gap with scenery from elsewhere in
the picture, by coarse-to-fine PatchMatch. A second image shows where each scrap came from.

    stet build -o tmp/vanish

    # Make up a snap, and remove its stranger. The scenes are beach, meadow and wall.
    tmp/vanish demo --scene meadow --png -o tmp/look

    # Fill any picture, given its mask. These two come from the demo.
    tmp/vanish demo -o tmp/snap
    tmp/vanish fill tmp/snap/picture.ppm tmp/snap/mask.ppm --seed 7 -o tmp/result

The picture and the mask are binary PPM or PGM files of the same size, with 8 bits to a channel,
which most image editors can export. The mask is white where you painted, and black elsewhere.
Results are PPM too, or with `--png` they're PNG, which is easier to view but can't be read back.

| In the folder | What it is |
|-|-|
| filled.ppm | The picture without the stranger. |
| origins.ppm | The scenery in gray, with the gap outlined in white. Each scrap has a color, bright in the gap and darker where it came from. A thread joins each of the 16 largest, at a dot, to its source, at a ring. |
| origins.csv | For each filled pixel: its `x,y`, the pixel that it's a copy of, and the top left of that one's source patch. `0,0` is the picture's top left. |
| picture.ppm, mask.ppm | What `demo` made up. |

On four cores, with about a tenth painted out, and counting reading and saving:

| Picture | Time | Memory |
|-|-|-|
| 1 megapixel | 0.06 s | 16 MB |
| 12 megapixels | 0.7 s | 120 MB |
| 24 megapixels | 1.1 s | 205 MB |

`slow/album.py FOLDER tmp/vanish` times the last two. Given several builds, it compares their results.

## How it works
A patch is 8 by 8 pixels of four bytes (red, green, blue and roughness), so a row is one vector
(src/canvas.stet, src/level.stet). The picture is halved until the gap is about two patches across
(src/search.stet), and the gap gets a first guess (src/guess.stet). At each size, every patch that
touches the gap improves its offset by trying its neighbors' and random jumps (src/sweep.stet), and
then the patches vote on the gap's colors (src/blend.stet). The last vote picks a single source for
each pixel (src/elect.stet), and src/fill.stet copies it.

src/plain has the same method written simply. It isn't part of the program. The tests require the
same bytes from both, so to change what a fill looks like, change src/plain first, and then the fast
code and the digests in test/megapixel.py. The fast code only leaves out work that can't matter:
- A perfect match is passed over, and a cost is kept until its pixels change.
- Jumps are screened in batches, by a table of mean colors (src/shades.stet) and then by a few rows
  at a time (src/jumps.stet). Only a patch with a jump that gets through takes its turn in full.
- Votes are counted once at each size, and then amended for the matches that change.
- Files are read and written in pieces, so there's only one copy of the picture in memory.

## What's proved, checked and tested
**Proved:** reading the header of a damaged PPM or PGM file can't panic, and a header is only accepted
if the file has exactly the pixels that it calls for. Reading the pixels is only tested.

**Checked on every run:** the pixels with an origin are exactly the painted ones, and each source
patch lies wholly inside the picture and clear of the mask. The search isn't proved, so the program
stops rather than paste an origin that breaks those rules. The check itself is only tested.

**Only tested:** that pixels outside the mask don't change, and that every filled pixel equals the one
that its recorded origin points to. Those two are proved of the plain version, but not yet of the
program. Also that the program gives the plain version's results; that a fill succeeds whenever some
patch is clear, and looks right; that the same seed gives the same result, on one core or many and
whatever was under the paint; that the files hold what they should, including the map and the list
of origins; that an input is never replaced; and the speed.

`stet test --scripts` runs the scripts too. test/megapixel.py makes its own optimized build to time,
so its limit of 10 s means the same with or without `--thorough`.
