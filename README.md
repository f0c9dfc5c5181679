# Holiday Snap Vanishing Act

Paint over the stranger in a holiday snap, and `vanish` fills the gap with scenery from elsewhere in
the picture, by coarse-to-fine PatchMatch. A second image shows where each scrap came from.

    stet build -o tmp/vanish

    # Make up a snap, and remove its stranger. The scenes are beach, meadow and wall.
    tmp/vanish demo --scene meadow --png -o tmp/look

    # Fill any picture, given its mask. These two come from the demo.
    tmp/vanish demo -o tmp/snap
    tmp/vanish fill tmp/snap/picture.ppm tmp/snap/mask.ppm --seed 7 -o tmp/result

    # If the mask stops short of the stranger's edge, widen the gap by 2 pixels all round.
    tmp/vanish fill tmp/snap/picture.ppm tmp/snap/mask.ppm --grow 2 -o tmp/wider

    # Keep a friend out of the gap, with a second mask. The demo makes one up with --friend.
    tmp/vanish demo --friend -o tmp/pair
    tmp/vanish fill tmp/pair/picture.ppm tmp/pair/mask.ppm --keep tmp/pair/keep.ppm -o tmp/kept

The picture and the mask are binary PPM or PGM files of the same size, with 8 bits to a channel,
which most image editors can export. The mask is white where you painted, and black elsewhere.
Results are PPM too, or with `--png` they're PNG, which is easier to view but can't be read back.

`--grow N` widens the gap by a margin round your paint, which gets rid of the outline that a tight mask
leaves. N is from 0, the default, to 100. The margin reaches N pixels across and N up and down, corners
included, so one painted pixel with `--grow 2` makes a gap of 5 by 5. It stops at the picture's edges,
and leaves out whoever you keep. You get just what you would by painting that wider gap by hand, and
your mask's file stays as it is.

`--keep FILE` is a second mask of the same kind and size, which is white on whoever stays. A pixel is
kept if it's marked there and not painted. Nothing is borrowed from kept pixels, and the gap isn't
matched against them, so you get just what you would by painting them out too and pasting them back.

**How closely to mark:** cover all of the friend, and go a few pixels past their edge, hair included.
Any bit that you miss counts as scenery, so it can be copied, or filled if a margin reaches it. Going
over does little harm: it leaves less scenery to match and to borrow, and where both masks are white the
pixel is filled as usual. So it's the paint that has to be exact where the two meet, since what you paint
of a friend goes, and `--grow` won't remove any of the stranger that you marked and didn't paint.

| In the folder | What it is |
|-|-|
| filled.ppm | The picture without the stranger. |
| origins.ppm | The scenery in gray, with the gap outlined in white. Each scrap has a color, bright in the gap and darker where it came from. A thread joins each of the 16 largest, at a dot, to its source, at a ring. Whoever is kept is covered in light gray stripes. |
| origins.csv | For each filled pixel: its `x,y`, the pixel that it's a copy of, and the top left of that one's source patch. `0,0` is the picture's top left. |
| picture.ppm, mask.ppm, keep.ppm | What `demo` made up. There's only a keep mask with `--friend`. |

origins.csv describes only the images that the latest run wrote, and only if that run exited with 0.
A run that's stopped, or can't save a result, may leave old results beside new ones, and a run never
removes an earlier one's images of the other format.

`demo` only goes ahead if picture.ppm and mask.ppm, or with `--png` picture.png and mask.png, are each
either free or a file with exactly the bytes that it would save there. So the same demo can be run
again in the same folder. If anything else has either name, even another demo's file, it says which,
exits with 1, and adds, changes and removes no file. Files of the other format don't count, and aren't
touched. Of two different demos that would save under the same names at once, the second is refused.
With `--friend`, keep.ppm or keep.png is a third such name. Without it, that name doesn't count.

On four cores, with about a tenth painted out, and counting reading and saving:

| Picture | Time | Memory |
|-|-|-|
| 1 megapixel | 0.06 s | 16 MB |
| 12 megapixels | 0.7 s | 120 MB |
| 24 megapixels | 1.1 s | 205 MB |

`slow/album.py FOLDER tmp/vanish` times the last two. Given several builds, it compares their results.
A fill with `--keep` takes as long as one with the friend painted out too, and 4 MB more for each
megapixel. One with `--grow` takes about the time and the memory of that gap painted by hand, whatever N is.

## How it works
A patch is 8 by 8 pixels of four bytes (red, green, blue and roughness), so a row is one vector
(src/canvas.stet, src/level.stet). The picture is halved until the gap is about two patches across
(src/search.stet), and the gap gets a first guess (src/guess.stet). At each size, every patch that
touches the gap improves its offset by trying its neighbors' and random jumps (src/sweep.stet), and
then the patches vote on the gap's colors (src/blend.stet). The last vote picks a single source for
each pixel (src/elect.stet), and src/fill.stet copies it. src/rules.stet and src/ranks.stet only have
proofs. With a keep mask, the search runs on a second copy of the picture, in which the kept pixels
are part of the gap, and only the painted ones get a last vote. The result is made from the first copy.
A margin is added to the gap once the files are loaded and before the search starts (src/margin.stet).

src/plain has the same method written simply. It isn't part of the program. The tests require the
same bytes from both, so to change what a fill looks like, change src/plain first, and then the fast
code and the digests in test/megapixel.py. The fast code only leaves out work that can't matter:
- A perfect match is passed over, and a cost is kept until its pixels change.
- Jumps are screened in batches, by a table of mean colors (src/shades.stet) and then by a few rows
  at a time (src/jumps.stet). Only a patch with a jump that gets through takes its turn in full.
- Votes are counted once at each size, and then amended for the matches that change.
- Files are read and written in pieces, so without a keep mask there's only one copy of the picture
  in memory. A pipe and a PNG are held whole.

## What's proved, checked and tested
**Proved,** of the code that `main` runs:
- Opening and reading a picture and its masks can't panic, however damaged they are. A header is only
  accepted if the file has exactly the pixels that it calls for.
- The gap is just where the mask's file has paint, and the pixels within `--grow` of that which the
  keep mask's file doesn't mark. The working copy has the colors of the picture's file everywhere else
  (src/image.stet, src/margin.stet). The search never changes those.
- In each row of the filled picture, a pixel outside the gap is the given picture's, so nothing farther
  than `--grow` from the paint changes. One in the gap has exactly one origin, equals the given
  picture's pixel there, and comes from a patch that's wholly inside the picture and clear of the gap
  (src/rules.stet, and `run` in src/main.stet).
- With `--keep` or `--friend`, that patch also has no pixel that the keep mask's file marks. A kept
  pixel is the given picture's and has no origin, however wide the margin.
- The search only proposes such patches, from its first offsets to its last vote, so nothing has to
  check them as it runs (src/field.stet, src/sweep.stet, src/elect.stet).
- Once the files have been opened and can be read, masks of the picture's size are only refused if
  there's paint, and they and the margin leave no patch clear (src/image.stet, src/fill.stet).
- What's written for filled.ppm is a header and then those rows, in order (src/drawing.stet), and a
  PNG's scanlines have the same rows. What's written for origins.csv is its heading and then one
  line for each origin, in reading order, with the right six numbers (src/origin_list.stet).
- `demo` only saves its picture and its masks by a call that's told to replace nothing (`make_up` in
  src/main.stet).

**Where the proofs stop:**
- They're about runs that end without a panic. Only reading is proved not to panic, and memory
  can still run out. The search and the writers still have indexes and sizes that are checked on
  every run, so a slip in one of those would stop the program. That none does, and that the search
  ends, is only tested.
- They start from the inputs that were loaded. That those are the files that you named, the right
  way round, and that a good file is accepted at all, is only tested.
- They take an input's size, and where its pixels start, from the header's parser. They suppose that
  all the reads of a file agree, so noticing a change and reading it again is only tested.
- They cover the bytes that a writer passes to `send` (src/sink.stet). That just those end up in the
  file of the right name is only tested, as are the PPM header's text and the rest of a PNG.
- That the demo's call does replace nothing is up to the library and the disk. On one that has neither
  hard links nor a rename that refuses a taken name, a file that arrives in the last instant can be lost.

**Only tested:** that the program gives the plain version's results, and that they look right; that
the same seed gives the same result, on one core or many and whatever was under the paint or in
its margin; that a margin gives the same files as painting it by hand; which values `--grow` takes; that
the colors of whoever is kept change no filled pixel and no origin; the order in which faults are
reported; the map of origins; that the demo's friend is whole and touches the gap; that `demo` saves
the snap that it fills; when a demo is refused, and that it then changes nothing; that a result never
replaces an input; that a bad input is refused without being read to its end; that each result is
whole, old or new, when another can't be saved; that two runs don't mix their results; and the speed.

`stet test --scripts` runs the scripts too. test/megapixel.py makes its own optimized build to time,
so its limit of 10 s means the same with or without `--thorough`.
