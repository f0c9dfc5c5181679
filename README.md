# Holiday Snap Vanishing Act

Paint over the stranger in a holiday snap, and `vanish` fills the gap with scenery from elsewhere in
the picture, by coarse-to-fine PatchMatch. A second image shows where each scrap came from.

    stet build -o tmp/vanish

    # Make up a snap, and remove its stranger. The scenes are beach, meadow and wall.
    tmp/vanish demo --scene meadow --png -o tmp/look

    # Fill any picture, given its mask. These two come from the demo.
    tmp/vanish demo -o tmp/snap
    tmp/vanish fill tmp/snap/picture.ppm tmp/snap/mask.ppm --seed 7 -o tmp/result

    # If the mask stops short of the stranger's edge, widen the gap by 2 pixels all round.
    tmp/vanish fill tmp/snap/picture.ppm tmp/snap/mask.ppm --grow 2 -o tmp/wider

    # Keep a friend out of the gap, with a second mask. The demo makes one up with --friend.
    tmp/vanish demo --friend -o tmp/pair
    tmp/vanish fill tmp/pair/picture.ppm tmp/pair/mask.ppm --keep tmp/pair/keep.ppm -o tmp/kept

The picture and the mask are binary PPM or PGM files of the same size, with 8 bits to a channel,
which most image editors can export. The mask is white where you painted, and black elsewhere.
Results are PPM too, or with `--png` they're PNG, which is easier to view but can't be read back.

`--grow N` widens the gap by a margin round your paint, which gets rid of the outline that a tight mask
leaves. N is from 0, the default, to 100. The margin reaches N pixels across and N up and down, corners
included, so one painted pixel with `--grow 2` makes a gap of 5 by 5. It stops at the picture's edges,
and leaves out whoever you keep. You get just what you would by painting that wider gap by hand, and
your mask's file stays as it is.

`--keep FILE` is a second mask of the same kind and size, which is white on whoever stays. A pixel is
kept if it's marked there and not painted. Nothing is borrowed from kept pixels, and the gap isn't
matched against them, so you get just what you would by painting them out too and pasting them back.
Mark everyone in one keep mask: giving `--keep` more than once is a wrong command line, and exits with 2.
Mark them in white, since a color such as red is too dark to count. If the keep mask marks no pixel at all,
the fill goes ahead, with a warning on standard error.

**How closely to mark:** cover all of the friend, and go a few pixels past their edge, hair included.
Any bit that you miss counts as scenery, so it can be copied, or filled if a margin reaches it. Going
over does little harm: it leaves less scenery to match and to borrow, and where both masks are white the
pixel is filled as usual. So it's the paint that has to be exact where the two meet, since what you paint
of a friend goes, and `--grow` won't remove any of the stranger that you marked and didn't paint.

| In the folder | What it is |
|-|-|
| filled.ppm | The picture without the stranger. |
| origins.ppm | The scenery in gray, with the gap outlined in white. Each scrap has a color, bright in the gap and darker where it came from. A thread joins each of the 16 largest, at a dot, to its source, at a ring. Whoever is kept is covered in light gray stripes. |
| origins.csv | For each filled pixel: its `x,y`, the pixel that it's a copy of, and the top left of that one's source patch. `0,0` is the picture's top left. |
| picture.ppm, mask.ppm, keep.ppm | What `demo` made up. There's only a keep mask with `--friend`. |

origins.csv describes only the images that the latest run wrote, and only if that run exited with 0.
A run that's stopped, or can't save a result, may leave old results beside new ones, and a run never
removes an earlier one's images of the other format.

**Links:** a picture, a mask or a keep mask can't be reached through a symbolic link that's in the output
folder and leads out of it. The program may only write in that folder, and the same limit keeps links
there from leading anywhere else. It names the input, exits with 1 and saves nothing. Choose another
`--out`, such as a new subfolder, or give the file's real path. If a line that starts `Limits:` comes
first, you can ignore it.

`demo` only goes ahead if picture.ppm and mask.ppm, or with `--png` picture.png and mask.png, are each
either free or a file with exactly the bytes that it would save there. So the same demo can be run
again in the same folder. If anything else has either name, even another demo's file, it says which,
exits with 1, and adds, changes and removes no file. Files of the other format don't count, and aren't
touched. Of two different demos that would save under the same names at once, the second is refused.
With `--friend`, keep.ppm or keep.png is a third such name. Without it, that name doesn't count.

On four cores, with about a tenth painted out, and counting reading and saving:

| Picture | Time | Memory |
|-|-|-|
| 1 megapixel | 0.06 s | 16 MB |
| 12 megapixels | 0.7 s | 120 MB |
| 24 megapixels | 1.1 s | 205 MB |

`slow/album.py FOLDER tmp/vanish` times the last two. Given several builds, it compares their results.
A fill with `--keep` takes as long as one with the friend painted out too, and 4 MB more for each
megapixel. One with `--grow` takes about the time and the memory of that gap painted by hand, whatever N is.

## When a fill looks wrong
The gap can only get what's clear of it and of whoever is kept, and `vanish` can't tell when that looks
wrong, so it still exits with 0. origins.ppm shows where a wrong scrap came from.

| When | What you may see | What to do |
|-|-|-|
| Little or none of the sky, say, is left in clear squares of 8 by 8 | Other scenery in its place | Paint and keep less of it, or use a smaller `--grow` |
| Wires, specks or a crowd are round a gap that's small beside your other paint and keep marks, or the scenery there is close in color to some other | Other scenery, in the stranger's shape | Fill in several runs |
| There are many wires, specks or strangers | Bricks or fences lose their pattern, and a large picture takes longer | Fill in several runs |
| A wide gap takes in a corner or a whole side of the picture | A horizon that bends or stops | Crop that part off, or fill it in narrower pieces |
| Any time | A small blemish | Try another `--seed` |

To fill in several runs, paint only the wires and specks first, and then one stranger at a time. Give each
run the last one's filled.ppm as its picture, and another `--out`.

## How it works
A patch is 8 by 8 pixels of four bytes (red, green, blue and roughness), so a row is one vector
(src/canvas.stet, src/level.stet). The picture is halved until the gap is about two patches across
(src/search.stet), or until halving it again would leave too few patches with the colors round the gap
(src/palette.stet). There the gap gets a first guess (src/guess.stet). At each size, every patch that
touches the gap improves its offset by trying its neighbors' and random jumps (src/sweep.stet), and
then the patches vote on the gap's colors (src/blend.stet). The last vote picks a single source for
each pixel (src/elect.stet), and src/fill.stet copies it. src/rules.stet and src/ranks.stet only have
proofs. With a keep mask, the search runs on a second copy of the picture, in which the kept pixels
are part of the gap, and only the painted ones get a last vote. The result is made from the first copy.
A margin is added to the gap once the files are loaded and before the search starts (src/margin.stet).

src/plain has the same method written simply. It isn't part of the program. The tests require the
same bytes from both, so to change what a fill looks like, change src/plain first, and then the fast
code and the digests in test/rules.py. The fast code only leaves out work that can't matter:
- A perfect match is passed over, and a cost is kept until its pixels change.
- Jumps are screened in batches, by a table of mean colors (src/shades.stet) and then by a few rows
  at a time (src/jumps.stet). Only a patch with a jump that gets through takes its turn in full.
- Votes are counted once at each size, and then amended for the matches that change.
- Files are read and written in pieces, so without a keep mask there's only one copy of the picture
  in memory. A pipe and a PNG are held whole.

## What's proved, checked and tested
**Proved,** of the code that `main` runs:
- Reading a picture and its masks can't crash the program, however damaged they are. A file is only
  accepted if it has exactly as many pixels as its header says (src/netpbm.stet, src/image.stet).
- The gap is exactly your paint, plus each pixel within `--grow` of it that isn't kept
  (src/image.stet, src/margin.stet).
- Every pixel outside the gap stays as it was, and has no origin. So nothing farther than `--grow` from
  your paint changes, and nor does a kept pixel (src/rules.stet, and `run` in src/main.stet).
- Every pixel in the gap has exactly one origin, and is a copy of your picture's pixel there. It comes
  from a patch of 8 by 8 that's wholly inside the picture, and clear of the gap and of all that the keep
  mask marks (src/rules.stet).
- A fill is only refused for lack of scenery if there's paint, and no such patch is left (src/fill.stet).
- What's written for filled.ppm is a header and then the filled picture's rows, in order, and a PNG has
  the same rows. What's written for origins.csv is its heading and then one line for each filled pixel,
  in reading order, with the right six numbers (src/drawing.stet, src/png.stet, src/origin_list.stet).
- `demo` always asks for its picture and its masks to be saved without replacing any file (`make_up` in
  src/main.stet). Its results do replace earlier ones, as those of `fill` do.

**Where the proofs stop:**
- They don't say that the fill looks right, since any clear patch would meet them. That's only tested,
  on the demo's beach and on pictures of flat colors (test/looks.py), and it can go wrong as said above.
- Only reading is proved not to crash, and even there memory can run out. The margin, the search and the
  writers check their indexes and sizes on every run, so a slip in one of those would stop the program.
  That none does, and that the search ends, is only tested.
- They start from the files that were loaded. That those are the ones that you named, the right way
  round, that the sizes in their headers are read correctly, and that good files aren't refused for some
  other reason, is only tested.
- They suppose that a file stays the same while it's read. Noticing a change, and reading the file
  again, is only tested.
- They end with the bytes that each writer produces (src/sink.stet). That each result is then saved, with
  just those bytes and under the right name, is only tested, as are the PPM header's text and the rest of
  a PNG.
- Whether `demo` gets what it asks for is up to the library and the disk. On a disk that has neither hard
  links nor a rename that refuses a taken name, a file that arrives in the last instant can be lost.

**Also only tested:**
- The fill: the same seed gives the same result, on one core or many, and it's the result of src/plain.
  The old colors of the gap and of whoever is kept have no effect on what fills it. A margin gives the
  same files as painting it by hand.
- Your files: a result never replaces a file that you name as an input. A file that you pipe in, as with
  `cat`, has no such protection. Each result is whole, old or new, when another can't be saved, and two
  runs don't mix their results.
- A second `--keep` is refused, a keep mask with no white gets its warning, and an input behind a link that
  leads out of the output folder is refused with advice.
- The demo: it saves the snap that it fills, its friend is whole and touches the gap, and when a name is
  taken it's refused and changes nothing.
- The map of origins, the counts in the last line, which values `--grow` takes, the order in which faults
  are reported, that a bad input is refused without being read to its end, and the speed.

`stet test --scripts` runs the scripts too. test/rules.py makes its own optimized build to time,
so its limit of 10 s means the same with or without `--thorough`.
