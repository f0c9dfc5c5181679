# Holiday Snap Vanishing Act

`vanish` is a terminal command that removes a stranger from a holiday snap. You give it the picture and a
mask in which you've painted over the stranger, and it fills the gap with scenery from elsewhere in the
picture. It also saves a second image, which shows where each scrap of scenery came from.

## A first fill
Run these commands in the project's folder. The first builds the program, and the second makes up a beach
snap and its mask, so that you have something to try. The third is the fill.

    stet build -o tmp/vanish
    tmp/vanish demo -o tmp/snap
    tmp/vanish fill tmp/snap/picture.ppm tmp/snap/mask.ppm --png -o tmp/result

The fill prints this line. So does the demo, since it also fills the snap that it makes up.

    Filled 101,590 pixels with 3,514 scraps of scenery.

Open **tmp/result/filled.png** to see the beach without the stranger. The snap with him in it is
tmp/snap/picture.ppm.

## Filling your own picture
Save your picture and your mask as binary PPM or PGM files with 8 bits to a channel, which most image
editors can export. The mask has to be the same size as the picture. Paint it white over the stranger, and
leave it black elsewhere. Then give `fill` the two files, as above. If one changes while it's being read, it's
read again.

`-o` or `--out` names the folder for the results, which is made if it's missing. The images are saved as
PPM, or with `--png` as PNG, which is easier to view but can't be given to another fill. The same inputs
always give the same results. To get a different fill, choose another `--seed` than the default of 1.

| Result | What it shows |
|-|-|
| filled.ppm | This is the picture without the stranger. |
| origins.ppm | This map shows the scenery in gray, with the gap outlined in white. Each scrap has a color, which is bright in the gap and darker where it came from. A thread joins each of the 16 largest, at a dot, to its source, at a ring. Whoever is kept is covered in light gray stripes. |
| origins.csv | Each filled pixel has a line, with its `x,y`, the pixel that it's a copy of, and the top left of that one's source patch. `0,0` is the picture's top left. |

### Widening the gap
If your paint stops short of the stranger's edge, his outline is left behind. `--grow N` gets rid of it, by
adding a margin round your paint. The paint and its margin together are the gap.

    tmp/vanish fill tmp/snap/picture.ppm tmp/snap/mask.ppm --grow 2 -o tmp/wider

N is from 0, the default, to 100. The margin reaches N pixels across and N up and down, corners included,
so one painted pixel with `--grow 2` makes a gap of 5 by 5. It stops at the picture's edges, and leaves out
whoever you keep. You get just what you would by painting that wider gap by hand, and your mask's file stays
as it is.

### Keeping a friend
If a friend stands near the stranger, bits of her may be copied into the gap. To prevent that, give `--keep`
a second mask of the same kind and size, which is white on whoever stays.

    tmp/vanish demo --friend -o tmp/pair
    tmp/vanish fill tmp/pair/picture.ppm tmp/pair/mask.ppm --keep tmp/pair/keep.ppm -o tmp/kept

A pixel is kept if it's marked there and not painted. Nothing is borrowed from kept pixels, and the gap
isn't matched against them, so you get just what you would by painting them out too and pasting them back.

- **Mark everyone in one keep mask.** Giving `--keep` more than once is a wrong command line, and exits with 2.
- **Mark them in white,** since a color such as red is too dark to count. If the keep mask marks no pixel at
  all, the fill goes ahead, with a warning on standard error.
- **Cover all of the friend,** and go a few pixels past her edge, hair included. Any bit that you miss counts
  as scenery, so it can be copied, or filled if a margin reaches it.
- **Mark closely on the side where she meets the gap.** The gap isn't matched against scenery that you've
  marked, so a rough box round her leaves a seam where the two meet, such as a cut cloud or a step in the
  shore. Away from the gap, going over her edge only leaves less scenery to borrow.
- **Paint exactly where she touches the stranger.** Where both masks are white the pixel is filled, so what you
  paint of her goes. And `--grow` won't remove any of the stranger that you marked and didn't paint.

## When a fill looks wrong
The gap can only get what's clear of it and of whoever is kept, and `vanish` can't tell when that looks
wrong, so it still exits with 0. origins.ppm shows where a wrong scrap came from.

| When | What you may see | What to do |
|-|-|-|
| Little or none of the sky, say, is left in clear squares of 8 by 8 | Other scenery in its place | Paint and keep less of it, or use a smaller `--grow` |
| Wires, specks or a crowd are round a gap that's small beside your other paint and keep marks, or the scenery there is close in color to some other | Other scenery, in the stranger's shape | Fill in several runs |
| There are many wires, specks or strangers | Bricks or fences lose their pattern, and a large picture takes longer | Fill in several runs |
| A wide gap takes in a corner or a whole side of the picture | A horizon that bends or stops | Crop that part off, or fill it in narrower pieces |
| A keep mask takes in scenery beside the gap | A seam, such as a cut cloud or a step in the shore | Mark the friend closely there |
| Any time | A small blemish | Try another `--seed` |

To fill in several runs, paint only the wires and specks first, and then one stranger at a time. Give each
run the last one's filled.ppm as its picture, and another `--out`.

## Time and memory
These figures are for four cores, with about a tenth painted out, and they count reading and saving.

| Picture | Time | Memory |
|-|-|-|
| 1 megapixel | 0.06 s | 16 MB |
| 12 megapixels | 0.7 s | 120 MB |
| 24 megapixels | 1.1 s | 205 MB |

A fill with `--keep` takes as long as one with the friend painted out too, and 4 MB more for each
megapixel. One with `--grow` takes about the time and the memory of that gap painted by hand, whatever N is.

## More about the output folder
### Earlier results
A run's results replace those of an earlier one. origins.csv describes only the images that the latest run
wrote, and only if that run exited with 0. A run that's stopped, or can't save a result, may leave old results
beside new ones, and a run never removes an earlier one's images of the other format.

### Links
A picture, a mask or a keep mask can't be reached through a symbolic link that's in the output folder and
leads out of it. The program may only write in that folder, and the same limit keeps links there from leading
anywhere else. It names the input, exits with 1 and saves nothing. Choose another `--out`, such as a new
subfolder, or give the file's real path. If a line that starts `Limits:` comes first, you can ignore it.

### Locks
Runs that share a folder take turns to save, by a lock on it, and wait as long as that takes. On a disk that
has no locks they don't take turns, and their results may be mixed.

### The demo's names
`demo` makes up a beach, a meadow or a wall, as `--scene` chooses. Beside its results it saves the snap as
picture.ppm and mask.ppm, and with `--friend` it saves keep.ppm too. With `--png` those names end in .png.

It only goes ahead if each of those names is either free or a file with exactly the bytes that it would save
there. So the same demo can be run again in the same folder. If anything else has one of the names, even
another demo's file, it says which, exits with 1, and adds, changes and removes no file. Files of the other
format don't count and aren't touched, and the same goes for a keep mask if there's no `--friend`. Of two
different demos that would save under the same names at once, the second is refused.

## What's proved, and what's only tested
A proof covers every input, while a test only covers the inputs that it tries.

**These things are proved** of the code that `main` runs:
- Reading a picture and its masks can't crash the program, however damaged they are. A file is only
  accepted if it has exactly as many pixels as its header says (src/netpbm.stet, src/image.stet).
- The gap is exactly your paint, plus each pixel within `--grow` of it that isn't kept
  (src/image.stet, src/margin.stet).
- Every pixel outside the gap stays as it was, and has no origin. So nothing farther than `--grow` from
  your paint changes, and nor does a kept pixel (src/rules.stet, and `run` in src/main.stet).
- Every pixel in the gap has exactly one origin, and is a copy of your picture's pixel there. It comes
  from a patch of 8 by 8 that's wholly inside the picture, and clear of the gap and of all that the keep
  mask marks (src/rules.stet).
- A fill is only refused for lack of scenery if there's paint, and no such patch is left (src/fill.stet).
- What's written for filled.ppm is a header and then the filled picture's rows, in order, and a PNG has
  the same rows. What's written for origins.csv is its heading and then one line for each filled pixel,
  in reading order, with the right six numbers (src/drawing.stet, src/png.stet, src/origin_list.stet).
- `demo` always asks for its picture and its masks to be saved without replacing any file (`make_up` in
  src/demo.stet). Its results do replace earlier ones, as those of `fill` do.

**The proofs have these limits:**
- They don't say that the fill looks right, since any clear patch would meet them. That's only tested,
  on the demo's beach and on pictures of flat colors (test/looks.py), and it can go wrong as said above.
- Only reading is proved not to crash, and even there memory can run out. The margin, the search and the
  writers check their indexes and sizes on every run, so a slip in one of those would stop the program.
  That none does, and that the search ends, is only tested.
- They start from the files that were loaded. That those are the ones that you named, the right way
  round, that the sizes in their headers are read correctly, and that good files aren't refused for some
  other reason, is only tested.
- They suppose that a file stays the same while it's read. Noticing a change, and reading the file
  again, is only tested.
- They end with the bytes that each writer produces (src/sink.stet). That each result is then saved, with
  just those bytes and under the right name, is only tested, as are the PPM header's text and the rest of
  a PNG.
- Whether `demo` gets what it asks for is up to the library and the disk. On a disk that has neither hard
  links nor a rename that refuses a taken name, a file that arrives in the last instant can be lost.

**These things are only tested too:**
- The same seed gives the same result, on one core or many, and it's the result of the simple version in
  src/plain. The old colors of the gap and of whoever is kept have no effect on what fills it. A margin gives
  the same files as painting it by hand.
- A result never replaces a file that you name as an input. A file that you pipe in, as with `cat`, has no
  such protection. Each result is whole, old or new, when another can't be saved, and two runs don't mix
  their results.
- A second `--keep` is refused, a keep mask with no white gets its warning, and an input behind a link that
  leads out of the output folder is refused with advice.
- The demo saves the snap that it fills, and its friend is whole and touches the gap. When a name is taken,
  it's refused and changes nothing.
- The map of origins and the counts in the last line are right, and `--grow` only takes 0 to 100. Faults are
  reported in a fixed order, and a bad input is refused without being read to its end.
- A megapixel picture with a tenth painted out is filled within 10 seconds.

## For the next programmer
The source uses three words for what's to be left out of the scenery, and each takes in the one before.

| Word | What it means |
|-|-|
| paint | The pixels that are white in the mask. |
| gap | The paint and its margin. These are the pixels that get filled. |
| hole | The gap and the kept pixels. The search neither borrows from these nor trusts their colors. |

src/main.stet is the command line. src/loading.stet opens the inputs and refuses those that a result would
replace, with src/links.stet for the links. src/demo.stet saves a made-up snap, and src/output.stet saves
the results. Only those last two may change files (package.stet).

### The method
The method is coarse-to-fine PatchMatch. Once the files are loaded (src/image.stet), the margin is added to
the paint (src/margin.stet). A patch is 8 by 8 pixels of four bytes (red, green, blue and roughness), so a row
is one vector (src/canvas.stet). The picture is halved until the hole is about two patches across
(src/level.stet), or until halving it again would leave too few patches with the colors round the hole
(src/palette.stet). There the hole gets a first guess (src/guess.stet).

The search then works back up to full size (src/search.stet). At each size, every patch that touches the hole
improves its offset by trying its neighbors' and random jumps (src/sweep.stet), and then the patches vote on
the hole's colors (src/blend.stet). The last vote picks a single source for each pixel of the gap
(src/elect.stet), and src/fill.stet copies it. With a keep mask, the search runs on a second copy of the
picture, and the result is made from the first. src/rules.stet and src/ranks.stet only have proofs.

src/plain has the same method written simply. It isn't part of the program. The tests require the
same bytes from both, so to change what a fill looks like, change src/plain first, and then the fast
code and the digests in test/rules.py. The fast code only leaves out work that can't matter:
- A perfect match is passed over, and a cost is kept until its pixels change.
- Jumps are screened in batches, by a table of mean colors (src/shades.stet) and then by a few rows
  at a time (src/jumps.stet). Only a patch with a jump that gets through takes its turn in full.
- Votes are counted once at each size, and then amended for the matches that change.
- Files are read and written in pieces, so without a keep mask there's only one copy of the picture
  in memory. A pipe and a PNG are held whole.

### The checks
`stet prove` proves the claims, and `stet test --scripts` runs the tests and the scripts.

- Most modules have their tests beside them. Whole commands are run on a simulated machine, by src/main.tests
  and the files that it lists, with the helpers in src/tool.tests.
- test/rules.py checks the rules from the built program's files, and test/looks.py checks that the right
  scenery is chosen. Each makes its own optimized build (test/common.py), so their limit of 10 seconds for a run
  means the same with or without `--thorough`. test/run.sh tries real pipes and links.
- `slow/album.py FOLDER tmp/vanish` times pictures of 12 and 24 megapixels. Given several builds, it compares
  their results.

src/plain, the spec functions and the scripts' own models look like copies of the code that they check. Keep
them apart from it, so that one slip can't change both.
