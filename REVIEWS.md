# Reviews

## 2027-01-07, of 5c9be28: one bug

### Bug: with thin lines painted out too, the stranger comes back as a shape of sand in the sky
**Input.** The default demo's beach, with five wires added to its mask, each 1 pixel thick:

    stet build -o tmp/vanish
    tmp/vanish demo -o tmp/snap
    python3 - <<'END'
    mask = bytearray(open("tmp/snap/mask.ppm", "rb").read()[-3 * 1250 * 800:][::3])
    for y in (60, 120, 180, 240, 300):
        mask[1250 * y:1250 * (y + 1)] = b"\xff" * 1250
    open("tmp/wires.pgm", "wb").write(b"P5 1250 800 255\n" + mask)
    END
    tmp/vanish fill tmp/snap/picture.ppm tmp/wires.pgm --png -o tmp/wired

    # Count the pixels of sky that were copied from the sand.
    awk -F, 'NR > 1 && $2 < 336 && $4 >= 540 { n++ } END { print n + 0 }' tmp/wired/origins.csv

**Right answer.** Sky where his head and arm were, and a count of about 0. SPEC.md has each patch find a
lookalike, and about nine tenths of the sky is unpainted, in bands 59 pixels high. With the demo's own mask,
the count is 0 for seeds 1 to 5.

**What it did.** It exits with 0, and tmp/wired/filled.png has a slab of sand and pebbles in the sky, in the
shape of his head, shoulders and raised arm. The count is 15,568, and over 15,000 for each of seeds 1 to 5,
so another seed doesn't help. Rules 1 to 3 allow this, since any clear patch meets them. Also seen:
- Wires in the keep mask do it too: 2 pixels thick from rows 50, 100, … 300, with the demo's mask, give 15,267.
  Filling those wires in one run, and the stranger in a second, gives 0.
- `--grow` can bring it on. Wires 2 thick from rows 50, 150 and 250 give 0, but 26,787 with `--grow 20`.
- So can 600 specks of 4 by 3 in the sky. A railing over the sand (bars 4 wide, every 40 pixels, from row 520
  down) puts sky where his legs were. On the meadow, wires 3 thick and 40 apart put grass and fence in the sky.
- A case with an exact answer: 400 by 400, with the top 200 rows (60, 130, 220) and the rest (230, 210, 160).
  Paint x from 140 to 259 and y from 40 to 159, and all of rows 30, 60, … 180. Only blue touches the gap, so
  the picture should come back the same, as it does without the rows. Instead 9,105 pixels turn to sand.

### For the owner to decide
Each of these exits with 0 and gives no warning. I don't count them as bugs.
1. **Should a second `--keep` be refused, or added to the first?** Someone with a mask for each friend may
   give both, and only the last counts. On `demo --friend`'s files, with her mask, then a blank one, and
   `--grow 2`, 323 of her pixels changed, and 1,645 were copied from her.
2. **May a result replace a picture that reached `fill` through a pipe?** Rule 6 says that no picture of
   mine changes, but `cat out/filled.ppm | vanish fill /dev/stdin mask.ppm -o out` replaces it. Naming the
   file, or giving it by `<`, is refused. A `demo` in that folder also replaces an earlier fill's results.
3. **Should `--grow` reach into the keep mask?** This is the open question in NOTES.md. README.md advises
   marking a few pixels past the friend, and the margin then misses the outline where the two meet. With a
   stranger 60 pixels high beside a friend, paint 2 short and `--grow 2`, none of him stayed when she was
   marked exactly, and 124 pixels did when she was marked 3 past her edge.
4. **Should a keep mask that marks nothing get a warning?** Pure red is too dark to count as a mark. With
   her keep mask in red, 243 pixels were copied from her. A red mask of paint does say "Filled 0 pixels".

### What I tried, and found nothing wrong with
- About 5,500 random fills, from 1 to 12,000 pixels on a side: gray and color, flat, repeating and noisy, with
  keep masks and margins up to 100. Each ended as the gap painted by hand did, over other colors and on one
  core. For the 3,500 that weren't refused, my own checker agreed on rules 1 to 3 and the last line's counts.
- Odd values of `--grow` and `--seed`, odd paths and headers, and pixels that look like a comment.
- Inputs cut short, piped, linked, or replaced or rewritten while being read; links, pipes and folders with a
  result's name; six fills at once into one folder; and a fill killed while saving, and then run again.
- Speed: megapixel squares and strips took 0.4 s at most. At 23 megapixels, `--grow` took as long as painting
  by hand. The slowest was 200,000 specks with `--grow 1`, at 17 s either way. The largest demo, with
  `--friend --png`, took 70 s and 4.2 GB.

## 2027-01-07, of 08de43c: two bugs, of which the first may be the one above
This review looked where the last one didn't. That one's bug and its four questions are still open.

### Bug: three solid strangers, with no thin lines, leave sky across the sea and the sand
**Input.** The demo's empty beach, with one stranger close to the camera and two far off. They cover 47% of it.

    stet build -o tmp/vanish
    tmp/vanish demo -o tmp/snap
    python3 - <<'END'
    man = open("tmp/snap/mask.ppm", "rb").read()[-3 * 1250 * 800:][::3]
    def has(x, y, middle, top, scale):  # The demo's stranger, moved and scaled.
        u, v = 416 + int((x - middle) / scale), 130 + int((y - top) / scale)
        return 0 <= u < 1250 and 0 <= v < 800 and man[1250 * v + u]
    near, far = [(300, 50, 3)], [(800, 300, 0.5), (1050, 280, 0.6)]
    for name, people in [("near", near), ("far", far), ("three", near + far)]:
        mask = bytes(255 * any(has(x, y, *p) for p in people) for y in range(800) for x in range(1250))
        open(f"tmp/{name}.pgm", "wb").write(b"P5 1250 800 255\n" + mask)
    END
    tmp/vanish fill tmp/snap/filled.ppm tmp/three.pgm --png -o tmp/three

    # Count the pixels of sea and sand that were copied from the sky.
    awk -F, 'NR > 1 && $2 >= 340 && $4 < 330 { n++ } END { print n + 0 }' tmp/three/origins.csv

**Right answer.** The horizon and the shore carry on, and the count is about 0. SPEC.md has each patch find a
lookalike, and over a third of the sea is unpainted. For seeds 1 to 5, near.pgm alone gives 0, though it's
41% of the picture, and far.pgm alone gives 89 at most. Filling near.pgm, and then far.pgm, gives 0 both times.

**What it did.** It exits with 0, and tmp/three/filled.png has sky in the shape of the near stranger's body
and arm, down to the picture's bottom edge. The count is 145,687, and over 145,000 for each of seeds 1 to 5.
So a cure for the bug above should be tried on this too, as one that only deals with thin lines would miss it.
Solid shapes in the keep mask bring on a milder form. With the demo's own picture and mask, keeping x from
50 to 279 and from 600 to 1199, from row 300 down, gives 4,497, against 42 without them.

### Bug: a good input is refused if it's reached through a link in the output folder
**Input.** A working folder with a link to where the photos are, after the demo above:

    mkdir tmp/work && cd tmp/work && ln -s ../snap photos
    ../vanish fill photos/picture.ppm photos/mask.ppm -o .

**Right answer.** The fill, and exit code 0. The files are readable and valid, and no result would replace them.
README.md and NOTES.md only rule out a link that has a result's name or a demo's. The same command works with
`-o out`, and `-o .` works if the same files are named as `../snap/picture.ppm` and `../snap/mask.ppm`.

**What it did.** It exits with 1, saves nothing, and prints `vanish: "photos/picture.ppm": access is denied`.
Before that comes a line that starts `Limits: denied a read`, which tells the user to edit package.stet. It
happens to a picture, a mask or a keep mask, whether the link is to the file or to its folder, and also when
the link is in a subfolder of the output folder. A link that stays inside that folder works. Nothing is lost.

### For the owner to decide
5. **Should a picture that's given as the mask get a warning?** With the demo's picture and mask the wrong way
   round, it exits with 0 and says "Filled 839,685 pixels". Like any fill, that replaces the folder's results.
6. **Should a large keep mask make a small fill slow?** README.md says that it takes as long as painting the
   friend out too, and it does. At 24 megapixels, 1,800 painted pixels took 0.35 s, and 10 s with three
   quarters of the picture kept.

### What I tried, and found nothing wrong with
- How fills look: all three scenes, 50 to 4,000 wide, by eye, and 60 seeds of the beach, with and without the
  friend, by a count like the one above. Also portrait crops, grainy, dark and pale pictures, a gradient, a
  stranger at the edge, captions, corners and frames. A strip along the whole top gets a faint seam, and a row
  of seven strangers leaves faint shapes in the sea, which I don't count as bugs.
- The map, pixel by pixel against origins.csv, on 175 fills that are too small for threads. PNG against PPM on
  251 fills, with sizes at the ends of a PNG's blocks. 400 demos with a friend, 50 to 129 wide, all ran.
- The same files under valgrind's simulated processor, and the same picture from 40 fills at once.
- Output folders named through `..`, `/./` or a link, names that aren't UTF-8, and a folder of 200,000 files.
  No spelling of the folder let a result replace an input.
- Injected faults: a full disk, failed syncs and renames, no locks, no new threads, and too few open files or
  too little memory. Each run either succeeded or said why not. A demo that was interrupted or killed at each
  of its first seven syncs could be run again, and that cleared away its hidden file.
