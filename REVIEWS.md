# Reviews

## 2027-01-07, of 5c9be28: one bug

### Bug: with thin lines painted out too, the stranger comes back as a shape of sand in the sky
**Input.** The default demo's beach, with five wires added to its mask, each 1 pixel thick:

    stet build -o tmp/vanish
    tmp/vanish demo -o tmp/snap
    python3 - <<'END'
    mask = bytearray(open("tmp/snap/mask.ppm", "rb").read()[-3 * 1250 * 800:][::3])
    for y in (60, 120, 180, 240, 300):
        mask[1250 * y:1250 * (y + 1)] = b"\xff" * 1250
    open("tmp/wires.pgm", "wb").write(b"P5 1250 800 255\n" + mask)
    END
    tmp/vanish fill tmp/snap/picture.ppm tmp/wires.pgm --png -o tmp/wired

    # Count the pixels of sky that were copied from the sand.
    awk -F, 'NR > 1 && $2 < 336 && $4 >= 540 { n++ } END { print n + 0 }' tmp/wired/origins.csv

**Right answer.** Sky where his head and arm were, and a count of about 0. SPEC.md has each patch find a
lookalike, and about nine tenths of the sky is unpainted, in bands 59 pixels high. With the demo's own mask,
the count is 0 for seeds 1 to 5.

**What it did.** It exits with 0, and tmp/wired/filled.png has a slab of sand and pebbles in the sky, in the
shape of his head, shoulders and raised arm. The count is 15,568, and over 15,000 for each of seeds 1 to 5,
so another seed doesn't help. Rules 1 to 3 allow this, since any clear patch meets them. Also seen:
- Wires in the keep mask do it too: 2 pixels thick from rows 50, 100, … 300, with the demo's mask, give 15,267.
  Filling those wires in one run, and the stranger in a second, gives 0.
- `--grow` can bring it on. Wires 2 thick from rows 50, 150 and 250 give 0, but 26,787 with `--grow 20`.
- So can 600 specks of 4 by 3 in the sky. A railing over the sand (bars 4 wide, every 40 pixels, from row 520
  down) puts sky where his legs were. On the meadow, wires 3 thick and 40 apart put grass and fence in the sky.
- A case with an exact answer: 400 by 400, with the top 200 rows (60, 130, 220) and the rest (230, 210, 160).
  Paint x from 140 to 259 and y from 40 to 159, and all of rows 30, 60, … 180. Only blue touches the gap, so
  the picture should come back the same, as it does without the rows. Instead 9,105 pixels turn to sand.

### For the owner to decide
Each of these exits with 0 and gives no warning. I don't count them as bugs.
1. **Should a second `--keep` be refused, or added to the first?** Someone with a mask for each friend may
   give both, and only the last counts. On `demo --friend`'s files, with her mask, then a blank one, and
   `--grow 2`, 323 of her pixels changed, and 1,645 were copied from her.
2. **May a result replace a picture that reached `fill` through a pipe?** Rule 6 says that no picture of
   mine changes, but `cat out/filled.ppm | vanish fill /dev/stdin mask.ppm -o out` replaces it. Naming the
   file, or giving it by `<`, is refused. A `demo` in that folder also replaces an earlier fill's results.
3. **Should `--grow` reach into the keep mask?** This is the open question in NOTES.md. README.md advises
   marking a few pixels past the friend, and the margin then misses the outline where the two meet. With a
   stranger 60 pixels high beside a friend, paint 2 short and `--grow 2`, none of him stayed when she was
   marked exactly, and 124 pixels did when she was marked 3 past her edge.
4. **Should a keep mask that marks nothing get a warning?** Pure red is too dark to count as a mark. With
   her keep mask in red, 243 pixels were copied from her. A red mask of paint does say "Filled 0 pixels".

### What I tried, and found nothing wrong with
- About 5,500 random fills, from 1 to 12,000 pixels on a side: gray and color, flat, repeating and noisy, with
  keep masks and margins up to 100. Each ended as the gap painted by hand did, over other colors and on one
  core. For the 3,500 that weren't refused, my own checker agreed on rules 1 to 3 and the last line's counts.
- Odd values of `--grow` and `--seed`, odd paths and headers, and pixels that look like a comment.
- Inputs cut short, piped, linked, or replaced or rewritten while being read; links, pipes and folders with a
  result's name; six fills at once into one folder; and a fill killed while saving, and then run again.
- Speed: megapixel squares and strips took 0.4 s at most. At 23 megapixels, `--grow` took as long as painting
  by hand. The slowest was 200,000 specks with `--grow 1`, at 17 s either way. The largest demo, with
  `--friend --png`, took 70 s and 4.2 GB.
