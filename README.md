# Holiday Snap Vanishing Act

Paint over the stranger in a holiday snap, and `vanish` fills the gap with scenery from elsewhere in
the picture, by coarse-to-fine PatchMatch. A second image shows where each scrap came from.

    stet build -o tmp/vanish

    # Make up a snap, and remove its stranger. The scenes are beach, meadow and wall.
    tmp/vanish demo --scene meadow --png -o tmp/look

    # Fill any picture, given its mask. These two come from the demo.
    tmp/vanish demo -o tmp/snap
    tmp/vanish fill tmp/snap/picture.ppm tmp/snap/mask.ppm --seed 7 -o tmp/result

The picture and the mask are binary PPM or PGM files of the same size, with 8 bits to a channel,
which most image editors can export. The mask is white where you painted, and black elsewhere.
Results are PPM too, or with `--png` they're PNG, which is easier to view but can't be read back.

| In the folder | What it is |
|-|-|
| filled.ppm | The picture without the stranger. |
| origins.ppm | The scenery in gray, with the gap outlined in white. Each scrap has a color, bright in the gap and darker where it came from. A thread joins each of the 16 largest, at a dot, to its source, at a ring. |
| origins.csv | For each filled pixel: its `x,y`, the pixel that it's a copy of, and the top left of that one's source patch. `0,0` is the picture's top left. |
| picture.ppm, mask.ppm | What `demo` made up. |

On four cores, a megapixel with a tenth painted out takes about 0.3 s.

## How it works
A patch is 8 by 8 pixels of four bytes (red, green, blue and roughness), so a row is one vector, and
a comparison can stop after two rows (src/level.stet). The picture is halved until the gap is about
two patches across (src/search.stet), and the gap gets a first guess (src/guess.stet). At each size,
every patch that touches the gap improves its offset by trying its neighbors' and random jumps
(src/field.stet), and then the patches vote on the gap's colors (src/votes.stet). The last vote picks
a single source for each pixel, and src/fill.stet copies it.

## What's proved, checked and tested
**Proved,** of any fill that's returned:
- Pixels outside the mask don't change.
- Every filled pixel equals the one that its recorded origin points to.

Reading a damaged PPM or PGM file is proved not to panic.

**Checked on every run:** the pixels with an origin are exactly the painted ones, and each source
patch lies wholly inside the picture and clear of the mask. The search isn't proved, so the program
stops rather than paste an origin that breaks those rules. It's proved that no fill gets past that
check, and the two proofs above rely on it.

**Only tested:** that a fill succeeds whenever some patch is clear, and looks right; that the same
seed gives the same result, on one core or many and whatever was under the paint; that the vector
code agrees with plain versions; that the files hold what they should, including the map and the
list of origins; that an input is never replaced; and the speed.
