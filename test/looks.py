#!/usr/bin/env python3
"""Checks that the built program fills a gap with the scenery that belongs there."""
import random
import subprocess
from pathlib import Path

WIDTH, HEIGHT = 1250, 800
SKY, SAND = bytes([60, 130, 220]), bytes([230, 210, 160])


class Mask:
    def __init__(self, width=WIDTH, height=HEIGHT, cells=None):
        self.width, self.height, self.cells = width, height, bytearray(cells or width * height)

    def paint(self, left, top, width, height):
        left, right = max(left, 0), min(left + width, self.width)
        for y in range(max(top, 0), min(top + height, self.height)):
            self.cells[y * self.width + left:y * self.width + right] = b"\xff" * (right - left)
        return self

    def wire(self, rows, thickness=1):
        for y in rows:
            self.paint(0, y, self.width, thickness)
        return self

    def stand(self, figure, middle, top, scale):
        """Paints the demo's stranger, moved and scaled."""
        columns = [(x, 416 + int((x - middle) / scale)) for x in range(WIDTH)]
        for y in range(HEIGHT):
            v = 130 + int((y - top) / scale)
            for x, u in columns:
                if 0 <= u < WIDTH and 0 <= v < HEIGHT and figure[WIDTH * v + u]:
                    self.cells[y * WIDTH + x] = 255
        return self

    def save(self, path):
        Path(path).write_bytes(b"P5 %d %d 255\n" % (self.width, self.height) + self.cells)
        return path


def vanish(*arguments):
    subprocess.run(["./optimized", *map(str, arguments)], check=True, stdout=subprocess.DEVNULL)


def pixels_of(path, count):
    return Path(path).read_bytes()[-3 * count:]


def expect_few_strays(is_stray, picture, mask, *options):
    """`is_stray` is given a filled pixel's row, and the row that it was copied from."""
    for seed in range(1, 6):
        vanish("fill", picture, mask.save("mask.pgm"), *options, "--seed", seed, "-o", "out")
        lines = (line.split(",") for line in Path("out/origins.csv").read_text().splitlines()[1:])
        count = sum(is_stray(int(line[1]), int(line[3])) for line in lines)
        assert count < 1000, f"{count} strays with seed {seed}"


def wrong_pixels(pixels, mask, seed=1):
    """Fills a picture that should come back as it was, and counts the pixels that don't."""
    Path("flat.ppm").write_bytes(b"P6 %d %d 255\n" % (mask.width, mask.height) + pixels)
    vanish("fill", "flat.ppm", mask.save("mask.pgm"), "--seed", seed, "-o", "out")
    filled = pixels_of("out/filled.ppm", len(mask.cells))
    return 0 if filled == pixels else sum(filled[i:i + 3] != pixels[i:i + 3] for i in range(0, len(pixels), 3))


def turned(cells, width, size, turn):
    """Leaves rows of `size` bytes to a cell as they are, flips them, swaps rows for columns, or does both."""
    rows = [[cells[i:i + size] for i in range(at, at + width * size, size)]
            for at in range(0, len(cells), width * size)]
    rows = rows[::-1] if turn & 1 else rows
    return b"".join(b"".join(row) for row in (zip(*rows) if turn & 2 else rows))


def expect_unchanged(case, pixels, mask):
    """The case's number chooses which way up it is, since a fill shouldn't mind."""
    size = (mask.height, mask.width) if case & 2 else (mask.width, mask.height)
    count = wrong_pixels(turned(pixels, mask.width, 3, case), Mask(*size, turned(mask.cells, mask.width, 1, case)), case)
    assert count == 0, f"{count} wrong pixels in case {case}"


def unlike_colors(count, dice):
    """Any two are at least 32 apart in some channel."""
    colors = []
    while len(colors) < count:
        color = dice.choice([dice.randbytes(3), dice.randbytes(1) * 3])
        if all(max(abs(a - b) for a, b in zip(color, other)) >= 32 for other in colors):
            colors.append(color)
    return colors


def add_clutter(mask, dice):
    """Paints wires, bars, a net, specks or a crowd, with room for patches between them."""
    kind, room, thickness = dice.randrange(5), dice.randint(12, 70), dice.randint(1, 4)
    if kind in (0, 2):
        mask.wire(range(dice.randrange(room), mask.height, room + thickness), thickness)
    if kind in (1, 2):
        for x in range(dice.randrange(room), mask.width, room + thickness):
            mask.paint(x, 0, thickness, mask.height)
    if kind == 3:
        for _ in range(len(mask.cells) // room ** 2):
            mask.paint(dice.randrange(mask.width), dice.randrange(mask.height), thickness, thickness)
    if kind == 4:
        for x in range(room, mask.width, room + 40):
            mask.paint(x, dice.randrange(20), dice.randint(20, 40), mask.height)


def sand_in_sky(row, from_row):
    return row < 336 and from_row >= 540


def sky_below_horizon(row, from_row):
    return row >= 340 and from_row < 330


# $PROGRAM may be a development build, which is too slow for this many fills.
main = Path(__file__).resolve().parent.parent / "src" / "main.stet"
subprocess.run(["stet", "build", main, "-o", "optimized"], check=True)
vanish("demo", "-o", "beach")
stranger = pixels_of("beach/mask.ppm", WIDTH * HEIGHT)[::3]

# Only sky touches this gap.
mask = Mask(400, 400).paint(140, 40, 120, 120).wire(range(30, 181, 30))
count = wrong_pixels(SKY * 400 * 200 + SAND * 400 * 200, mask)
assert count == 0, f"{count} pixels turned to sand"

# The stranger's head and arm become sky, though wires or specks there are painted out or kept.
expect_few_strays(sand_in_sky, "beach/picture.ppm", Mask(cells=stranger).wire([60, 120, 180, 240, 300]))
expect_few_strays(sand_in_sky, "beach/picture.ppm", Mask(cells=stranger),
                  "--keep", Mask().wire(range(50, 301, 50), 2).save("keep.pgm"))
expect_few_strays(sand_in_sky, "beach/picture.ppm", Mask(cells=stranger).wire([50, 150, 250], 2), "--grow", 20)
mask, dice = Mask(cells=stranger), random.Random(1)
for _ in range(600):
    mask.paint(dice.randrange(WIDTH - 4), dice.randrange(333), 4, 3)
expect_few_strays(sand_in_sky, "beach/picture.ppm", mask)

# Only patches that cross the horizon fit under these wires, at the size where the gap is small.
expect_unchanged(0, SKY * 392 * 193 + SAND * 392 * 92, Mask(392, 285).paint(276, 59, 109, 79).wire([44, 94, 144], 3))

# Whatever else is painted, a gap that only one color touches is filled with that color.
dice = random.Random(2)
for case in range(200):
    width, above, below = dice.randint(200, 400), dice.randint(140, 240), dice.randint(60, 240)
    near, far = unlike_colors(2, dice)
    wide, high = dice.randint(20, 120), dice.randint(20, 100)
    mask = Mask(width, above - 10).paint(dice.randrange(width - wide), dice.randrange(above - 10 - high), wide, high)
    add_clutter(mask, dice)
    mask = Mask(width, above + below, mask.cells + bytes(width * (below + 10)))
    expect_unchanged(case, near * width * above + far * width * below, mask)

# The horizon and the shore carry on behind a near stranger, alone or with two far ones.
mask = Mask().stand(stranger, 300, 50, 3)
expect_few_strays(sky_below_horizon, "beach/filled.ppm", mask)
mask.stand(stranger, 800, 300, 0.5).stand(stranger, 1050, 280, 0.6)
expect_few_strays(sky_below_horizon, "beach/filled.ppm", mask)

# So they do behind the demo's stranger, when most of the sea beside him is kept.
expect_few_strays(sky_below_horizon, "beach/picture.ppm", Mask(cells=stranger),
                  "--keep", Mask().paint(50, 300, 230, 500).paint(600, 300, 600, 500).save("keep.pgm"))

# Level bands carry on behind strangers who are cut off by the picture's edge. Each row keeps some scenery.
dice = random.Random(3)
for case in range(200):
    width, depths = dice.randint(300, 500), [dice.randint(60, 120) for _ in range(3)]
    mask, wide = Mask(width, sum(depths)), dice.randint(width // 4, width // 2)
    left, top = dice.choice([0, dice.randint(1, 60)]), dice.randint(10, depths[0] + depths[1] - 20)
    mask.paint(left, top, wide, mask.height)
    for _ in range(dice.randint(1, 2)):
        mask.paint(dice.randint(left + wide + 30, width - 60), dice.randint(10, depths[0] - 10), dice.randint(10, 30), sum(depths[1:]))
    bands = zip(unlike_colors(3, dice), depths)
    expect_unchanged(case, b"".join(color * width * depth for color, depth in bands), mask)
