#!/usr/bin/env python3
"""Checks that the built program fills a gap with the scenery that belongs there."""
import random
import subprocess
from pathlib import Path

WIDTH, HEIGHT = 1250, 800
SKY, SAND = bytes([60, 130, 220]), bytes([230, 210, 160])


class Mask:
    def __init__(self, width=WIDTH, height=HEIGHT, cells=None):
        self.width, self.height, self.cells = width, height, bytearray(cells or width * height)

    def paint(self, left, top, width, height):
        left, right = max(left, 0), min(left + width, self.width)
        for y in range(max(top, 0), min(top + height, self.height)):
            self.cells[y * self.width + left:y * self.width + right] = b"\xff" * (right - left)
        return self

    def wire(self, rows, thickness=1):
        for y in rows:
            self.paint(0, y, self.width, thickness)
        return self

    def save(self, path):
        Path(path).write_bytes(b"P5 %d %d 255\n" % (self.width, self.height) + self.cells)
        return path


def vanish(*arguments):
    subprocess.run(["./optimized", *map(str, arguments)], check=True, stdout=subprocess.DEVNULL)


def pixels_of(path, count):
    return Path(path).read_bytes()[-3 * count:]


def expect_few_strays(is_stray, picture, mask, *options):
    """`is_stray` is given a filled pixel's row, and the row that it was copied from."""
    for seed in range(1, 6):
        vanish("fill", picture, mask.save("mask.pgm"), *options, "--seed", seed, "-o", "out")
        lines = (line.split(",") for line in Path("out/origins.csv").read_text().splitlines()[1:])
        count = sum(is_stray(int(line[1]), int(line[3])) for line in lines)
        assert count < 1000, f"{count} strays with seed {seed}"


def wrong_pixels(pixels, mask, seed=1):
    """Fills a picture that should come back as it was, and counts the pixels that don't."""
    Path("flat.ppm").write_bytes(b"P6 %d %d 255\n" % (mask.width, mask.height) + pixels)
    vanish("fill", "flat.ppm", mask.save("mask.pgm"), "--seed", seed, "-o", "out")
    filled = pixels_of("out/filled.ppm", len(mask.cells))
    return 0 if filled == pixels else sum(filled[i:i + 3] != pixels[i:i + 3] for i in range(0, len(pixels), 3))


def sand_in_sky(row, from_row):
    return row < 336 and from_row >= 540


# $PROGRAM may be a development build, which is too slow for this many fills.
main = Path(__file__).resolve().parent.parent / "src" / "main.stet"
subprocess.run(["stet", "build", main, "-o", "optimized"], check=True)
vanish("demo", "-o", "beach")
stranger = pixels_of("beach/mask.ppm", WIDTH * HEIGHT)[::3]

# Only sky touches this gap.
mask = Mask(400, 400).paint(140, 40, 120, 120).wire(range(30, 181, 30))
count = wrong_pixels(SKY * 400 * 200 + SAND * 400 * 200, mask)
assert count == 0, f"{count} pixels turned to sand"

# The stranger's head and arm become sky, though wires or specks there are painted out or kept.
expect_few_strays(sand_in_sky, "beach/picture.ppm", Mask(cells=stranger).wire([60, 120, 180, 240, 300]))
expect_few_strays(sand_in_sky, "beach/picture.ppm", Mask(cells=stranger),
                  "--keep", Mask().wire(range(50, 301, 50), 2).save("keep.pgm"))
expect_few_strays(sand_in_sky, "beach/picture.ppm", Mask(cells=stranger).wire([50, 150, 250], 2), "--grow", 20)
mask, dice = Mask(cells=stranger), random.Random(1)
for _ in range(600):
    mask.paint(dice.randrange(WIDTH - 4), dice.randrange(333), 4, 3)
expect_few_strays(sand_in_sky, "beach/picture.ppm", mask)
