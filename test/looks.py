#!/usr/bin/env python3
"""Checks that the built program fills a gap with the scenery that belongs there."""
import random

from common import (HEIGHT, WIDTH, check, read_mask, read_origins, read_ppm, run_checks, vanish, write_pgm,
                    write_ppm)

SKY, SAND = bytes([60, 130, 220]), bytes([230, 210, 160])


class Mask:
    def __init__(self, width=WIDTH, height=HEIGHT, cells=None):
        self.width, self.height, self.cells = width, height, bytearray(cells or width * height)

    def paint(self, left, top, width, height):
        left, right = max(left, 0), min(left + width, self.width)
        for y in range(max(top, 0), min(top + height, self.height)):
            self.cells[y * self.width + left:y * self.width + right] = b"\xff" * (right - left)
        return self

    def wire(self, rows, thickness=1):
        for y in rows:
            self.paint(0, y, self.width, thickness)
        return self

    def stand(self, figure, middle, top, scale):
        """Paints the demo's stranger, moved and scaled."""
        columns = [(x, 416 + int((x - middle) / scale)) for x in range(WIDTH)]
        for y in range(HEIGHT):
            v = 130 + int((y - top) / scale)
            for x, u in columns:
                if 0 <= u < WIDTH and 0 <= v < HEIGHT and figure[WIDTH * v + u]:
                    self.cells[y * WIDTH + x] = 255
        return self

    def save(self, path):
        write_pgm(path, self.cells, self.width, self.height)
        return path


def make_beach():
    """Saves the demo in beach/, and returns the cells of its stranger's mask."""
    vanish("demo", "-o", "beach")
    return read_mask("beach/mask.ppm")


def expect_few_strays(is_stray, picture, mask, *options):
    """`is_stray` is given a filled pixel's row, and the row that it was copied from."""
    for seed in range(1, 6):
        vanish("fill", picture, mask.save("mask.pgm"), *options, "--seed", seed, "-o", "out")
        count = sum(is_stray(y, from_y) for _, y, _, from_y, _, _ in read_origins("out"))
        assert count < 1000, f"{count} strays with seed {seed}"


def wrong_pixels(pixels, mask, seed=1):
    """Fills a picture that should come back as it was, and counts the pixels that don't."""
    write_ppm("flat.ppm", pixels, mask.width, mask.height)
    vanish("fill", "flat.ppm", mask.save("mask.pgm"), "--seed", seed, "-o", "out")
    filled = read_ppm("out/filled.ppm", mask.width, mask.height)
    return 0 if filled == pixels else sum(filled[i:i + 3] != pixels[i:i + 3] for i in range(0, len(pixels), 3))


def turned(cells, width, size, turn):
    """Leaves rows of `size` bytes to a cell as they are, flips them, swaps rows for columns, or does both."""
    rows = [[cells[i:i + size] for i in range(at, at + width * size, size)]
            for at in range(0, len(cells), width * size)]
    rows = rows[::-1] if turn & 1 else rows
    return b"".join(b"".join(row) for row in (zip(*rows) if turn & 2 else rows))


def expect_unchanged(case, pixels, mask):
    """The case's number chooses which way up it is, since a fill shouldn't mind."""
    size = (mask.height, mask.width) if case & 2 else (mask.width, mask.height)
    count = wrong_pixels(turned(pixels, mask.width, 3, case), Mask(*size, turned(mask.cells, mask.width, 1, case)), case)
    assert count == 0, f"{count} wrong pixels in case {case}"


def unlike_colors(count, dice):
    """Any two are at least 32 apart in some channel."""
    colors = []
    while len(colors) < count:
        color = dice.choice([dice.randbytes(3), dice.randbytes(1) * 3])
        if all(max(abs(a - b) for a, b in zip(color, other)) >= 32 for other in colors):
            colors.append(color)
    return colors


def add_clutter(mask, dice):
    """Paints wires, bars, a net, specks or a crowd, with room for patches between them."""
    kind, room, thickness = dice.randrange(5), dice.randint(12, 70), dice.randint(1, 4)
    if kind in (0, 2):
        mask.wire(range(dice.randrange(room), mask.height, room + thickness), thickness)
    if kind in (1, 2):
        for x in range(dice.randrange(room), mask.width, room + thickness):
            mask.paint(x, 0, thickness, mask.height)
    if kind == 3:
        for _ in range(len(mask.cells) // room ** 2):
            mask.paint(dice.randrange(mask.width), dice.randrange(mask.height), thickness, thickness)
    if kind == 4:
        for x in range(room, mask.width, room + 40):
            mask.paint(x, dice.randrange(20), dice.randint(20, 40), mask.height)


def sand_in_sky(row, from_row):
    return row < 336 and from_row >= 540


def sky_below_horizon(row, from_row):
    return row >= 340 and from_row < 330


@check
def a_gap_that_only_sky_touches_gets_no_sand():
    mask = Mask(400, 400).paint(140, 40, 120, 120).wire(range(30, 181, 30))
    count = wrong_pixels(SKY * 400 * 200 + SAND * 400 * 200, mask)
    assert count == 0, f"{count} pixels turned to sand"


@check
def the_strangers_head_becomes_sky_though_wires_are_painted_out():
    mask = Mask(cells=make_beach()).wire([60, 120, 180, 240, 300])
    expect_few_strays(sand_in_sky, "beach/picture.ppm", mask)


@check
def the_strangers_head_becomes_sky_though_wires_are_kept():
    keep = Mask().wire(range(50, 301, 50), 2).save("keep.pgm")
    expect_few_strays(sand_in_sky, "beach/picture.ppm", Mask(cells=make_beach()), "--keep", keep)


@check
def the_strangers_head_becomes_sky_though_wires_have_a_wide_margin():
    mask = Mask(cells=make_beach()).wire([50, 150, 250], 2)
    expect_few_strays(sand_in_sky, "beach/picture.ppm", mask, "--grow", 20)


@check
def the_strangers_head_becomes_sky_though_specks_are_painted_out():
    mask, dice = Mask(cells=make_beach()), random.Random(1)
    for _ in range(600):
        mask.paint(dice.randrange(WIDTH - 4), dice.randrange(333), 4, 3)
    expect_few_strays(sand_in_sky, "beach/picture.ppm", mask)


@check
def sky_is_not_filled_from_patches_that_cross_the_horizon():
    """Only those fit under these wires, at the size where the gap is small."""
    mask = Mask(392, 285).paint(276, 59, 109, 79).wire([44, 94, 144], 3)
    expect_unchanged(0, SKY * 392 * 193 + SAND * 392 * 92, mask)


@check
def a_gap_that_only_one_color_touches_gets_that_color_whatever_else_is_painted():
    dice = random.Random(2)
    for case in range(200):
        width, above, below = dice.randint(200, 400), dice.randint(140, 240), dice.randint(60, 240)
        near, far = unlike_colors(2, dice)
        wide, high = dice.randint(20, 120), dice.randint(20, 100)
        mask = Mask(width, above - 10)
        mask.paint(dice.randrange(width - wide), dice.randrange(above - 10 - high), wide, high)
        add_clutter(mask, dice)
        mask = Mask(width, above + below, mask.cells + bytes(width * (below + 10)))
        expect_unchanged(case, near * width * above + far * width * below, mask)


@check
def the_horizon_carries_on_behind_a_near_stranger_alone_or_with_two_far_ones():
    stranger = make_beach()
    mask = Mask().stand(stranger, 300, 50, 3)
    expect_few_strays(sky_below_horizon, "beach/filled.ppm", mask)
    mask.stand(stranger, 800, 300, 0.5).stand(stranger, 1050, 280, 0.6)
    expect_few_strays(sky_below_horizon, "beach/filled.ppm", mask)


@check
def the_horizon_carries_on_though_most_of_the_sea_is_kept():
    keep = Mask().paint(50, 300, 230, 500).paint(600, 300, 600, 500).save("keep.pgm")
    expect_few_strays(sky_below_horizon, "beach/picture.ppm", Mask(cells=make_beach()), "--keep", keep)


@check
def level_bands_carry_on_behind_strangers_who_are_cut_off_by_the_edge():
    """Each row keeps some scenery."""
    dice = random.Random(3)
    for case in range(200):
        width, depths = dice.randint(300, 500), [dice.randint(60, 120) for _ in range(3)]
        mask, wide = Mask(width, sum(depths)), dice.randint(width // 4, width // 2)
        left, top = dice.choice([0, dice.randint(1, 60)]), dice.randint(10, depths[0] + depths[1] - 20)
        mask.paint(left, top, wide, mask.height)
        for _ in range(dice.randint(1, 2)):
            mask.paint(dice.randint(left + wide + 30, width - 60), dice.randint(10, depths[0] - 10),
                       dice.randint(10, 30), sum(depths[1:]))
        bands = zip(unlike_colors(3, dice), depths)
        expect_unchanged(case, b"".join(color * width * depth for color, depth in bands), mask)


run_checks()
