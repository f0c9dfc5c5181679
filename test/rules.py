#!/usr/bin/env python3
"""Runs the built program on pictures of every size and shape, and checks the rules from its files alone."""
import hashlib
import os
import random
import re
import struct
import subprocess
import zlib
from pathlib import Path

from common import (HEIGHT, WIDTH, check, read_mask, read_origins, read_ppm, run_checks, try_vanish, vanish,
                    write_pgm, write_ppm)

PATCH = 8
STRIP_LENGTH = 70_000

# No proof rules out a panic in the search, so small pictures have sides near the ends of words and strips.
ODD_SIDES = [1, 7, 8, 9, 15, 16, 17, 23, 31, 32, 33, 63, 64, 65, 71, 72, 73, 127, 128, 129, 135, 143]

# The start of the SHA-256 of each folder's results, as the plain version of the fill wrote them.
DIGESTS = {
    "beach": "a587201def591da7",
    "meadow": "aa7364d647ce0cbc",
    "wall": "006f4ed253e1d719",
    "specks": "eaca0c43e499d1dc",
    "wide12": "a69b84fcc5087555",
    "high12": "c76925fb123bd983",
    "wide24": "58df301fda3a0f15",
    "high24": "351da249babb9fb5",
}


def run_both_builds(*arguments, **options):
    """Times the optimized build, and then leaves the results of the program under test."""
    vanish(*arguments, **options)
    subprocess.run([os.environ["PROGRAM"], *map(str, arguments)], check=True, **options)


def read_png(path):
    file, at, packed = Path(path).read_bytes(), 8, b""
    while at < len(file):
        (size,) = struct.unpack_from(">I", file, at)
        chunk = file[at + 4:at + 8 + size]
        assert struct.unpack_from(">I", file, at + 8 + size) == (zlib.crc32(chunk),)
        if chunk.startswith(b"IDAT"):
            packed += chunk[4:]
        at += size + 12
    lines, stride = zlib.decompress(packed), 1 + 3 * WIDTH
    return b"".join(lines[at + 1:at + stride] for at in range(0, len(lines), stride))


def results(folder):
    return [Path(folder, name).read_bytes() for name in ("filled.ppm", "origins.ppm", "origins.csv")]


def expect_digest(folder):
    assert hashlib.sha256(b"".join(results(folder))).hexdigest().startswith(DIGESTS[folder]), folder


def either(mask, keep):
    return bytes(map(max, mask, keep))


def scribbled(picture, mask):
    """Inverts the picture's colors wherever the mask is white."""
    return bytes(value ^ mask[i // 3] for i, value in enumerate(picture))


def expect_rules(picture, mask, folder, width=WIDTH, height=HEIGHT, keep=None):
    """Rebuilds the result from the list of origins. Each mask has a byte for each pixel."""
    rebuilt, listed, hole = bytearray(picture), [], either(mask, keep) if keep else mask
    for row in read_origins(folder):
        x, y, from_x, from_y, left, top = row
        assert 0 <= left <= width - PATCH and 0 <= top <= height - PATCH, row
        assert 0 <= from_x - left < PATCH and 0 <= from_y - top < PATCH, row
        for start in range(top * width + left, (top + PATCH) * width, width):
            assert hole[start:start + PATCH] == bytes(PATCH), row
        to, source = y * width + x, from_y * width + from_x
        rebuilt[3 * to:3 * to + 3] = picture[3 * source:3 * source + 3]
        listed.append(to)
    assert listed == [i for i, paint in enumerate(mask) if paint]
    assert rebuilt == read_ppm(f"{folder}/filled.ppm", width, height)


def expect_keeping(picture, mask, keep, folder, seed, width=WIDTH, height=HEIGHT):
    """The origins are those of painting the friend out too, and her colors make no difference."""
    expect_rules(picture, mask, folder, width, height, keep)
    recolored = scribbled(picture, keep)
    write_ppm("recolored.ppm", recolored, width, height)
    for name, cells in [("paint", mask), ("keep", keep), ("both", either(mask, keep))]:
        write_pgm(f"{name}.pgm", cells, width, height)
    for arguments in [["both.pgm", "-o", "by_hand"], ["paint.pgm", "--keep", "keep.pgm", "-o", "recolored"]]:
        vanish("fill", "recolored.ppm", *arguments, "--seed", seed)
    by_hand = [row for row in read_origins("by_hand") if mask[row[1] * width + row[0]]]
    assert list(read_origins(folder)) == by_hand
    assert results("recolored")[1:] == results(folder)[1:]
    expect_rules(recolored, mask, "recolored", width, height, keep)


def widened(mask, margin, width=WIDTH, height=HEIGHT, keep=None):
    """Stamps a square round each run of paint, and then takes out whoever is kept."""
    gap = bytearray(len(mask))
    for y in range(height):
        for run in re.finditer(b"\xff+", mask[y * width:(y + 1) * width]):
            left, right = max(run.start() - margin, 0), min(run.end() + margin, width)
            for v in range(max(y - margin, 0), min(y + margin + 1, height)):
                gap[v * width + left:v * width + right] = b"\xff" * (right - left)
    return either(mask, (near & ~marked for near, marked in zip(gap, keep))) if keep else bytes(gap)


def expect_growing(picture, mask, margin, width=WIDTH, height=HEIGHT, keep=None):
    """It's like painting the wider gap by hand, whatever colors that has. Returns the exit code."""
    gap = widened(mask, margin, width, height, keep)
    write_ppm("by_hand.ppm", picture, width, height)
    write_ppm("grown.ppm", scribbled(picture, gap), width, height)
    write_pgm("by_hand.pgm", gap, width, height)
    write_pgm("grown.pgm", mask, width, height)
    if keep:
        write_pgm("keep.pgm", keep, width, height)

    def fill(name, *options):
        keeping = ["--keep", "keep.pgm"] if keep else []
        run = try_vanish("fill", f"{name}.ppm", f"{name}.pgm", "-o", name, *options, *keeping)
        return run.returncode, run.stdout, run.stderr

    outcome = fill("grown", "--grow", margin)
    assert outcome == fill("by_hand"), (width, height, margin, outcome)
    if outcome[0] == 0:
        assert results("grown") == results("by_hand"), (width, height, margin)
    return outcome[0]


def strip_mask(width, height, starts_clear):
    """There's a speck in every patch but those at one end, and the other end is all paint."""
    def is_painted(along, across):
        far = along if starts_clear else STRIP_LENGTH - 1 - along
        return far >= STRIP_LENGTH - 32 or (far >= 64 and far % 8 == 0 and across % 8 == 7)

    return bytes(255 * (is_painted(x, y) if width > height else is_painted(y, x))
                 for y in range(height) for x in range(width))


def any_mask(width, height, dice):
    """Paints blots or specks, or everything but a few squares that may be too small to borrow."""
    kind = dice.choice(["blots", "specks", "islands"])
    if kind == "specks":
        share = dice.choice([0.001, 0.02, 0.1])
        return bytes(255 * (dice.random() < share) for _ in range(width * height))

    mask = bytearray([255 * (kind == "islands")]) * (width * height)
    for _ in range(dice.randint(1, 4)):
        size = dice.randint(1, 90) if kind == "blots" else dice.choice([7, 8, 9, 17, 40])
        left, top = dice.randrange(-size, width), dice.randrange(-size, height)
        for y in range(max(top, 0), min(top + size, height)):
            for x in range(max(left, 0), min(left + size, width)):
                mask[y * width + x] = 255 * (kind == "blots")
    return bytes(mask)


def any_snap(dice):
    """Returns a small picture of static, a mask for it, and their width and height."""
    width, height = dice.choice(ODD_SIDES), dice.choice(ODD_SIDES)
    return dice.randbytes(3 * width * height), any_mask(width, height, dice), width, height


def try_fill(picture, mask, width, height, *options):
    write_ppm("picture.ppm", picture, width, height)
    write_pgm("mask.pgm", mask, width, height)
    return try_vanish("fill", "picture.ppm", "mask.pgm", *options)


def has_clear_patch(mask, width, height):
    return any(all(mask[at:at + PATCH] == bytes(PATCH) for at in range(start, start + PATCH * width, width))
               for top in range(height - PATCH + 1)
               for start in range(top * width, (top + 1) * width - PATCH + 1))


def use_one_core():
    if hasattr(os, "sched_setaffinity"):
        os.sched_setaffinity(0, {min(os.sched_getaffinity(0))})


def make_demo(scene, run=vanish):
    """Saves the demo in a folder of the scene's name, and returns its picture and its mask."""
    run("demo", "--scene", scene, "-o", scene)
    return read_ppm(f"{scene}/picture.ppm"), read_mask(f"{scene}/mask.ppm")


def make_demo_with_friend(run=vanish):
    """Saves it in friend/, and returns its picture, its mask and its keep mask."""
    run("demo", "--friend", "--scene", "meadow", "--seed", 4, "-o", "friend")
    return read_ppm("friend/picture.ppm"), read_mask("friend/mask.ppm"), read_mask("friend/keep.ppm")


@check
def each_demo_fills_a_tenth_of_a_megapixel_by_the_rules():
    for scene in ("beach", "meadow", "wall"):
        picture, mask = make_demo(scene, run_both_builds)
        assert mask.count(255) >= WIDTH * HEIGHT // 10
        expect_rules(picture, mask, scene)
        expect_digest(scene)


@check
def the_result_depends_on_the_seed_and_not_on_the_cores_or_what_is_under_the_paint():
    write_ppm("scribbled.ppm", scribbled(*make_demo("wall")))
    run_both_builds("fill", "scribbled.ppm", "wall/mask.ppm", "-o", "again", preexec_fn=use_one_core)
    assert results("again") == results("wall")
    run_both_builds("fill", "wall/picture.ppm", "wall/mask.ppm", "--seed", 2, "-o", "other")
    assert read_ppm("other/filled.ppm") != read_ppm("wall/filled.ppm")


@check
def a_png_has_the_same_pixels_as_a_ppm():
    make_demo("wall")
    run_both_builds("fill", "wall/picture.ppm", "wall/mask.ppm", "--png", "-o", "png")
    for stem in ("filled", "origins"):
        assert read_png(f"png/{stem}.png") == read_ppm(f"wall/{stem}.ppm")


@check
def a_tenth_that_is_scattered_as_specks_is_filled_in_time():
    """That's the slowest kind, since nearly every patch touches it."""
    picture, _ = make_demo("wall")
    dice = random.Random(1)
    specks = bytes(255 if dice.random() < 0.1 else 0 for _ in range(WIDTH * HEIGHT))
    write_pgm("specks.pgm", specks)
    run_both_builds("fill", "wall/picture.ppm", "specks.pgm", "-o", "specks")
    expect_rules(picture, specks, "specks")
    expect_digest("specks")


@check
def a_long_strip_gets_offsets_of_more_than_16_bits():
    """A strip that's 24 across gets them from a coarser level."""
    for folder, width, height, starts_clear in [
        ("wide12", STRIP_LENGTH, 12, False),
        ("high12", 12, STRIP_LENGTH, True),
        ("wide24", STRIP_LENGTH, 24, True),
        ("high24", 24, STRIP_LENGTH, False),
    ]:
        picture = random.Random(1).randbytes(3 * width * height)
        mask = strip_mask(width, height, starts_clear)
        run = try_fill(picture, mask, width, height, "-o", folder)
        assert run.returncode == 0, run
        expect_rules(picture, mask, folder, width, height)
        assert any(abs(u - x) > 1 << 16 or abs(v - y) > 1 << 16 for x, y, u, v, _, _ in read_origins(folder))
        expect_digest(folder)


@check
def any_small_picture_is_filled_by_the_rules_unless_no_patch_is_clear():
    dice, outcomes = random.Random(2), set()
    for case in range(400):
        picture, mask, width, height = any_snap(dice)
        run = try_fill(picture, mask, width, height, "--seed", case, "-o", "out")
        outcomes.add(run.returncode)
        if any(mask) and not has_clear_patch(mask, width, height):
            assert run.returncode == 1 and b"no scenery to borrow" in run.stderr, (case, run)
        else:
            assert run.returncode == 0, (case, run)
            expect_rules(picture, mask, "out", width, height)
    assert outcomes == {0, 1}


@check
def the_demos_friend_is_kept_and_filling_its_files_gives_its_results_on_one_core():
    expect_keeping(*make_demo_with_friend(run_both_builds), "friend", 4)
    vanish("fill", "friend/picture.ppm", "friend/mask.ppm", "--keep", "friend/keep.ppm", "--seed", 4,
           "-o", "again", preexec_fn=use_one_core)
    assert results("again") == results("friend")


@check
def any_shape_in_a_small_picture_is_kept():
    dice, outcomes = random.Random(3), set()
    for case in range(200):
        picture, mask, width, height = any_snap(dice)
        keep = any_mask(width, height, dice)
        write_pgm("keep.pgm", keep, width, height)
        run = try_fill(picture, mask, width, height, "--keep", "keep.pgm", "--seed", case, "-o", "out")
        if not any(mask):
            outcomes.add("unchanged")
            assert run.returncode == 0 and read_ppm("out/filled.ppm", width, height) == picture, (case, run)
        elif has_clear_patch(either(mask, keep), width, height):
            outcomes.add("filled")
            assert run.returncode == 0, (case, run)
            expect_keeping(picture, mask, keep, "out", case, width, height)
        else:
            outcomes.add("refused")
            assert run.returncode == 1 and b"clear of the mask and the keep mask" in run.stderr, (case, run)
    assert len(outcomes) == 3


@check
def a_margin_may_be_narrow_or_the_widest_or_reach_the_demos_friend():
    picture, mask, keep = make_demo_with_friend()
    for margin, marks in [(2, None), (100, None), (20, keep)]:
        assert expect_growing(picture, mask, margin, keep=marks) == 0


@check
def a_margin_may_be_round_any_shape_in_a_small_picture():
    dice, outcomes = random.Random(4), set()
    for _ in range(200):
        picture, mask, width, height = any_snap(dice)
        keep = dice.choice([None, any_mask(width, height, dice)])
        margin = dice.randint(1, dice.choice([3, 20, 100]))
        outcomes.add(expect_growing(picture, mask, margin, width, height, keep))
    assert outcomes == {0, 1}


run_checks()
