#!/usr/bin/env python3
"""Runs the built program on pictures of every size and shape, and checks the rules from its files alone."""
import csv
import hashlib
import os
import random
import re
import struct
import subprocess
import time
import zlib
from pathlib import Path

WIDTH, HEIGHT, PATCH = 1250, 800, 8
STRIP_LENGTH = 70_000
MAX_SECONDS = 10

# The start of the SHA-256 of each folder's results, as the plain version of the fill wrote them.
DIGESTS = {
    "beach": "a587201def591da7",
    "meadow": "aa7364d647ce0cbc",
    "wall": "006f4ed253e1d719",
    "specks": "eaca0c43e499d1dc",
    "wide12": "a69b84fcc5087555",
    "high12": "c76925fb123bd983",
    "wide24": "58df301fda3a0f15",
    "high24": "351da249babb9fb5",
}


def run_in_time(*arguments, **options):
    start = time.monotonic()
    subprocess.run(["./optimized", *arguments], check=True, **options)
    seconds = time.monotonic() - start
    assert seconds < MAX_SECONDS, f"{arguments} took {seconds:.1f} s"


def vanish(*arguments, **options):
    """Times the optimized build, and then leaves the results of the program under test."""
    run_in_time(*arguments, **options)
    subprocess.run([os.environ["PROGRAM"], *arguments], check=True, **options)


def ppm_header(width=WIDTH, height=HEIGHT):
    return b"P6\n%d %d\n255\n" % (width, height)


def read_ppm(path, width=WIDTH, height=HEIGHT):
    file, header = Path(path).read_bytes(), ppm_header(width, height)
    assert file.startswith(header) and len(file) == len(header) + 3 * width * height, path
    return file[len(header):]


def read_png(path):
    file, at, packed = Path(path).read_bytes(), 8, b""
    while at < len(file):
        (size,) = struct.unpack_from(">I", file, at)
        chunk = file[at + 4:at + 8 + size]
        assert struct.unpack_from(">I", file, at + 8 + size) == (zlib.crc32(chunk),)
        if chunk.startswith(b"IDAT"):
            packed += chunk[4:]
        at += size + 12
    lines, stride = zlib.decompress(packed), 1 + 3 * WIDTH
    return b"".join(lines[at + 1:at + stride] for at in range(0, len(lines), stride))


def results(folder):
    return [Path(folder, name).read_bytes() for name in ("filled.ppm", "origins.ppm", "origins.csv")]


def read_origins(folder):
    with open(f"{folder}/origins.csv") as file:
        return [list(map(int, row)) for row in list(csv.reader(file))[1:]]


def either(mask, keep):
    return bytes(map(max, mask, keep))


def write_pgm(path, mask, width=WIDTH, height=HEIGHT):
    Path(path).write_bytes(b"P5 %d %d 255\n" % (width, height) + mask)


def check_rules(picture, mask, folder, width=WIDTH, height=HEIGHT, keep=None):
    """Rebuilds the result from the list of origins. Each mask has a byte for each pixel."""
    rebuilt, listed, hole = bytearray(picture), [], either(mask, keep) if keep else mask
    for row in read_origins(folder):
        x, y, from_x, from_y, left, top = row
        assert 0 <= left <= width - PATCH and 0 <= top <= height - PATCH, row
        assert 0 <= from_x - left < PATCH and 0 <= from_y - top < PATCH, row
        for start in range(top * width + left, (top + PATCH) * width, width):
            assert hole[start:start + PATCH] == bytes(PATCH), row
        to, source = y * width + x, from_y * width + from_x
        rebuilt[3 * to:3 * to + 3] = picture[3 * source:3 * source + 3]
        listed.append(to)
    assert listed == [i for i, paint in enumerate(mask) if paint]
    assert rebuilt == read_ppm(f"{folder}/filled.ppm", width, height)


def check_keeping(picture, mask, keep, folder, seed, width=WIDTH, height=HEIGHT):
    """The origins are those of painting the friend out too, and her colors make no difference."""
    check_rules(picture, mask, folder, width, height, keep)
    recolored = bytes(value ^ keep[i // 3] for i, value in enumerate(picture))
    Path("recolored.ppm").write_bytes(ppm_header(width, height) + recolored)
    for name, cells in [("paint", mask), ("keep", keep), ("both", either(mask, keep))]:
        write_pgm(f"{name}.pgm", cells, width, height)
    for arguments in [["both.pgm", "-o", "by_hand"], ["paint.pgm", "--keep", "keep.pgm", "-o", "recolored"]]:
        run_in_time("fill", "recolored.ppm", *arguments, "--seed", str(seed), capture_output=True)
    assert read_origins(folder) == [row for row in read_origins("by_hand") if mask[row[1] * width + row[0]]]
    assert results("recolored")[1:] == results(folder)[1:]
    check_rules(recolored, mask, "recolored", width, height, keep)


def widened(mask, margin, width=WIDTH, height=HEIGHT, keep=None):
    """Stamps a square round each run of paint, and then takes out whoever is kept."""
    gap = bytearray(len(mask))
    for y in range(height):
        for run in re.finditer(b"\xff+", mask[y * width:(y + 1) * width]):
            left, right = max(run.start() - margin, 0), min(run.end() + margin, width)
            for v in range(max(y - margin, 0), min(y + margin + 1, height)):
                gap[v * width + left:v * width + right] = b"\xff" * (right - left)
    return either(mask, (near & ~marked for near, marked in zip(gap, keep))) if keep else bytes(gap)


def check_growing(picture, mask, margin, width=WIDTH, height=HEIGHT, keep=None):
    """It's like painting the wider gap by hand, whatever colors that has. Returns the exit code."""
    gap = widened(mask, margin, width, height, keep)
    scribbled = bytes(value ^ gap[i // 3] for i, value in enumerate(picture))
    Path("by_hand.ppm").write_bytes(ppm_header(width, height) + picture)
    Path("grown.ppm").write_bytes(ppm_header(width, height) + scribbled)
    write_pgm("by_hand.pgm", gap, width, height)
    write_pgm("grown.pgm", mask, width, height)
    if keep:
        write_pgm("keep.pgm", keep, width, height)

    def fill(name, *options):
        command = ["./optimized", "fill", f"{name}.ppm", f"{name}.pgm", "-o", name, *options]
        run = subprocess.run(command + (["--keep", "keep.pgm"] if keep else []),
                             capture_output=True, timeout=MAX_SECONDS)
        return run.returncode, run.stdout, run.stderr

    outcome = fill("grown", "--grow", str(margin))
    assert outcome == fill("by_hand"), (width, height, margin, outcome)
    if outcome[0] == 0:
        assert results("grown") == results("by_hand"), (width, height, margin)
    return outcome[0]


def strip_mask(width, height, starts_clear):
    """There's a speck in every patch but those at one end, and the other end is all paint."""
    def is_painted(along, across):
        far = along if starts_clear else STRIP_LENGTH - 1 - along
        return far >= STRIP_LENGTH - 32 or (far >= 64 and far % 8 == 0 and across % 8 == 7)

    return bytes(255 * (is_painted(x, y) if width > height else is_painted(y, x))
                 for y in range(height) for x in range(width))


def any_mask(width, height, dice):
    """Paints blots or specks, or everything but a few squares that may be too small to borrow."""
    kind = dice.choice(["blots", "specks", "islands"])
    if kind == "specks":
        share = dice.choice([0.001, 0.02, 0.1])
        return bytes(255 * (dice.random() < share) for _ in range(width * height))

    mask = bytearray([255 * (kind == "islands")]) * (width * height)
    for _ in range(dice.randint(1, 4)):
        size = dice.randint(1, 90) if kind == "blots" else dice.choice([7, 8, 9, 17, 40])
        left, top = dice.randrange(-size, width), dice.randrange(-size, height)
        for y in range(max(top, 0), min(top + size, height)):
            for x in range(max(left, 0), min(left + size, width)):
                mask[y * width + x] = 255 * (kind == "blots")
    return bytes(mask)


def has_clear_patch(mask, width, height):
    return any(all(mask[at:at + PATCH] == bytes(PATCH) for at in range(start, start + PATCH * width, width))
               for top in range(height - PATCH + 1)
               for start in range(top * width, (top + 1) * width - PATCH + 1))


def use_one_core():
    if hasattr(os, "sched_setaffinity"):
        os.sched_setaffinity(0, {min(os.sched_getaffinity(0))})


# $PROGRAM may be a development build, which has no vector code and can take 15 times as long.
# The time limit is for the program that people run, so it always gets a build of its own.
main = Path(__file__).resolve().parent.parent / "src" / "main.stet"
subprocess.run(["stet", "build", main, "-o", "optimized"], check=True)

for scene in ("beach", "meadow", "wall"):
    vanish("demo", "--scene", scene, "-o", scene)
    picture, mask = read_ppm(f"{scene}/picture.ppm"), read_ppm(f"{scene}/mask.ppm")[::3]
    assert mask.count(255) >= WIDTH * HEIGHT // 10
    check_rules(picture, mask, scene)

# Neither the number of cores nor what's under the paint changes the result, but the seed does.
scribbled = bytes(value ^ mask[i // 3] for i, value in enumerate(picture))
Path("scribbled.ppm").write_bytes(ppm_header() + scribbled)
vanish("fill", "scribbled.ppm", "wall/mask.ppm", "-o", "again", preexec_fn=use_one_core)
assert results("again") == results("wall")
vanish("fill", "wall/picture.ppm", "wall/mask.ppm", "--seed", "2", "-o", "other")
assert read_ppm("other/filled.ppm") != read_ppm("wall/filled.ppm")

vanish("fill", "wall/picture.ppm", "wall/mask.ppm", "--png", "-o", "png")
for stem in ("filled", "origins"):
    assert read_png(f"png/{stem}.png") == read_ppm(f"wall/{stem}.ppm")

# A tenth that's scattered as specks is the slowest kind, since nearly every patch touches it.
dice = random.Random(1)
specks = bytes(255 if dice.random() < 0.1 else 0 for _ in range(WIDTH * HEIGHT))
write_pgm("specks.pgm", specks)
vanish("fill", "wall/picture.ppm", "specks.pgm", "-o", "specks")
check_rules(picture, specks, "specks")

# These offsets need more than 16 bits. A strip that's 24 across gets them from a coarser level.
for folder, width, height, starts_clear in [
    ("wide12", STRIP_LENGTH, 12, False),
    ("high12", 12, STRIP_LENGTH, True),
    ("wide24", STRIP_LENGTH, 24, True),
    ("high24", 24, STRIP_LENGTH, False),
]:
    picture = random.Random(1).randbytes(3 * width * height)
    mask = strip_mask(width, height, starts_clear)
    Path("strip.ppm").write_bytes(ppm_header(width, height) + picture)
    write_pgm("strip.pgm", mask, width, height)
    subprocess.run(["./optimized", "fill", "strip.ppm", "strip.pgm", "-o", folder], check=True)
    check_rules(picture, mask, folder, width, height)
    assert any(abs(u - x) > 1 << 16 or abs(v - y) > 1 << 16 for x, y, u, v, _, _ in read_origins(folder))

# No proof rules out a panic in the search, so this tries sides near the ends of words and strips.
dice, outcomes = random.Random(2), set()
sides = [1, 7, 8, 9, 15, 16, 17, 23, 31, 32, 33, 63, 64, 65, 71, 72, 73, 127, 128, 129, 135, 143]
for case in range(400):
    width, height = dice.choice(sides), dice.choice(sides)
    picture, mask = dice.randbytes(3 * width * height), any_mask(width, height, dice)
    Path("odd.ppm").write_bytes(ppm_header(width, height) + picture)
    write_pgm("odd.pgm", mask, width, height)
    run = subprocess.run(["./optimized", "fill", "odd.ppm", "odd.pgm", "--seed", str(case), "-o", "odd"],
                         capture_output=True)
    outcomes.add(run.returncode)
    if any(mask) and not has_clear_patch(mask, width, height):
        assert run.returncode == 1 and b"no scenery to borrow" in run.stderr, (case, run)
    else:
        assert run.returncode == 0, (case, run)
        check_rules(picture, mask, "odd", width, height)
assert outcomes == {0, 1}

# The demo's friend is kept, and filling its three files gives its results, even on one core.
vanish("demo", "--friend", "--scene", "meadow", "--seed", "4", "-o", "friend")
picture, mask, keep = (read_ppm(f"friend/{stem}.ppm") for stem in ("picture", "mask", "keep"))
check_keeping(picture, mask[::3], keep[::3], "friend", 4)
run_in_time("fill", "friend/picture.ppm", "friend/mask.ppm", "--keep", "friend/keep.ppm", "--seed", "4",
            "-o", "again", preexec_fn=use_one_core)
assert results("again") == results("friend")

# So is any other shape, at the same odd sides.
dice, outcomes = random.Random(3), set()
for case in range(200):
    width, height = dice.choice(sides), dice.choice(sides)
    picture = dice.randbytes(3 * width * height)
    mask, keep = any_mask(width, height, dice), any_mask(width, height, dice)
    Path("odd.ppm").write_bytes(ppm_header(width, height) + picture)
    write_pgm("odd.pgm", mask, width, height)
    write_pgm("keep.pgm", keep, width, height)
    run = subprocess.run(["./optimized", "fill", "odd.ppm", "odd.pgm", "--keep", "keep.pgm",
                          "--seed", str(case), "-o", "odd"], capture_output=True)
    if not any(mask):
        outcomes.add("unchanged")
        assert run.returncode == 0 and read_ppm("odd/filled.ppm", width, height) == picture, (case, run)
    elif has_clear_patch(either(mask, keep), width, height):
        outcomes.add("filled")
        assert run.returncode == 0, (case, run)
        check_keeping(picture, mask, keep, "odd", case, width, height)
    else:
        outcomes.add("refused")
        assert run.returncode == 1 and b"clear of the mask and the keep mask" in run.stderr, (case, run)
assert len(outcomes) == 3

# A margin may be narrow or the widest there is, and may reach the demo's friend.
picture, mask, keep = (read_ppm(f"friend/{stem}.ppm") for stem in ("picture", "mask", "keep"))
for margin, marks in [(2, None), (100, None), (20, keep[::3])]:
    assert check_growing(picture, mask[::3], margin, keep=marks) == 0

# It may be round any shape, at the same odd sides.
dice, outcomes = random.Random(4), set()
for _ in range(200):
    width, height = dice.choice(sides), dice.choice(sides)
    picture, mask = dice.randbytes(3 * width * height), any_mask(width, height, dice)
    keep = dice.choice([None, any_mask(width, height, dice)])
    margin = dice.randint(1, dice.choice([3, 20, 100]))
    outcomes.add(check_growing(picture, mask, margin, width, height, keep))
assert outcomes == {0, 1}

for folder, digest in DIGESTS.items():
    assert hashlib.sha256(b"".join(results(folder))).hexdigest().startswith(digest), folder
