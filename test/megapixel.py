#!/usr/bin/env python3
"""Runs the built program on megapixel pictures, and checks the rules from its files alone."""
import csv
import hashlib
import os
import random
import struct
import subprocess
import time
import zlib
from pathlib import Path

WIDTH, HEIGHT, PATCH = 1250, 800, 8
HEADER = b"P6\n%d %d\n255\n" % (WIDTH, HEIGHT)
MAX_SECONDS = 10

# The start of the SHA-256 of each folder's results, as the plain version of the fill wrote them.
DIGESTS = {
    "beach": "a587201def591da7",
    "meadow": "aa7364d647ce0cbc",
    "wall": "006f4ed253e1d719",
    "specks": "66eded6297ad25bd",
}


def run_in_time(*arguments, **options):
    start = time.monotonic()
    subprocess.run(["./optimized", *arguments], check=True, **options)
    seconds = time.monotonic() - start
    assert seconds < MAX_SECONDS, f"{arguments} took {seconds:.1f} s"


def vanish(*arguments, **options):
    """Times the optimized build, and then leaves the results of the program under test."""
    run_in_time(*arguments, **options)
    subprocess.run([os.environ["PROGRAM"], *arguments], check=True, **options)


def read_ppm(path):
    file = Path(path).read_bytes()
    assert file.startswith(HEADER) and len(file) == len(HEADER) + 3 * WIDTH * HEIGHT, path
    return file[len(HEADER):]


def read_png(path):
    file, at, packed = Path(path).read_bytes(), 8, b""
    while at < len(file):
        (size,) = struct.unpack_from(">I", file, at)
        chunk = file[at + 4:at + 8 + size]
        assert struct.unpack_from(">I", file, at + 8 + size) == (zlib.crc32(chunk),)
        if chunk.startswith(b"IDAT"):
            packed += chunk[4:]
        at += size + 12
    lines, stride = zlib.decompress(packed), 1 + 3 * WIDTH
    return b"".join(lines[at + 1:at + stride] for at in range(0, len(lines), stride))


def results(folder):
    return [Path(folder, name).read_bytes() for name in ("filled.ppm", "origins.ppm", "origins.csv")]


def check_rules(picture, mask, folder):
    """Rebuilds the result from the list of origins. `mask` has a byte for each pixel."""
    rebuilt, listed = bytearray(picture), []
    with open(f"{folder}/origins.csv") as file:
        for row in list(csv.reader(file))[1:]:
            x, y, from_x, from_y, left, top = map(int, row)
            assert 0 <= left <= WIDTH - PATCH and 0 <= top <= HEIGHT - PATCH, row
            assert 0 <= from_x - left < PATCH and 0 <= from_y - top < PATCH, row
            for start in range(top * WIDTH + left, (top + PATCH) * WIDTH, WIDTH):
                assert mask[start:start + PATCH] == bytes(PATCH), row
            to, source = y * WIDTH + x, from_y * WIDTH + from_x
            rebuilt[3 * to:3 * to + 3] = picture[3 * source:3 * source + 3]
            listed.append(to)
    assert listed == [i for i, paint in enumerate(mask) if paint]
    assert rebuilt == read_ppm(f"{folder}/filled.ppm")


def use_one_core():
    if hasattr(os, "sched_setaffinity"):
        os.sched_setaffinity(0, {min(os.sched_getaffinity(0))})


# $PROGRAM may be a development build, which has no vector code and can take 15 times as long.
# The time limit is for the program that people run, so it always gets a build of its own.
main = Path(__file__).resolve().parent.parent / "src" / "main.stet"
subprocess.run(["stet", "build", main, "-o", "optimized"], check=True)

for scene in ("beach", "meadow", "wall"):
    vanish("demo", "--scene", scene, "-o", scene)
    picture, mask = read_ppm(f"{scene}/picture.ppm"), read_ppm(f"{scene}/mask.ppm")[::3]
    assert mask.count(255) >= WIDTH * HEIGHT // 10
    check_rules(picture, mask, scene)

# Neither the number of cores nor what's under the paint changes the result, but the seed does.
Path("scribbled.ppm").write_bytes(HEADER + bytes(v ^ mask[i // 3] for i, v in enumerate(picture)))
vanish("fill", "scribbled.ppm", "wall/mask.ppm", "-o", "again", preexec_fn=use_one_core)
assert results("again") == results("wall")
vanish("fill", "wall/picture.ppm", "wall/mask.ppm", "--seed", "2", "-o", "other")
assert read_ppm("other/filled.ppm") != read_ppm("wall/filled.ppm")

vanish("fill", "wall/picture.ppm", "wall/mask.ppm", "--png", "-o", "png")
for stem in ("filled", "origins"):
    assert read_png(f"png/{stem}.png") == read_ppm(f"wall/{stem}.ppm")

# A tenth that's scattered as specks is the slowest kind, since nearly every patch touches it.
dice = random.Random(1)
specks = bytes(255 if dice.random() < 0.1 else 0 for _ in range(WIDTH * HEIGHT))
Path("specks.pgm").write_bytes(b"P5 %d %d 255\n" % (WIDTH, HEIGHT) + specks)
vanish("fill", "wall/picture.ppm", "specks.pgm", "-o", "specks")
check_rules(picture, specks, "specks")

for folder, digest in DIGESTS.items():
    assert hashlib.sha256(b"".join(results(folder))).hexdigest().startswith(digest), folder
