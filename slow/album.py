#!/usr/bin/env python3
"""Times `fill` on an album of camera-sized snaps.

    slow/album.py FOLDER PROGRAM [OTHER_PROGRAM ...]

The album is made in FOLDER if it isn't there. All the programs have to write the same bytes.
"""
import filecmp
import math
import os
import random
import statistics
import subprocess
import sys
import time
from pathlib import Path

# The scene, the size, and the standard deviation of the grain.
ALBUM = [
    ("beach", 4000, 3000, 2),
    ("meadow", 4000, 3000, 3),
    ("wall", 4000, 3000, 5),
    ("meadow", 6000, 4000, 4),
]
RESULTS = ["filled.ppm", "origins.ppm", "origins.csv"]
RUNS = 3


def cropped(path, width, height):
    _, size, _, pixels = path.read_bytes().split(b"\n", 3)
    stride = 3 * int(size.split()[0])
    left = (stride // 3 - width) // 2 * 3
    return b"".join(pixels[y * stride + left:][:3 * width] for pixels in [memoryview(pixels)]
                    for y in range(height))


def with_grain(pixels, deviation, dice):
    """Adds the bytes up as two long numbers, which have room for the sum in every byte."""
    bell = statistics.NormalDist(16, deviation)
    grain = dice.randbytes(len(pixels)).translate(
        bytes(round(bell.inv_cdf((i + 0.5) / 256)) for i in range(256)))
    dimmed = pixels.translate(bytes(i * 223 // 255 for i in range(256)))
    return (int.from_bytes(dimmed, "big") + int.from_bytes(grain, "big")).to_bytes(len(pixels), "big")


def paint_clutter(mask, width, height, dice):
    """Paints a dozen far strangers, and a wire that sags across the sky."""
    def paint(y, left, right):
        mask[3 * (y * width + left):3 * (y * width + right)] = b"\xff" * (3 * (right - left))

    for _ in range(12):
        x, y = int(width * dice.uniform(0.05, 0.95)), int(height * dice.uniform(0.5, 0.7))
        tall = int(height * dice.uniform(0.02, 0.04))
        for down in range(-tall, tall):
            half = int(math.sqrt(tall * tall - down * down) / 3)
            paint(y + down, x - half, x + half)
    for x in range(width):
        top = int(height * (0.14 - 0.2 * (x / width - 0.55) ** 2))
        for y in range(top, top + 8):
            paint(y, x, x + 1)


def make_snap(program, folder, seed, scene, width, height, deviation):
    wide = str(math.ceil(height * 25 / 16))
    subprocess.run([program, "demo", "--scene", scene, "--width", wide, "--seed", str(seed),
                    "-o", folder], check=True, stdout=subprocess.DEVNULL)
    dice, header = random.Random(seed), b"P6\n%d %d\n255\n" % (width, height)
    picture = with_grain(cropped(folder / "picture.ppm", width, height), deviation, dice)
    mask = bytearray(cropped(folder / "mask.ppm", width, height))
    paint_clutter(mask, width, height, dice)
    (folder / "picture.ppm").write_bytes(header + picture)
    (folder / "mask.ppm").write_bytes(header + mask)


def measure(program, folder, out):
    """Returns the seconds and the peak megabytes of one fill."""
    command = [program, "fill", folder / "picture.ppm", folder / "mask.ppm", "-o", out]
    start = time.monotonic()
    _, status, usage = os.wait4(subprocess.Popen(command, stdout=subprocess.DEVNULL).pid, 0)
    assert status == 0, command
    return time.monotonic() - start, usage.ru_maxrss // 1024


album, *programs = map(Path, sys.argv[1:])
totals = [0] * len(programs)
for seed, snap in enumerate(ALBUM):
    folder = album / str(seed)
    if not folder.exists():
        # A child's peak memory starts from its parent's, so this process has to stay small.
        if os.fork() == 0:
            make_snap(programs[0], folder, seed, *snap)
            os._exit(0)
        os.wait()
    print("%-6s %d by %d" % snap[:3], end="")
    for i, program in enumerate(programs):
        seconds, megabytes = min(measure(program, folder, folder / str(i)) for _ in range(RUNS))
        for name in RESULTS:
            assert filecmp.cmp(folder / "0" / name, folder / str(i) / name, shallow=False), name
        totals[i] += seconds
        print(f"  {seconds:6.3f} s {megabytes:4} MB", end="", flush=True)
    print()
print("the album          " + "".join(f"  {total:6.3f} s        " for total in totals))
