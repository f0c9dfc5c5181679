"""What the Python scripts share: running their checks, running the program, and its files."""
import os
import subprocess
import sys
import traceback
from pathlib import Path

# The demo's size, unless it's given another.
WIDTH, HEIGHT = 1250, 800

MAX_SECONDS = 10

# $PROGRAM may be a development build, which has no vector code and can take 15 times as long.
# The time limit is for the program that people run, so each script makes an optimized build.
OPTIMIZED = Path("optimized").resolve()

checks = []


def check(function):
    """Marks a function as one of the script's checks. Its name says what has to be true."""
    checks.append(function)
    return function


def run_checks():
    """Builds the program, and runs each check in an empty folder of its own."""
    main = Path(__file__).resolve().parent.parent / "src" / "main.stet"
    subprocess.run(["stet", "build", main, "-o", OPTIMIZED], check=True)
    top, failed = Path.cwd(), []
    for function in checks:
        folder = top / function.__name__
        folder.mkdir()
        os.chdir(folder)
        try:
            function()
        except Exception:
            traceback.print_exc()
            failed.append(function.__name__)
    if failed:
        sys.exit(f"failed: {', '.join(failed)}")


def try_vanish(*arguments, **options):
    """Runs the optimized build, which has to end in time, and returns how it ended."""
    return subprocess.run([OPTIMIZED, *map(str, arguments)], capture_output=True, timeout=MAX_SECONDS, **options)


def vanish(*arguments, **options):
    """The same, for a run that has to succeed."""
    run = try_vanish(*arguments, **options)
    assert run.returncode == 0, run


def ppm_header(width, height):
    return b"P6\n%d %d\n255\n" % (width, height)


def write_ppm(path, pixels, width=WIDTH, height=HEIGHT):
    Path(path).write_bytes(ppm_header(width, height) + pixels)


def write_pgm(path, cells, width=WIDTH, height=HEIGHT):
    Path(path).write_bytes(b"P5 %d %d 255\n" % (width, height) + cells)


def read_ppm(path, width=WIDTH, height=HEIGHT):
    """Returns three bytes for each pixel."""
    file, header = Path(path).read_bytes(), ppm_header(width, height)
    assert file.startswith(header) and len(file) == len(header) + 3 * width * height, path
    return file[len(header):]


def read_mask(path):
    """Returns one byte for each pixel of a mask that the demo saved."""
    return read_ppm(path)[::3]


def read_origins(folder):
    """Yields the six numbers for each filled pixel."""
    lines = Path(folder, "origins.csv").read_text().splitlines()[1:]
    return (tuple(map(int, line.split(","))) for line in lines)
