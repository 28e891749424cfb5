#!/usr/bin/env python3
"""A real disk decides when a run with levels stops.

The other scripts keep changing the figures of the disk that they're on, so this one works in
shared memory, which Linux mounts as a disk of its own.
"""
import fcntl
import os
import shutil
import sys
import tempfile

sys.dont_write_bytecode = True
from helpers import clean, make_job, skip, write

MIB = 1 << 20
DISK = "/dev/shm"


def available():
    figures = os.statvfs(DISK)
    return figures.f_bavail * figures.f_frsize


def make_trees(files, size):
    shutil.rmtree("root", ignore_errors=True)
    for day, name in enumerate("abc"):
        make_job(name, day)
        for number in range(files):
            write(f"root/{name}/{number}", size)


def removed_by(*arguments):
    code, lines = clean(*arguments)
    assert code == 0 and lines[-1].endswith("enough room"), lines
    return "".join(line.split('"')[1] for line in lines[:-1])


def check_levels():
    make_trees(1, 10 * MIB)
    level = ["--keep-free", str(available() + 15 * MIB)]
    assert removed_by(*level, "-n") == removed_by(*level) == "ab"
    assert clean(*level) == (0, ["nothing to do: the disk has enough room"])

    make_trees(1, 10 * MIB)
    level = ["--keep-free", str(available() + 15 * MIB)]
    with open("root/a/0"):
        assert removed_by(*level, "-n") == "ab"
        assert removed_by(*level) == "abc"

    make_trees(1000, 0)
    level = ["--keep-inodes", str(os.statvfs(DISK).f_ffree + 1500)]
    assert removed_by(*level, "-n") == removed_by(*level) == "ab"
    assert os.listdir("root") == ["c"]


if not os.access(DISK, os.W_OK) or os.stat(DISK).st_dev == os.stat(".").st_dev:
    skip("there's no separate disk in shared memory")

# Two copies of this script would change each other's figures.
fcntl.flock(os.open(DISK, os.O_RDONLY), fcntl.LOCK_EX)
if available() < 40 * MIB or os.statvfs(DISK).f_ffree < 4000:
    skip("shared memory is too small, or doesn't count its inodes")

with tempfile.TemporaryDirectory(dir=DISK) as folder:
    os.chdir(folder)
    check_levels()
