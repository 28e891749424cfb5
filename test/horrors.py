#!/usr/bin/env python3
"""Deep, wide, read-only and oddly named trees are removed with 16 descriptors."""
import os
import socket
import sys

sys.dont_write_bytecode = True
from helpers import clean, total_bytes, write

DEPTH = int(os.environ.get("DEPTH", 20_000))
FEW_DESCRIPTORS = "ulimit -n 16"


def make_comb(top):
    """Each level has side branches, so a walk has to come back to it. Returns the space taken."""
    os.makedirs(top)
    folder, space = os.open(top, os.O_RDONLY), 0
    for level in range(DEPTH):
        # The names vary, so that "down" isn't always listed in the same place.
        left, right = f"left {level}", f"right {level}"
        for name in [left, "down", right]:
            os.mkdir(name, dir_fd=folder)
        write(f"{left}/file", dir_fd=folder)
        for name in [".", left, f"{left}/file", right]:
            space += os.stat(name, dir_fd=folder).st_blocks * 512
        below = os.open("down", os.O_RDONLY, dir_fd=folder)
        os.fchmod(folder, 0o555)
        os.close(folder)
        folder = below
    return space + os.fstat(folder).st_blocks * 512


space = make_comb("root/deep")
for flags in [["--dry-run"], []]:
    code, lines = clean("--free", "1", *flags, setup=FEW_DESCRIPTORS)
    assert code == 0 and total_bytes(lines) == space, (space, lines)
assert os.listdir("root") == []

names = [b"two\nlines", b"\xff\xfe", b"-rf", b" ", b"...", b"\x1b[2J", b'"\\', b"x" * 255]
for name in names:
    for mode in [0o000, 0o111, 0o444, 0o555]:
        inner = b"root/%s/%o/%s" % (name, mode, name)
        os.makedirs(inner)
        write(inner + b"/" + name)
        os.chmod(inner, mode)
        os.chmod(os.path.dirname(inner), mode)
    os.chmod(b"root/" + name, 0o555)

os.makedirs("root/special")
os.mkfifo("root/special/pipe")
socket.socket(socket.AF_UNIX).bind("root/special/socket")
os.symlink("loop", "root/special/loop")
for number in range(DEPTH):
    os.makedirs(f"root/wide/{number}/inner")

code, lines = clean("--free", "1P", setup=FEW_DESCRIPTORS)
assert code == 1 and os.listdir("root") == [], lines
assert [line.split()[0] for line in lines] == ["removed"] * (len(names) + 2) + ["freed"], lines
