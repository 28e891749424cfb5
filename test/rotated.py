#!/usr/bin/env python3
"""A history that's rotated during a run gets each line once, in one file or the other."""
import os
import shutil
import sys

sys.dont_write_bytecode = True
from helpers import clean, skip

TREES = 200


def rotate_at(size):
    """Gives a `during` for `clean`, which renames the history once it has that many bytes."""
    def rotate(run):
        while run.poll() is None and not (
            os.path.exists("root/h") and os.path.getsize("root/h") >= size
        ):
            pass
        os.rename("root/h", "root/h.1")

    return rotate


for turn in range(40):
    for number in range(TREES):
        os.makedirs(f"root/{number}")
    size = TREES * os.stat("root/0").st_blocks * 512
    if size == 0:
        skip("this disk counts no space for a folder")

    # Each run is rotated a little further on.
    code, lines = clean("--free", str(size), "--history", "h", during=rotate_at(turn * 200))
    kept = ""
    for name in ["root/h.1", "root/h"]:
        if os.path.exists(name):
            with open(name) as file:
                kept += file.read()
    assert code == 0, (turn, code)
    assert [line[20:] for line in kept.splitlines()] == lines[:TREES], turn
    shutil.rmtree("root")
