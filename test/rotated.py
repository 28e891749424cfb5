#!/usr/bin/env python3
"""A history that's rotated during a run gets each line once, in one file or the other."""
import os
import shutil
import subprocess
import sys

sys.dont_write_bytecode = True
from helpers import AS_OWNER, skip

TREES = 200

for turn in range(40):
    for number in range(TREES):
        os.makedirs(f"root/{number}")
    size = TREES * os.stat("root/0").st_blocks * 512
    if size == 0:
        skip("this disk counts no space for a folder")
    command = [*AS_OWNER, os.environ["PROGRAM"], "root", "--free", str(size), "--history", "h"]
    with subprocess.Popen(command, stdout=subprocess.PIPE, stderr=subprocess.PIPE) as run:
        # Each run is rotated a little further on.
        while run.poll() is None and not (
            os.path.exists("root/h") and os.path.getsize("root/h") >= turn * 200
        ):
            pass
        os.rename("root/h", "root/h.1")
        output, errors = run.communicate(timeout=240)

    kept = b""
    for name in ["root/h.1", "root/h"]:
        if os.path.exists(name):
            with open(name, "rb") as file:
                kept += file.read()
    assert (run.returncode, errors) == (0, b""), (turn, run.returncode, errors)
    assert [line[20:] for line in kept.splitlines()] == output.splitlines()[:TREES], turn
    shutil.rmtree("root")
