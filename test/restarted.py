#!/usr/bin/env python3
"""A job that's restarted during a run keeps its new tree, though ext4 gives it the old inode."""
import os
import shutil
import sys

sys.dont_write_bytecode = True
from helpers import clean, created, make_job, pause_once_gone, skip, write

MIB = 1 << 20

if created(".") == 0:
    skip("this disk records no creation times")

make_job("a", 0)
for number in range(50_000):
    write(f"root/a/{number}", 0)
for name in "bc":
    make_job(name, 0)
    write(f"root/{name}/big", 10 * MIB)


def restart_b():
    shutil.rmtree("root/b")
    os.mkdir("root/b")
    write("root/b/new", 10 * MIB)


code, lines = clean("--free", "5M", during=pause_once_gone("root/a", restart_b))
assert lines[1] == 'skipped "b": it was moved or replaced during this run', lines
assert code == 0 and lines[2].startswith('removed "c"'), (code, lines)
assert os.listdir("root") == ["b"] and os.listdir("root/b") == ["new"]
