#!/usr/bin/env python3
"""Real locks, sparse files and hard links decide which trees go."""
import fcntl
import os
import sys

sys.dont_write_bytecode = True
from helpers import clean, make_job, set_day, total_bytes, write

for day, name in enumerate(["flock", "fcntl", "sparse", "linked", "plain", "newest"]):
    make_job(name, day)

with open("root/sparse/image", "wb") as image:
    image.truncate(1 << 40)
write("kept", 4 << 20)
os.link("kept", "root/linked/kept")
write("root/plain/big", 1 << 20)
for day, name in enumerate(["sparse", "linked", "plain"], start=2):
    set_day(name, day)

by_flock, by_fcntl = open("root/flock/.lock"), open("root/fcntl/.lock", "w")
fcntl.flock(by_flock, fcntl.LOCK_SH)
fcntl.lockf(by_fcntl, fcntl.LOCK_EX)

doomed = ["sparse", "linked", "plain"]
paths = [f"root/{name}/{inner}" for name in doomed for inner in ["", *os.listdir(f"root/{name}")]]
expected = sum(os.lstat(path).st_blocks * 512 for path in paths if not path.endswith("kept"))

for flags, verb in [(["--dry-run"], "would remove"), ([], "removed")]:
    assert len(os.listdir("root")) == 6
    code, lines = clean("--free", "1M", *flags)
    assert code == 0 and total_bytes(lines) == expected, (expected, lines)
    assert [line.split(":")[0] for line in lines[:-1]] == [
        'skipped "fcntl"',
        'skipped "flock"',
        *[f'{verb} "{name}"' for name in doomed],
    ], lines

assert sorted(os.listdir("root")) == ["fcntl", "flock", "newest"]
assert os.stat("kept").st_size == 4 << 20
