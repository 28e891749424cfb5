#!/usr/bin/env python3
"""What's dated in the future counts as made when it was, whatever is then done to its names."""
import os
import shutil
import sys
import time

sys.dont_write_bytecode = True
from helpers import clean, created, make_job, skip, write

if created(".") == 0:
    skip("this disk records no creation times")


def date_tomorrow(path):
    os.utime(path, (0, time.time() + 86400), follow_symlinks=False)


def link_elsewhere(path):
    os.link(path, "root/elsewhere", follow_symlinks=False)


for make, change in [
    (write, lambda path: os.chmod(path, 0o600)),
    (write, lambda path: os.chmod(path, 0)),
    (write, link_elsewhere),
    (os.mkdir, lambda path: os.chmod(path, 0o700)),
    (os.mkfifo, lambda path: os.chmod(path, 0o600)),
    (lambda path: os.symlink("nowhere", path), link_elsewhere),
]:
    make_job("a", 0)
    make("root/a/dated")
    date_tomorrow("root/a/dated")
    make_job("b", 0)
    time.sleep(0.02)
    change("root/a/dated")
    code, lines = clean("--free", "1")
    assert code == 0 and lines[0].startswith('removed "a"') and os.path.exists("root/b"), lines
    shutil.rmtree("root")

# Each removal changes the file that the trees share.
write("cache")
date_tomorrow("cache")
for name in "abc":
    make_job(name, 0)
    write(f"root/{name}/output", 1 << 20)
    os.link("cache", f"root/{name}/cache")
time.sleep(3)
code, lines = clean("--free", "3M", "--min-age", "2s")
assert code == 0 and os.listdir("root") == [], lines
