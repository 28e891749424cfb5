#!/usr/bin/env python3
"""A job that takes a shared lock during a removal keeps its tree, whoever's the lock file is."""
import fcntl
import os
import sys

sys.dont_write_bytecode = True
from helpers import clean, make_job, pause_once_gone, write


def check(lock_mode, owner=-1, top_mode=0o755, **how):
    make_job("a", 0)
    for number in range(20_000):
        write(f"root/a/{number}", 0)
    top, lock = os.open("root/a", os.O_RDONLY), os.open("root/a/.lock", os.O_RDONLY)
    os.chown(lock, owner, owner)
    os.chmod(lock, lock_mode)
    os.chmod(top, top_mode)
    had = []

    def take_lock():
        try:
            fcntl.lockf(lock, fcntl.LOCK_SH | fcntl.LOCK_NB)
        except BlockingIOError:
            return
        had.extend(os.listdir(top))

    _, lines = clean("--free", "1", during=pause_once_gone("root/a", take_lock), **how)
    os.close(lock)
    if had:
        # One entry may have been about to go.
        assert len(os.listdir(top)) >= len(had) - 1, (len(had), lines)
        assert lines[0].startswith('unfinished "a"') and "its lock is held" in lines[0], lines
        _, lines = clean("--free", "1", **how)
    assert lines[0].startswith("removed ") and os.listdir("root") == [], lines


check(0o644)
check(0o444)
if os.geteuid() == 0:
    check(0o644, owner=4242)
    # Root gets a false warning here, which README.md gives as a known limit.
    check(0o644, owner=4242, top_mode=0o1777, as_owner=False, errors="(A write was denied.*\n)*")
