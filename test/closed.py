#!/usr/bin/env python3
"""A top that its owner can't search is opened, and is closed again if its tree is kept."""
import fcntl
import os
import subprocess
import sys
import time

sys.dont_write_bytecode = True
from helpers import AS_OWNER, clean, make_job, skip

if os.geteuid() == 0 and not AS_OWNER:
    skip("root can't give up its power over modes without setpriv")


def state(name):
    details = os.stat(f"root/{name}")
    return details.st_mode, details.st_mtime_ns, sorted(os.listdir(f"root/{name}"))


def check_own_tops(mode):
    """A dry run opens none, and a real run leaves those that it keeps as they were."""
    names = ["locked", "stale", "spare"]
    for day, name in enumerate(names):
        make_job(name, day)
    lock = open("root/locked/.lock")
    fcntl.flock(lock, fcntl.LOCK_EX)
    for name in names:
        subprocess.run([*AS_OWNER, "chmod", "-Rf", mode, f"root/{name}"])
    before = {name: state(name) for name in names}

    code, lines = clean("--free", "0", "--dry-run")
    assert code == 3 and lines[:-1] == [
        f'skipped "{name}": its top folder is closed, and only a real run can open it'
        for name in sorted(names)
    ], lines

    code, lines = clean("--free", "1", "--min-age", "1h")
    assert code == 1 and lines[1] == 'skipped "spare": it was used too recently', lines
    assert {name: state(name) for name in names} == before

    code, lines = clean("--free", "1")
    assert code == 0 and lines[0] == 'skipped "locked": its lock is held', lines
    assert lines[1].startswith('removed "stale"'), lines
    assert all(state(name) == before[name] for name in ["locked", "spare"])

    lock.close()
    code, lines = clean("--free", "1P")
    assert code == 1 and os.listdir("root") == [], lines


def check_future_date():
    """Opening a top that's dated in the future mustn't make it fresher."""
    make_job("future", 0)
    os.utime("root/future", (0, time.time() + 86400))
    os.chmod("root/future", 0o444)
    time.sleep(3)
    assert clean("--free", "0") == (0, ["freed 0 B (0 bytes) of the 0 B asked for"])
    code, lines = clean("--free", "1", "--min-age", "3s")
    assert code == 0 and lines[0].startswith('removed "future"'), lines


def check_tops_that_stay_closed():
    """One is another user's, and a chmod would drop the other's set-group-ID bit."""
    for name, user, group, mode in [("group", 0, 4242, 0o2444), ("user", 4242, 4242, 0o444)]:
        make_job(name, 0)
        os.chown(f"root/{name}", user, group)
        os.chmod(f"root/{name}", mode)
        before = state(name)
        for flags in [[], ["--dry-run"]]:
            code, lines = clean("--free", "0", *flags)
            assert state(name) == before, (name, state(name), before)
            assert code == 3, lines
            assert f'skipped "{name}": can\'t check its lock: access is denied' in lines


check_own_tops("444")
check_own_tops("644")
check_future_date()
if os.geteuid() == 0:  # Only root can make these.
    check_tops_that_stay_closed()
