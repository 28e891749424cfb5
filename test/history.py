#!/usr/bin/env python3
"""The history on a real disk: its lines, its mode, and what jobs may put in its place."""
import calendar
import contextlib
import os
import shutil
import signal
import sys
import time

sys.dont_write_bytecode = True
from helpers import clean, strays, write

COMPLAINT = "scratch-cleaner: can't write the history: .*\n"


def make_trees(names):
    shutil.rmtree("root", ignore_errors=True)
    for name in names:
        os.makedirs(b"root/" + name)
        write(b"root/" + name + b"/file")


def state(path):
    with open(path, "rb") as file:
        return os.stat(path).st_mode & 0o7777, file.read()


def make_secret():
    """Makes a private file outside the root, and returns its state."""
    write("secret")
    os.chmod("secret", 0o600)
    return state("secret")


def assert_only_history_fails(**how):
    code, lines = clean("--free", "1", "--history", "log", errors=COMPLAINT, **how)
    assert code == 3 and lines[0].startswith("removed "), (code, lines)


def check_lines():
    """Lines are as printed, and in UTC, whatever the names, the umask and the time zone."""
    for name in [b"log", b"\xff\n", b"log (deleted)"]:
        make_trees([b"two\nlines", b"\xff\xfe", b"\x1b[2J", b'"\\', "é".encode(), b"x" * 255])
        began = int(time.time())
        _, lines = clean("--free", "1P", "--history", name, setup="umask 077 && export TZ=XXX-9")
        mode, kept = state(b"root/" + name)
        assert mode == 0o644, mode
        assert [line[20:].decode() for line in kept.splitlines()] == lines[:6], kept
        for line in kept.splitlines():
            when = calendar.timegm(time.strptime(line[:20].decode(), "%Y-%m-%d %H:%M:%S "))
            assert began <= when <= time.time(), line


def check_mode_is_set():
    for mode in [0o400, 0o200, 0o444, 0o666, 0o4755]:
        make_trees([b"job"])
        write("root/log", 0)
        os.chmod("root/log", mode)
        assert clean("--free", "1", "--history", "log")[0] == 0
        assert state("root/log")[0] == 0o644 and b'removed "job"' in state("root/log")[1]


def check_closed_report():
    """A closed pipe ends the run, but the tree that has just gone is on record."""
    make_trees([b"job"])
    reader, writer = os.pipe()
    os.close(reader)
    assert clean("--free", "1P", "--history", "log", stdout=writer)[0] == -signal.SIGPIPE
    assert b'removed "job"' in state("root/log")[1]


def check_unwritable_history():
    """Neither a pipe that nobody reads nor a limit on file size holds the cleaning up."""
    make_trees([b"job"])
    os.mkfifo("root/log")
    assert_only_history_fails()
    make_trees([b"job"])
    assert_only_history_fails(setup="ulimit -f 0")


def check_planted_links():
    before = make_secret()
    for plant in [os.symlink, os.link]:
        make_trees([b"job"])
        plant(os.path.abspath("secret"), "root/log")
        assert_only_history_fails()
        assert state("secret") == before


def check_flickering_link():
    """An outside file keeps being linked and unlinked, so that it often has only one link."""
    def link_and_unlink():
        with contextlib.suppress(OSError):
            os.link("secret", "root/log")
        os.unlink("root/log")

    before = make_secret()
    make_trees([b"%d" % number for number in range(3000)])
    with strays(1, link_and_unlink, folder="."):
        _, lines = clean("--free", "1P", "--history", "log", errors=f"({COMPLAINT})?")
    assert sum(line.startswith("removed ") for line in lines) == 3000 and state("secret") == before


def check_other_users_file():
    """Root doesn't publish another user's private file that a job has moved to the name."""
    before = make_secret()
    make_trees([b"job"])
    os.chown("secret", 4242, 4242)
    os.rename("secret", "root/log")
    assert_only_history_fails(as_owner=False)
    assert state("root/log") == before, state("root/log")


check_lines()
check_mode_is_set()
check_closed_report()
check_unwritable_history()
check_planted_links()
check_flickering_link()
if os.geteuid() == 0:
    check_other_users_file()
