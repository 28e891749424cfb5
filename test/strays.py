#!/usr/bin/env python3
"""Real processes swap folders for links and refill a tree while it's being removed."""
import contextlib
import ctypes
import os
import sys
import time

sys.dont_write_bytecode = True
from helpers import AS_OWNER, clean, strays, total_bytes, write

MIB = 1 << 20
RENAME_EXCHANGE = 2
OUTSIDE_FILE = os.path.abspath("outside/inner/file")
libc = ctypes.CDLL(None)


def snapshot(top):
    paths = [f"{parent}/{name}" for parent, _, files in os.walk(top) for name in ["", *files]]
    return sorted((path, os.lstat(path).st_mode) for path in paths)


def swap_each_name():
    """Swaps every name in the tree's top with the next, including the cleaner's own names."""
    names = [name for name in os.listdir(b".") if name != b".lock"]
    top = os.open(".", os.O_RDONLY)
    for first, second in zip(names, names[1:]):
        libc.renameat2(top, first, top, second, RENAME_EXCHANGE)
    os.close(top)


def swap_in_hard_link():
    """Keeps swapping a hard link to an outside file with each of the cleaner's own names."""
    top = os.open(".", os.O_RDONLY)
    with contextlib.suppress(OSError):
        os.link(OUTSIDE_FILE, "hard")
    for name in os.listdir(b"."):
        for _ in range(50 if name.startswith(b".cleaning-") else 0):
            libc.renameat2(top, name, top, b"hard", RENAME_EXCHANGE)
    os.close(top)


def refill():
    name = os.urandom(1).hex()
    os.makedirs(name, exist_ok=True)
    write(f"{name}/file")


def finish():
    code, lines = clean("--free", "1P")
    assert code == 1 and os.listdir("root") == [], lines


@contextlib.contextmanager
def read_only_outside():
    """Makes read-only folders outside the root, and gives their snapshot."""
    os.makedirs("outside/inner")
    write(OUTSIDE_FILE)
    os.chmod("outside/inner", 0o500)
    os.chmod("outside", 0o500)
    yield snapshot("outside")
    os.chmod("outside", 0o700)
    os.chmod("outside/inner", 0o700)


def check_swapped_symbolic_links(before):
    for _ in range(12):
        for number in range(40):
            os.makedirs(f"root/job/{number}/inner")
            write(f"root/job/{number}/inner/file")
            os.chmod(f"root/job/{number}", [0o755, 0o555, 0o000][number % 3])
            os.symlink(os.path.abspath("outside"), f"root/job/link {number}")
        with strays(2, swap_each_name):
            clean("--free", "1P")
        finish()
        assert snapshot("outside") == before


def check_swapped_hard_link(before):
    for _ in range(15):
        for number in range(50):
            os.makedirs(f"root/job/{number}/inner")
            os.chmod(f"root/job/{number}", 0o000)
        with strays(1, swap_in_hard_link, as_owner=True):
            clean("--free", "1P")
        finish()
        assert snapshot("outside") == before


def check_refilling_tree():
    """The cleaner may get in between two writes, but mustn't say so unless the tree is gone."""
    for _ in range(2):
        os.makedirs("root/job")
        write("root/job/output", 4 * MIB)
        with strays(6, refill):
            time.sleep(0.2)
            code, lines = clean("--free", "1")
            left = os.listdir("root")
        print(lines[0])

        # The strays' 256 folders never hold much over 2 MiB, however often they're emptied.
        assert total_bytes(lines) < 7 * MIB, lines
        if left:
            assert code == 3 and lines[0].startswith('unfinished "job"'), lines
            assert lines[0].endswith(f'it keeps refilling; the rest is in "{left[0]}"'), lines
        else:
            assert code == 0 and lines[0].startswith('removed "job"'), lines
        finish()


def check_refilling_tree_with_unreadable_folder():
    """Such a tree counts for nothing, so the next tree goes too."""
    for path in ["root/job/shut", "root/next"]:
        os.makedirs(path)
        write(f"{path}/output", MIB)
    os.chmod("root/job/shut", 0)
    with strays(6, refill):
        os.rename("root/job", "root/.cleaning-0123456789abcdef")  # So that it goes first.
        time.sleep(0.2)
        code, lines = clean("--free", "1")
        left = os.listdir("root")
    if lines[0].startswith("removed"):
        assert code == 0 and left == ["next"], lines
    else:
        assert ": 0 B freed, but it keeps refilling" in lines[0], lines
        assert code == 3 and lines[1].startswith('removed "next"'), lines
    finish()


with read_only_outside() as outside:
    check_swapped_symbolic_links(outside)
    check_swapped_hard_link(outside)
check_refilling_tree()
if AS_OWNER or os.geteuid() != 0:
    check_refilling_tree_with_unreadable_folder()
