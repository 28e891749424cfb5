#!/usr/bin/env python3
"""Another user's tree in a sticky root can't be renamed, and that's trouble."""
import os
import sys

sys.dont_write_bytecode = True
from helpers import AS_OWNER, clean, make_job, skip, write

if not AS_OWNER:
    skip("it takes root to give a folder away, and setpriv to run with an owner's rights")

make_job("theirs", 0)
make_job("mine", 1)
write("root/mine/big", 1 << 20)
for path, mode in [("root", 0o1777), ("root/theirs", 0o777)]:
    os.chown(path, 4242, 4242)
    os.chmod(path, mode)

code, lines = clean("--free", "1M")
assert lines[0] == 'skipped "theirs": can\'t rename it: access is denied', lines
assert code == 3 and lines[1].startswith('removed "mine"'), (code, lines)
assert os.listdir("root") == ["theirs"] and os.path.exists("root/theirs/output")
