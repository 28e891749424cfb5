#!/usr/bin/env python3
"""A tree is no older than its top folder, on a real disk that records when that was made."""
import os
import subprocess
import sys
import time

sys.dont_write_bytecode = True
from helpers import clean, created, make_job, skip, write

DAY = 86400
TOO_FRESH = 'skipped "new": it was used too recently'

if created(".") == 0:
    skip("this disk records no creation times")

today = time.time() // DAY
make_job("old", today - 3)
os.makedirs("template/src")
write("template/src/main.c", 1 << 20)
for path in ["template/src/main.c", "template/src", "template"]:
    os.utime(path, (0, (today - 30) * DAY))

time.sleep(3)
subprocess.run(["cp", "-a", "template", "root/new"], check=True)

# Neither of these is a use of the older tree.
os.chmod("root/old", 0o750)
os.link("root/old/output", "kept")

code, lines = clean("--free", "1M", "--dry-run")
for line, name in zip(lines, ["old", "new"]):
    made = time.strftime("%F %T", time.gmtime(created(f"root/{name}")))
    assert line.startswith(f'would remove "{name}"'), lines
    assert line.endswith(f"last used {made} UTC"), lines

for flags in [["--dry-run"], []]:
    code, lines = clean("--free", "1M", "--min-age", "1h", *flags)
    assert code == 1 and lines[0] == TOO_FRESH, lines
    assert sorted(os.listdir("root")) == ["new", "old"]

code, lines = clean("--free", "1", "--min-age", "3s")
assert code == 0 and os.listdir("root") == ["new"], lines
