"""Times updates on the folder that watchlist.py wrote, and checks them against a fresh build.

Usage: python3 updates.py FOLDER PROGRAM
"""
import filecmp
import os
import subprocess
import sys
import time
from pathlib import Path

folder, program = Path(sys.argv[1]), sys.argv[2]
updated, fresh = folder / "updated.index", folder / "fresh.index"
watchlist, days = folder / "watchlist.xml", sorted(folder.glob("day*.xml"))


def run(name, command, index, exports):
    arguments = [program, command, *(["-o"] if command == "build" else []), index, *exports]
    start = time.monotonic()
    _, status, usage = os.wait4(subprocess.Popen(arguments, stdout=subprocess.DEVNULL).pid, 0)
    assert status == 0, arguments
    taken, size = time.monotonic() - start, index.stat().st_size
    print(f"{name:22} {taken:5.2f} s {usage.ru_maxrss // 1024:5} MB, index of {size / 1e6:.1f} MB")


run("build", "build", updated, [watchlist])
for day in days:
    run(day.name, "update", updated, [day])

run("fresh build", "build", fresh, [watchlist, *days])
assert filecmp.cmp(updated, fresh, shallow=False)
run("everything again", "update", updated, [watchlist, *days])
assert filecmp.cmp(updated, fresh, shallow=False)

run("build of the days", "build", updated, days)
run("the watchlist added", "update", updated, [watchlist])
