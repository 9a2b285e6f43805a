"""Times builds of revsearch on the folder that watchlist.py wrote, and checks that they agree.

Usage: python3 timing.py FOLDER PROGRAM...
"""
import collections
import hashlib
import json
import os
import subprocess
import sys
import time
from pathlib import Path

folder = Path(sys.argv[1])
index, output = folder / "watchlist.index", folder / "output"
jobs = [("build", ["build", "-o", index, folder / "watchlist.xml"])]
for kind, searches in json.loads((folder / "searches.json").read_text()).items():
    jobs += [(f"{kind} {command}", [command, index, "--", phrase]) for command, phrase in searches]

digests = set()
for program in sys.argv[2:]:
    index.unlink(missing_ok=True)
    times, peaks, digest = collections.defaultdict(list), collections.Counter(), hashlib.sha256()
    for name, arguments in jobs:
        with open(output, "w+b") as printed:
            start = time.monotonic()
            _, status, usage = os.wait4(subprocess.Popen([program, *arguments], stdout=printed).pid, 0)
            times[name].append(time.monotonic() - start)
            assert status == 0, arguments
            peaks[name] = max(peaks[name], usage.ru_maxrss)
            printed.seek(0)
            while chunk := printed.read(1 << 16):
                digest.update(chunk)
        output.unlink()
    digests.add(digest.digest())
    print(f"{program}: {sum(map(sum, times.values())):.2f} s, index of {index.stat().st_size / 1e6:.1f} MB")
    for name, taken in sorted(times.items()):
        print(f"  {name:15} {len(taken):4} x {1000 * sum(taken) / len(taken):8.1f} ms {peaks[name] // 1024:6} MB")

assert len(digests) == 1, "the programs printed different answers"
