#!/usr/bin/env python3
"""Tests updates with real processes: at once, killed, unable to print, and read on all cores."""
import filecmp
import random
import shutil
import subprocess
import time
from pathlib import Path

from helpers import PROGRAM, run

rng = random.Random(1)
texts = ["".join(rng.choices("abcdefgh ", k=50_000)) for _ in range(4)]
latest = [0] * len(texts)


def export(name, edits):
    """Writes the next edits of every article. Each day's titles are new."""
    with open(name, "w") as file:
        file.write("<mediawiki>")
        for page, text in enumerate(texts):
            file.write(f"<page><title>{page} in {name}</title><id>{page}</id>")
            for _ in range(edits):
                number, at = max(latest) + 1, rng.randrange(len(text))
                text = f"{text[:at]}[{number}]{text[at + 3:]}"
                file.write(
                    f"<revision><id>{number}</id><parentid>{latest[page]}</parentid>"
                    f"<timestamp>2020-01-01T00:00:00Z</timestamp><text>{text}</text></revision>"
                )
                texts[page], latest[page] = text, number
            file.write("</page>")
        file.write("</mediawiki>")
    return name


def start_update(index, name):
    return subprocess.Popen([PROGRAM, "update", index, name], stdout=subprocess.DEVNULL)


def same(first, second):
    filecmp.clear_cache()
    return filecmp.cmp(first, second, shallow=False)


# The first two are large enough to be read in ranges.
run("build", "-o", "old", export("first.xml", 100))
shutil.copy("old", "new")
assert run("update", "new", export("second.xml", 100)) == "400 new revisions, 0 texts filled in\n"
run("build", "-o", "fresh", "first.xml", "second.xml")
assert same("new", "fresh")

for delay in range(0, 150, 10):
    shutil.copy("old", "index")
    process = start_update("index", "second.xml")
    time.sleep(delay / 1000)
    process.kill()
    process.wait()
    assert same("index", "old") or same("index", "new")

shutil.copy("old", "index")
with open("/dev/full", "w") as full:
    unprinted = subprocess.run([PROGRAM, "update", "index", "second.xml"], stdout=full, stderr=subprocess.PIPE)
assert unprinted.returncode == 3 and b"the index was updated" in unprinted.stderr
assert same("index", "new")

# Half of these reach the index through a link. In whatever order they run, the answers are the same.
Path("link").symlink_to("index")
days = [export(f"day{day}.xml", 3) for day in range(8)]
processes = [start_update(["index", "link"][i % 2], day) for i, day in enumerate(days)]
while any(process.poll() is None for process in processes):
    assert int(run("stats", "index").split()[3]) in range(800, 897, 12)
assert [process.returncode for process in processes] == [0] * len(days)

run("build", "-o", "fresh", "first.xml", "second.xml", *days)
assert run("stats", "index").split()[:4] == ["articles", "4", "revisions", "896"]
for search in ["count", "locate", "history"]:
    assert run(search, "index", "0]") == run(search, "fresh", "0]")
