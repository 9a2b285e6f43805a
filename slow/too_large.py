#!/usr/bin/env python3
"""Pipes just over 1 TB of text into a build, which has to refuse it and keep the old index.

It takes 10 to 30 minutes. Run it in an empty folder: PROGRAM=... too_large.py
"""
import os
import random
import subprocess
from pathlib import Path


def build(text, count):
    process = subprocess.Popen(
        [os.environ["PROGRAM"], "build", "-o", "index", "-"], stdin=subprocess.PIPE, stderr=subprocess.PIPE
    )
    with process.stdin as export:
        export.write(b"<mediawiki><page><title>T</title>")
        for revision in range(1, count + 1):
            export.write(b"<revision><id>%d</id><timestamp>2020-01-01T00:00:00Z</timestamp><text>" % revision)
            export.write(text)
            export.write(b"</text></revision>")
        export.write(b"</page></mediawiki>")
    return process.stderr.read().decode(), process.wait()


# With its separator, each revision takes 2^20 positions.
text = bytes(random.Random(1).choices(b"abcdefgh ", k=2**20 - 1))
assert build(text, 2) == ("", 0)
before = Path("index").read_bytes()

message = "revsearch: there's too much text for one index, so split the articles among several\n"
assert build(text, 2**20) == (message, 1)
assert Path("index").read_bytes() == before
