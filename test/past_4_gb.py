#!/usr/bin/env python3
"""Indexes 4.5 GB of text from a pipe, so that positions, rows and jumps all outgrow 32 bits.

Each article goes back and forth among a few texts, so each text has to be searched only once.
"""
import random
import subprocess
import time

from helpers import PROGRAM, offsets, run

HOAX, CROSSING, COMMON = "made of cheese", "across the line", "citation needed"
PHRASES = [HOAX, CROSSING, COMMON]
rng = random.Random(1)

# Most of the text is "a", so that the rows of every phrase come after the first 2^32.
body = "".join("a" * rng.randrange(30_000) + f" {COMMON} {i} " for i in range(70))
texts = [body, f"{body[:500_000]} {HOAX} {body[500_000:]}", body[1000:], f"{HOAX}: {body}"]
encoded = {text: text.encode() for text in texts}

articles = {"Early": rng.choices(texts, k=2**32 // (len(body) + 100) - 2)}
room = 2**32 - sum(len(text) + 1 for text in articles["Early"])
articles["Crossing"] = ["a" * (room - 7) + CROSSING + " " + HOAX]
articles["Late"] = rng.choices(texts, k=200)

found = {(text, phrase): list(offsets(text, phrase))
         for text in texts + articles["Crossing"] for phrase in PHRASES}
matches = {phrase: [] for phrase in PHRASES}
edits, revision = [], 0
build = subprocess.Popen([PROGRAM, "build", "-o", "index", "-"], stdin=subprocess.PIPE)
with build.stdin as export:
    export.write(b"<mediawiki>")
    for title, versions in articles.items():
        export.write(f"<page><title>{title}</title>".encode())
        had_hoax, has_ever_had_hoax = False, False
        for text in versions:
            revision += 1
            saved = time.strftime("%Y-%m-%dT%H:%M:%SZ", time.gmtime(1e9 + revision))
            export.write(f"<revision><id>{revision}</id><timestamp>{saved}</timestamp>"
                         f"<contributor><username>E{revision}</username></contributor><text>".encode())
            export.write(encoded.get(text) or text.encode())
            export.write(b"</text></revision>")
            for phrase, lines in matches.items():
                lines += (f"{title}\t{revision}\t{at}" for at in found[text, phrase])
            if bool(found[text, HOAX]) != had_hoax:
                change = "removed" if had_hoax else "brought back" if has_ever_had_hoax else "added"
                edits.append(f"{change} {saved} revision {revision} E{revision}")
                had_hoax, has_ever_had_hoax = not had_hoax, True
        export.write(b"</page>")
    export.write(b"</mediawiki>")
assert build.wait() == 0

for phrase, lines in matches.items():
    assert run("count", "index", phrase) == f"{len(lines)}\n", phrase
    assert run("locate", "index", phrase).splitlines() == lines, phrase

letters = {text: text.count("a") for text in texts + articles["Crossing"]}
count = sum(letters[text] for versions in articles.values() for text in versions)
assert count > 2**32 and run("count", "index", "a") == f"{count}\n"

report = run("history", "index", HOAX).splitlines()
assert [" ".join(line.split()) for line in report if line.startswith(" ")] == edits

# This phrase is common enough to be walked on all cores.
assert len(matches[COMMON]) > 250_000
headings = [line for line in run("history", "index", COMMON).splitlines() if line and not line.startswith(" ")]
assert headings == [f"{title}: in {len(articles[title]):,} of {len(articles[title]):,} revisions, including the latest"
                    for title in ["Early", "Late"]]

# An update restores all those texts, and adds one after them.
export = (f"<mediawiki><page><title>Late</title><revision><id>{revision + 1}</id>"
          f"<timestamp>2020-01-01T00:00:00Z</timestamp><text>{HOAX}</text></revision></page></mediawiki>")
run("update", "index", "-", input=export)
assert run("locate", "index", HOAX).splitlines() == matches[HOAX] + [f"Late\t{revision + 1}\t0"]
