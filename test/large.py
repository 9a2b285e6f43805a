#!/usr/bin/env python3
"""Indexes thousands of generated revisions, and compares the answers with a search of each one.

For a longer run, or to keep the export for timing: PROGRAM=... large.py ARTICLES REVISIONS
"""
import collections
import filecmp
import itertools
import os
import random
import subprocess
import sys
import time
from xml.sax.saxutils import escape

from helpers import offsets, run

ARTICLES, REVISIONS = map(int, sys.argv[1:] or (2, 2000))
HOAX = "the moon is made of cheese"
rng = random.Random(1)
vocabulary = ["".join(rng.choices("eeettaaoinshrdlucmfwypé", k=rng.randint(2, 9))) for _ in range(30000)]
vocabulary[10:14] = ["<ref>", "</ref>", '"quoted"', "R&D"]
weights = list(itertools.accumulate(1 / rank for rank in range(1, len(vocabulary) + 1)))
PHRASES = [HOAX, "R&D <ref>", "<ref>", vocabulary[200], vocabulary[9000], "not there"]


def words(count):
    return " ".join(rng.choices(vocabulary, cum_weights=weights, k=count)) + " "


def versions():
    """Yields an article of about 100 KB after each edit. Vandalism lasts for one revision."""
    text = words(15000)
    for _ in range(REVISIONS):
        at, luck = rng.randrange(len(text)), rng.random()
        if luck < 0.01:
            yield ""
        elif luck < 0.05:
            yield text[:at] + HOAX + text[at:]
        else:
            text = text[:at] + words(rng.randint(1, 12)) + text[at + rng.randrange(84):]
            yield text


def timed_lines(*arguments):
    start = time.monotonic()
    output = run(*arguments)
    print(f"{time.monotonic() - start:6.2f} s  {' '.join(arguments)}")
    return output.splitlines()


matches = {phrase: [] for phrase in PHRASES}
edits = []
ids = itertools.count(1)
with open("large.xml", "w", encoding="utf-8") as export:
    export.write("<mediawiki>\n")
    for article in range(ARTICLES):
        export.write(f"<page><title>Article {article}</title>\n")
        parent, had_hoax, has_ever_had_hoax = 0, False, False
        for text in versions():
            revision = next(ids)
            saved = time.strftime("%Y-%m-%dT%H:%M:%SZ", time.gmtime(1e9 + 600 * revision))
            export.write(
                f"<revision><id>{revision}</id><parentid>{parent}</parentid>"
                f"<timestamp>{saved}</timestamp><contributor><username>E{revision}</username>"
                f"</contributor><text>{escape(text)}</text></revision>\n"
            )
            encoded = text.encode()
            for phrase, lines in matches.items():
                lines += (f"Article {article}\t{revision}\t{at}" for at in offsets(encoded, phrase.encode()))
            if (HOAX in text) != had_hoax:
                change = "removed" if had_hoax else "brought back" if has_ever_had_hoax else "added"
                edits.append(f"{change} {saved} revision {revision} E{revision}")
                had_hoax, has_ever_had_hoax = not had_hoax, True
            parent = revision
        export.write("</page>\n")
    export.write("</mediawiki>\n")

timed_lines("build", "-o", "large.index", "large.xml")
for phrase, lines in matches.items():
    assert timed_lines("count", "large.index", phrase) == [str(len(lines))], phrase
    assert timed_lines("locate", "large.index", phrase) == lines, phrase

report = timed_lines("history", "large.index", HOAX)
assert [" ".join(line.split()) for line in report if line.startswith(" ")] == edits

# A common phrase takes another path through the index.
with_ref = collections.Counter(title for title, _ in {tuple(line.split("\t")[:2]) for line in matches["<ref>"]})
report = timed_lines("history", "large.index", "<ref>")
headings = {line.split(" of ")[0] for line in report if line.startswith("Article")}
assert headings == {f"{title}: in {count:,}" for title, count in with_ref.items()}

# Only a blanking ever removes that phrase. Unless it's the latest revision, the page is restored.
assert any(line.startswith("  brought back") for line in report)
skipped = timed_lines("history", "--skip-blanks", "large.index", "<ref>")
expected = []
for heading in (line for line in report if line.startswith("Article")):
    expected += [heading, "added"] + ["removed"] * heading.endswith("but not the latest")
assert [line.split()[0] if line.startswith(" ") else line for line in skipped if line] == expected

# A file is read on all cores and a pipe in order, which has to give the same index.
subprocess.run('cat large.xml | "$PROGRAM" build -o piped.index -', shell=True, check=True)
assert filecmp.cmp("large.index", "piped.index", shallow=False)

rows = (line.rsplit(None, 1) for line in timed_lines("stats", "large.index"))
stats = {name: int(number.replace(",", "")) for name, number in rows}
print(stats)
assert stats["position samples"] <= 2 * stats["runs"]
assert stats["bytes of index"] == os.path.getsize("large.index") < stats["bytes of text"] / 50
