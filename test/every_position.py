#!/usr/bin/env python3
"""Locates every character of 9 MB of text, so that a search uses every block and every sample.

The proofs assume that a build saves the right ones. src/index.tests checks that of short texts, and
this of one that has several segments, with revisions that are empty, tiny, repetitive and long.
"""
import random

from helpers import offsets, run

LETTERS = "abcdefgh \n"
rng = random.Random(1)


def scribble(size):
    return "".join(rng.choices(LETTERS, k=size))


def versions(text, count):
    for _ in range(count):
        at, luck = rng.randint(0, len(text)), rng.random()
        text = text[:at] + scribble(rng.randrange(8)) + text[at + rng.randrange(8):]
        yield "" if luck < 0.05 else text[:at] + text[at:at + 50] * 20 if luck < 0.1 else text


starts = [(scribble(30_000), 130), (scribble(3), 3000), ("a" * 100_000, 12), ("abc" * 9000, 30), (scribble(80_000), 45)]
texts = [(f"T{article}", text) for article, start in enumerate(starts) for text in versions(*start)]
assert sum(len(text) for _, text in texts) > 2 << 22

with open("export.xml", "w") as export:
    export.write("<mediawiki>")
    for revision, (title, text) in enumerate(texts):
        export.write(f"<page><title>{title}</title><revision><id>{revision}</id>"
                     f"<timestamp>2020-01-01T00:00:00Z</timestamp><text>{text}</text></revision></page>")
    export.write("</mediawiki>")
run("build", "-o", "index", "export.xml")

# The longer phrases are from where one revision ends and the next starts, and from inside them.
joined = "".join(text for _, text in texts)
excerpts = [joined[at:at + rng.randint(3, 200)] for at in rng.sample(range(len(joined)), 40)]
seams = [texts[k - 1][1][-3:] + texts[k][1][:3] for k in rng.sample(range(1, len(texts)), 40)]
for phrase in filter(None, [*LETTERS, *excerpts, *seams]):
    lines, edits, present = [], [], set()
    for revision, (title, text) in enumerate(texts):
        lines.append("".join(f"{title}\t{revision}\t{at}\n" for at in offsets(text, phrase)))
        if (phrase in text) != (title in present):
            present ^= {title}
            edits.append((phrase in text, revision))

    listing = "".join(lines)
    assert run("locate", "index", "--", phrase) == listing, phrase
    assert int(run("count", "index", "--", phrase)) == listing.count("\n"), phrase
    rows = [line.split() for line in run("history", "index", "--", phrase).splitlines() if line.startswith(" ")]
    assert [(row[0] != "removed", int(row[row.index("revision") + 1])) for row in rows] == edits, phrase
