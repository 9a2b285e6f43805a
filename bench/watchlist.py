"""Writes a volunteer's watchlist into a folder: watchlist.xml, and searches.json for timing.py.

Usage: python3 watchlist.py FOLDER [SHARE]

The export has 200 articles, about 140,000 revisions and 6 GB of text, or that share of them.
day01.xml to day30.xml, for updates.py, each have the next three edits of every article.
"""
import itertools
import json
import random
import sys
import time
from pathlib import Path
from xml.sax.saxutils import escape, unescape

QUOTES = {'"': "&quot;"}
rng = random.Random(1)
syllables = [a + b + c for a in ["", *"bcdfghlmnprstvw", "th", "st"] for b in "aeeiou" for c in ["", "", *"nrslt"]]
vocabulary = "the of and in to a was is for as on by with that from at his it an were are which".split()
vocabulary += ["".join(rng.choices(syllables, k=rng.choice([1, 2, 2, 3, 3]))) for _ in range(40000)]
vocabulary[500::200] = [word + "é" for word in vocabulary[500::200]]
weights = list(itertools.accumulate(1 / (rank + 1.5) for rank in range(len(vocabulary))))


def words(low, high):
    return " ".join(rng.choices(vocabulary, cum_weights=weights, k=rng.randint(low, high)))


def sentence():
    """Returns a sentence of wikitext, escaped for XML."""
    text = words(4, 12).capitalize()
    if rng.random() < 0.6:
        text += f" [[{words(1, 3).title()}]]"
    text += f" {words(3, 12)}."
    luck = rng.random()
    if luck < 0.15:
        text += f"<ref>{{{{cite web |url=https://example.org/{rng.randrange(10**6)} |title={words(2, 6)}}}}}</ref>"
    elif luck < 0.2:
        text += f'<ref name="{words(1, 1)}" />'
    elif luck < 0.24:
        text += f"{{{{citation needed|date=May {rng.randint(2005, 2025)}}}}}"
    text += rng.choices([" ", "\n\n", f"\n\n== {words(1, 3).title()} ==\n"], [40, 8, 2])[0]
    return escape(text, QUOTES).encode()


def versions(count):
    """Yields an article's sentences after each edit."""
    sentences = [sentence() for _ in range(22)]
    final_size = min(900, 330 + count // 3)
    while True:
        yield sentences
        at = rng.randrange(len(sentences))
        if rng.random() < 1 / 14:
            junk = rng.choice([words(2, 8).upper(), "lol " * rng.randint(1, 40)]).encode()
            yield rng.choice([[], sentences[:at] + sentences[at + 20:]] + 3 * [sentences[:at] + [junk] + sentences[at:]])
        if rng.random() < min(0.75, 2 * (1 - len(sentences) / final_size), 1500 / count):
            sentences.insert(at, sentence())
        elif rng.random() < 0.3:
            sentences[at] = sentence()
        else:
            parts = sentences[at].split(b" ")
            parts[rng.randrange(4)] = words(1, 1).encode()
            sentences[at] = b" ".join(parts)


def write_revision(export, number, parent, text):
    saved = time.strftime("%Y-%m-%dT%H:%M:%SZ", time.gmtime(1.1e9 + 60 * (number - 10**8) // 100))
    user = int(rng.paretovariate(0.3)) % 30000
    editor = f"<username>{vocabulary[user + 99].title()}</username>\n        <id>{user}</id>"
    if rng.random() < 0.25:
        editor = f"<ip>192.0.{rng.randrange(256)}.{rng.randrange(256)}</ip>"
    parent_line = f"      <parentid>{parent}</parentid>\n" if parent else ""
    export.write(
        f"    <revision>\n      <id>{number}</id>\n{parent_line}      <timestamp>{saved}</timestamp>\n"
        f"      <contributor>\n        {editor}\n      </contributor>\n      <comment>{words(1, 8)}</comment>\n"
        "      <model>wikitext</model>\n      <format>text/x-wiki</format>\n"
        f'      <text bytes="{len(text)}" xml:space="preserve">'.encode()
    )
    export.write(text)
    export.write(f"</text>\n      <sha1>{rng.getrandbits(124):031x}</sha1>\n    </revision>\n".encode())


folder, share = Path(sys.argv[1]), float((sys.argv[2:] or [1])[0])
counts = [8000, 7500, 7000, 6000, 5500, 5000, 4000, 3500, 3000, 2500] + [rng.randint(200, 730) for _ in range(190)]
rng.shuffle(counts)
phrases, number, articles = [], 10**8, []
opening = b'<mediawiki version="0.11">\n  <siteinfo>\n    <dbname>enwiki</dbname>\n  </siteinfo>\n'
with open(folder / "watchlist.xml", "wb") as export:
    export.write(opening)
    for page, count in enumerate(counts[:round(200 * share)]):
        heading = f"  <page>\n    <title>{words(2, 3).title()} {page}</title>\n    <id>{page}</id>\n".encode()
        export.write(heading)
        parent, quoted, history = 0, rng.randrange(count), versions(count)
        for i, sentences in enumerate(itertools.islice(history, count)):
            number += rng.randint(1, 9999)
            write_revision(export, number, parent, b"".join(sentences))
            parent = number
            if i == quoted:
                source = rng.choice(sentences) if sentences and page % 5 else sentence()
                found = unescape(source.decode(), {"&quot;": '"'}).split(" ")
                size = rng.randint(2, 10)
                phrases.append(" ".join(found[:size + 2 * (len(" ".join(found[:size])) < 12)]))
        export.write(b"  </page>\n")
        articles.append((heading, history, [parent]))
    export.write(b"</mediawiki>\n")

for day in range(1, 31):
    with open(folder / f"day{day:02}.xml", "wb") as export:
        export.write(opening)
        for heading, history, ids in articles:
            export.write(heading)
            for sentences in itertools.islice(history, 3):
                number += rng.randint(1, 9999)
                write_revision(export, number, ids[-1], b"".join(sentences))
                ids.append(number)
            export.write(b"  </page>\n")
        export.write(b"</mediawiki>\n")

common = ["{{citation needed", "<ref>", "{{cite web", "which", " were ", "<ref name=", "from"]
commands = itertools.cycle(["history", "count", "history", "locate", "history"])
searches = list(zip(commands, phrases[:180] + (3 * common)[:20]))
(folder / "searches.json").write_text(json.dumps({"rare": searches[:-20], "common": searches[-20:]}))
