#!/usr/bin/env python3
"""Joins 400,000 pages that have one title, which would take minutes if every pair were compared.

Half of them have the same revision, and each of the others has a child of it.
"""
from helpers import run

with open("pages.xml", "w") as export:
    export.write("<mediawiki>")
    for page in range(1, 400_001):
        revision, parent = (1, 0) if page % 2 else (page, 1)
        export.write(
            f"<page><title>T</title><id>{page}</id><revision><id>{revision}</id><parentid>{parent}</parentid>"
            "<timestamp>2020-01-01T00:00:00Z</timestamp><text>a</text></revision></page>"
        )
    export.write("</mediawiki>")

run("build", "-o", "index", "pages.xml", timeout=60)
assert run("stats", "index").split()[:4] == ["articles", "1", "revisions", "200,001"]
