# Notes

## Open questions
- **What is the input?** SPEC.md doesn't say. We read MediaWiki's XML exports, since that's what a volunteer can download.
- **Who is credited when the revision before an edit can't be seen?** Its text may be hidden, or it may not be in the exports. We can't tell that it lacked the phrase, so nobody is credited. The report says "present by" or "gone by" that edit instead.

## Rules that must always hold
1. A count is what I'd get by searching every revision separately, and the places listed are those same matches.
2. A match never spans two revisions.
3. Nobody is credited with adding a phrase, or bringing it back, unless the revision before theirs lacked it. Nobody is credited with removing one unless the revision before theirs had it.
4. No edit that added, removed or brought back the phrase is missing from the report.
5. The index keeps at most two position samples per run, so its size follows how much changed.
6. A damaged export or index is refused, and a build that fails leaves my old index as it was.
