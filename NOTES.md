# Notes

## Open questions
- **Should a revision that has left an article still show that the article names parents?** Today it doesn't, since it belongs only to its new article. So if all that's left is a page's first revision and a redirect that was made later, neither names a parent, and the redirect's editor is named as removing the phrase. Saying "gone by" there would need the index to save something new.
- **Which parent counts if two copies of a revision name different ones?** Today it's that of the copy whose text is indexed. The alternatives are the newest export's, or crediting nobody.

## Rules that must always hold
1. A count is what I'd get by searching every revision separately, and the places listed are those same matches.
2. A match never spans two revisions.
3. Nobody is credited with adding a phrase, or bringing it back, unless the revision before theirs lacked it. Nobody is credited with removing one unless the revision before theirs had it. Where an article's revisions name their parents, that has to be their own revision's parent.
4. No edit that added, removed or brought back the phrase is missing from the report.
5. The index keeps at most two position samples per run, so its size follows how much changed. The one copied sample for each 4 MB of text doesn't count.
6. A malformed or incomplete export is refused, and so is a damaged index. A build that fails leaves my old index as it was.
7. Each revision in my exports is indexed exactly once, or the build is refused.
8. A search that couldn't see every revision's text says so.

## Other rules
- The input is MediaWiki XML.
- "Present by" and "gone by" name nobody.
- Every search checks the whole index, so damage anywhere in it is refused.
- Long repeats may take far more memory than other text, so long as README.md says how much.
- Matches may overlap, so "aa" is in "aaa" twice. A phrase that's empty or isn't UTF-8 is refused.
- Only a revision's main text is searched, and not its title or its edit summary.
- Articles are listed in the order in which they were first read. Their revisions are ordered by time, and then by id.
- An article is known by its wiki, its title and its page's id, or by the first two if an export gives no id. If just the title or just the id changes between exports that have a revision in common, it's still one article, under its newest title.
- Within a wiki, copies with the same revision id and time are one revision, whatever their pages. Its text, editor and summary come from the first copy that has its text. So does its parent, unless that copy names none and another does.
- A revision that's in several articles belongs only to the one in which it was read last. The others keep the rest of their revisions, and one that's left with none is no longer an article, in `stats` too.
- If an article's pages give one revision id two different times, the build is refused, naming the article's title and the id. That goes even if one of the two was read last in another article. In different articles, they're two revisions.
- All the exports without a `<dbname>` are one wiki. Reports don't name an article's wiki.
- An export is malformed if a revision isn't directly in a page or repeats a field, or if a field holds elements. Elements that aren't read, such as `<upload>`, may hold anything else.
- A revision whose text is hidden or left out has no matches, and doesn't count as removing a phrase. A search's line about such revisions comes after its output, so one that fails, or whose reader goes away, doesn't write it.
- If a revision names a parent that isn't the one before it, as after a history merge, the revision before it counts as missing.
- A revision that names no parent is compared with the one before it in time. But if any revision of its article names a parent, it's never credited with removing a phrase, and its row says "gone by". It can still add the phrase or bring it back.
- The first revision of a new page adds all that it has.
- "The latest" in a report is the latest revision that was indexed.
- Control characters in titles, names and summaries are printed as U+FFFD.
- `build` replaces only an index or an empty file. It can't add to an index.
- If the index can't be saved where it's to go, as when its folder doesn't exist or can't be written to, `build` fails before it reads any export.
- `build` refuses over 1 TB of text, since positions take 40 bits. It also refuses input that outgrows its sorts' 32-bit numbers, which takes gigabytes of text that doesn't repeat.
- A run of over 32,767 rows is saved as several entries, with no more samples. That adds at most 3 bytes to the index for each 32 KB of text. Each 4 MB of text adds about 800 bytes too, and each revision adds its record, even if nothing changed.
