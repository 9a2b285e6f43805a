# Notes

## Open questions
None.

## Rules that must always hold
1. A count is what I'd get by searching every revision separately, and the places listed are those same matches.
2. A match never spans two revisions.
3. Nobody is credited with adding a phrase, or bringing it back, unless the revision before theirs lacked it. Nobody is credited with removing one unless the revision before theirs had it. Where an article's revisions name their parents, that has to be their own revision's parent.
4. No edit that added, removed or brought back the phrase is missing from the report. The only exception is that `--skip-blanks` leaves out a blanking that it passes over, and the edit just after it if that only restores the phrase.
5. The index keeps at most two position samples per run, so its size follows how much changed. The one copied sample for each 4 MB of text doesn't count. That holds however often it's updated.
6. A malformed or incomplete export is refused, such as one with a zero byte anywhere, and so is a damaged index. The only exception is a slip that loses nothing, if README.md says so. A build that fails, or an update that's refused or can't be saved, leaves my old index as it was.
7. Each revision in my exports is indexed exactly once, however its page was split or renamed, or the build or update is refused.
8. A search that couldn't see every revision's text says so.
9. An updated index answers just as one built from all the same exports in the same order.
10. `--skip-blanks` changes no row of an article that has no empty revision.
11. A search or `stats` never changes a file, and a build changes only its output.

## Other rules
- The input is MediaWiki XML.
- "Present by" and "gone by" name nobody. A report that has either ends with one note, which says that the revision before is hidden, missing, blank or not named as the parent.
- Every search checks the whole index, so damage anywhere in it is refused.
- Long repeats may take far more memory than other text, so long as README.md says how much.
- Matches may overlap, so "aa" is in "aaa" twice. A phrase that's empty or isn't UTF-8 is refused.
- Only a revision's main text is searched, and not its title or its edit summary.
- Articles are listed in the order in which they were first read. Their revisions are ordered by time, and then by id.
- An article is known by its wiki, its title and its page's id, or by the first two if an export gives no id. In a wiki that has a `<dbname>`, pages with the same id are one article, whatever their titles and revisions. Other pages that differ in just the title or just the id are one article if they have a revision in common, or if a revision of one names a revision of the other as its parent.
- Neither a revision in common nor a parent joins two pages with the same title if the earlier one's id turns up in a later page of that wiki, under another title. Earlier and later go by the order in which each title and id together were first read. A page without revisions doesn't count.
- If any page with a title has no id, all of that wiki's pages with the title are one article, even after a split.
- A parent doesn't join two pages if the child's own page has a revision with that id too. Neither a parent nor a revision in common joins pages that have different titles and no ids.
- An article takes the title under which its latest revision was read last. Only revisions that still belong to it count.
- Within a wiki, copies with the same revision id and time are one revision, whatever their pages. Its text, editor and summary come from the first copy that has its text. So does its parent, unless that copy names none and another does. Only that parent counts, for credits, renames and gaps alike.
- A revision that's in several articles belongs only to the one in which it was read last. The others keep the rest of their revisions, and one that's left with none is no longer an article, in `stats` too. A revision that has left an article no longer shows that the article names parents.
- If an article's pages give one revision id two different times, the build or update is refused, naming the article's title and the id. That goes even if one of the two was read last in another article. In different articles, they're two revisions.
- All the exports without a `<dbname>`, or with an empty one, are one wiki. Reports don't name an article's wiki.
- An export is malformed if it has a character below 32 anywhere, other than a tab, line feed or carriage return, or a reference to one in a text or an attribute. References aren't read in comments, CDATA or processing instructions. A saved index that has such a character still opens and takes updates.
- An export is also malformed if a revision isn't directly in a page or repeats a field, or if a field holds elements. Elements that aren't read, such as `<upload>`, may hold anything else.
- A revision whose text is hidden or left out has no matches, and doesn't count as removing a phrase. A search's line about such revisions comes after its output, so one that fails, or whose reader goes away, doesn't write it.
- If a revision names a parent that isn't the one before it, as after a history merge, the revision before it counts as missing.
- A revision that names no parent is compared with the one before it in time. But if any revision of its article names a parent, it's never credited with removing a phrase, and its row says "gone by". It can still add the phrase or bring it back.
- The first revision of a new page adds all that it has.
- A blanking is all the revisions in a row whose text is empty. A text that's hidden or left out isn't empty, and nor is a single space.
- `history --skip-blanks` passes over a blanking just if the revisions on both sides of it have text that was searched, and each of its revisions, and the one after it, names the revision before as its parent or names none. Its revisions then get no rows, and the one after it is compared with the one before it. If the phrase doesn't come back, that one says "gone by", since its editor started from an empty page.
- With `--skip-blanks`, headings and the "not searched" line still count every revision. The columns' widths and the note on "present by" follow the rows that are printed.
- `--skip-blanks` may stand anywhere after `history` and before `--`, and works on any saved index. The other commands refuse it, with exit code 2.
- "The latest" in a report is the latest revision that was indexed.
- Control characters in titles, names and summaries are printed as U+FFFD.
- `build` replaces only an index or an empty file.
- `update` never creates an index. It refuses one that was built before there were updates, with exit code 1.
- An update reports a bad index, or one that can't be saved where it is, before it reads any export. It takes all of its exports or none.
- A revision is new if the index had no copy of it, so one that only moves isn't. A text is filled in if the index had its revision without text, and now has the text.
- Each new revision whose parent its article lacks after the update gets a gap line, in `locate`'s order. Gaps aren't failures. If only printing the report fails, the update stands.
- Updates of one index take turns, and each keeps its turn while it reads its exports. A build waits for its turn only to save, and a search never waits.
- If another program changes or removes the index during an update, the update saves nothing, and exits with 3.
- An update joins and titles all of the index's pages by today's rules, even if it brings nothing new. It's refused if they then contradict each other.
- Repeating an update doesn't grow the index.
- If the index can't be saved where it's to go, as when its folder doesn't exist or can't be written to, `build` fails before it reads any export.
- `build` and `update` refuse over 1 TB of text, since positions take 40 bits. They also refuse input that outgrows their sorts' 32-bit numbers, which takes gigabytes of text that doesn't repeat.
- A run of over 32,767 rows is saved as several entries, with no more samples. That adds at most 3 bytes to the index for each 32 KB of text. Each 4 MB of text adds about 800 bytes too, and each revision adds its record, even if nothing changed.
