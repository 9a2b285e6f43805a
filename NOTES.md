# Notes

## Rules that must always hold
1. A count is what I'd get by searching every revision separately, and the places listed are those same matches.
2. A match never spans two revisions.
3. Nobody is credited with adding a phrase, or bringing it back, unless the revision before theirs lacked it. Nobody is credited with removing one unless the revision before theirs had it. Where an article's revisions name their parents, that has to be their own revision's parent.
4. No edit that added, removed or brought back the phrase is missing from the report. The only exception is that `--skip-blanks` leaves out a blanking that it passes over, and the edit just after it if that only restores the phrase.
5. The index keeps at most two position samples per run, so its size follows how much changed. The one copied sample for each 4 MB of text doesn't count. That holds however often it's updated.
6. A malformed or incomplete export is refused, such as one with a zero byte anywhere, and so is a damaged index. The only exception is a slip that loses nothing, if README.md says so. A build that fails, or an update that's refused or can't be saved, leaves my old index as it was.
7. Each revision in my exports is indexed exactly once, however its page was split or renamed, or the build or update is refused.
8. A search that couldn't see every revision's text says so.
9. An updated index answers just as one built from all the same exports in the same order.
10. `--skip-blanks` changes no row of an article that has no empty revision.
11. A search or `stats` never changes a file, and a build changes only its output.

## Other rules
These are the ones that SPEC.md and README.md don't give.

### Exports
- An export is malformed if a revision isn't directly in a page or repeats a field, or if a field holds elements. Elements that aren't read, such as `<upload>`, may hold anything else. A reference to a control character counts in a text or an attribute, but not in a comment, CDATA or a processing instruction.
- An empty `<dbname>` counts as none.

### Articles and revisions
- **Joining pages.** A page's name is its wiki, its title and its id, and a page without revisions doesn't count. Two pages are *linked* if they have a revision in common, or if a revision of one names a revision of the other as its parent, and has none with that id under its own name. Two pages of a wiki are one article if they have:
  - the same name.
  - the same id, and either the wiki has a `<dbname>` or they're linked. Pages without ids don't have the same id.
  - the same title, and any of the wiki's pages with that title has no id.
  - the same title, and they're linked, unless that's a split. It's a split if the earlier one's id turns up in a later page, under another title. Earlier and later go by the order in which each name was first read.
- **Copies.** A revision's text, editor and summary come from the first copy that has its text. So does its parent, unless that copy names none and another does. Only that parent counts, for credits, links and gaps alike.
- **Revisions that move.** A revision counts only in the article in which it was read last, so it doesn't give another its title, or show that another names parents. The others keep the rest of their revisions, and one that's left with none is no longer an article, in `stats` too.
- **One id with two times.** In different articles, those are two revisions. If one article's pages have both, the refusal names its title and the id, and stands even if one of the two was read last in another article.

### Reports
- **Missing parents and texts.** A revision is compared with the one before it in time, and the first revision of a new page adds all that it has. If it names any other parent, as after a history merge, the revision before counts as missing. If it names none while others in its article do, it can add the phrase or bring it back, but a removal says "gone by". A revision whose text is hidden or left out has no matches, and doesn't count as removing a phrase.
- **Blankings.** A blanking is all the revisions in a row whose text is empty, which a hidden or left-out text isn't, and nor is a single space. `--skip-blanks` passes over one just if the revisions on both sides have text that was searched, and each of its revisions, and the one after it, names the revision before as its parent or names none. If the phrase doesn't come back, the one after it says "gone by", since its editor started from an empty page. The columns' widths and the closing note follow the rows that are printed.
- `--skip-blanks` may stand anywhere after `history` and before `--`. The other commands refuse it, with exit code 2.
- Articles are listed in the order in which they were first read, and their wikis aren't named. "The latest" is the latest revision that was indexed.
- Control characters in titles, names and summaries are printed as U+FFFD.
- A report that has any "present by" or "gone by" ends with just one note about them. The "not searched" line counts every revision, and comes after the output, so a search that fails, or whose reader goes away, doesn't write it.

### Updates
- A revision is new if the index had no copy of it, so one that only moves isn't. A text is filled in if the index had its revision without text, and now has the text. Gaps are found once all the exports are in, and are listed in `locate`'s order.
- An update keeps its turn while it reads its exports. If another program changes or removes the index meanwhile, the update saves nothing, and exits with 3.
- An update refuses an index from before there were updates with exit code 1.

### Size
- A run of over 32,767 rows is saved as several entries, with no more samples. That adds at most 3 bytes to the index for each 32 KB of text. Each 4 MB of text adds about 800 bytes too, and each revision adds its record, even if nothing changed.
- Long repeats may take far more memory than other text, so long as README.md says how much.
