# Reviews
Both bugs below have since been fixed, and so have questions 4, 7 and 9, and the note in 12. The owner settled the rest as the program stands.

## 2027-01-08, at d829074
One bug was found.

**Tried,** on the built program:
- 11,600 generated series of exports, with renames, moves, stubs, blankings, tied times and two wikis, against a model of NOTES.md. That covered `locate`, `history` with and without `--skip-blanks`, and whether updates and repeated updates give a build's bytes. All agreed.
- 219 generated histories with references, CR LF, wide characters, long repeats and scattered edits, against Python's XML parser and a plain search. All agreed.
- Links, pipes, a folder, an index given as an export, files cut short, the same export twice, and phrases that look like options. Also eight updates at once, a killed update, an index replaced during one, and older releases' indexes.
- A million articles, a million revisions of one, 2 MB revisions, long tables and edit wars.
- Not tried: files that the user may not write, since the review ran as root.

### Bug: an export with a stretch of zero bytes is accepted, so the wrong editor is blamed or revisions are lost
A crash, or a download in several parts that didn't finish, can leave such a stretch in a file of the right size.

    cp examples/moon.xml tmp/hole.xml
    dd if=/dev/zero of=tmp/hole.xml bs=1 seek=1006 count=12 conv=notrunc
    tmp/main build -o tmp/hole.index tmp/hole.xml
    tmp/main history tmp/hole.index "green cheese"

**The right answer** is to refuse the export, with exit code 1. XML allows no zero byte anywhere, and expat says "not well-formed". Rule 6 in NOTES.md refuses a malformed or incomplete export, and README.md excuses only damage that leaves it well-formed.

**The program** exits with 0, gives no warning, and blames Tycho, whose edit kept the phrase. Selene's real removal, in revision 104, is missing:

    Moon: in 2 of 5 revisions, including the latest
      added         2024-03-04T22:15:00Z  revision 102  192.0.2.7  fixed typo
      removed       2024-03-05T08:30:00Z  revision 103  Tycho      link
      brought back  2024-06-20T01:47:00Z  revision 105  192.0.2.7  it's true

- With `seek=696 count=934`, the zeros run from one revision's text into another's. Three revisions vanish, and the report says "in 1 of 2 revisions".
- `update` accepts such an export too. A later update with the sound export doesn't mend the text: it says "0 new revisions, 0 texts filled in", and Tycho is still blamed.
- In the 50 MB export from `bench/watchlist.py FOLDER 0.02`, a zeroed 4 KB block was accepted at 20 of 20 random places. A zeroed 1 MB block was accepted at 14 of 20, and one of those lost 20 revisions.

### For the owner to decide
README.md or NOTES.md allows or names most of these. Each was seen, and could hurt a user.
1. **Should a text be checked against its `bytes` or `<sha1>`?** Cut bytes 696 to 1629 out of examples/moon.xml, and it's still well-formed. It builds without warning, with 2 of its 5 revisions, though revision 102's `bytes` no longer fits its text.
2. **After a history merge, should an edit be compared with its own parent?** Revision 1 is "clean", 2 is "hoax" with no parent, and 3 is "clean hoax" with parent 1. Revision 3 added "hoax" to the text that it edited, but gets no row, as 2 is before it in time. Rule 4 says that no such edit is missing.
3. **Should parents outrank times?** Revision 2 adds a phrase, and its child 3 removes it but is stamped a second earlier. The report names nobody, shows no removal and says "including the latest".
4. **Should a rename across a gap stay one article?** Page 1 is "A" with revision 1, and later "B" with revision 3, whose parent 2 is missing. The update reports the gap, but `history` says that A has the phrase "including the latest" though revision 3 lacks it.
5. **Should mixing exports with and without a `<dbname>` give a warning?** The same revision is counted twice, and its article is listed twice under one title.
6. **Should a text that the wiki later hides be dropped?** An update with the hidden copy leaves the text searchable, and its editor named.
7. **Should the closing note fit `--skip-blanks`?** For "hoax", "", "clean", it says that the revision before is hidden or missing, and it's neither. This goes with the open question in NOTES.md.
8. **Should README.md's warning on memory cover more than edits inside a repeat?** Both of these are unusual text, but cost far more than it says, and most of that again in every update:
   - 2,000 revisions that change only a number 20 bytes before 100,000 a's took 20 s and 3.3 GB. With the number 250 bytes before them, it was 0.1 s and under 25 MB.
   - 1,000 one-digit edits of 100 KB of random 0s and 1s took 26 s and 1.7 GB. 500 edits of 10,000 cells of `{{Yes}}` or `{{No}}`, joined by ` || `, took 12 s and 1.1 GB. With ten digits, or `W` and `L` for cells, 500 edits took under 0.1 s.

### What's called proved
Three slips were planted together in a scratch copy, and `stet prove` still passed for src/main.stet and src/report.stet. README.md now says that these are only tested:
- An update read only its first export.
- The trial save wasn't abandoned, so it would have replaced the index with an empty file.
- The words "present by" and "gone by" were swapped.

## 2027-01-08, again, at ea1ccb5
One small bug was found. The code hasn't changed since the review above, so its bug is still open too.

**Tried,** on the built program, where that review hadn't looked:
- 409 generated series of exports, against a plain search. Of their exports, 715 were over 8 MB, and so were cut into ranges. They had slots, uploads, stubs, several documents in a file, `<revision>` in comments and phrases of up to 25,000 characters. `locate` and the revisions in `history` agreed, from files, pipes and updates, and updates gave a build's bytes.
- Every one-bit flip of a small index, and about 60,000 random overwrites of that and a larger one. All were refused, with no panic or hang. An index overwritten in place during 300 searches gave a true answer or a refusal.
- 40,000 damaged copies of examples/moon.xml, against expat. The bug above is wider than zero bytes: other control characters, `&#0;`, `]]>` in a text and a repeated attribute are accepted too.
- Three older releases, built from git. For each of 1,200 exports, their indexes gave the same lines as a new one, with and without `--skip-blanks`.
- Russian, Chinese, JSON, source code, bots' scattered edits, shuffled lists, archived talk pages, tables being filled in and 2 MB vandalism. Counts were right, and no command took over 7 s. Nearly every Unicode character was searched for.
- Closed and full standard streams, a limit on file size, one to four cores, 20,000 exports at once, odd file names and options in odd places.
- Still not tried: files that the user may not write, since this review ran as root too.

### Bug: a renamed page keeps its old title unless the later export has a newer revision
A move saves a revision, but the later export may not reach it, as when it only fills in older history. A renamed namespace saves none.

    sed 's/<title>Moon/<title>Luna/' examples/moon.xml > tmp/luna.xml
    tmp/main build -o tmp/luna.index examples/moon.xml tmp/luna.xml
    tmp/main history tmp/luna.index "green cheese"

**The right answer** is headed "Luna", as it is from tmp/luna.xml alone. The exports are given oldest first, and NOTES.md puts an article "under its newest title". README.md says that adding earlier exports of the same revisions changes no answer, "even if their pages were renamed in between".

**The program** prints "Moon: in 3 of 5 revisions, including the latest". If tmp/luna.xml comes as an update, `locate` still says "Moon" too. The counts and credits are right.

### For the owner to decide
NOTES.md allows each of these. Each was seen, and could hurt a user. The numbers carry on from the list above.

9. **After a history split, should two live pages stay one article?** The first export has page 1, "A", with revisions 1 "clean", 2 "x" and 3 "hoax", whose parent is 2. In the next, page 1 is "B" with revision 1 and its child 4, and page 2 is "A" with revisions 2 and 3. That export alone gives "A: in 1 of 2 revisions, including the latest". As an update, it gives "B: in 1 of 4 revisions, but not the latest" and "gone by" revision 4. So a hoax that's still on A is reported as gone from B, which never had it. This also goes against README.md's sentence on earlier exports.
10. **Should an export without page ids join all the pages that have had a title?** Page 1, "A", has "hoax" and is moved to "B", and page 2 is the redirect left at "A". Add an export of that redirect with no page id, and all three are one article, "A", in which the hoax is "gone by" the redirect. It's still on B.
11. **Should copies whose texts differ give a warning?** In one export, pages "A" and "B" each have a revision 1 at the same time, as a converter that numbers each page from 1 might write. A's is "clean" and B's is "hoax", and `history` says "No revision has the phrase." With the texts swapped, it finds the hoax in B.
12. **Should one revision that names a parent take away an old export's credits?** In an export that names no parents, revision 2 "removed" the phrase, with its editor's name. After an update brings revision 3 with parent 2, that row says "gone by" and names nobody. The note says that the revision before is hidden or missing, and it's neither.
