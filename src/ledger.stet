// Which pages had which revisions, as an index keeps that for updates.
//
// It lists the copies in the order in which they were read, and leaves out those that can't affect
// any build, whatever is read after them. So reading the pages that it restores is as good as
// reading all the exports again, and an export that's read twice adds nothing to it.
import bytes { Bytes }
import ./answers { Damaged }
import ./catalog { Article, Record }
import ./cutter { Cutter }
import ./filing { Filing }
import ./pages { Page, PageName }
import ./repeats

// All of these are squeezed. The last three have an item for each copy.
pub data Ledger {
  names: List<u8>,
  name_numbers: List<u8>,
  revisions: List<u8>,
  is_indexed: List<u8>,
}

pub Ledger is Bytes

// A page's name. Its title is left out if that's the title of the article that has its first
// revision. The other parts are optional only in the file's format, and are always there.
data SavedName { wiki: Text?, title: Text?, id: Text? = "" }

fn SavedName.of(name: PageName, article_title: Str) -> SavedName {
  title = if name.title == article_title { none } else { name.title }
  SavedName { wiki: name.wiki, title, id: name.id }
}

// The first call is for the name's first revision, and so it settles the title.
fn SavedName.restore(edit self, article_title: Str) -> PageName {
  if @title is none { @title = article_title }
  (some(wiki), some(title), some(id)) = (@wiki, @title, @id) else fail Damaged {}
  PageName { wiki, title, id }
}

data Names { all: List<SavedName> = [] }

Names is Bytes { is_saved = true }

// Names and revisions are both numbered in the order in which they were first read.
type Copies { names: List<u32> = [], revisions: List<u32> = [], is_indexed: List<u8> = [] }

fn Copies.add(edit self, name: u32, revision: u32, is_indexed: Bool) {
  @names.push(name)
  @revisions.push(revision)
  @is_indexed.push(u8(is_indexed))
}

// Keeps each copy that has a place in the text, and each revision's first copy under each name.
// Where those would leave a revision with the wrong name, it's listed once more at the end.
pub fn Ledger.of(pages: [Page], filed: Filing) -> Ledger {
  (names, name_of_page) = number_names(pages, filed)
  var kept = Copies {}, first_names = List<u32>(), last_names = List<u32>()
  var other_names = Set<(u32, u32)>()
  for k, name in name_of_page {
    for one in filed.chosen.by_page[k] {
      if one.revision == first_names.size {
        first_names.push(name)
        last_names.push(name)
      }

      is_new_name = name != first_names[one.revision] and other_names.add((one.revision, name))
      if one.role is :skipped and not is_new_name { continue }
      kept.add(name, one.revision, one.role is :indexed)
      last_names[one.revision] = name
    }
  }

  for number, revision in filed.chosen.revisions {
    name = name_of_page[revision.last_page]
    if name != last_names[number] { kept.add(name, u32(number), false) }
  }

  Ledger {
    names: repeats.squeeze_bytes(bytes.encode(names)),
    name_numbers: repeats.squeeze_ids(kept.names),
    revisions: repeats.squeeze_ids(kept.revisions),
    is_indexed: repeats.squeeze_bytes(kept.is_indexed),
  }
}

// Returns the different names, and the number of each page's.
fn number_names(pages: [Page], filed: Filing) -> (Names, List<u32>) {
  var names = Names {}, numbers = Map<read PageName, u32>(), name_of_page = List<u32>()
  for k, page in pages {
    name_of_page.push(numbers.get_or_insert(page.name, u32(numbers.size)))
    if names.all.size == numbers.size { continue }
    article = filed.article_of(filed.chosen.by_page[k][0].revision)
    names.all.push(SavedName.of(page.name, filed.groups[article].title))
  }

  (names, name_of_page)
}

// Takes all of the index's articles, and the outline of each of its texts, which are the cutter's.
pub fn Ledger.restore(
  self,
  articles: [Article],
  outlines: [List<u8>],
  cutter: Cutter,
) -> List<Page> {
  var names = bytes.try_decode<Names>(repeats.restore_bytes(@names)) else fail Damaged {}
  kept = Copies {
    names: repeats.restore_ids(@name_numbers),
    revisions: repeats.restore_ids(@revisions),
    is_indexed: repeats.restore_bytes(@is_indexed),
  }

  if not (kept.names.size == kept.revisions.size == kept.is_indexed.size) { fail Damaged {} }

  homes = find_records(kept, articles)
  var pages = List<Page>(), rest = outlines, revision_count = 0
  for i, revision in kept.revisions {
    (article, at) = homes.get(revision) else fail Damaged {}
    if i == 0 or kept.names[i] != kept.names[i - 1] {
      edit name = names.all.get(kept.names[i]) else fail Damaged {}
      pages.push(Page { name: name.restore(articles[article].title) })
    }

    // The indexed copy has all that's known of the revision. Any other needs only to be known as
    // it.
    whole = articles[article].records[at]
    record = if kept.is_indexed[i] != 0 {
      whole
    } else {
      Record { id: whole.id, time: whole.time, has_text: false }
    }

    var outline: [u8] = []
    if kept.is_indexed[i] != 0 or revision == revision_count {
      outline = rest.first() else fail Damaged {}
      if cutter.text_size(outline) != record.size { fail Damaged {} }
      rest = rest[1..]
    }

    pages[pages.size - 1].revisions.add(record, outline)
    revision_count = max(revision_count, revision + 1)
  }

  pages
}

// Returns each revision's article, and its place among that one's records. The indexed copies are
// in the order of their texts.
fn find_records(kept: Copies, articles: [Article]) -> List<(Size, Size)> {
  var by_start = List<(Size, Size)>()
  for number, article in articles {
    for at in 0..article.records.size { by_start.push((number, at)) }
  }

  by_start.sort_by_int(((number, at)) => articles[number].records[at].start)

  var homes = copy by_start, rest = by_start[..]
  for i, revision in kept.revisions {
    if kept.is_indexed[i] == 0 { continue }
    if revision >= homes.size or rest.is_empty() { fail Damaged {} }
    homes[revision] = rest[0]
    rest = rest[1..]
  }

  if not rest.is_empty() { fail Damaged {} }
  homes
}
