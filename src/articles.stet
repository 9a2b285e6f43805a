// Decides which of the exports' pages are the same article. Between two exports, a page may be
// renamed, or be restored with a new id, and another page may take its title.
import graph { UnionFind }
import ./copies { Chosen }
import ./exports { ArticleName, Page }

// An article's newest title, and the numbers of its pages.
pub data Group { title: Text, pages: List<Size> }

// Articles, and each one's pages, are in the order in which they were read.
pub fn of(pages: [(Size, Page)], chosen: Chosen) -> List<Group> {
  var same = UnionFind()
  for related in alike_in(pages, name => name.title) {
    join_connected(pages, chosen, related, edit same)
  }

  for related in alike_in(pages, name => if name.has_id() { name.id } else { none }) {
    join_connected(pages, chosen, related, edit same)
  }

  var by_root = Map<Size, List<Size>>()
  for k in 0..pages.size { by_root.get_or_insert(same.find(k), []).push(k) }
  by_root.map((_, own) => Group { title: newest_title(pages, own), pages: own })
}

// Returns each set of two or more pages of one wiki that have this part of their names in common.
fn alike_in(pages: [(Size, Page)], part: fn(ArticleName) -> Text?) -> List<List<Size>> {
  var found = Map<(Text?, Text), List<Size>>()
  for k, (_, page) in pages {
    if part(page.article) is some(key) { found.get_or_insert((page.article.wiki, key), []).push(k) }
  }

  found.filter_map((_, related) => if related.size > 1 { related } else { none })
}

// Joins those of the pages that have the same name, a revision in common, or a revision and its
// parent. Either a title or an id may be reused, so it isn't enough by itself, unless some page has
// no id.
fn join_connected(pages: [(Size, Page)], chosen: Chosen, related: [Size], edit same: UnionFind) {
  first = pages[related[0]].1.article
  if related.all(k => pages[k].1.article == first)
      or related.any(k => not pages[k].1.article.has_id()) {
    for k in related { _ = same.union(related[0], k) }
    return
  }

  var by_name = Map<ArticleName, Size>(), by_revision = Map<u32, Size>()
  var ids = Set<(Size, Int)>()  // The revision ids that each name has, by its first page.
  for k in related {
    namesake = by_name.get_or_insert(pages[k].1.article, k)
    _ = same.union(k, namesake)
    for one in chosen.by_page[k] {
      _ = same.union(k, by_revision.get_or_insert(one.revision, k))
      ids.add((namesake, chosen.revisions[one.revision].id))
    }
  }

  // A page that has the parent's id itself doesn't mean another's, as two wikis may reuse numbers.
  var awaited = Map<Int, List<Size>>()
  for k in related {
    namesake = by_name[pages[k].1.article]
    for one in chosen.by_page[k] {
      parent = chosen.revisions[one.revision].parent else continue
      if not ids.has((namesake, parent)) { awaited.get_or_insert(parent, []).push(k) }
    }
  }

  for revision, k in by_revision {
    for child in awaited.get(chosen.revisions[revision].id) else continue {
      _ = same.union(k, child)
    }
  }
}

// A rename is saved as a revision, so the page that has the newest one has the newest title.
fn newest_title(pages: [(Size, Page)], own: [Size]) -> Text {
  newest = if own.all(k => pages[k].1.article.title == pages[own[0]].1.article.title) {
    own[0]
  } else {
    own.max_by(k => newest_revision(pages[k].1)) else panic("an article has a page")
  }

  pages[newest].1.article.title else panic("the first range has a title to pass on")
}

fn newest_revision(page: Page) -> (Moment, Int) {
  page.decoded().map(record => (record.time, record.id)).max() else panic("a page has a revision")
}
