// Decides which of the exports' pages are the same article. Between two exports, a page may be
// renamed, or be restored with a new id, and another page may take its title.
import graph { UnionFind }
import ./exports { ArticleName, Page }

// An article's newest title, and the numbers of its pages.
pub data Group { title: Text, pages: List<Size> }

// Articles, and each one's pages, are in the order in which they were read.
pub fn of(pages: [(Size, Page)]) -> List<Group> {
  var same = UnionFind()
  for related in alike_in(pages, name => name.title) { join_overlapping(pages, related, edit same) }

  for related in alike_in(pages, name => if name.has_id() { name.id } else { none }) {
    join_overlapping(pages, related, edit same)
  }

  var by_root = Map<Size, List<Size>>()
  for k in 0..pages.size { by_root.get_or_insert(same.find(k), []).push(k) }
  by_root.map((_, own) => Group { title: newest_title(pages, own), pages: own })
}

// Returns each set of two or more pages of one wiki that have this part of their names in common.
fn alike_in(pages: [(Size, Page)], part: fn(ArticleName) -> Text?) -> List<List<Size>> {
  var found = Map<(Text?, Text), List<Size>>()
  for k, (_, page) in pages {
    if part(page.article) is some(key) { found.get_or_insert((page.article.wiki, key), []).push(k) }
  }

  found.filter_map((_, related) => if related.size > 1 { related } else { none })
}

// Joins those of the pages that have the same name, or a revision in common. Either a title or an
// id may be reused, so it isn't enough by itself, unless some page has no id.
fn join_overlapping(pages: [(Size, Page)], related: [Size], edit same: UnionFind) {
  first = pages[related[0]].1.article
  if related.all(k => pages[k].1.article == first)
      or related.any(k => not pages[k].1.article.has_id()) {
    for k in related { _ = same.union(related[0], k) }
    return
  }

  var by_name = Map<ArticleName, Size>(), by_revision = Map<(Int, Moment), Size>()
  for k in related {
    _ = same.union(k, by_name.get_or_insert(pages[k].1.article, k))
    for record in pages[k].1.decoded() {
      _ = same.union(k, by_revision.get_or_insert((record.id, record.time), k))
    }
  }
}

// A rename is saved as a revision, so the page that has the newest one has the newest title.
fn newest_title(pages: [(Size, Page)], own: [Size]) -> Text {
  newest = if own.all(k => pages[k].1.article.title == pages[own[0]].1.article.title) {
    own[0]
  } else {
    own.max_by(k => newest_revision(pages[k].1)) else panic("an article has a page")
  }

  pages[newest].1.article.title else panic("the first range has a title to pass on")
}

fn newest_revision(page: Page) -> (Moment, Int) {
  page.decoded().map(record => (record.time, record.id)).max() else panic("a page has a revision")
}
