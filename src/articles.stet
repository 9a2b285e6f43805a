// Decides which of the exports' pages are the same article. Between two exports, a page may be
// renamed, or be restored with a new id, and another page may take its title and some revisions.
import graph { UnionFind }
import ./copies { Chosen }
import ./pages { Page, PageName }

// An article's title, and the numbers of its pages.
pub data Group { title: Text, pages: List<Size> }

// Articles, and each one's pages, are in the order in which they were read.
pub fn of(pages: [Page], chosen: Chosen) -> List<Group> {
  var same = UnionFind(), renamed = Set<Size>()
  for related in alike_in(pages, name => if name.has_id() { name.id } else { none }) {
    // Exports without a wiki's name may be from several wikis, which would each use the id.
    if pages[related[0]].name.wiki == "" {
      join_connected(pages, chosen, related, Set(), edit same)
    } else {
      join_all(related, edit same)
    }

    renamed.extend(under_earlier_titles(pages, related))
  }

  // A page that lives on under another title wasn't restored, so a later one was split from it.
  for related in alike_in(pages, name => name.title) {
    join_connected(pages, chosen, related, renamed, edit same)
  }

  var by_root = Map<Size, List<Size>>()
  for k in 0..pages.size { by_root.get_or_insert(same.find(k), []).push(k) }
  by_root.map((_, own) => Group { title: latest_title(pages, chosen, own), pages: own })
}

// Returns each set of two or more pages of one wiki that have this part of their names in common.
fn alike_in(pages: [Page], part: fn(PageName) -> Text?) -> List<List<Size>> {
  var found = Map<(Text, Text), List<Size>>()
  for k, page in pages {
    if part(page.name) is some(key) { found.get_or_insert((page.name.wiki, key), []).push(k) }
  }

  found.filter_map((_, related) => if related.size > 1 { related } else { none })
}

// Takes the pages that have one id. A title's place is where it was first read.
fn under_earlier_titles(pages: [Page], related: [Size]) -> List<Size> {
  titles = Set.of(related.map(k => pages[k].name.title)).keys()
  related.filter(k => pages[k].name.title != titles[titles.size - 1])
}

fn join_all(related: [Size], edit same: UnionFind) {
  for k in related { _ = same.union(related[0], k) }
}

// Joins those of the pages that have the same name, a revision in common, or a revision and its
// parent, or all of them if one has no id. No revision joins a page in `closed` to one whose name
// was first read after its own.
fn join_connected(
  pages: [Page],
  chosen: Chosen,
  related: [Size],
  closed: Set<Size>,
  edit same: UnionFind,
) {
  first = pages[related[0]].name
  if related.all(k => pages[k].name == first) or related.any(k => not pages[k].name.has_id()) {
    return join_all(related, edit same)
  }

  // The first page that has a name stands for them all, and the names are taken in that order.
  var by_name = Map<PageName, Size>()
  named = related.map(k => (by_name.get_or_insert(pages[k].name, k), k)).sorted()

  var by_revision = Map<u32, Size>()
  var ids = Set<(Size, Int)>()  // The revision ids that each name has.
  for (namesake, k) in named {
    _ = same.union(k, namesake)
    for one in chosen.by_page[k] {
      ids.add((namesake, chosen.revisions[one.revision].id))
      if by_revision.get(one.revision) is some(earlier) {
        _ = same.union(k, earlier)
      } else if not closed.has(k) {
        by_revision[one.revision] = k
      }
    }
  }

  // A page that has the parent's id itself doesn't mean another's, as two wikis may reuse numbers.
  var by_parent = Map<Int, List<Relative>>()
  for (namesake, k) in named {
    for one in chosen.by_page[k] {
      parent = chosen.revisions[one.revision].parent else continue
      if ids.has((namesake, parent)) { continue }
      by_parent.get_or_insert(parent, []).push(Relative { page: namesake, is_child: true })
    }
  }

  for (namesake, id) in ids {
    edit family = by_parent.get(id) else continue
    family.push(Relative { page: namesake, is_child: false })
  }

  for _, family in by_parent { join_family(family, closed, edit same) }
}

// A page that has a revision, or else a child of it.
type Relative { page: Size, is_child: Bool }

// Joins each page to the earlier ones of the other kind that aren't closed.
fn join_family(family: [Relative], closed: Set<Size>, edit same: UnionFind) {
  var parents = List<Size>(), children = List<Size>()
  for Relative { page, is_child } in family.sorted_by(one => one.page) {
    edit others = if is_child { parents } else { children }
    for other in others { _ = same.union(page, other) }
    others.truncate(1)  // One now stands for them all, which keeps the time linear.
    if closed.has(page) { continue }
    if is_child { children.push(page) } else { parents.push(page) }
  }
}

// Returns the title under which the article's latest revision was read last.
fn latest_title(pages: [Page], chosen: Chosen, own: [Size]) -> Text {
  latest = if own.all(k => pages[k].name.title == pages[own[0]].name.title) {
    own[0]
  } else {
    own.max_by(k => latest_revision(chosen, k)) else panic("an article has a page")
  }

  pages[latest].name.title
}

// A revision that was read last in this page outranks any that wasn't. Those count only in an
// article that has lost them all, which still needs a title if its pages contradict each other.
fn latest_revision(chosen: Chosen, page: Size) -> (Bool, Moment, Int) {
  ranks = chosen.by_page[page].map(one => {
    revision = chosen.revisions[one.revision]
    (revision.last_page == page, revision.time, revision.id)
  })

  ranks.max() else panic("a page has a revision")
}
