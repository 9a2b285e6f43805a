// Decides which of the exports' pages are the same article. Between two exports, a page may be
// renamed, or be restored with a new id, and another page may take its title and some revisions.
import graph { UnionFind }
import ./copies { Chosen }
import ./links
import ./pages { Page, PageName }

// An article's title, and the numbers of its pages.
pub data Group { title: Text, pages: List<Size> }

// Articles, and each one's pages, are in the order in which they were read.
pub fn of(pages: [Page], chosen: Chosen) -> List<Group> {
  var same = UnionFind(), moved_away = Set<Size>()
  for related in alike_in(pages, name => if name.has_id() { name.id } else { none }) {
    join_with_one_id(pages, chosen, related, edit same)
    moved_away.extend(under_earlier_titles(pages, related))
  }

  for related in alike_in(pages, name => name.title) {
    join_with_one_title(pages, chosen, related, moved_away, edit same)
  }

  var by_root = Map<Size, List<Size>>()
  for k in 0..pages.size { by_root.get_or_insert(same.find(k), []).push(k) }
  by_root.map((_, own) => Group { title: latest_title(pages, chosen, own), pages: own })
}

// In a wiki that has a name, the id is enough. Exports without one may be from several wikis, which
// would each use the id, so their pages need a link.
fn join_with_one_id(pages: [Page], chosen: Chosen, related: [Size], edit same: UnionFind) {
  if pages[related[0]].name.wiki != "" or have_one_name(pages, related) {
    return join_all(related, edit same)
  }

  links.join(links.candidates(pages, related, takes_later: _ => true), chosen, edit same)
}

// Pages that differ in their ids need a link, unless one has no id to tell it apart.
fn join_with_one_title(
  pages: [Page],
  chosen: Chosen,
  related: [Size],
  moved_away: Set<Size>,
  edit same: UnionFind,
) {
  if have_one_name(pages, related) or related.any(k => not pages[k].name.has_id()) {
    return join_all(related, edit same)
  }

  // This is the rule for splits. A page that moved away wasn't restored with a new id, so a later
  // page that has its title and some of its history was split from it.
  candidates = links.candidates(pages, related, takes_later: k => not moved_away.has(k))
  links.join(candidates, chosen, edit same)
}

fn have_one_name(pages: [Page], related: [Size]) -> Bool {
  related.all(k => pages[k].name == pages[related[0]].name)
}

// Returns each set of two or more pages of one wiki that have this part of their names in common.
fn alike_in(pages: [Page], part: fn(PageName) -> Text?) -> List<List<Size>> {
  var found = Map<(Text, Text), List<Size>>()
  for k, page in pages {
    if part(page.name) is some(key) { found.get_or_insert((page.name.wiki, key), []).push(k) }
  }

  found.filter_map((_, related) => if related.size > 1 { related } else { none })
}

// Takes the pages that have one id, and returns those that have since moved to another title. A
// title's place is where it was first read.
fn under_earlier_titles(pages: [Page], related: [Size]) -> List<Size> {
  titles = Set.of(related.map(k => pages[k].name.title)).keys()
  related.filter(k => pages[k].name.title != titles[titles.size - 1])
}

fn join_all(related: [Size], edit same: UnionFind) {
  for k in related { _ = same.union(related[0], k) }
}

// Returns the title under which the article's latest revision was read last.
fn latest_title(pages: [Page], chosen: Chosen, own: [Size]) -> Text {
  latest = if own.all(k => pages[k].name.title == pages[own[0]].name.title) {
    own[0]
  } else {
    own.max_by(k => latest_revision(chosen, k)) else panic("an article has a page")
  }

  pages[latest].name.title
}

// A revision that was read last in this page outranks any that wasn't. Those count only in an
// article that has lost them all, which still needs a title if its pages contradict each other.
fn latest_revision(chosen: Chosen, page: Size) -> (Bool, Moment, Int) {
  ranks = chosen.by_page[page].map(one => {
    revision = chosen.revisions[one.revision]
    (revision.last_page == page, revision.time, revision.id)
  })

  ranks.max() else panic("a page has a revision")
}
