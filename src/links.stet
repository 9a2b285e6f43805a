// Joins pages that are *linked*: by their name, by a revision in common, or by a revision and its
// parent. articles.stet decides which pages need a link.
import graph { UnionFind }
import ./copies { Chosen }
import ./pages { Page, PageName }

pub type Candidate {
  page: Size,
  namesake: Size,     // The first page that has its name, which stands for them all.
  takes_later: Bool,  // Whether its revisions can link it to a name that was first read later.
}

// Returns the pages in the order in which their names were first read.
pub fn candidates(
  pages: [Page],
  related: [Size],
  takes_later: fn(Size) -> Bool,
) -> List<Candidate> {
  var by_name = Map<PageName, Size>()
  var found = related.map(page => Candidate {
    page,
    namesake: by_name.get_or_insert(pages[page].name, page),
    takes_later: takes_later(page),
  })

  found.sort_by(one => one.namesake)
  found
}

pub fn join(all: [Candidate], chosen: Chosen, edit same: UnionFind) {
  join_by_name(all, edit same)
  join_by_revision(all, chosen, edit same)
  join_by_parent(all, chosen, edit same)
}

fn join_by_name(all: [Candidate], edit same: UnionFind) {
  for one in all { _ = same.union(one.page, one.namesake) }
}

fn join_by_revision(all: [Candidate], chosen: Chosen, edit same: UnionFind) {
  var holders = Map<u32, Size>()
  for Candidate { page, takes_later, .. } in all {
    for listed in chosen.by_page[page] {
      if holders.get(listed.revision) is some(earlier) {
        _ = same.union(page, earlier)
      } else if takes_later {
        holders[listed.revision] = page
      }
    }
  }
}

// The place among the candidates of a page that has a revision, or else a child of it.
type Relative { candidate: Size, is_child: Bool }

fn join_by_parent(all: [Candidate], chosen: Chosen, edit same: UnionFind) {
  for _, family in families(all, chosen) { join_family(all, family, edit same) }
}

// Returns the relatives of each revision id that may link two names.
fn families(all: [Candidate], chosen: Chosen) -> Map<Int, List<Relative>> {
  // This has a candidate for each name and revision id that go together.
  var holders = Map<(Size, Int), Size>()
  for candidate, one in all {
    for listed in chosen.by_page[one.page] {
      holders[(one.namesake, chosen.revisions[listed.revision].id)] = candidate
    }
  }

  // A page that has the parent's id itself doesn't mean another's, as two wikis may reuse numbers.
  var by_parent = Map<Int, List<Relative>>()
  for candidate, one in all {
    for listed in chosen.by_page[one.page] {
      parent = chosen.revisions[listed.revision].parent else continue
      if holders.has((one.namesake, parent)) { continue }
      by_parent.get_or_insert(parent, []).push(Relative { candidate, is_child: true })
    }
  }

  for (_, id), candidate in holders {
    edit family = by_parent.get(id) else continue
    family.push(Relative { candidate, is_child: false })
  }

  by_parent
}

// Joins each page to the earlier ones of the other kind that take later ones.
fn join_family(all: [Candidate], family: [Relative], edit same: UnionFind) {
  var parents = List<Size>(), children = List<Size>()
  for Relative { candidate, is_child } in family.sorted_by(one => one.candidate) {
    Candidate { page, takes_later, .. } = all[candidate]
    edit others = if is_child { parents } else { children }
    for other in others { _ = same.union(page, other) }
    others.truncate(1)  // One now stands for them all, which keeps the time linear.
    if not takes_later { continue }
    if is_child { children.push(page) } else { parents.push(page) }
  }
}
