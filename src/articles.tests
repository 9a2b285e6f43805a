import random
import ./catalog { Record }

// Revision n is saved at second n, or a year later if the page is from another wiki.
fn page(title: Str, id: Str, revisions: [Int], is_foreign: Bool = false) -> Page {
  var made = Page { name: PageName { wiki: "", title, id } }
  for n in revisions {
    made.revisions.add(
      Record { id: n, time: Moment.from_seconds(n + Int(is_foreign) * 31_536_000) },
      [],
    )
  }

  made
}

fn grouped(pages: [Page]) -> Text {
  of(pages, copies.choose(pages)).map(group => "{group.title} {group.pages}").join(", ")
}

test "pages that overlap are one article, under its newest title, if its title or its id stays" {
  expect grouped([page("C", "7", [3, 4]), page("A", "7", [1, 2]), page("B", "7", [2, 3])])
    == "C [0, 1, 2]"
  expect grouped([page("A", "7", [1]), page("A", "8", [1, 2]), page("B", "8", [2, 3])])
    == "B [0, 1, 2]"
}

test "a revision that has left an article gives it a title only if all have" {
  (old_name, new_name) = (page("A", "7", [1]), page("B", "7", [1, 2]))
  expect grouped([new_name, old_name, page("C", "8", [2])]) == "A [0, 1], C [2]"
  expect grouped([new_name, old_name, page("C", "8", [1, 2])]) == "B [0, 1], C [2]"
}

test "pages with the same title needn't overlap, unless their ids differ" {
  expect grouped([page("A", "7", [1]), page("A", "8", [2]), page("A", "7", [3])])
    == "A [0, 2], A [1]"
  expect grouped([page("A", "7", [1]), page("B", "", [2]), page("A", "", [3])]) == "A [0, 2], B [1]"
}

test "articles aren't merged just because their exports reuse numbers" {
  expect grouped([page("A", "", [1]), page("B", "", [1])]) == "A [0], B [1]"
  expect grouped([page("A", "7", [1]), page("B", "8", [1])]) == "A [0], B [1]"
  expect grouped([page("A", "7", [1]), page("B", "7", [1], is_foreign: true)]) == "A [0], B [1]"
}

// Each revision is an id and its parent's.
fn edits(title: Str, id: Str, revisions: [(Int, Int)], wiki: Str = "") -> Page {
  var made = Page { name: PageName { wiki, title, id } }
  for (n, parent) in revisions {
    made.revisions.add(Record { id: n, parent, time: Moment.from_seconds(n) }, [])
  }

  made
}

test "pages that don't overlap are one article if one has the parent of the other's revision" {
  expect grouped([page("A", "7", [1]), edits("B", "7", [(2, 1)])]) == "B [0, 1]"
  expect grouped([edits("B", "7", [(2, 1)]), page("A", "7", [1])]) == "B [0, 1]"
  expect grouped([page("A", "7", [1]), edits("B", "8", [(3, 2)]), edits("A", "8", [(2, 1)])])
    == "B [0, 1, 2]"
}

test "a parent joins only pages of one wiki that share a title or an id" {
  expect grouped([page("A", "7", [1]), edits("B", "8", [(2, 1)])]) == "A [0], B [1]"
  expect grouped([page("A", "", [1]), edits("B", "", [(2, 1)])]) == "A [0], B [1]"
  expect grouped([page("A", "7", [1]), edits("B", "7", [(2, 1)], "other")]) == "A [0], B [1]"
  expect grouped([edits("A", "7", [(2, 1)]), edits("B", "7", [(3, 1)])]) == "A [0], B [1]"
}

test "a page's own revision is the parent, though another reuses its id" {
  foreign = page("A", "7", [1], is_foreign: true)
  expect grouped([foreign, page("B", "7", [1]), edits("B", "7", [(2, 1)])]) == "A [0], B [1, 2]"
}

test "if copies name different parents, only the one that counts joins pages" {
  (first, second) = (edits("C", "7", [(3, 1)]), edits("C", "7", [(3, 2)]))
  expect grouped([page("A", "7", [1]), page("B", "7", [2]), first, second]) == "C [0, 2, 3], B [1]"
}

// A copy of a revision, in a page of its own.
type NamedCopy { name: PageName, id: Int, year: Int, parent: Int? }

fn NamedCopy.drawn(edit rng: random.Rng, usual_wiki: Str) -> NamedCopy {
  wiki = if rng.below(8) == 0 { "other" } else { usual_wiki }
  id = if rng.below(12) == 0 { "" } else { "{rng.below(3)}" }
  NamedCopy {
    name: PageName { wiki, title: "T{rng.below(3)}", id },
    id: rng.below(4),
    year: Int(rng.below(8) == 0),
    parent: if rng.below(2) == 0 { rng.below(4) } else { none },
  }
}

fn NamedCopy.page(self) -> Page {
  var made = Page { name: @name }
  time = Moment.from_seconds(@year * 31_536_000)
  made.revisions.add(Record { id: @id, parent: @parent, time }, [])
  made
}

fn NamedCopy.is_copy_of(self, other: NamedCopy) -> Bool {
  (@name.wiki, @id, @year) == (other.name.wiki, other.id, other.year)
}

// The functions from here on are a plain model of NOTES.md, which looks at every pair of pages.
fn first_read(all: [NamedCopy], one: NamedCopy) -> Int {
  all.find_where(other => other.name == one.name) else panic("it's one of them")
}

fn is_child(all: [NamedCopy], child: NamedCopy, parent: NamedCopy) -> Bool {
  named = all.filter(one => one.is_copy_of(child)).filter_map(one => one.parent)
  named.first() == parent.id and not all.any(one => one.name == child.name and one.id == parent.id)
}

fn are_joined(all: [NamedCopy], a: NamedCopy, b: NamedCopy) -> Bool {
  if a.name.wiki != b.name.wiki { return false }
  if a.name == b.name { return true }

  wiki = all.filter(one => one.name.wiki == a.name.wiki)
  are_connected = a.is_copy_of(b) or is_child(all, a, b) or is_child(all, b, a)
  if a.name.title != b.name.title {
    return a.name.id == b.name.id and a.name.id != "" and (a.name.wiki != "" or are_connected)
  }

  if wiki.any(one => one.name.title == a.name.title and one.name.id == "") { return true }
  earlier = if first_read(all, a) < first_read(all, b) { a } else { b }
  are_connected and not wiki.any(one => {
    one.name.id == earlier.name.id
      and one.name.title != earlier.name.title
      and first_read(all, one) > first_read(all, earlier)
  })
}

fn expected_pages(all: [NamedCopy]) -> List<List<Size>> {
  var groups = List<List<Size>>()
  for k, one in all {
    var own: List<Size> = [k], others = List<List<Size>>()
    for group in groups {
      if group.any(j => are_joined(all, all[j], one)) { own += group } else { others.push(group) }
    }

    groups = others + [own.sorted()]
  }

  groups.sorted()
}

// Returns none if all of the article's revisions have left it.
fn expected_title(all: [NamedCopy], own: [Size]) -> Text? {
  read_last = own.filter(k => not all[k + 1..].any(later => later.is_copy_of(all[k])))
  all[try read_last.max_by(k => (all[k].year, all[k].id))].name.title
}

test "any pages are grouped and titled as the plain model has them" (seed: u64) {
  var rng = random.new(seed)
  for round in 0..50 {
    wiki = if round % 2 == 0 { "w" } else { "" }
    all = List.filled_by(rng.between(2, 9), _ => NamedCopy.drawn(edit rng, wiki))
    pages = all.map(one => one.page())
    groups = of(pages, copies.choose(pages))
    expect groups.map(group => group.pages) == expected_pages(all)
    for group in groups {
      if expected_title(all, group.pages) is some(title) { expect group.title == title }
    }
  }
}
