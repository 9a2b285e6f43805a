import ./catalog { Record }

// Revision n is saved at second n, or a year later if the page is from another wiki.
fn page(title: Str, id: Str, revisions: [Int], is_foreign: Bool = false) -> (Size, Page) {
  var made = Page { article: ArticleName { wiki: "", title, id } }
  for n in revisions {
    made.records.add(Record { id: n, time: Moment.from_seconds(n + Int(is_foreign) * 31_536_000) })
  }

  (0, made)
}

fn grouped(pages: [(Size, Page)]) -> Text {
  of(pages, copies.choose(pages)).map(group => "{group.title} {group.pages}").join(", ")
}

test "pages that overlap are one article, under its newest title, if its title or its id stays" {
  expect grouped([page("C", "7", [3, 4]), page("A", "7", [1, 2]), page("B", "7", [2, 3])])
    == "C [0, 1, 2]"
  expect grouped([page("A", "7", [1]), page("A", "8", [1, 2]), page("B", "8", [2, 3])])
    == "B [0, 1, 2]"
}

test "pages with the same title needn't overlap, unless their ids differ" {
  expect grouped([page("A", "7", [1]), page("A", "8", [2]), page("A", "7", [3])])
    == "A [0, 2], A [1]"
  expect grouped([page("A", "7", [1]), page("B", "", [2]), page("A", "", [3])]) == "A [0, 2], B [1]"
}

test "articles aren't merged just because their exports reuse numbers" {
  expect grouped([page("A", "", [1]), page("B", "", [1])]) == "A [0], B [1]"
  expect grouped([page("A", "7", [1]), page("B", "8", [1])]) == "A [0], B [1]"
  expect grouped([page("A", "7", [1]), page("B", "7", [1], is_foreign: true)]) == "A [0], B [1]"
}

// Each revision is an id and its parent's.
fn edits(title: Str, id: Str, revisions: [(Int, Int)], wiki: Str = "") -> (Size, Page) {
  var made = Page { article: ArticleName { wiki, title, id } }
  for (n, parent) in revisions {
    made.records.add(Record { id: n, parent, time: Moment.from_seconds(n) })
  }

  (0, made)
}

test "so are pages that don't overlap, if one has the parent of the other's revision" {
  expect grouped([page("A", "7", [1]), edits("B", "7", [(2, 1)])]) == "B [0, 1]"
  expect grouped([edits("B", "7", [(2, 1)]), page("A", "7", [1])]) == "B [0, 1]"
  expect grouped([page("A", "7", [1]), edits("B", "8", [(3, 2)]), edits("A", "8", [(2, 1)])])
    == "B [0, 1, 2]"
}

test "a parent joins only pages of one wiki that share a title or an id" {
  expect grouped([page("A", "7", [1]), edits("B", "8", [(2, 1)])]) == "A [0], B [1]"
  expect grouped([page("A", "", [1]), edits("B", "", [(2, 1)])]) == "A [0], B [1]"
  expect grouped([page("A", "7", [1]), edits("B", "7", [(2, 1)], "other")]) == "A [0], B [1]"
  expect grouped([edits("A", "7", [(2, 1)]), edits("B", "7", [(3, 1)])]) == "A [0], B [1]"
}

test "a page's own revision is the parent, though another reuses its id" {
  foreign = page("A", "7", [1], is_foreign: true)
  expect grouped([foreign, page("B", "7", [1]), edits("B", "7", [(2, 1)])]) == "A [0], B [1, 2]"
}

test "if copies name different parents, only the one that counts joins pages" {
  (first, second) = (edits("C", "7", [(3, 1)]), edits("C", "7", [(3, 2)]))
  expect grouped([page("A", "7", [1]), page("B", "7", [2]), first, second]) == "C [0, 2, 3], B [1]"
}
