import ./catalog { Record }

// Revision n is saved at second n, or a year later if the page is from another wiki.
fn page(title: Str, id: Str, revisions: [Int], is_foreign: Bool = false) -> (Size, Page) {
  var made = Page { article: ArticleName { wiki: "", title, id } }
  for n in revisions {
    made.records.add(Record { id: n, time: Moment.from_seconds(n + Int(is_foreign) * 31_536_000) })
  }

  (0, made)
}

fn grouped(pages: [(Size, Page)]) -> Text {
  of(pages).map(group => "{group.title} {group.pages}").join(", ")
}

test "pages that overlap are one article, under its newest title, if its title or its id stays" {
  expect grouped([page("C", "7", [3, 4]), page("A", "7", [1, 2]), page("B", "7", [2, 3])])
    == "C [0, 1, 2]"
  expect grouped([page("A", "7", [1]), page("A", "8", [1, 2]), page("B", "8", [2, 3])])
    == "B [0, 1, 2]"
}

test "pages with the same title needn't overlap, unless their ids differ" {
  expect grouped([page("A", "7", [1]), page("A", "8", [2]), page("A", "7", [3])])
    == "A [0, 2], A [1]"
  expect grouped([page("A", "7", [1]), page("B", "", [2]), page("A", "", [3])]) == "A [0, 2], B [1]"
}

test "articles aren't merged just because their exports reuse numbers" {
  expect grouped([page("A", "", [1]), page("B", "", [1])]) == "A [0], B [1]"
  expect grouped([page("A", "7", [1]), page("B", "8", [1])]) == "A [0], B [1]"
  expect grouped([page("A", "7", [1]), page("B", "7", [1], is_foreign: true)]) == "A [0], B [1]"
}
