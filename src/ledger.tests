import ./cutter { Settings, separator }

// A copy of a revision, in a page of its own.
type DrawnCopy { title: Few, page_id: Few, id: Few, parent: Few?, has_text: Bool }
type Few = Int where 0 <= it <= 2

// Page id 0 stands for none.
fn pages_of(wiki: Str, drawn: [DrawnCopy], outline: [u8]) -> List<Page> {
  drawn.map(one => {
    id = if one.page_id == 0 { "" } else { "{one.page_id}" }
    var page = Page { name: PageName { wiki, title: "T{one.title}", id } }
    page.revisions.add(Record { id: one.id, parent: one.parent, has_text: one.has_text }, outline)
    page
  })
}

// Returns the articles as a build would save them, if every text is empty.
fn articles_of(filed: Filing) -> List<Article> {
  var articles = filed.groups.map(group => Article { title: group.title, records: [] }), start = 0
  for one in filed.chosen.by_page.flatten() {
    revision = filed.chosen.revisions[one.revision]
    record = Record { id: revision.id, parent: revision.parent, has_text: revision.has_text, start }
    if one.role is :indexed {
      articles[filed.article_of(one.revision)].records.push(record)
    }

    if one.role is not :skipped { start += 1 }
  }

  articles
}

test "restored pages are as good as the first ones, whatever follows them" (
  earlier: List<DrawnCopy>,
  later: List<DrawnCopy>,
) {
  var own = Cutter(Settings {})
  empty = own.outline(separator, "", separator)
  wiki = each("w", "")
  (pages, more) = (pages_of(wiki, earlier, empty), pages_of(wiki, later, empty))
  filed = Filing.of(pages)
  outlines =
    List.filled(filed.chosen.by_page.flatten().count(one => one.role is not :skipped), empty)
  restored = Ledger.of(pages, filed).restore(articles_of(filed), outlines, own)

  (resumed, whole) = (Filing.of(restored + more), Filing.of(pages + more))
  expect articles_of(resumed) == articles_of(whole)
  expect Ledger.of(restored + more, resumed) == Ledger.of(pages + more, whole)
}

test "reading the latest pages again adds nothing" (
  earlier: List<DrawnCopy>,
  later: List<DrawnCopy>,
) {
  wiki = each("w", "")
  (once, twice) = (pages_of(wiki, earlier + later, []), pages_of(wiki, earlier + later + later, []))
  expect Ledger.of(twice, Filing.of(twice)) == Ledger.of(once, Filing.of(once))
}
