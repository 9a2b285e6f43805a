test "a history whose revisions aren't in order is refused" {
  var places = Places {}
  places.push(0)
  (first, second) = (Record { id: 1, size: 1 }, Record { id: 2, start: 2 })
  expect section(
    Article { title: "T", records: [first, second] },
    places,
    skip_blanks: false,
  ) succeeds
  expect section(
    Article { title: "T", records: [second, first] },
    places,
    skip_blanks: false,
  ) fails Damaged {}
}

test share {
  1, 1         => "1 of 1 revision"
  1, 14        => "1 of 14 revisions"
  1200, 140000 => "1,200 of 140,000 revisions"
}

// Returns what each page of an article's listing prints.
fn printed_pages(records: [Record], places: Places) -> List<Text> {
  pages_of(Article { title: "T", records }, places).map(page => {
    var lines = Lines {}
    page.fill(places, edit lines)
    lines.buffer[..lines.size].utf8_lossy()
  })
}

test "the lines for a revision that's full of matches aren't all held at once" {
  var places = Places {}
  for at in 0..100_000 { places.push(at) }
  pages = printed_pages([Record { id: 1, size: 100_000 }], places)
  expect pages.all(page => page.count("\n") < 2 * page_lines)
}

type RevisionSize = Int where 0 <= it <= 12_000
type Spacing = Int where 1 <= it <= 9  // How far apart a revision's matches are.
type Revisions = List<(RevisionSize, Spacing)> where it.size <= 6

test "however dense the matches, pages are short, and have each line once and in order" (
  drawn: Revisions,
) {
  // The revisions straddle the end of a segment.
  var places = Places {}, records = List<Record>(), expected = "", start = (1 << 22) - 5000
  for id, (size, spacing) in drawn {
    records.push(Record { id, start, size })
    for at in 0..size by spacing {
      places.push(start + at)
      expected.add("T\t{id}\t{at}\n")
    }

    start += size + 1
  }

  pages = printed_pages(records, places)
  expect pages.join("") == expected
  for page in pages { expect 0 < page.count("\n") < 2 * page_lines }
}
