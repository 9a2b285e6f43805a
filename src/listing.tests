// Returns what each batch of an article's listing prints.
fn printed_batches(records: [Record], places: Places) -> List<Text> {
  batches_of(Article { title: "T", records }, places).map(batch => {
    var lines = Lines {}
    batch.fill(places, edit lines)
    lines.buffer[..lines.size].utf8_lossy()
  })
}

test "the lines for a revision that's full of matches aren't all held at once" {
  var places = Places {}
  for at in 0..100_000 { places.push(at) }
  batches = printed_batches([Record { id: 1, size: 100_000 }], places)
  expect batches.all(batch => batch.count("\n") < 2 * batch_lines)
}

type RevisionSize = Int where 0 <= it <= 12_000
type Spacing = Int where 1 <= it <= 9  // How far apart a revision's matches are.
type Revisions = List<(RevisionSize, Spacing)> where it.size <= 6

test "however dense the matches, batches are short, and have each line once and in order" (
  drawn: Revisions,
) {
  // The revisions straddle the end of a segment.
  var places = Places {}, records = List<Record>(), expected = "", start = (1 << 22) - 5000
  for id, (size, spacing) in drawn {
    records.push(Record { id, start, size })
    for at in 0..size by spacing {
      places.push(start + at)
      expected.add("T\t{id}\t{at}\n")
    }

    start += size + 1
  }

  batches = printed_batches(records, places)
  expect batches.join("") == expected
  for batch in batches { expect 0 < batch.count("\n") < 2 * batch_lines }
}
