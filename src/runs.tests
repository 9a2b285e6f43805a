import ./samples

// Sorts the suffixes by comparing them whole.
fn plain_runs(body: [u8]) -> List<Run> {
  text = concat([body, [0xfe]])
  var positions = List.filled_by(text.size, i => i), runs = List<Run>()
  positions.sort_with((a, b) => text[a..] < text[b..])
  for position in positions {
    symbol = text[(position + text.size - 1) % text.size]
    if runs.is_empty() or runs[runs.size - 1].symbol != symbol {
      runs.push(Run { symbol, length: 0, first: position, last: position })
    }

    runs[runs.size - 1].length += 1
    runs[runs.size - 1].last = position
  }

  runs
}

fn runs_of(text: [u8], spacing: pieces.Spacing) -> List<Run> {
  var cutter = pieces.Cutter(spacing)
  cutter.add(text)
  of(cutter.finish())
}

test "banana, worked by hand" {
  // The suffixes are anana$, ana$, a$, banana$, nana$, na$ and $.
  expect runs_of("banana", 128) == [
    Run { symbol: 'b', length: 1, first: 1, last: 1 },
    Run { symbol: 'n', length: 2, first: 3, last: 5 },
    Run { symbol: 0xfe, length: 1, first: 0, last: 0 },
    Run { symbol: 'a', length: 3, first: 2, last: 6 },
  ]
}

test "a history's runs are those of a plain sort, wherever it's cut" (seed: u64) {
  text = samples.revisions(seed, 10).map(version => copy version.bytes).join([0xff])
  expected = plain_runs(text)
  for spacing in [1, 3, 10, 128] { expect runs_of(text, spacing) == expected }
}

test "so are those of any text" (text: Text) {
  for spacing in [1, 4] { expect runs_of(text, spacing) == plain_runs(text) }
}

test "so are those of one byte repeated, which is all cuts or has none" {
  text = List.filled(each(0, 1, 7, 8, 9, 300), each(u8(0), u8('a')))
  expect runs_of(text, 128) == plain_runs(text)
}
