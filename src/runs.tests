import ./cutter { Cutter, separator, terminator }
import ./samples

// Returns the runs of these revisions, of which there may be none.
fn runs_of(texts: [Text], settings: Settings) -> List<Run> {
  var own = Cutter(settings), ids = List<u8>(), opening = terminator
  for text in texts {
    ids += own.outline(opening, text, separator)
    opening = separator
  }

  ids += own.outline(opening, "", terminator)
  (levels, names) = dictionary.merge_levels([own.finish()], settings)
  stretches = of(levels, ids.load_le32s(id => names[0][id]), settings, runs => runs.list())
  for runs in stretches { expect runs.chunks_by(run => run.symbol).size == runs.size }

  var writer = Writer(0)
  for run in stretches.flatten() { writer.add(run.symbol, run.length, run.first, run.last) }
  writer.finish()
}

fn plain_runs_of(texts: [Text]) -> List<Run> {
  samples.plain_runs(texts.flat_map(text => concat([text, [separator]])))
}

test "banana, worked by hand" {
  // The suffixes are anana|$, ana|$, a|$, banana|$, nana|$, na|$, $ and |$.
  expect runs_of(["banana"], Settings {}) == [
    Run { symbol: u8('b'), length: 1, first: 1, last: 1 },
    Run { symbol: u8('n'), length: 2, first: 3, last: 5 },
    Run { symbol: terminator, length: 1, first: 0, last: 0 },
    Run { symbol: u8('a'), length: 2, first: 2, last: 4 },
    Run { symbol: separator, length: 1, first: 7, last: 7 },
    Run { symbol: u8('a'), length: 1, first: 6, last: 6 },
  ]
}

test "a history's runs are those of a plain sort, wherever it's cut" (seed: u64) {
  texts = samples.revisions(seed, 10)
  expected = plain_runs_of(texts)
  for i in 0..4 {
    expect runs_of(texts, samples.settings(seed +% u64(i))) == expected
  }
}

test "a longer history's runs are those of a plain sort" {
  texts = samples.revisions(each(1, 2, 3), 40, first_size: 600)
  expect runs_of(texts, Settings { byte_spacing: 4, id_spacing: 4, batch_size: 100 })
    == plain_runs_of(texts)
}

test "the runs of any texts are those of a plain sort" (texts: List<Text>, seed: u64) {
  expect runs_of(texts, samples.settings(seed)) == plain_runs_of(texts)
}

test "a repeated byte's runs are those of a plain sort, whether it's all cuts or has none" {
  text = each("\u{0}", "a").repeat(each(0, 1, 3, 4, 5, 7, 8, 9, 300))
  expect runs_of([text], Settings {}) == plain_runs_of([text])
}
