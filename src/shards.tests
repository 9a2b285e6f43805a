type Wide = Int where 0 <= it < 1 << 40

const spelling = Spelling { symbol_size: 1, bits: 8, overlap: 4 }

test "all 40 bits of a tail's numbers read back" (length: Wide, first: Wide, last: Wide) {
  batches = Batches.of([], 1)
  var writer = Writer(spelling, batches, 254)

  // The tail has a span of 1, which is taken from each position.
  rows = Rows(:last_run, 7, length, max(first, 1), max(last, 1))
  writer.start_stem("abcde", 0, 5, 1, rows)
  writer.start_runs(true)
  writer.add_run(rows)
  shards = [writer.finish()]
  expect Batch.of(shards, 0, spelling).rows.map(run => (run.length(), run.first(), run.last()))
    == [(length, max(first, 1) - 1, max(last, 1) - 1)]
}

test "a shard that would outgrow its 32-bit offsets is refused" {
  batches = Batches.of([], 1)
  var writer = Writer(spelling, batches, 254)
  rows = Rows(:whole, 0, 1, 1, 1)
  writer.start_stem("abcde", 0, 5, 1, rows)
  expect writer.start_stem("", 0, (1 << 32) - writer.stems.size, 1, rows) fails TooLarge {}
}
