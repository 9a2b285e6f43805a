// The claims about a search assume that what it reads is right. These tests check that of what a
// build saves, by the same definitions.
import ./collection { Collection }
import ./columns { Packed }
import ./samples

fn model_of(texts: [Text]) -> Model {
  text = concat([texts.flat_map(one => concat([one, [0xff]])), [0xfe]])
  var positions = List.filled_by(text.size, i => i), rows = List.filled(text.size, 0)
  positions.sort_with((a, b) => text[a..] < text[b..])
  for row, position in positions { rows[position] = row }
  sampled = samples.plain_runs(text[..text.size - 1]).map(run => run.first).sorted()
  Model { text, positions, rows, samples: sampled }
}

fn check_layout(layout: Layout, model: Model) {
  tested claim is_layout_right(layout, model)
}

fn check_block(cursor: Cursor, layout: Layout, model: Model) {
  tested claim cursor.has_rows_of(model, layout)
}

fn check_segment(segment: Segment, layout: Layout, model: Model) {
  tested claim has_samples_of(segment, 0, model, layout)
}

fn check_saved(texts: [Text]) {
  pages = List.filled_by(texts.size, i => samples.page("T", i, i, texts[i]))
  file = samples.index_file_of(samples.export(pages))
  collection = Collection.open(Container.open(:memory(file)))
  (index, model) = (collection.index, model_of(texts))
  check_layout(index.layout, model)
  check_segment(index.segment(0), index.layout, model)
  for number in 0..index.block_count() { check_block(index.cursor(number), index.layout, model) }
}

test "a segment that has more samples than the layout lists is refused" {
  file = samples.index_file_of(samples.export([samples.page("T", 1, 0, "banana")]))
  collection = Collection.open(Container.open(:memory(file)))
  layout = Layout { ..collection.index.layout, run_count: 5, samples: Packed.of([0, 5]) }
  expect collection.index.segment(0).jumps.size == 6
  expect Index { container: Container.open(:memory(file)), layout }.segment(0) fails Damaged {}
}

test "a build saves what the claims about a search assume" (seed: u64) {
  check_saved(samples.revisions(seed, 4, first_size: 20))
}
