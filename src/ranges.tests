import sim
import ./builder { Builder }
import ./cutter { Settings, terminator }
import ./samples { export, page }

const settings = Settings { byte_spacing: 4, shortest_range: 100 }

fn in_order(input: [u8]) -> List<List<u8>> {
  var built = Builder(settings), at = 0
  built.add_stream((edit buffer) => samples.supply(input, edit at, edit buffer))
  built.finish()
}

fn in_ranges(input: [u8]) -> List<List<u8>> {
  var built = Builder(settings, 3)
  if not built.add_file(
    input.size,
    (at, edit buffer) => buffer.copy_from(input[at..][..buffer.size]),
  ) {
    return []
  }

  built.finish()
}

// Two wikis' exports, each with pages of several revisions. The eighth is a copy of the first.
fn sample(seed: u64) -> Text {
  texts = samples.revisions(seed, 12)
  pages =
    List.filled_by(texts.size, i => page("T{i / 4}", i % 7, if i == 7 { 0 } else { i }, texts[i]))
  whole = export(pages)
    .replace("</page><page><title>T1</title>", "")
    .replace("T0</title>", "T0</title><id>1</id>")
  whole.replace("<mediawiki>", "<mediawiki><siteinfo><dbname>w</dbname></siteinfo>") + whole
}

test "ranges give the index that reading in order does" (seed: u64) {
  expect in_ranges(sample(seed)) == in_order(sample(seed))
}

test "ranges give the same index whichever core takes each" {
  expected = in_order(sample(1))
  simulate(() => { expect in_ranges(sample(1)) == expected })
}

test "an export that the ranges would misread is left to be read in order" {
  (first, padding) = (page("T", 1, 1, "a"), " ".repeat(200))
  expect not in_ranges(export([first, padding, first])).is_empty()
  for pages in [
    [first, "<!--{padding}{first}-->"],
    [padding, first],
    [first + padding, first.replace("<title>T</title>", "")],
    [first + padding, first.replace("page>", "upload>")],
    [first + padding, first.replace("</page>", "")],
  ] {
    expect in_ranges(export(pages)).is_empty()
  }
}

test "no range accepts a control character, even in the spaces where it ends" {
  sound =
    export(List.filled_by(3, i => page("T", i, i, "a"))).replace("<revision>", " <revision>").bytes

  expect not in_ranges(sound).is_empty()
  control = u8(each(0, 12))
  for at in 0..=sound.size {
    expect in_ranges(concat([sound[..at], [control], sound[at..]])).is_empty()
  }
}
