import ./container { Container }
import ./packing { Stretch }
import ./samples

// Its blocks have only a few runs each, so that a search crosses many.
fn index_of(text: Str) -> Index {
  var file = List<u8>()
  runs = samples.plain_runs(concat([text, [0xff]]))
  stretches = runs.chunks(5).map(chunk => Stretch.of(chunk, text.size + 2))
  parts = packing.pack(stretches, [0, text.size + 1])
  container.write(parts.blocks + parts.segments, piece => file.extend(piece))
  Index { container: Container.open(:memory(file)), layout: parts.layout }
}

fn listed(places: Places) -> List<Int> {
  places.clusters.flat_map(one => one.offsets.map(offset => one.start + offset))
}

fn positions(index: Index, phrase: Str) -> List<Int> {
  request = Request { wanted: :every_match, size: phrase.size }
  found = few(index, index.find(phrase), request)
  for spacing in [0, 3] {
    expect many(index, index.find(phrase), request, u16(spacing)) == found
  }

  listed(found)
}

fn plain_positions(text: Str, phrase: Str) -> List<Int> {
  List.filled_by(text.size, i => i).filter(i => text.bytes[i..].starts_with(phrase))
}

test "banana, worked by hand" {
  index = index_of("banana")
  expect (index.run_count(), index.sample_count()) == (6, 12)
  expect index.find("a").count == 3
  expect positions(index, "ana") == [1, 3]
  expect positions(index, "banana") == [0]
  for absent in ["ab", "bananas", "abanana", "!", "z"] { expect index.find(absent).count == 0 }
}

expect index_of("").find("a").count == 0

test "phrases are found just where a plain search finds them" (seed: u64, start: u16, size: u8) {
  text = samples.revisions(seed, 10).join("|")
  index = index_of(text)
  excerpt = text[Int(start) % text.size..].first_bytes(1 + Int(size))
  for phrase in ["a", "b", " ", "ab", "aaa", "c|", "ba a", excerpt, text] {
    expect positions(index, phrase) == plain_positions(text, phrase)
  }
}

test "each character of any text is found just where a plain search finds it" (text: Text) {
  index = index_of(text)
  for letter in text.chars {
    expect positions(index, "{letter}") == plain_positions(text, "{letter}")
  }
}

test "matches that all follow the same words still have anchors" {
  index = index_of(List.filled_by(300, i => "{i * i} citation needed {i * 7 % 300},").join(""))
  expect index.anchors(index.find("needed"), 2).size > 10
}
