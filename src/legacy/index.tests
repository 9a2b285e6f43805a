import ../pieces
import ../samples

fn index_of(text: Str) -> Index {
  var cutter = pieces.Cutter(4)
  cutter.add(text)
  Index.of(runs.of(cutter.finish()))
}

fn positions(index: Index, phrase: Str) -> List<Int> {
  var found = List<Int>()
  index.each_position(index.find(phrase), position => found.push(position))
  found.sorted()
}

fn plain_positions(text: Str, phrase: Str) -> List<Int> {
  List.filled_by(text.size, i => i).filter(i => text.bytes[i..].starts_with(phrase))
}

test "banana, worked by hand" {
  index = index_of("banana")
  expect (index.run_count(), index.sample_count()) == (4, 8)
  expect index.find("a").count == 3
  expect positions(index, "ana") == [1, 3]
  expect positions(index, "banana") == [0]
  for absent in ["ab", "bananas", "abanana", "!", "z"] { expect index.find(absent).count == 0 }
}

expect index_of("").find("a").count == 0

test "phrases are found just where a plain search finds them" (seed: u64, start: u16, size: u8) {
  text = samples.revisions(seed, 10).join("|")
  index = index_of(text)
  excerpt = text[Int(start) % text.size..].first_bytes(1 + Int(size))
  for phrase in ["a", "b", " ", "ab", "aaa", "c|", "ba a", excerpt, text] {
    expect positions(index, phrase) == plain_positions(text, phrase)
  }
}

test "so is each character of any text" (text: Text) {
  index = index_of(text)
  for letter in text.chars {
    expect positions(index, "{letter}") == plain_positions(text, "{letter}")
  }
}

test "revisions that change nothing add no runs" {
  text = samples.revisions(7, 1, first_size: 300)[0] + "|"
  expect index_of(text.repeat(200)).run_count() == index_of(text.repeat(3)).run_count()
}
