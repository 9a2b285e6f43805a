import parallel
import ../samples
import ../runs { Run }

// This is how the first release built an index.
// The runs have to be all those of one text, in the order of their rows.
fn Index.of(runs: [Run]) -> Index {
  text_size = TextSize(runs.sum(run => run.length))
  by_position = order_by(runs, run => run.first)
  ((firsts, jumps), (keys, targets, links)) = parallel.both_complete(
    () => sample_columns(runs, by_position, text_size),
    () => run_columns(runs, by_position, text_size),
  )

  Index { text_size, keys, targets, links, firsts, jumps }
}

fn order_by(runs: [Run], key: fn(Run) -> Int) -> List<Int> {
  var keyed = List.filled_by(runs.size, i => (key(runs[i]), i))
  parallel.sort_by_int(edit keyed, entry => entry.0)
  keyed.map(entry => entry.1)
}

fn sample_columns(runs: [Run], by_position: [Int], text_size: TextSize) -> (Ascending, Packed) {
  firsts = Ascending.of(by_position.map(i => Number(runs[i].first)))
  jumps = Packed.of(by_position.map(i => {
    before = runs[(i - 1).floor_mod(runs.size)]
    Number((before.last - runs[i].first).floor_mod(text_size))
  }))

  (firsts, jumps)
}

fn run_columns(
  runs: [Run],
  by_position: [Int],
  text_size: TextSize,
) -> (Ascending, Ascending, Packed) {
  var rows = List<Int>(), row = 0
  for run in runs {
    rows.push(row)
    row += run.length
  }

  var boundary_after = List.filled(runs.size, Number(0))
  for boundary, i in by_position { boundary_after[(i - 1).floor_mod(runs.size)] = boundary }

  by_symbol = order_by(runs, run => run.symbol)
  var targets: List<Number> = [0]
  for i in by_symbol { targets.push(targets[targets.size - 1] + runs[i].length) }

  keys = Ascending.of(by_symbol.map(i => Number(key(u8(runs[i].symbol), rows[i], text_size))))
  (keys, Ascending.of(targets), Packed.of(by_symbol.map(i => boundary_after[i])))
}

fn index_of(text: Str) -> Index { Index.of(samples.plain_runs(text)) }

fn positions(index: Index, phrase: Str) -> List<Int> {
  var found = List<Int>()
  index.each_position(index.find(phrase), position => found.push(position))
  found.sorted()
}

fn plain_positions(text: Str, phrase: Str) -> List<Int> {
  List.filled_by(text.size, i => i).filter(i => text.bytes[i..].starts_with(phrase))
}

test "banana, worked by hand" {
  index = index_of("banana")
  expect (index.run_count(), index.sample_count()) == (4, 8)
  expect index.find("a").count == 3
  expect positions(index, "ana") == [1, 3]
  expect positions(index, "banana") == [0]
  for absent in ["ab", "bananas", "abanana", "!", "z"] { expect index.find(absent).count == 0 }
}

expect index_of("").find("a").count == 0

test "phrases are found just where a plain search finds them" (seed: u64, start: u16, size: u8) {
  text = samples.revisions(seed, 10).join("|")
  index = index_of(text)
  excerpt = text[Int(start) % text.size..].first_bytes(1 + Int(size))
  for phrase in ["a", "b", " ", "ab", "aaa", "c|", "ba a", excerpt, text] {
    expect positions(index, phrase) == plain_positions(text, phrase)
  }
}

test "each character of any text is found just where a plain search finds it" (text: Text) {
  index = index_of(text)
  for letter in text.chars {
    expect positions(index, "{letter}") == plain_positions(text, "{letter}")
  }
}
