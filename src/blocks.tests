import random

test "rows are found and counted as in a plain list" (seed: u64, size: u16) {
  var rng = random.new(seed)
  symbols = List.filled_by(size % 400, _ => u8(rng.below(3)))
  lengths = symbols.map(_ => u16(if rng.below(4) == 0 { max_length } else { rng.between(1, 9) }))
  entries = Entries.of(symbols, lengths)

  var rows = 0, counts = [0; 3]
  for entry, symbol in symbols {
    for offset in [0, lengths[entry] - 1] {
      spot = Spot { entry, offset }
      expect entries.seek(rows + offset) == spot
      expect entries.seek_symbol(counts[symbol] + offset, symbol) == spot
      expect entries.rows_before(spot) == rows + offset
      expect entries.count_before(spot, symbol) == counts[symbol] + offset
      expect entries.count_before(spot, (symbol + 1) % 3) == counts[(symbol + 1) % 3]
    }

    rows += lengths[entry]
    counts[symbol] += lengths[entry]
  }

  expect entries.seek(rows) is none
  expect entries.seek_symbol(counts[0], 0) is none
}

test "only the marked entries have links, and their lengths are kept" {
  var entries = Entries.of("abc", [1, 2, max_length])
  entries.mark_linked(0)
  entries.mark_linked(2)
  block = Block { entries, targets: Packed.of([]), links: Packed.of([70, 80]) }
  expect [block.link(0), block.link(1), block.link(2)] == [70, none, 80]
  expect [block.entries.length(0), block.entries.length(2)] == [1, max_length]
}
