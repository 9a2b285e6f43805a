// The runs of "banana", with the last one cut in two.
const banana = [
  Run { symbol: u8('b'), length: 1, first: 1, last: 1 },
  Run { symbol: u8('n'), length: 2, first: 3, last: 5 },
  Run { symbol: 0xfe, length: 1, first: 0, last: 0 },
  Run { symbol: u8('a'), length: 1, first: 2, last: 2 },
  Run { symbol: u8('a'), length: 2, first: 4, last: 6 },
]

fn numbers_in(packed: Packed) -> List<Number> { List.filled_by(packed.size, i => packed.get(i)) }

test "there's one pair of samples for each run, wherever the stretches end" {
  parts = pack([banana[..1], banana[1..4], banana[4..]].map(runs => Stretch.of(runs, 7)), [0, 6])
  expect numbers_in(parts.layout.rows) == [0, 1, 5, 7]
  expect numbers_in(parts.layout.samples) == [0, 4]

  segment = bytes.try_decode<Segment>(parts.segments[0]) else panic("no segment")
  expect List.filled_by(4, i => segment.firsts.get(i)) == [0, 1, 2, 3]
  expect numbers_in(segment.jumps) == [5, 5, 5, 5]

  block = bytes.try_decode<Block>(parts.blocks[1]) else panic("no block")
  expect parts.layout.alphabet == ['a', 'b', 'n', 0xfe]
  expect numbers_in(block.targets) == [0, 4, 4, 6]
  expect [block.link(0), block.link(1), block.link(2)] == [none, 0, none]
}

test "a run that's too long for an entry or a block still has one pair of samples" {
  length = max_length * max_entries + 1
  runs = [
    Run { symbol: 0xfe, length: 1, first: 0, last: 0 },
    Run { symbol: u8('a'), length, first: 1, last: length },
  ]

  parts = pack([Stretch.of(runs, length + 1)], [0, length])
  expect parts.blocks.size == 2
  expect numbers_in(parts.layout.samples).last() == 2
}

test "a run that's cut in two is still counted once" {
  expect count_runs(Stretch.of(banana, 7).drafts) == 4
}

test "a sample keeps both of its positions, in a text of any size" (
  drawn: (TextSize, TextSize, TextSize),
) {
  text_size = each(drawn.0, (1 << 32) + 1, (1 << 40) - 1)
  (last, first) = (drawn.1 % text_size, text_size - 1 - drawn.2 % text_size)
  run = Run { symbol: 0, length: 1, first, last }
  (zone, sample) = sample_between(run, run, 0, text_size)
  expect (Int(zone) << zone_bits(text_size)) + sample.offset == first
  expect (first + sample.jump()) % text_size == last
}
