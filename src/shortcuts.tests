import ./columns { Packed }

test "a shortcut gives the segment's own jump, and only to a match within one revision" (
  drawn: List<Offset>,
  drawn_starts: List<Offset>,
  size: u8,
) {
  (firsts, starts) = (drawn.sorted(), drawn_starts.sorted())
  segment = Segment {
    firsts: Marks.of(firsts),
    jumps: Packed.of(List.filled_by(firsts.size, i => Number(i + 1))),
    starts: Marks.of(starts),
    limits: Packed.of(starts.map(start => Number(span + start)) + [2 * span + 9]),
  }

  table = Shortcuts.of(segment, span, 0, size)
  marks = firsts + starts + [0, span - 1]
  for near in marks {
    for offset in max(near - 600, 0)..min(near + 600, span) {
      gap = table.find(offset) else {
        expect marks.any(mark => (mark - offset).abs() <= shortest_gap + Int(size))
        continue
      }

      expect table.jump(gap) == segment.firsts.count_up_to(offset)
      expect segment.cell_of(span + offset, size) is not none
    }
  }

  for offset in 0..span by 99_991 {
    wanted = table.find(offset) else continue
    var offsets = List<u32>(), chosen = List.filled(table.size().ceil_div(64), u64(0))
    chosen[wanted / 64] = u64(1) << (wanted % 64)
    table.add_cells(edit offsets, chosen)
    expect offsets.map(found => segment.cell_of(span + found, size))
      == [segment.cell_of(span + offset, size)]
  }
}
