fn check_marks(offsets: [Offset]) {
  marks = Marks.of(offsets)
  expect List.filled_by(marks.size(), i => marks.get(i)) == offsets
  for near in offsets + [0, span - 1] {
    for offset in max(near - 1, 0)..min(near + 2, span) {
      expect marks.count_up_to(offset) == offsets.count(mark => mark <= offset)
    }
  }
}

test "marks read back, and are counted as in a plain list" (offsets: List<Offset>) {
  check_marks(offsets.sorted())
}

test "crowded marks are counted as in a plain list, on both sides of a bucket's end" {
  count = each(63, 64, 65, 130, 500)
  check_marks(List.filled_by(2 * count, i => (3 << bucket_bits) + 3 * (i - count)))
}

test "a match has a cell only if it ends before its revision's separator" {
  segment = Segment {
    firsts: Marks.of([]),
    jumps: Packed.of([]),
    starts: Marks.of([10]),
    limits: Packed.of([span + 10, 3 * span]),
  }

  expect segment.cell_of(span + 5, 4) == 0
  expect segment.cell_of(span + 5, 5) is none
  expect segment.cell_of(span + 10, span) == 1
}

test "marks that aren't in order are noticed" {
  expect Marks.of([1, 1, 2, span - 1]).check_order()
  expect not Marks.of([2, 1]).check_order()
}
