part of packing

proof fn revision_around(bounds: [Number], next: Int, position: Int, size: Size) {
  require bounds.is_sorted(), 0 < next <= bounds.size, bounds[next - 1] <= position
  require next == bounds.size or position < bounds[next]

  claim is_in_one_revision(bounds, position, size)
    == (next < bounds.size and position + size < bounds[next])
}

proof fn samples_add_up(layout: Layout, segments: [Segment], count: Int) {
  require 0 <= count <= segments.size == layout.carried.size
  require every number, segment in segments { layout.lists(segment, number) }

  claim segments[..count].sum(segment => segment.sample_count())
    == 2 * (layout.samples.get(count) - layout.samples.get(0))

  if count > 0 { samples_add_up(layout, segments, count - 1) }
}
