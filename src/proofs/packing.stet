part of packing

proof fn revision_around(bounds: [Number], next: Int, position: Int, size: Size) {
  require bounds.is_sorted(), 0 < next <= bounds.size, bounds[next - 1] <= position
  require next == bounds.size or position < bounds[next]

  claim is_in_one_revision(bounds, position, size)
    == (next < bounds.size and position + size < bounds[next])
}
