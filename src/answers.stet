// What a report gets from an index, whichever format it was saved in.
import ./columns { Number }
import ./segments { span }

// The index fails its checksum, or its parts contradict each other.
pub data Damaged {}

Damaged is Shown {
  fn text(self) -> Text { "the index is damaged, so build it again" }
}

// A history needs only some position in each revision that has a match.
pub type Wanted = every_match | one_per_revision

pub data Totals {
  articles: Size,
  revisions: Size,
  without_text: Size,
  text_bytes: Int,
  runs: Size,
  samples: Int,
}

// The places in the segment that starts at a position, as offsets from it in ascending order.
pub data Cluster { start: Number, offsets: List<u32> }

// Positions in the text, in ascending order.
pub data Places { clusters: List<Cluster> = [] }

pub fn Places.push(edit self, position: Number) {
  start = position - position % span
  if @clusters.last()?.start != start { @clusters.push(Cluster { start, offsets: [] }) }
  @clusters[@clusters.size - 1].offsets.push(u32(position - start))
}

// Calls `visit` with the places in the `size` bytes from `start`, a cluster at a time. It also gets
// what to add to each offset to measure it from `start`.
pub inline fn Places.each_within(self, start: Number, size: Number, visit: fn([u32], Int)) {
  for cluster in @clusters[@clusters.partition_point(cluster => cluster.start + span <= start)..] {
    shift = cluster.start - start
    if shift >= size { break }
    from = count_below(cluster.offsets, -shift)
    to = count_below(cluster.offsets, size - shift)
    if from < to { visit(cluster.offsets[from..to], shift) }
  }
}

// A binary search with no branches to mispredict.
inline fn count_below(offsets: [u32], limit: Int) -> Size {
  if offsets.is_empty() { return 0 }

  var from = 0, size = Int(offsets.size)
  while size > 1 {
    half = size >> 1
    from += half * Int(offsets[from + half - 1] < limit)
    size -= half
  }

  from + Int(offsets[from] < limit)
}

pub fn Places.count_within(self, start: Number, size: Number) -> Int {
  var count = 0
  @each_within(start, size, (offsets, _) => count += offsets.size)
  count
}
