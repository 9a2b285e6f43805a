// What a report gets from an index, whichever format it was saved in.
import ./columns { Number }
import ./model { Model }
import ./segments { span }

// The index fails its checksum, or its parts contradict each other.
pub data Damaged {}

Damaged is Shown {
  fn text(self) -> Text { "the index is damaged, so build it again" }
}

// A history needs only some position in each revision that has a match.
pub type Wanted = every_match | one_per_revision

pub data Totals {
  articles: Size,
  revisions: Size,
  without_text: Size,
  text_bytes: Int,
  runs: Size,
  samples: Int,
}

// The places in the segment that starts at a position, as offsets from it in ascending order.
pub data Cluster { start: Number, offsets: List<u32> }

// Positions in the text, in ascending order.
pub data Places { clusters: List<Cluster> = [] }

pub spec fn Places.has(self, position: Int) -> Bool {
  any cluster in @clusters {
    any offset in cluster.offsets { cluster.start + offset == position }
  }
}

pub spec fn Places.are_in_order(self) -> Bool {
  (every cluster in @clusters { cluster.is_in_order() }) and every j in 0..@clusters.size {
    every i in 0..j { @clusters[i].start < @clusters[j].start }
  }
}

pub spec fn Cluster.is_in_order(self) -> Bool {
  @start % span == 0 and @offsets.is_sorted() and every offset in @offsets { offset < span }
}

// Whether these are the places that a plain search for the phrase would give.
pub spec fn Places.are_for(self, model: Model, phrase: [u8], wanted: Wanted) -> Bool {
  match wanted {
    :every_match => (every at: Size { @has(at) == model.has_match(phrase, at) })
      and every cluster in @clusters {
        every offset in cluster.offsets { cluster.offsets.count_of(offset) == 1 }
      }
    :one_per_revision => (every at: Size {
      if @has(at) { leads_to_match(model, phrase, at) }
    })
      and every at in 0..model.size() {
        if model.has_match(phrase, at) {
          any place: Size { @has(place) and model.revision(place) == model.revision(at) }
        }
      }
  }
}

// Whether there's a match at the place, or later in the same revision.
pub spec fn leads_to_match(model: Model, phrase: [u8], place: Int) -> Bool {
  any at in place..model.size() {
    model.has_match(phrase, at) and model.revision(at) == model.revision(place)
  }
}

pub fn Places.push(edit self, position: Number) {
  start = position - position % span
  if @clusters.last()?.start != start { @clusters.push(Cluster { start, offsets: [] }) }
  @clusters[@clusters.size - 1].offsets.push(u32(position - start))
}

// The places from a position on. It's quickest when each range starts just after the last one's
// end, as an article's revisions usually do.
pub type Finder {
  all: [Cluster],
  position: Int = -2,
  start: Number = 0,  // That of the cluster from which these offsets are left.
  offsets: [u32] = [],
  later: [Cluster] = [],
}

pub fn Places.finder(self) -> Finder { Finder { all: @clusters } }

// Calls `visit` with the places in the `size` bytes from `start`, a cluster at a time. It also gets
// what to add to each offset to measure it from `start`.
pub inline fn Finder.each_within(edit self, start: Number, size: Number, visit: fn([u32], Int)) {
  if not (@position <= start <= @position + 1) { @seek(start) }
  @advance(start, (_, _) => {})
  @advance(start + size, (offsets, cluster_start) => visit(offsets, cluster_start - start))
}

pub fn Finder.count_within(edit self, start: Number, size: Number) -> Int {
  var count = 0
  @each_within(start, size, (offsets, _) => count += offsets.size)
  count
}

pub fn Finder.has_any_within(edit self, start: Number, size: Number) -> Bool {
  @seek(start)
  @advance(start, (_, _) => {})
  @offsets.first() is some(offset) and @start + offset < start + size
}

fn Finder.seek(edit self, position: Number) {
  @later = @all[@all.partition_point(cluster => cluster.start + span <= position)..]
  (@position, @offsets) = (position, [])
  if @next_cluster() {
    @offsets = @offsets[@offsets.partition_point(offset => @start + offset < position)..]
  }
}

// Passes on the places before `end`, with their cluster's start.
inline fn Finder.advance(edit self, end: Int, visit: fn([u32], Number)) {
  @position = end
  loop {
    limit = end - @start
    count = @offsets.find_where(offset => offset >= limit) else @offsets.size
    if count > 0 { visit(@offsets[..count], @start) }
    @offsets = @offsets[count..]
    if not @offsets.is_empty() or not @next_cluster() { return }
  }
}

fn Finder.next_cluster(edit self) -> Bool {
  rest = @later
  if rest.is_empty() { return false }
  (@start, @offsets, @later) = (rest[0].start, rest[0].offsets[..], rest[1..])
  true
}
