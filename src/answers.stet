// What a report gets from an index, whichever format it was saved in.
part proofs/answers

import ./columns { Number }
import ./cutter
import ./model { Model }
import ./segments { span }

// The index fails its checksum, or its parts contradict each other.
pub data Damaged {}

Damaged is Shown {
  fn text(self) -> Text { "the index is damaged, so build it again" }
}

// A history needs only some position in each revision that has a match.
pub type Wanted = every_match | one_per_revision

pub data Totals {
  articles: Size,
  revisions: Size,
  without_text: Size,
  text_bytes: Int,
  runs: Size,
  samples: Int,
}

// The places in the segment that starts at a position, as offsets from it in ascending order.
pub data Cluster { start: Number, offsets: List<u32> }

// Positions in the text, in ascending order.
pub data Places { clusters: List<Cluster> = [] }

pub spec fn Places.has(self, position: Int) -> Bool {
  any cluster in @clusters {
    any offset in cluster.offsets { cluster.start + offset == position }
  }
}

pub spec fn Places.has_any(self, from: Int, to: Int) -> Bool {
  any at in from..to { @has(at) }
}

pub spec fn Places.are_in_order(self) -> Bool {
  (every cluster in @clusters { cluster.is_in_order() }) and every j in 0..@clusters.size {
    every i in 0..j { @clusters[i].start < @clusters[j].start }
  }
}

pub spec fn Cluster.is_in_order(self) -> Bool {
  @start % span == 0 and @offsets.is_sorted() and every offset in @offsets { offset < span }
}

// Whether these are the places that a plain search for the phrase would give.
pub spec fn Places.are_for(self, model: Model, phrase: [u8], wanted: Wanted) -> Bool {
  match wanted {
    :every_match => (every at: Size { @has(at) == model.has_match(phrase, at) })
      and every cluster in @clusters {
        every offset in cluster.offsets { cluster.offsets.count_of(offset) == 1 }
      }
    :one_per_revision => (every at: Size {
      if @has(at) { leads_to_match(model, phrase, at) }
    })
      and every at in 0..model.size() {
        if model.has_match(phrase, at) {
          any place: Size { @has(place) and model.revision(place) == model.revision(at) }
        }
      }
  }
}

// Whether there's a match at the place, or later in the same revision.
pub spec fn leads_to_match(model: Model, phrase: [u8], place: Int) -> Bool {
  any at in place..model.size() {
    model.has_match(phrase, at) and model.revision(at) == model.revision(place)
  }
}

pub fn Places.push(edit self, position: Number) {
  start = position - position % span
  if @clusters.last()?.start != start { @clusters.push(Cluster { start, offsets: [] }) }
  @clusters[@clusters.size - 1].offsets.push(u32(position - start))
}

// The places from a position on. It's quickest when each range starts just after the last one's
// end, as an article's revisions usually do.
pub type Finder { pub readonly all: read Places, position: Int = -2, rest: Rest = Rest {} }
  claim @position == -2 or if @all.are_in_order() { @rest.is_from(@all, @position) }

// What's left of the cluster that has this start, and the clusters after it.
type Rest { start: Number = 0, offsets: [u32] = [], later: [Cluster] = [] }

pub fn Places.finder(self) -> Finder {
  claim result.all == self

  Finder { all: self }
}

// Calls `visit` with the places in the `size` bytes from `start`, a cluster at a time. It also gets
// what to add to each offset to measure it from `start`.
pub inline fn Finder.each_within(edit self, start: Number, size: Number, visit: fn([u32], Int)) {
  @move_to(start)
  @advance(start + size, (offsets, cluster_start) => visit(offsets, cluster_start - start))
}

pub fn Finder.has_any_within(edit self, start: Number, size: Number) -> Bool {
  claim @all == old @all
  claim if @all.are_in_order() { result == @all.has_any(start, start + size) }

  @move_to(start)
  proof first_is_least(@rest, @all, start, start + size)
  @rest.offsets.first() is some(offset) and @rest.start + offset < start + size
}

// Passes over the places before `end`, so that the next range needs no search.
pub inline fn Finder.skip_to(edit self, end: Int) {
  claim @all == old @all

  if 0 <= @position <= end {
    @advance(end, (_, _) => {})
  }
}

inline fn Finder.move_to(edit self, start: Number) {
  claim @all == old @all and @position == start and @rest.is_at_a_place()

  if not (@position <= start <= @position + 1) {
    (@position, @rest) = (start, Rest.from(@all, start))
  }

  @advance(start, (_, _) => {})
}

// Passes on the places before `end`, with their cluster's start.
inline fn Finder.advance(edit self, end: Int, visit: fn([u32], Number)) {
  proved require -1 <= @position <= end

  claim @all == old @all and @position == end and @rest.is_at_a_place()

  var rest = @rest
  loop {
    invariant if @all.are_in_order() { rest.has_all_from(@all, end) }

    limit = end - rest.start
    count = rest.offsets.find_where(offset => offset >= limit) else rest.offsets.size
    if count > 0 { visit(rest.offsets[..count], rest.start) }
    rest.offsets = rest.offsets[count..]
    if not rest.offsets.is_empty() or rest.later.is_empty() { break }
    rest = Rest.of(rest.later)
  }

  (@position, @rest) = (end, rest)
}

fn Rest.from(places: read Places, position: Number) -> Rest {
  claim if places.are_in_order() { result.is_from(places, position) }

  all = places.clusters[..]
  skipped = all.partition_point(cluster => cluster.start + span <= position)
  if skipped == all.size { return Rest {} }

  rest = Rest.of(all[skipped..])
  count = rest.offsets.partition_point(offset => rest.start + offset < position)
  Rest { ..rest, offsets: rest.offsets[count..] }
}

inline fn Rest.of(clusters: [Cluster]) -> Rest {
  require clusters.size > 0

  Rest { start: clusters[0].start, offsets: clusters[0].offsets[..], later: clusters[1..] }
}
