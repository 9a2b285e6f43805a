// Lists the positions of a phrase's matches, by walking from each row to the one before it.
import cores
import parallel
import sorted/numbers
import ./answers { Cluster, Damaged, Places, Wanted }
import ./columns { Number }
import ./index { Index, Matches }
import ./packing { Layout }
import ./segments { Segment, span }
import ./shortcuts { Shortcuts }

// What to keep of the matches of a phrase of this size.
pub data Request { wanted: Wanted, size: Size }

// Whether it's quicker to load every segment and walk on all cores.
pub fn are_many(index: Index, matches: Matches) -> Bool {
  matches.count / 64 > index.segment_count() + 256
}

// Walks on one core, and reads each segment when it's first reached.
pub simd fn few(index: Index, matches: Matches, request: Request) -> Places {
  claim never panics

  if matches.count == 0 { return Places {} }

  var reached = Map<SegmentNumber, Reached>(), position = index.last_position(matches)
  for _ in 0..matches.count {
    number = position / span
    edit here = reached.get_or_insert_by(number, () => Reached { segment: index.segment(number) })
    keep(edit here.kept, here.segment, position, request)
    count = here.segment.firsts.count_up_to(position % span)
    position = index.layout.previous(here.segment, position, count)
  }

  clusters = reached.map((number, here) => cluster(number, here.kept))
  Places { clusters: clusters.sorted_by(one => one.start) }
}

type SegmentNumber = Int where 0 <= it < (1 << 56) / span

type Reached { segment: Segment, kept: List<u32> = [] }

// With one place for each revision, `kept` has an item for each cell, and this marks an empty one.
const no_match = u32.max_value()

inline fn keep(edit kept: List<u32>, segment: Segment, position: Number, request: Request) {
  cell = segment.cell_of(position, request.size) else fail Damaged {}
  match request.wanted {
    :every_match => kept.push(u32(position % span))
    :one_per_revision => {
      if cell >= kept.size { kept.grow_to(segment.limits.size, no_match) }
      kept[cell] = u32(position % span)
    }
  }
}

fn cluster(number: SegmentNumber, take offsets: List<u32>) -> Cluster {
  numbers.sort_u32s(edit offsets)
  offsets.truncate(offsets.partition_point(offset => offset != no_match))
  Cluster { start: number * span, offsets }
}

type Loaded { shortcuts: Shortcuts, segment: Segment }

// The matches in `count` rows, the last of which is at this position.
type Walk { position: Number, count: Size }

// Cuts the rows into walks of `spacing` or more, and shares those among the cores.
pub fn many(index: Index, matches: Matches, request: Request, spacing: Size = 2048) -> Places {
  if matches.count == 0 { return Places {} }

  cores.use_huge_pages()
  loaded = cores.map(List.filled_by(index.segment_count(), i => Size(i)), number => {
    segment = index.segment(number)
    carried = index.layout.carried.get(number)
    Loaded { shortcuts: Shortcuts.of(segment, number * span, carried, request.size), segment }
  })

  var walks = List<Walk>(), covered: Size = 0
  for anchor in index.anchors(matches, spacing) {
    if not (covered <= anchor.row + 1 <= matches.count) { fail Damaged {} }
    position = anchor.position((loaded.get(anchor.segment) else fail Damaged {}).segment)
    walks.push(Walk { position, count: anchor.row + 1 - covered })
    covered = anchor.row + 1
  }

  walks.push(Walk { position: index.last_position(matches), count: matches.count - covered })

  // The longest go first, so that no core ends on one long walk by itself.
  var shares = List.filled(max(cores.count(), 1), List<Walk>())
  for i, walk in walks.sorted_by(walk => walk.count) { shares[i % shares.size].push(walk) }
  layout = index.layout
  found = parallel.map(shares, share => walk_together(layout, loaded, share, request))

  var clusters = parallel.filled_by(loaded.size, number => {
    cluster(number, gather(found, number, loaded[number].shortcuts))
  })

  clusters.retain(one => not one.offsets.is_empty())
  Places { clusters }
}

// What one core has found in one segment. If one place for each revision will do, a match in a
// shortcut's gap just sets that gap's bit.
type Found { offsets: List<u32> = [], gaps: List<u64> = [] }

fn gather(by_core: [List<Found>], number: Size, shortcuts: Shortcuts) -> List<u32> {
  var offsets = List<u32>(), gaps = List<u64>()
  offsets.reserve_exact(by_core.sum(found => Int(found[number].offsets.size)))
  for found in by_core {
    offsets.extend(found[number].offsets)
    gaps.grow_to(found[number].gaps.size, 0)
    for i, word in found[number].gaps { gaps[i] |= word }
  }

  if not gaps.is_empty() {
    shortcuts.add_cells(edit offsets, gap => (gaps[gap / 64] >> (gap % 64)) & 1 != 0)
  }

  offsets
}

// Most steps miss the cache, so a core takes steps of this many walks in turn.
const lane_count = 24

// Returns what it finds in each segment. It takes the walks from the end of the list.
simd fn walk_together(
  layout: Layout,
  loaded: [Loaded],
  take waiting: List<Walk>,
  request: Request,
) -> List<Found> {
  var lanes = List<Walk>()
  var found = loaded.map(here => match request.wanted {
    :every_match => Found {}
    :one_per_revision => Found { gaps: List.filled(here.shortcuts.size().ceil_div(64), 0) }
  })

  loop {
    while lanes.size < lane_count and waiting.pop() is some(walk) { lanes.push(walk) }
    steps = lanes.min_by(lane => lane.count)?.count else return found
    for _ in 0..steps {
      for edit lane in lanes {
        number = lane.position / span
        here = loaded.get(number) else fail Damaged {}
        lane.position = step(layout, here, lane.position, request, edit found[number])
        loaded[lane.position / span].shortcuts.prefetch_bucket(lane.position % span)
      }

      for lane in lanes {
        loaded[lane.position / span].shortcuts.prefetch(lane.position % span)
      }
    }

    for edit lane in lanes { lane.count -= steps }
    lanes.retain(lane => lane.count > 0)
  }
}

// Records a match, and returns the position of the row before it.
inline fn step(
  layout: Layout,
  here: Loaded,
  position: Number,
  request: Request,
  edit found: Found,
) -> Number {
  offset = position % span
  gap = here.shortcuts.find(offset) else {
    if here.segment.cell_of(position, request.size) is none { fail Damaged {} }
    found.offsets.push(u32(offset))
    return layout.previous(here.segment, position, here.segment.firsts.count_up_to(offset))
  }

  match request.wanted {
    :every_match => found.offsets.push(u32(offset))
    :one_per_revision => found.gaps[gap / 64] |= u64(1) << (gap % 64)
  }

  layout.advance(position, here.shortcuts.jump(gap))
}
