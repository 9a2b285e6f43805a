// Lists the positions of a phrase's matches, by walking from each row to the one before it.
import cores
import parallel
import sorted/numbers
import ./answers { Cluster, Damaged, Places, Wanted }
import ./columns { Number }
import ./index { Index, Matches }
import ./packing { Layout }
import ./segments { Segment, span }

// What to keep of the matches of a phrase of this size.
pub data Request { wanted: Wanted, size: Size }

// Whether it's quicker to load every segment and walk on all cores.
pub fn are_many(index: Index, matches: Matches) -> Bool {
  matches.count / 64 > index.segment_count() + 256
}

// Walks on one core, and reads each segment when it's first reached.
pub simd fn few(index: Index, matches: Matches, request: Request) -> Places {
  if matches.count == 0 { return Places {} }

  var reached = Map<Size, Reached>(), position = index.last_position(matches)
  for _ in 0..matches.count {
    number = position / span
    edit here = reached.get_or_insert_by(number, () => Reached { segment: index.segment(number) })
    keep(edit here.kept, here.segment, position, request)
    count = here.segment.firsts.count_up_to(position % span)
    position = index.layout.previous(here.segment, position, count)
  }

  clusters = reached.map((number, here) => cluster(number, here.kept))
  Places { clusters: clusters.sorted_by(one => one.start) }
}

type Reached { segment: Segment, kept: List<u32> = [] }

// With one place for each revision, `kept` has an item for each cell, and this marks an empty one.
const no_match = u32.max_value()

inline fn keep(edit kept: List<u32>, segment: Segment, position: Number, request: Request) {
  cell = segment.cell_of(position, request.size) else fail Damaged {}
  match request.wanted {
    :every_match => kept.push(u32(position % span))
    :one_per_revision => {
      if cell >= kept.size { kept.grow_to(segment.limits.size, no_match) }
      kept[cell] = u32(position % span)
    }
  }
}

fn cluster(number: Size, take offsets: List<u32>) -> Cluster {
  numbers.sort_u32s(edit offsets)
  offsets.truncate(offsets.partition_point(offset => offset != no_match))
  Cluster { start: number * span, offsets }
}

// The matches in `count` rows, the last of which is at this position.
type Walk { position: Number, count: Size }

// Cuts the rows into walks of `spacing` or more, and shares those among the cores.
pub fn many(index: Index, matches: Matches, request: Request, spacing: Size = 2048) -> Places {
  if matches.count == 0 { return Places {} }

  loaded = cores.map(List.filled_by(index.segment_count(), i => Size(i)), i => index.segment(i))
  var walks = List<Walk>(), covered: Size = 0
  for anchor in index.anchors(matches, spacing) {
    if not (covered <= anchor.row + 1 <= matches.count) { fail Damaged {} }
    position = anchor.position(loaded.get(anchor.segment) else fail Damaged {})
    walks.push(Walk { position, count: anchor.row + 1 - covered })
    covered = anchor.row + 1
  }

  walks.push(Walk { position: index.last_position(matches), count: matches.count - covered })

  // The longest go first, so that no core ends on one long walk by itself.
  var shares = List.filled(max(cores.count(), 1), List<Walk>())
  for i, walk in walks.sorted_by(walk => walk.count) { shares[i % shares.size].push(walk) }
  layout = index.layout
  kept = parallel.map(shares, share => walk_together(layout, loaded, share, request))

  var clusters =
    parallel.filled_by(loaded.size, number => { cluster(number, concat_all(kept, number)) })

  clusters.retain(one => not one.offsets.is_empty())
  Places { clusters }
}

fn concat_all(kept: [List<List<u32>>], number: Size) -> List<u32> {
  var all = List<u32>()
  all.reserve_exact(kept.sum(by_segment => by_segment[number].size))
  for by_segment in kept { all.extend(by_segment[number]) }
  all
}

// Each step misses the cache twice, so a core takes steps of this many walks in turn.
const lane_count = 24

// A segment's matches are kept this many at a time, while its cells are in the cache.
const batch_size = 64

// Returns what to keep in each segment. It takes the walks from the end of the list.
simd fn walk_together(
  layout: Layout,
  loaded: [Segment],
  take waiting: List<Walk>,
  request: Request,
) -> List<List<u32>> {
  var kept = List.filled(loaded.size, List<u32>())
  var batches = List.filled(loaded.size, [u32(0); batch_size])
  var sizes = List.filled(loaded.size, u8(0))
  var lanes = List<Walk>(), counts = [Size(0); lane_count]
  loop {
    while lanes.size < lane_count and waiting.pop() is some(walk) { lanes.push(walk) }
    steps = lanes.min_by(lane => lane.count)?.count else break
    for _ in 0..steps {
      for k, lane in lanes {
        (number, offset) = (lane.position / span, lane.position % span)
        segment = loaded.get(number) else fail Damaged {}
        counts[k] = segment.firsts.count_up_to(offset)
        if counts[k] > 0 { segment.jumps.prefetch(counts[k] - 1) }

        batches[number][sizes[number]] = u32(offset)
        sizes[number] += 1
        if sizes[number] == batch_size {
          keep_all(edit kept[number], segment, number, batches[number], request)
          sizes[number] = 0
        }
      }

      for k, edit lane in lanes {
        lane.position = layout.previous(loaded[lane.position / span], lane.position, counts[k])
        loaded[lane.position / span].firsts.prefetch(lane.position % span)
      }
    }

    for edit lane in lanes { lane.count -= steps }
    lanes.retain(lane => lane.count > 0)
  }

  for number, segment in loaded {
    keep_all(edit kept[number], segment, number, batches[number][..sizes[number]], request)
  }

  kept
}

simd fn keep_all(
  edit kept: List<u32>,
  segment: Segment,
  number: Size,
  offsets: [u32],
  request: Request,
) {
  for offset in offsets { keep(edit kept, segment, number * span + offset, request) }
}
