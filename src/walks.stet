// Lists the positions of a phrase's matches, by walking from each row to the one before it.
part proofs/walks

import cores
import parallel
import sorted/numbers
import ./answers { Cluster, Damaged, Places, Wanted }
import ./columns { Number }
import ./index { Index, Matches }
import ./model { Model }
import ./packing { Layout }
import ./segments { Marks, Segment, span }
import ./shortcuts { Shortcuts }

// What to keep of the matches of a phrase of this size.
pub data Request { wanted: Wanted, size: Size, phrase: ProofOnly<List<u8>> = proof_only([]) }

// Whether it's quicker to load every segment and walk on all cores.
pub fn are_many(index: Index, matches: Matches) -> Bool {
  matches.count / 64 > index.segment_count() + 256
}

// Whether the matches are the rows that have the phrase.
pub spec fn Request.has_matches(self, matches: Matches, model: Model) -> Bool {
  model.has_in_rows(@phrase, matches.from, matches.from + matches.count) and matches.are_in(model)
}

// Walks on one core, and reads each segment when it's first reached.
pub simd fn few(index: Index, matches: Matches, request: Request) -> Places {
  spec model = index.model
  claim never panics
  claim if succeeds { result.are_in_order() }
  claim if succeeds and index.reads_are_right() and request.has_matches(matches, model) {
    result.are_for(model, request.phrase, request.wanted)
  }

  spec end = matches.from + matches.count
  proof if request.has_matches(matches, model) {
    model.matches_by_row(request.phrase, matches.from, end)
  }

  if matches.count == 0 { return Places {} }

  var reached = Map<SegmentNumber, Reached>(), position = index.last_position(matches)
  for done in 0..matches.count {
    invariant every _, here in reached { here.is_valid(request.wanted) }
    invariant if index.reads_are_right() and request.has_matches(matches, model) {
      (done == matches.count or position == model.position(end - 1 - done))
        and have_visited(reached, index, end - done, end)
    }

    spec before = reached
    number = position / span
    edit here = reached.get_or_insert_by(number, () => Reached { segment: index.segment(number) })
    here.keep(position, request)
    next = index.layout.previous(here.segment, position)
    proof index.jump_is_right(here.segment, end - 1 - done)
    prove if index.reads_are_right() and request.has_matches(matches, model) {
      have_visited(reached, index, end - done - 1, end)
    } by {
      visits_one_more(before, reached, index, end - done, end)
    }

    position = next
  }

  prove if index.reads_are_right() and request.has_matches(matches, model) {
    are_complete(reached, model, request)
  } by {
    visited_all(reached, index, matches, request)
  }

  places_of(reached, request, index.model)
}

fn places_of(
  reached: Map<SegmentNumber, Reached>,
  request: Request,
  model: ProofOnly<Model>,
) -> Places {
  proved require every _, here in reached { here.is_valid(request.wanted) }

  claim never panics
  claim result.are_in_order()
  claim if are_complete(reached, model, request) {
    result.are_for(model, request.phrase, request.wanted)
  }

  entries = reached.keys().sorted()
  var places = Places {}
  for at, number in entries {
    invariant places.clusters.size == at
    invariant every i, one in places.clusters {
      one.start == entries[i] * span
        and one.is_in_order()
        and if are_complete(reached, model, request) {
          request.is_met_by(one.offsets, one.start, model)
        }
    }

    places.clusters.push(cluster(number, reached[number].kept, request, model))
  }

  prove every j in 0..entries.size {
    every i in 0..j { entries[i] < entries[j] }
  }

  prove if are_complete(reached, model, request) {
    places.are_for(model, request.phrase, request.wanted)
  } by {
    prove every at in 0..model.size() {
      if model.has_match(request.phrase, at) {
        any one in places.clusters { one.start == at / span * span }
      }
    } by {
      prove entries.has(at / span)
      if entries.find(at / span) is some(i) { prove places.clusters[i].start == at / span * span }
    }

    clusters_suffice(places, request, model)
  }

  places
}

type SegmentNumber = Int where 0 <= it < (1 << 56) / span

// `visited` has the offset of each match that the walk has met in the segment.
type Reached {
  segment: Segment,
  kept: List<u32> = [],
  visited: ProofOnly<List<u32>> = proof_only([]),
}

// With one place for each revision, `kept` has an item for each cell, and this marks an empty one.
const no_match = u32.max_value()

spec fn Reached.is_valid(self, wanted: Wanted) -> Bool {
  starts = @segment.starts
  starts.ascend() and (every offset in @visited { offset < span }) and match wanted {
    :every_match => @kept == @visited
    :one_per_revision => (every cell, offset in @kept {
      offset == no_match or (@visited.has(offset) and starts.rank(offset) == cell)
    })
      and every offset in @visited {
        starts.rank(offset) < @kept.size and @kept[starts.rank(offset)] != no_match
      }
  }
}

inline fn Reached.keep(edit self, position: Number, request: Request) {
  proved require @is_valid(request.wanted)

  // Whatever the file holds, a match is kept only if it's within one revision.
  claim if succeeds { @segment.has_room(position, request.size) }
  claim never panics
  claim if succeeds {
    @is_valid(request.wanted) and @visited == old @visited + [u32(position % span)]
  }

  cell = @segment.cell_of(position, request.size) else fail Damaged {}
  offset = u32(position % span)
  @visited = proof_only(@visited + [offset])
  match request.wanted {
    :every_match => @kept.push(offset)
    :one_per_revision => {
      if cell >= @kept.size { @kept.grow_to(@segment.limits.size, no_match) }
      @kept[cell] = offset
    }
  }
}

fn cluster(
  number: SegmentNumber,
  take offsets: List<u32>,
  request: Request,
  model: ProofOnly<Model>,
) -> Cluster {
  proved require every offset in offsets { offset < span or offset == no_match }

  claim never panics
  claim result.start == number * span and result.is_in_order()
  claim if request.is_met_by(old offsets, result.start, model) {
    request.is_met_by(result.offsets, result.start, model)
  }

  numbers.sort_u32s(edit offsets)
  spec sorted = offsets
  offsets.truncate(offsets.partition_point(offset => offset != no_match))
  proof tidying_keeps(old offsets, sorted, offsets.size, request, number * span, model)
  Cluster { start: number * span, offsets }
}

type Loaded { shortcuts: Shortcuts, segment: Segment }

// The matches in `count` rows, the last of which is at this position.
type Walk { position: Number, count: Size }

// Cuts the rows into walks of `spacing` or more, and shares those among the cores.
pub fn many(index: Index, matches: Matches, request: Request, spacing: u16 = 2048) -> Places {
  claim never panics

  if matches.count == 0 { return Places {} }

  cores.use_huge_pages()
  loaded = load_all(index, request.size)
  walks = plan(index, matches, loaded, spacing)
  walk_all(index.layout, loaded, share_out(walks, cores.count()), request, index.model)
}

fn load_all(index: Index, size: Size) -> List<Loaded> {
  claim never panics
  claim if succeeds { result.size == index.segment_count() }

  cores.map(List.filled_by(index.segment_count(), i => SegmentNumber(i)), number => {
    load(index, number, size)
  })
}

fn load(index: Index, number: SegmentNumber, size: Size) -> Loaded {
  claim never panics

  segment = index.segment(number)
  carried = index.layout.carried.get(number)
  Loaded { shortcuts: Shortcuts.of(segment, number * span, carried, size), segment }
}

fn plan(index: Index, matches: Matches, loaded: [Loaded], spacing: u16) -> List<Walk> {
  require matches.count > 0

  claim never panics

  var walks = List<Walk>(), covered: Size = 0
  for anchor in index.anchors(matches, spacing) {
    invariant covered <= matches.count

    if not (covered <= anchor.row + 1 <= matches.count) { fail Damaged {} }
    position = anchor.position((loaded.get(anchor.segment) else fail Damaged {}).segment)
    walks.push(Walk { position, count: anchor.row + 1 - covered })
    covered = anchor.row + 1
  }

  walks.push(Walk { position: index.last_position(matches), count: matches.count - covered })
  walks
}

// The longest go first, so that no core ends on one long walk by itself.
fn share_out(walks: [Walk], core_count: Int) -> List<List<Walk>> {
  claim never panics

  var shares = List.filled(max(core_count, 1), List<Walk>())
  for i, walk in walks.sorted_by(walk => walk.count) { shares[i % shares.size].push(walk) }
  shares
}

fn walk_all(
  layout: Layout,
  loaded: [Loaded],
  shares: [List<Walk>],
  request: Request,
  model: ProofOnly<Model>,
) -> Places {
  require loaded.size == layout.carried.size

  claim never panics

  found = parallel.map(shares, share => walk_together(layout, loaded, share, request))
  prove every by_segment in found { has_room_for(by_segment, loaded, request.wanted) }
  var clusters = parallel.filled_by(loaded.size, number => {
    cluster(number, gather(found, number, loaded[number].shortcuts, request.wanted), request, model)
  })

  clusters.retain(one => not one.offsets.is_empty())
  Places { clusters }
}

// What one core has found in one segment. If one place for each revision will do, a match in a
// shortcut's gap just sets that gap's bit.
type Found { offsets: List<u32> = [], gaps: List<u64> = [] }

fn word_count(shortcuts: Shortcuts, wanted: Wanted) -> Size {
  match wanted {
    :every_match => 0
    :one_per_revision => shortcuts.size().ceil_div(64)
  }
}

spec fn has_room_for(found: [Found], loaded: [Loaded], wanted: Wanted) -> Bool {
  found.size == loaded.size and every number, here in found {
    here.gaps.size == word_count(loaded[number].shortcuts, wanted)
  }
}

fn gather(by_core: [List<Found>], number: Size, shortcuts: Shortcuts, wanted: Wanted) -> List<u32> {
  proved require every found in by_core {
    number < found.size and found[number].gaps.size == word_count(shortcuts, wanted)
  }

  claim never panics

  var total: Size = 0
  for found in by_core {
    total = Size.of(total + found[number].offsets.size) else fail Damaged {}
  }

  var offsets = List<u32>(), gaps = List.filled(word_count(shortcuts, wanted), u64(0))
  offsets.reserve_exact(total)
  for found in by_core {
    offsets.extend(found[number].offsets)
    for i, word in found[number].gaps { gaps[i] |= word }
  }

  if wanted is :one_per_revision {
    shortcuts.add_cells(edit offsets, gap => (gaps[gap / 64] >> (gap % 64)) & 1 != 0)
  }

  offsets
}

// Most steps miss the cache, so a core takes steps of this many walks in turn.
const lane_count = 24

// Returns what it finds in each segment. It takes the walks from the end of the list.
simd fn walk_together(
  layout: Layout,
  loaded: [Loaded],
  take waiting: List<Walk>,
  request: Request,
) -> List<Found> {
  require loaded.size == layout.carried.size

  claim never panics
  claim terminates
  claim if succeeds { has_room_for(result, loaded, request.wanted) }

  var lanes = List<Walk>()
  var found =
    loaded.map(here => Found { gaps: List.filled(word_count(here.shortcuts, request.wanted), 0) })
  loop {
    invariant has_room_for(found, loaded, request.wanted)
    decreases lanes.size + waiting.size

    spec left = lanes.size + waiting.size
    while lanes.size < lane_count and waiting.pop() is some(walk) {
      invariant lanes.size + waiting.size == left

      lanes.push(walk)
    }

    steps = lanes[lanes.find_min_by(lane => lane.count) else return found].count
    spec before = lanes
    for done in 0..steps {
      invariant has_room_for(found, loaded, request.wanted)
      invariant lanes.size == before.size
      invariant every i, lane in lanes { lane.count == before[i].count - done }

      advance_all(layout, loaded, edit lanes, request, edit found)
    }

    prove any lane in lanes { lane.count == 0 }
    lanes.retain(lane => lane.count > 0)
  }
}

// Takes one step of each walk.
inline fn advance_all(
  layout: Layout,
  loaded: [Loaded],
  edit lanes: [Walk],
  request: Request,
  edit found: [Found],
) {
  require loaded.size == layout.carried.size
  proved require has_room_for(found, loaded, request.wanted)
  proved require every lane in lanes { lane.count > 0 }

  claim never panics
  claim if succeeds { has_room_for(found, loaded, request.wanted) }
  claim if succeeds {
    every i, lane in lanes { lane.count == (old lanes)[i].count - 1 }
  }

  for at, edit lane in lanes {
    invariant has_room_for(found, loaded, request.wanted)
    invariant every i in 0..lanes.size {
      lanes[i].count == (old lanes)[i].count - Int(i < at)
        and (i >= at or lanes[i].position < layout.text_size)
    }

    number = lane.position / span
    here = loaded.get(number) else fail Damaged {}
    lane.position = step(layout, here, lane.position, request, edit found[number])
    lane.count -= 1
    loaded[lane.position / span].shortcuts.prefetch_bucket(lane.position % span)
  }

  for lane in lanes {
    loaded[lane.position / span].shortcuts.prefetch(lane.position % span)
  }
}

// Records a match, and returns the position of the row before it.
inline fn step(
  layout: Layout,
  here: Loaded,
  position: Number,
  request: Request,
  edit found: Found,
) -> Number {
  proved require found.gaps.size == word_count(here.shortcuts, request.wanted)

  claim never panics
  claim found.gaps.size == old found.gaps.size
  claim if succeeds { result < layout.text_size }

  offset = position % span
  gap = here.shortcuts.find(offset) else {
    if here.segment.cell_of(position, request.size) is none { fail Damaged {} }
    found.offsets.push(u32(offset))
    return layout.previous(here.segment, position)
  }

  match request.wanted {
    :every_match => found.offsets.push(u32(offset))
    :one_per_revision => found.gaps[gap / 64] |= u64(1) << (gap % 64)
  }

  layout.advance(position, here.shortcuts.jump(gap))
}
