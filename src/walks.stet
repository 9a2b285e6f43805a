// Lists the positions of a phrase's matches, by walking from each row to the one before it.
part proofs/walks, proofs/many

import cores
import parallel
import sorted/numbers
import ./answers { Cluster, Damaged, Places, Wanted }
import ./columns { Number }
import ./index { Index, Matches, has_samples_of, is_layout_right, jump_is_right }
import ./model { Model }
import ./packing { Layout }
import ./segments { Marks, Offset, Segment, span }
import ./shortcuts { Shortcuts, is_in }

// What to keep of the matches of a phrase of this size.
pub data Request { wanted: Wanted, size: Size, phrase: ProofOnly<List<u8>> = proof_only([]) }

// Whether it's quicker to load every segment and walk on all cores.
pub fn are_many(index: Index, matches: Matches) -> Bool {
  matches.count / 64 > index.segment_count() + 256
}

// Whether the matches are the rows that have the phrase.
pub spec fn Request.has_matches(self, matches: Matches, model: Model) -> Bool {
  model.has_in_rows(@phrase, matches.from, matches.from + matches.count) and matches.are_in(model)
}

// Walks on one core, and reads each segment when it's first reached.
pub simd fn few(index: Index, matches: Matches, request: Request) -> Places {
  spec model = index.model
  claim never panics
  claim if succeeds { result.are_in_order() }
  claim if succeeds and index.reads_are_right() and request.has_matches(matches, model) {
    result.are_for(model, request.phrase, request.wanted)
  }

  spec end = matches.from + matches.count
  proof if request.has_matches(matches, model) {
    model.matches_by_row(request.phrase, matches.from, end)
  }

  if matches.count == 0 { return Places {} }

  var reached = Map<SegmentNumber, Reached>(), position = index.last_position(matches)
  for done in 0..matches.count {
    invariant every _, here in reached { here.is_valid(request.wanted) }
    invariant if index.reads_are_right() and request.has_matches(matches, model) {
      (done == matches.count or position == model.position(end - 1 - done))
        and have_visited(reached, index, end - done, end)
    }

    spec before = reached
    number = position / span
    edit here = reached.get_or_insert_by(number, () => Reached { segment: index.segment(number) })
    here.keep(position, request)
    next = index.layout.previous(here.segment, position)
    proof jump_is_right(here.segment, model, index.layout, end - 1 - done)
    prove if index.reads_are_right() and request.has_matches(matches, model) {
      have_visited(reached, index, end - done - 1, end)
    } by {
      visits_one_more(before, reached, index, end - done, end)
    }

    position = next
  }

  prove if index.reads_are_right() and request.has_matches(matches, model) {
    are_complete(reached, model, request)
  } by {
    visited_all(reached, index, matches, request)
  }

  places_of(reached, request, index.model)
}

fn places_of(
  reached: Map<SegmentNumber, Reached>,
  request: Request,
  model: ProofOnly<Model>,
) -> Places {
  proved require every _, here in reached { here.is_valid(request.wanted) }

  claim never panics
  claim result.are_in_order()
  claim if are_complete(reached, model, request) {
    result.are_for(model, request.phrase, request.wanted)
  }

  entries = reached.keys().sorted()
  var places = Places {}
  for at, number in entries {
    invariant places.clusters.size == at
    invariant every i, one in places.clusters {
      one.start == entries[i] * span
        and one.is_in_order()
        and if are_complete(reached, model, request) {
          request.is_met_by(one.offsets, one.start, model)
        }
    }

    places.clusters.push(cluster(number, reached[number].kept, request, model))
  }

  prove every j in 0..entries.size {
    every i in 0..j { entries[i] < entries[j] }
  }

  prove if are_complete(reached, model, request) {
    places.are_for(model, request.phrase, request.wanted)
  } by {
    prove every at in 0..model.size() {
      if model.has_match(request.phrase, at) {
        any one in places.clusters { one.start == at / span * span }
      }
    } by {
      prove entries.has(at / span)
    }

    clusters_suffice(places, request, model)
  }

  places
}

type SegmentNumber = Int where 0 <= it < (1 << 56) / span

// `visited` has the offset of each match that the walk has met in the segment.
type Reached {
  segment: Segment,
  kept: List<u32> = [],
  visited: ProofOnly<List<u32>> = proof_only([]),
}

// With one place for each revision, `kept` has an item for each cell, and this marks an empty one.
const no_match = u32.max_value()

spec fn Reached.is_valid(self, wanted: Wanted) -> Bool {
  starts = @segment.starts
  starts.ascend() and (every offset in @visited { offset < span }) and match wanted {
    :every_match => @kept == @visited
    :one_per_revision => (every cell, offset in @kept {
      offset == no_match or (@visited.has(offset) and starts.rank(offset) == cell)
    })
      and every offset in @visited {
        starts.rank(offset) < @kept.size and @kept[starts.rank(offset)] != no_match
      }
  }
}

inline fn Reached.keep(edit self, position: Number, request: Request) {
  proved require @is_valid(request.wanted)

  // Whatever the file holds, a match is kept only if it's within one revision.
  claim if succeeds { @segment.has_room(position, request.size) }
  claim never panics
  claim if succeeds {
    @is_valid(request.wanted) and @visited == old @visited + [u32(position % span)]
  }

  cell = @segment.cell_of(position, request.size) else fail Damaged {}
  offset = u32(position % span)
  @visited = proof_only(@visited + [offset])
  match request.wanted {
    :every_match => @kept.push(offset)
    :one_per_revision => {
      if cell >= @kept.size { @kept.grow_to(@segment.limits.size, no_match) }
      @kept[cell] = offset
    }
  }
}

fn cluster(
  number: SegmentNumber,
  take offsets: List<u32>,
  request: Request,
  model: ProofOnly<Model>,
) -> Cluster {
  proved require every offset in offsets { offset < span or offset == no_match }

  claim never panics
  claim result.start == number * span and result.is_in_order()
  claim if request.is_met_by(old offsets, result.start, model) {
    request.is_met_by(result.offsets, result.start, model)
  }

  numbers.sort_u32s(edit offsets)
  spec sorted = offsets
  offsets.truncate(offsets.partition_point(offset => offset != no_match))
  proof tidying_keeps(old offsets, sorted, offsets.size, request, number * span, model)
  Cluster { start: number * span, offsets }
}

// A segment, with its shortcuts for a phrase of this size.
type Loaded {
  shortcuts: Shortcuts,
  segment: Segment,
  number: SegmentNumber,
  carried: Number,
  size: Size,
}
  claim @has_own_shortcuts()

// The matches in `count` rows from `first_row`, the last of which is at this position.
type Walk { position: Number, count: Size, first_row: ProofOnly<Int> }

// Cuts the rows into walks of `spacing` or more, and shares those among the cores.
pub fn many(index: Index, matches: Matches, request: Request, spacing: u16 = 2048) -> Places {
  spec model = index.model
  claim never panics
  claim if succeeds { result.are_in_order() }
  claim if succeeds and reads_are_right(index) and request.has_matches(matches, model) {
    result.are_for(model, request.phrase, request.wanted)
  }

  if matches.count == 0 { return Places {} }

  cores.use_huge_pages()
  loaded = load_all(index, request.size)
  walks = plan(index, matches, loaded, spacing)
  shares = share_out(walks, cores.count(), index.model)
  course = Course { layout: index.layout, loaded, request, model: index.model }
  prove if reads_are_right(index) and request.has_matches(matches, model) {
    course.is_covered_by(shares)
  }

  course.walk_all(shares)
}

// A proof doesn't follow the reads on other cores, so this assumes the same of their results.
pub spec fn reads_are_right(index: Index) -> Bool {
  index.reads_are_right()
    and every load_all(_, _) returned loaded { are_right(loaded, index.layout, index.model) }
}

fn load_all(index: Index, size: Size) -> List<Loaded> {
  claim never panics
  claim if succeeds {
    result.size == index.segment_count() and are_for(result, index.layout, size)
  }

  loaded = cores.map(List.filled_by(index.segment_count(), i => SegmentNumber(i)), number => {
    load(index, number, size)
  })

  // A proof can't see which of the other cores' results is which.
  is_in_place = every number, here in loaded {
    (here.number, here.carried, here.size) == (number, index.layout.carried.get(number), size)
  }

  if not is_in_place { fail Damaged {} }
  loaded
}

fn load(index: Index, number: SegmentNumber, size: Size) -> Loaded {
  claim never panics

  segment = index.segment(number)
  carried = index.layout.carried.get(number)
  Loaded {
    shortcuts: Shortcuts.of(segment, number * span, carried, size),
    segment,
    number,
    carried,
    size,
  }
}

fn plan(index: Index, matches: Matches, loaded: [Loaded], spacing: u16) -> List<Walk> {
  require matches.count > 0

  spec model = index.model
  spec starts_right = matches.are_in(model) and are_right(loaded, index.layout, model)
  claim never panics
  claim if succeeds and starts_right and index.reads_are_right() {
    divide_rows(result, model, matches.from, matches.from + matches.count)
  }

  var walks = List<Walk>(), covered: Size = 0
  for anchor in index.anchors(matches, spacing) {
    invariant if starts_right and index.reads_are_right() {
      divide_rows(walks, model, matches.from, matches.from + covered)
    }

    if not (covered <= anchor.row + 1 <= matches.count) { fail Damaged {} }
    segment = (loaded.get(anchor.segment) else fail Damaged {}).segment
    proof index.anchor_locates(anchor, segment, matches.from + anchor.row)
    walk = Walk {
      position: anchor.position(segment),
      count: anchor.row + 1 - covered,
      first_row: proof_only(matches.from + covered),
    }

    walks.push(walk)
    covered = anchor.row + 1
  }

  last = Walk {
    position: index.last_position(matches),
    count: matches.count - covered,
    first_row: proof_only(matches.from + covered),
  }

  walks.push(last)
  walks
}

// The longest go first, so that no core ends on one long walk by itself.
fn share_out(walks: [Walk], core_count: Int, model: ProofOnly<Model>) -> List<List<Walk>> {
  claim never panics
  claim every at: Size {
    result.sum(share => pending(share, model, at)) == pending(walks, model, at)
  }

  claim if are_on_course(walks, model) {
    every share in result { are_on_course(share, model) }
  }

  var shares = List.filled(max(core_count, 1), List<Walk>())
  sorted = walks.sorted_by(walk => walk.count)
  for i, walk in sorted {
    invariant every at: Size {
      shares.sum(share => pending(share, model, at)) == pending(sorted[..i], model, at)
    }

    shares[i % shares.size].push(walk)
  }

  shares
}

// What all the cores' walks have in common.
type Course { layout: read Layout, loaded: [Loaded], request: Request, model: ProofOnly<Model> }
  where loaded.size == layout.carried.size
  claim are_for(@loaded, @layout, @request.size)

fn Course.walk_all(self, shares: [List<Walk>]) -> Places {
  claim never panics
  claim if succeeds { result.are_in_order() }
  claim if succeeds and @is_covered_by(shares) {
    result.are_for(@model, @request.phrase, @request.wanted)
  }

  found = parallel.map(shares, share => @walk_together(share))
  var clusters = parallel.filled_by(@loaded.size, number => @cluster_of(number, shares, found))
  spec all = clusters
  clusters.retain(one => not one.offsets.is_empty())
  places = Places { clusters }
  proof @nothing_is_dropped(all, places, shares)
  places
}

// What one core has found in one segment. If one place for each revision will do, a match in a
// shortcut's gap just sets that gap's bit.
type Found {
  offsets: List<u32> = [],
  gaps: List<u64> = [],
  visited: ProofOnly<List<u32>> = proof_only([]),
}

fn word_count(shortcuts: Shortcuts, wanted: Wanted) -> Size {
  match wanted {
    :every_match => 0
    :one_per_revision => shortcuts.size().ceil_div(64)
  }
}

fn Found.new(shortcuts: Shortcuts, wanted: Wanted) -> Found {
  claim result.visited == [] and result.is_valid(shortcuts, wanted)

  Found { gaps: List.filled(word_count(shortcuts, wanted), 0) }
}

fn Course.cluster_of(self, number: Int, shares: [List<Walk>], by_core: [List<Found>]) -> Cluster {
  require 0 <= number < @loaded.size
  proved require by_core.size == shares.size
    and every i, found in by_core { @has_walked(shares[i], found) }

  claim never panics
  claim @is_cluster(result, number, shares)

  here = @loaded[number]
  all = gather(by_core, number, here.shortcuts, @request.wanted)
  spec visited = all.visited
  spec gathered = all
  var offsets = take all.offsets
  if @request.wanted is :one_per_revision { here.shortcuts.add_cells(edit offsets, all.gaps) }
  proof cells_stand_for(gathered, offsets, here, @request.wanted)
  prove if @is_covered_by(shares) { @request.is_met_by(offsets, number * span, @model) } by {
    @visits_add_up(number, shares, by_core, visited)
    cells_are_true(here.segment, number, @model, @layout)
    visits_suffice(offsets, visited, here.segment.starts, number * span, @request, @model)
  }

  cluster(number, offsets, @request, @model)
}

// Returns all that the cores found in one segment.
fn gather(by_core: [List<Found>], number: Size, shortcuts: Shortcuts, wanted: Wanted) -> Found {
  proved require every found in by_core {
    number < found.size and found[number].is_valid(shortcuts, wanted)
  }

  claim never panics
  claim result.is_valid(shortcuts, wanted)
  claim every offset in 0..span {
    result.visited.count_of(u32(offset))
      == by_core.sum(found => times(found, number * span + offset))
  }

  // Only a forged index leads to more than one match at an offset.
  var total: Int = 0
  for found in by_core { total = min(total + found[number].offsets.size, span) }

  var all = Found(shortcuts, wanted)
  all.offsets.reserve_exact(total)
  for found in by_core {
    invariant all.is_valid(shortcuts, wanted)

    all.merge(found[number], shortcuts, wanted)
  }

  all
}

fn Found.merge(edit self, other: Found, shortcuts: Shortcuts, wanted: Wanted) {
  proved require @is_valid(shortcuts, wanted) and other.is_valid(shortcuts, wanted)

  claim never panics
  claim @is_valid(shortcuts, wanted) and @visited == old @visited + other.visited

  @offsets.extend(other.offsets)
  @visited = proof_only(@visited + other.visited)
  for i, word in other.gaps {
    invariant @gaps.size == other.gaps.size
    invariant every k, own in @gaps {
      own == if k < i { (old @gaps)[k] | other.gaps[k] } else { (old @gaps)[k] }
    }

    @gaps[i] |= word
  }

  prove every gap in 0..shortcuts.meanings.size {
    is_in(@gaps, gap) == (is_in(old @gaps, gap) or is_in(other.gaps, gap))
  }

  proof merging_is_valid(old self, other, self, shortcuts, wanted)
}

// Most steps miss the cache, so a core takes steps of this many walks in turn.
const lane_count = 24

// Returns what it finds in each segment. It takes the walks from the end of the list.
simd fn Course.walk_together(self, share: [Walk]) -> List<Found> {
  claim never panics
  claim terminates
  claim if succeeds { @has_walked(share, result) }

  var lanes = List<Walk>(), waiting: Size = share.size
  var found = @loaded.map(here => Found(here.shortcuts, @request.wanted))
  loop {
    invariant waiting <= share.size and @are_valid(found)
    invariant if @is_right() and are_on_course(share, @model) {
      are_on_course(lanes, @model) and @add_up(found, lanes, share[waiting..])
    }

    decreases lanes.size + waiting

    spec left = lanes.size + waiting
    while lanes.size < lane_count and waiting > 0 {
      invariant waiting <= share.size and lanes.size + waiting == left
      invariant if @is_right() and are_on_course(share, @model) {
        are_on_course(lanes, @model) and @add_up(found, lanes, share[waiting..])
      }

      waiting -= 1
      prove share[waiting..] == [share[waiting]] + share[waiting + 1..]
      lanes.push(share[waiting])
    }

    steps = lanes[lanes.find_min_by(lane => lane.count) else return found].count
    spec before = lanes
    for done in 0..steps {
      invariant every i, lane in lanes { lane.count == before[i].count - done }
      invariant if @is_right() and are_on_course(share, @model) {
        are_on_course(lanes, @model) and @add_up(found, lanes, share[waiting..])
      }

      @advance_all(edit lanes, edit found)
    }

    // The shortest walk has ended, so the loop does too in time.
    prove any lane in lanes { lane.count == 0 }
    lanes.retain(lane => lane.count > 0)
  }
}

// Takes one step of each walk.
inline fn Course.advance_all(self, edit lanes: [Walk], edit found: [Found]) {
  proved require @are_valid(found) and every lane in lanes { lane.count > 0 }

  spec starts_right = @is_right() and are_on_course(old lanes, @model)
  claim never panics
  claim if succeeds { @are_valid(found) }
  claim if succeeds {
    every i, lane in lanes { lane.count == (old lanes)[i].count - 1 }
  }

  claim if succeeds and starts_right {
    are_on_course(lanes, @model) and @keep_total(old found, old lanes, found, lanes)
  }

  for at in 0..lanes.size {
    invariant @are_valid(found)
    invariant every i, lane in lanes {
      lane.count == (old lanes)[i].count - Int(i < at)
        and (i >= at or lane.position < @layout.text_size)
    }

    spec found_before = found[..]
    spec lanes_before = lanes[..]
    position = lanes[at].position
    if position / span >= @loaded.size { fail Damaged {} }
    next = @step(position, edit found[position / span])
    lanes[at].position = next
    lanes[at].count -= 1
    prove if starts_right {
      are_on_course(lanes, @model) and @keep_total(found_before, lanes_before, found, lanes)
    } by {
      @step_keeps_total(found_before, lanes_before, found, lanes, at)
    }

    @loaded[next / span].shortcuts.prefetch_bucket(next % span)
  }

  for lane in lanes {
    @loaded[lane.position / span].shortcuts.prefetch(lane.position % span)
  }
}

// Records a match, and returns the position of the row before it.
inline fn Course.step(self, position: Number, edit found: Found) -> Number {
  require position / span < @loaded.size
  proved require found.is_valid(@loaded[position / span].shortcuts, @request.wanted)

  spec own = @loaded[position / span]

  // Whatever the file holds, a match is kept only if it's within one revision.
  claim if succeeds { own.segment.has_room(position, @request.size) }
  claim never panics
  claim if succeeds { result < @layout.text_size and position < @layout.text_size }
  claim if succeeds {
    found.is_valid(own.shortcuts, @request.wanted)
      and found.visited == old found.visited + [u32(position % span)]
  }

  claim if succeeds and own.segment.firsts.ascend() { result == @after_step(position) }

  (here, offset) = (@loaded[position / span], position % span)
  gap = here.shortcuts.find(offset) else {
    if here.segment.cell_of(position, @request.size) is none { fail Damaged {} }
    found.add(offset, here.shortcuts, @request.wanted)
    return @layout.previous(here.segment, position)
  }

  match @request.wanted {
    :every_match => found.add(offset, here.shortcuts, :every_match)
    :one_per_revision => found.add_gap(gap, offset, here.shortcuts)
  }

  @layout.advance(position, here.shortcuts.jump(gap))
}

inline fn Found.add(edit self, offset: Offset, shortcuts: Shortcuts, wanted: Wanted) {
  proved require @is_valid(shortcuts, wanted)

  claim @is_valid(shortcuts, wanted) and @visited == old @visited + [u32(offset)]

  @offsets.push(u32(offset))
  @visited = proof_only(@visited + [u32(offset)])
}

inline fn Found.add_gap(edit self, gap: Size, offset: Offset, shortcuts: Shortcuts) {
  proved require @is_valid(shortcuts, :one_per_revision) and gap < shortcuts.meanings.size
  proved require shortcuts.meanings[gap].has(offset)

  claim never panics
  claim @is_valid(shortcuts, :one_per_revision) and @visited == old @visited + [u32(offset)]

  @gaps[gap / 64] |= u64(1) << (gap % 64)
  @visited = proof_only(@visited + [u32(offset)])
  prove every other in 0..shortcuts.meanings.size {
    is_in(@gaps, other) == (is_in(old @gaps, other) or other == gap)
  }
}
