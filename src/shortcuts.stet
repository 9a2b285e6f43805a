// A small table that makes nearly all of a walk's steps in one segment.
//
// Most samples crowd around the edits, so most of the text lies in a few long gaps between them.
// The table lists just those gaps, and a step there touches a fifth of the memory that it otherwise
// would.
part proofs/shortcuts

import ./columns { Number }
import ./positions { position_bits, position_mask }
import ./segments { Marks, Offset, Segment, span }

const shortest_gap = 128

// A gap is cut at the end of each bucket, and rounded inward to whole units.
const bucket_bits = 14
const bucket_count = span >> bucket_bits
const unit_bits = 2
const units_in_bucket = 1 << (bucket_bits - unit_bits)

const first_unit_shift = position_bits + 12
const lanes = 8

// What a gap stands for: the offsets from..to, which are in one bucket, and their jump.
pub spec data Meaning { from: Int, to: Int, jump: Int }

pub spec fn Meaning.has(self, offset: Int) -> Bool { @from <= offset < @to }

pub type Shortcuts {
  buckets: [u16; bucket_count + 1],  // Where each bucket starts, and then the number of gaps.

  // Each has 12 bits for its first unit, 12 for its last, and then its jump. Spare ones at the end
  // make room for the last comparison.
  gaps: List<u64>,
  pub readonly cells: List<Cell>,
  pub readonly meanings: ProofOnly<List<Meaning>>,
}
  claim @meanings.size == @buckets[bucket_count] and @gaps.size == @meanings.size + lanes
  claim every gap, meaning in @meanings { encodes(@gaps[gap], meaning) }
  claim every bucket in 0..bucket_count {
    @buckets[bucket] <= @buckets[bucket + 1] <= @meanings.size
      and every gap in @buckets[bucket]..@buckets[bucket + 1] {
        bucket_of(@meanings[gap]) == bucket
      }
  }

  claim divide_up(@cells, @meanings.size)

spec fn bucket_of(meaning: Meaning) -> Int { meaning.from >> bucket_bits }

spec fn encodes(word: u64, meaning: Meaning) -> Bool {
  spec start = bucket_of(meaning) << bucket_bits
  0 <= meaning.from < meaning.to <= span
    and meaning.from == start + (Int(word >> first_unit_shift) << unit_bits)
    and meaning.to == start + ((Int((word >> position_bits) & 0xfff) + 1) << unit_bits)
    and meaning.jump == word & position_mask
}

// Where a cell starts, and the numbers of its gaps.
pub data Cell { offset: u32, from: u16, to: u16 }

// Whether the cells have all the gaps between them, in order.
pub spec fn divide_up(cells: [Cell], count: Int) -> Bool {
  count == (if cells.size == 0 { 0 } else { cells[cells.size - 1].to }) and every i, cell in cells {
    cell.offset < span
      and cell.from <= cell.to <= count
      and cell.from == if i == 0 { 0 } else { cells[i - 1].to }
  }
}

// Whether a step from anywhere in the gap does what the segment itself would.
pub spec fn Meaning.agrees_with(
  self,
  segment: Segment,
  start: Int,
  carried: Int,
  size: Int,
) -> Bool {
  every offset in @from..@to {
    (if segment.starts.ascend() { segment.has_room(start + offset, size) })
      and if segment.firsts.ascend() { @jump == segment.jump_at(offset, carried) }
  }
}

// Whether each cell's gaps are in the same revision as its offset.
pub spec fn have_own_gaps(cells: [Cell], meanings: [Meaning], starts: Marks) -> Bool {
  every cell in cells {
    cell.to <= meanings.size and every gap in cell.from..cell.to {
      every offset in meanings[gap].from..meanings[gap].to {
        cell.offset <= offset and starts.rank(offset) == starts.rank(cell.offset)
      }
    }
  }
}

// Lists gaps in which any match of this size lies within one revision. `carried` is the jump of the
// last boundary before the segment.
pub simd fn Shortcuts.of(
  segment: Segment,
  start: Number,
  carried: Number,
  size: Size,
) -> Shortcuts {
  require start % span == 0

  claim never panics
  claim every meaning in result.meanings { meaning.agrees_with(segment, start, carried, size) }
  claim if segment.starts.ascend() { have_own_gaps(result.cells, result.meanings, segment.starts) }

  var draft = Draft {}, cells = List<Cell>()
  gaps = segment.firsts.long_gaps(shortest_gap)
  draft.gaps.reserve(gaps.size + 2 * bucket_count)
  var next: Size = 0
  for cell in segment.starts.long_gaps(shortest_gap) {
    invariant draft.is_valid() and divide_up(cells, draft.gaps.size)
    invariant every meaning in draft.meanings { meaning.agrees_with(segment, start, carried, size) }
    invariant if segment.starts.ascend() { have_own_gaps(cells, draft.meanings, segment.starts) }

    first_gap = draft.gaps.size
    spec earlier = draft.meanings
    prove segment.starts.has_gap(cell)
    end = min(Int(cell.to), segment.limits.get(cell.count) - start - size)
    while gaps.get(next) is some(gap) {
      invariant draft.is_valid() and earlier.is_prefix_of(draft.meanings)

      jump = if gap.count > 0 { segment.jumps.get(gap.count - 1) } else { carried }
      (from, to) = (max(gap.from, cell.from), min(Int(gap.to), end))
      draft.add(from, to, jump)
      if gap.to > cell.to { break }
      next += 1
    }

    cells.push(Cell { offset: cell.from, from: u16(first_gap), to: u16(draft.gaps.size) })
  }

  draft.finish(cells)
}

// The gaps so far, which stop at `end`. An empty bucket's end is still 0.
type Draft {
  buckets: [u16; bucket_count + 1] = [0; bucket_count + 1],
  gaps: List<u64> = [],
  end: Int = 0,
  meanings: ProofOnly<List<Meaning>> = proof_only([]),
}

spec fn Draft.is_valid(self) -> Bool {
  @gaps.size == @meanings.size <= 0xffff
    and (every gap, meaning in @meanings { encodes(@gaps[gap], meaning) and meaning.to <= @end })
    and are_filed(@meanings, @buckets)
}

// Whether the gaps are in order, and each bucket ends after its own and before any later one's.
spec fn are_filed(meanings: [Meaning], buckets: [u16]) -> Bool {
  buckets.size == bucket_count + 1
    and buckets[0] == 0
    and (every gap, meaning in meanings {
      0 <= bucket_of(meaning) < bucket_count and gap < buckets[bucket_of(meaning) + 1]
    })
    and every bucket in 0..bucket_count {
      buckets[bucket + 1] <= meanings.size
        and every gap in 0..buckets[bucket + 1] { bucket_of(meanings[gap]) <= bucket }
    }
}

inline fn Draft.add(edit self, from: u32, to: Int, jump: Number) {
  require -(1 << 58) < to <= span
  proved require @is_valid()

  claim never panics
  claim @is_valid() and (old @meanings).is_prefix_of(@meanings)
  claim every k in old @meanings.size..@meanings.size {
    from <= @meanings[k].from and @meanings[k].to <= to and @meanings[k].jump == jump
  }

  // Leaving a gap out is always safe. Only a forged segment has one that doesn't fit.
  if to - from < shortest_gap or from < @end or jump >= 1 << position_bits { return }

  var unit = Int(from).ceil_div(1 << unit_bits)
  while unit < to >> unit_bits and @gaps.size < 0xffff {
    invariant max(@end, from) <= unit << unit_bits

    bucket = unit / units_in_bucket
    after = min(to >> unit_bits, (bucket + 1) * units_in_bucket)
    spec meaning = Meaning { from: unit << unit_bits, to: after << unit_bits, jump }
    word = encode(unit % units_in_bucket, (after - 1) % units_in_bucket, jump)
    @gaps.push(word)
    @meanings = proof_only(@meanings + [meaning])
    @buckets[bucket + 1] = u16(@gaps.size)
    (unit, @end) = (after, after << unit_bits)
  }
}

inline fn encode(first: Int, last: Int, jump: Number) -> u64 {
  require 0 <= first < units_in_bucket, 0 <= last < units_in_bucket, jump < 1 << position_bits

  claim result >> first_unit_shift == first and (result >> position_bits) & 0xfff == last
  claim result & position_mask == jump

  (u64(first) << first_unit_shift) | (u64(last) << position_bits) | u64(jump)
}

inline fn Draft.finish(take self, take cells: List<Cell>) -> Shortcuts {
  proved require @is_valid() and divide_up(cells, @gaps.size)

  claim never panics
  claim result.meanings == old @meanings and result.cells == old cells

  Draft { buckets: ends, gaps: listed, meanings, .. } = take self
  var buckets = ends, gaps = listed
  for bucket in 0..bucket_count {
    invariant are_filed(meanings, buckets)
    invariant every b in 0..bucket { buckets[b] <= buckets[b + 1] <= buckets[bucket] }

    buckets[bucket + 1] = max(buckets[bucket], buckets[bucket + 1])
  }

  gaps.grow_by(lanes, 0)
  gaps.shrink_to_fit()
  Shortcuts { buckets, gaps, cells, meanings }
}

pub fn Shortcuts.size(self) -> Size {
  claim result == @meanings.size

  @buckets[bucket_count]
}

// Returns the number of the gap that has this offset.
pub inline fn Shortcuts.find(self, offset: Offset) -> Size? {
  claim never panics
  claim if result is some(gap) {
    gap < @size() and @meanings[gap].from <= offset < @meanings[gap].to
  }

  unit = u64((offset >> unit_bits) % units_in_bucket)
  end = Int(@buckets[(offset >> bucket_bits) + 1])
  for from in Int(@buckets[offset >> bucket_bits])..end by lanes {
    gap = from + first_with(@gaps[from..from + lanes], unit)
    if gap < min(end, from + lanes) { return gap }
  }

  none
}

// Returns the first lane whose gap has the unit, or else `lanes`.
inline fn first_with(window: [u64], unit: u64) -> Int {
  require window.size == lanes

  claim 0 <= result <= lanes
  claim if result < lanes {
    window[result] >> first_unit_shift <= unit <= (window[result] >> position_bits) & 0xfff
  }

  var inside: u8 = 0
  for k in 0..lanes {
    is_inside =
      (window[k] >> first_unit_shift <= unit) & (unit <= (window[k] >> position_bits) & 0xfff)
    inside |= if is_inside { u8(1) << k } else { 0 }
  }

  inside.trailing_zeros()
}

// Asks for the memory that `prefetch` will read.
pub inline fn Shortcuts.prefetch_bucket(self, offset: Offset) {
  @buckets.prefetch(offset >> bucket_bits)
}

// Asks for the memory that `find` will read.
pub inline fn Shortcuts.prefetch(self, offset: Offset) {
  from = Int(@buckets[offset >> bucket_bits])
  @gaps.prefetch(from)
  @gaps.prefetch(from + lanes - 1)
  @gaps.prefetch(
    from + lanes - 1 + lanes * Int(@buckets[(offset >> bucket_bits) + 1] - from > lanes)
  )
}

pub inline fn Shortcuts.jump(self, gap: Size) -> Number {
  require gap < @size()

  claim result == @meanings[gap].jump

  Int(@gaps[gap] & position_mask)
}

// Whether a gap is in a set that has a bit for each.
pub spec fn is_in(chosen: [u64], gap: Int) -> Bool {
  opaque

  0 <= gap < 64 * chosen.size and has_bit(chosen[gap / 64], gap % 64)
}

pub spec fn Cell.has_any(self, chosen: [u64]) -> Bool {
  any gap in @from..@to { is_in(chosen, gap) }
}

// Adds an offset for each cell that has any of the chosen gaps.
pub fn Shortcuts.add_cells(self, edit offsets: List<u32>, chosen: [u64]) {
  require chosen.size == @size().ceil_div(64)

  claim never panics
  claim (old offsets).is_prefix_of(offsets)
  claim every i in old offsets.size..offsets.size {
    any cell in @cells { cell.offset == offsets[i] and cell.has_any(chosen) }
  }

  claim every cell in @cells {
    if cell.has_any(chosen) { offsets.has(cell.offset) }
  }

  for cell in @cells {
    if cell.check_any(chosen) { offsets.push(cell.offset) }
  }
}

inline fn Cell.check_any(self, chosen: [u64]) -> Bool {
  require @to <= 64 * chosen.size

  claim result == @has_any(chosen)

  for gap in Int(@from)..@to {
    if (chosen[gap / 64] >> (gap % 64)) & 1 == 1 { return true }
  }

  false
}
