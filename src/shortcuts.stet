// A small table that makes nearly all of a walk's steps in one segment.
//
// Most samples crowd around the edits, so most of the text lies in a few long gaps between them.
// The table lists just those gaps, and a step there touches a fifth of the memory that it otherwise
// would.
import ./columns { Number }
import ./segments { Offset, Segment, span }

const shortest_gap = 128

// A gap is cut at the end of each bucket, and rounded inward to whole units.
const bucket_bits = 14
const bucket_count = span >> bucket_bits
const unit_bits = 2
const units_in_bucket = 1 << (bucket_bits - unit_bits)

const jump_bits = 40
const lanes = 8

pub type Shortcuts {
  buckets: [u16; bucket_count + 1],  // Where each bucket starts, and then the number of gaps.

  // Each has 12 bits for its first unit, 12 for its last, and then its jump. Spare ones at the end
  // make room for the last comparison.
  gaps: List<u64>,
  cells: List<Cell> = [],
}

// Where a cell starts, and the numbers of its gaps.
type Cell { offset: u32, from: u16, to: u16 }

// Lists gaps in which any match of this size lies within one revision. `carried` is the jump of the
// last boundary before the segment.
pub simd fn Shortcuts.of(
  segment: Segment,
  start: Number,
  carried: Number,
  size: Size,
) -> Shortcuts {
  var table = Shortcuts { buckets: [0; bucket_count + 1], gaps: [] }
  gaps = segment.firsts.long_gaps(shortest_gap)
  table.gaps.reserve(gaps.size + 2 * bucket_count)
  var rest = gaps[..]
  for cell in segment.starts.long_gaps(shortest_gap) {
    first_gap = table.gaps.size
    end = min(Int(cell.to), segment.limits.get(cell.count) - start - size)
    while rest.first() is some(gap) {
      jump = if gap.count > 0 { segment.jumps.get(gap.count - 1) } else { carried }
      table.add(max(gap.from, cell.from), min(Int(gap.to), end), jump)
      if gap.to > cell.to { break }
      rest = rest[1..]
    }

    table.cells.push(Cell { offset: cell.from, from: u16(first_gap), to: u16(table.gaps.size) })
  }

  for b in 0..bucket_count {
    table.buckets[b + 1] = max(table.buckets[b], table.buckets[b + 1])
  }

  table.gaps.grow_by(lanes, 0)
  table.gaps.shrink_to_fit()
  table
}

inline fn Shortcuts.add(edit self, from: Int, to: Int, jump: Number) {
  // Leaving a gap out is always safe. Only a forged segment has one that doesn't fit.
  if to - from < shortest_gap or jump >= 1 << jump_bits or @gaps.size >= 0xffff - bucket_count {
    return
  }

  var unit = from.ceil_div(1 << unit_bits)
  while unit < to >> unit_bits {
    last = min((to >> unit_bits) - 1, unit | (units_in_bucket - 1))
    range = ((unit % units_in_bucket) << 12) | (last % units_in_bucket)
    @gaps.push((u64(range) << jump_bits) | u64(jump))
    @buckets[unit / units_in_bucket + 1] = u16(@gaps.size)
    unit = last + 1
  }
}

pub fn Shortcuts.size(self) -> Size { @buckets[bucket_count] }

// Returns the number of the gap that has this offset.
pub inline fn Shortcuts.find(self, offset: Offset) -> Size? {
  unit = u64((offset >> unit_bits) % units_in_bucket)
  end = Int(@buckets[(offset >> bucket_bits) + 1])
  for from in Int(@buckets[offset >> bucket_bits])..end by lanes {
    window = @gaps[from..from + lanes]
    var inside: u8 = 0
    for k in 0..lanes {
      is_inside = (window[k] >> 52 <= unit) & (unit <= (window[k] >> jump_bits) & 0xfff)
      inside |= if is_inside { u8(1) << k } else { 0 }
    }

    gap = from + inside.trailing_zeros()
    if gap < min(end, from + lanes) { return gap }
  }

  none
}

// Asks for the memory that `prefetch` will read.
pub inline fn Shortcuts.prefetch_bucket(self, offset: Offset) {
  @buckets.prefetch(offset >> bucket_bits)
}

// Asks for the memory that `find` will read.
pub inline fn Shortcuts.prefetch(self, offset: Offset) {
  from = Int(@buckets[offset >> bucket_bits])
  @gaps.prefetch(from)
  @gaps.prefetch(from + lanes - 1)
  @gaps.prefetch(
    from + lanes - 1 + lanes * Int(@buckets[(offset >> bucket_bits) + 1] - from > lanes)
  )
}

pub inline fn Shortcuts.jump(self, gap: Size) -> Number { Int(@gaps[gap] & ((1 << jump_bits) - 1)) }

// Adds an offset for each cell that has any of the chosen gaps.
pub inline fn Shortcuts.add_cells(self, edit offsets: List<u32>, is_chosen: fn(Size) -> Bool) {
  for cell in @cells {
    var gap = cell.from
    while gap < cell.to and not is_chosen(gap) { gap += 1 }
    if gap < cell.to { offsets.push(cell.offset) }
  }
}
