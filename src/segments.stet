// The position samples as they're saved, in a segment for each 4 MB of the text. The matches of a
// rare phrase are in a few articles, so finding them takes only a few segments.
//
// There's a pair of samples for each boundary between runs: the positions of the rows after it and
// before it. The last run counts as coming before the first.
import bytes { Bytes }
import masks
import ./columns { Number, Packed }

pub const span_bits = 22
pub const span = 1 << span_bits

// A position's distance from the start of its segment.
pub type Offset = Int where 0 <= it < span

const bucket_bits = 16
const bucket_count = span >> bucket_bits

// How many offsets a search compares at once.
const lanes = 64

// Offsets in ascending order, grouped into buckets by their high bits.
pub type Marks {
  buckets: [u32; bucket_count + 1],  // Where each bucket starts, and then the number of marks.
  lows: List<u8>,  // Two bytes for each, and then spare ones for the last comparison.
}
  where every bucket in 0..bucket_count {
    buckets[bucket] <= buckets[bucket + 1] <= buckets[bucket_count]
  },
    lows.size == 2 * (Int(buckets[bucket_count]) + lanes)

pub Marks is Bytes

pub fn Marks.of(count: Size, offset_at: fn(Int) -> Offset) -> Marks {
  var buckets = [u32(0); bucket_count + 1], lows = List.filled(2 * (count + lanes), u8(0))
  for i in 0..count {
    offset = offset_at(i)
    buckets[(offset >> bucket_bits) + 1] = u32(i + 1)
    lows.store_le16(2 * i, u16.wrap(offset))
  }

  for bucket in 0..bucket_count {
    buckets[bucket + 1] = max(buckets[bucket], buckets[bucket + 1])
  }

  Marks { buckets, lows }
}

pub fn Marks.size(self) -> Size { @buckets[bucket_count] }

pub fn Marks.get(self, index: Size) -> Offset {
  require index < @size()

  var bucket = bucket_count - 1
  while bucket > 0 and @buckets[bucket] > index { bucket -= 1 }
  (bucket << bucket_bits) + @lows.load_le16(2 * index)
}

// Returns how many of the marks are at this offset or before it.
pub inline fn Marks.count_up_to(self, offset: Offset) -> Size {
  claim result <= @size()

  low = u16.wrap(offset)
  var from = Int(@buckets[offset >> bucket_bits]), to = Int(@buckets[(offset >> bucket_bits) + 1])
  while to - from >= lanes {
    invariant 0 <= from <= to <= @size()

    middle = (from + to) >> 1
    is_before = Int(@lows.load_le16(2 * middle) <= low)
    from += is_before * (middle - from)
    to = middle + is_before * (to - middle)
  }

  window = @lows[2 * from..2 * (from + lanes)]
  later = masks.bitmask_x64(lane => window.load_le16(2 * lane) > low)
  from + min(later.trailing_zeros(), to - from)
}

// The offsets from..to, which have `count` marks at or before them.
pub data Gap { from: u32 = 0, to: u32 = 0, count: u32 = 0 }

// Returns the gaps that are at least this long, including any at the ends of the segment.
pub simd fn Marks.long_gaps(self, shortest: u32) -> List<Gap> {
  var offsets = List.filled(@size() + 2 + 32, u32(span)), gaps = List<Gap>()
  offsets[0] = 0
  for bucket in 0..bucket_count {
    (from, to) = (Int(@buckets[bucket]), Int(@buckets[bucket + 1]))
    for first in from..to by 32 {
      (lows, high) = (@lows[2 * first..2 * (first + 32)], u32(bucket << bucket_bits))
      edit wide = offsets[first + 1..first + 33]
      for k in 0..32 { wide[k] = high | lows.load_le16(2 * k) }
    }
  }

  offsets[@size() + 1..].fill(u32(span))
  for first in 0..=@size() by 32 {
    window = offsets[first..first + 33]
    var found = masks.bitmask_x32(k => window[k] +% shortest <= window[k + 1])
    while found != 0 {
      k = found.trailing_zeros()
      gaps.push(Gap { from: window[k], to: window[k + 1], count: u32(first + k) })
      found &= found - 1
    }
  }

  gaps
}

pub data Segment {
  firsts: Marks,  // For each boundary, the position of the row after it.
  jumps: Packed,  // The position of the row before it, as a distance forward from that one.

  // Where revisions start. That cuts the segment into *cells*, each of which is in one revision.
  starts: Marks,
  limits: Packed,  // For each cell, the position at which the next revision starts.
} where jumps.size == firsts.size(), limits.size == starts.size() + 1

pub Segment is Bytes { is_saved = true }

// Returns the position's cell, if one revision's text has all `size` bytes from there.
pub inline fn Segment.cell_of(self, position: Number, size: Size) -> Size? {
  claim if result is some(cell) { cell < @limits.size and position + size < @limits.get(cell) }

  cell = @starts.count_up_to(position % span)
  if position + size < @limits.get(cell) { cell } else { none }
}
