// The position samples as they're saved, in a segment for each 4 MB of the text. The matches of a
// rare phrase are in a few articles, so finding them takes only a few segments.
//
// There's a pair of samples for each boundary between runs: the positions of the rows after it and
// before it. The last run counts as coming before the first.
part proofs/segments

import bytes { Bytes }
import masks
import ./columns { Number, Packed }

pub const span_bits = 22
pub const span = 1 << span_bits

// A position's distance from the start of its segment.
pub type Offset = Int where 0 <= it < span

const bucket_bits = 16
const bucket_count = span >> bucket_bits

// How many offsets a search compares at once.
const lanes = 64

// Offsets in ascending order, grouped into buckets by their high bits.
pub type Marks {
  buckets: [u32; bucket_count + 1],  // Where each bucket starts, and then the number of marks.
  lows: List<u8>,  // Two bytes for each, and then spare ones for the last comparison.
}
  where every bucket in 0..bucket_count {
    buckets[bucket] <= buckets[bucket + 1] <= buckets[bucket_count]
  },
    lows.size == 2 * (Int(buckets[bucket_count]) + lanes)

pub Marks is Bytes

spec fn low_at(lows: [u8], index: Int) -> Int {
  if 0 <= index < lows.size / 2 { lows[2 * index] + 256 * lows[2 * index + 1] } else { 0 }
}

// A file may have marks that aren't in order, and then a search among them means nothing.
pub spec fn Marks.ascend(self) -> Bool {
  @buckets[0] == 0 and every bucket in 0..bucket_count {
    every i in @buckets[bucket] + 1..@buckets[bucket + 1] {
      low_at(@lows, i - 1) <= low_at(@lows, i)
    }
  }
}

pub fn Marks.check_order(self) -> Bool {
  claim result == @ascend()

  @buckets[0] == 0 and every bucket in 0..bucket_count {
    every i in Int(@buckets[bucket]) + 1..@buckets[bucket + 1] {
      @lows.load_le16(2 * i - 2) <= @lows.load_le16(2 * i)
    }
  }
}

// The offset of one of the marks.
pub spec fn Marks.mark(self, index: Int) -> Int {
  opaque

  claim 0 <= result < span

  (@bucket_of(index, bucket_count - 1) << bucket_bits) + low_at(@lows, index)
}

spec fn Marks.bucket_of(self, index: Int, highest: Int) -> Int {
  claim 0 <= result < bucket_count
  claim if 0 <= highest < bucket_count and @buckets[0] <= index < @buckets[highest + 1] {
    @buckets[result] <= index < @buckets[result + 1]
  }

  if not (0 < highest < bucket_count) { return 0 }
  if @buckets[highest] <= index { highest } else { @bucket_of(index, highest - 1) }
}

// How many of the marks are at this offset or before it.
pub spec fn Marks.rank(self, offset: Int) -> Int {
  opaque

  claim 0 <= result <= @size()

  range_list(0, @size()).count(i => @mark(i) <= offset)
}

// Whether the first `count` marks are at `from` or before it, and the rest are at `to` or later.
pub spec fn Marks.is_gap(self, from: Int, to: Int, count: Int) -> Bool {
  0 <= count <= @size() and every i in 0..@size() {
    if i < count { @mark(i) <= from } else { to <= @mark(i) }
  }
}

pub fn Marks.of(offsets: [Offset]) -> Marks {
  claim result.size() == offsets.size
  claim if offsets.is_sorted() { result.holds(offsets) }

  count = offsets.size
  var buckets = [u32(0); bucket_count + 1], lows = List.filled(2 * (count + lanes), u8(0))
  for i, offset in offsets {
    buckets[(offset >> bucket_bits) + 1] = u32(i + 1)
    lows.store_le16(2 * i, u16.wrap(offset))
  }

  for bucket in 0..bucket_count {
    buckets[bucket + 1] = max(buckets[bucket], buckets[bucket + 1])
  }

  marks = Marks { buckets, lows }
  prove if offsets.is_sorted() { marks.holds(offsets) } by { marks_hold(marks, offsets) }
  marks
}

pub spec fn Marks.holds(self, offsets: [Offset]) -> Bool {
  @ascend() and every i, offset in offsets { @mark(i) == offset }
}

pub fn Marks.size(self) -> Size { @buckets[bucket_count] }

pub fn Marks.get(self, index: Size) -> Offset {
  require index < @size()

  claim result == @mark(index)

  var bucket = bucket_count - 1
  while bucket > 0 and @buckets[bucket] > index { bucket -= 1 }

  (bucket << bucket_bits) + @lows.load_le16(2 * index)
}

// Returns how many of the marks are at this offset or before it.
pub inline fn Marks.count_up_to(self, offset: Offset) -> Size {
  claim result <= @size()
  claim if @ascend() {
    result == @rank(offset) and @is_gap(offset, offset + 1, result)
  }

  proof marks_in_bucket(self, offset >> bucket_bits)
  proof marks_ascend(self)
  low = u16.wrap(offset)
  var from = Int(@buckets[offset >> bucket_bits]), to = Int(@buckets[(offset >> bucket_bits) + 1])
  while to - from >= lanes {
    invariant 0 <= from <= to <= @size()
    invariant @buckets[offset >> bucket_bits] <= from
      and to <= @buckets[(offset >> bucket_bits) + 1]
    invariant if @ascend() { from == 0 or @mark(from - 1) <= offset }
    invariant if @ascend() { to == @size() or offset < @mark(to) }

    middle = (from + to) >> 1
    is_before = Int(@lows.load_le16(2 * middle) <= low)
    from += is_before * (middle - from)
    to = middle + is_before * (to - middle)
  }

  window = @lows[2 * from..2 * (from + lanes)]
  later = masks.bitmask_x64(lane => window.load_le16(2 * lane) > low)
  count = from + min(later.trailing_zeros(), to - from)
  prove count == from or low_at(@lows, count - 1) <= low
  prove count == to or low_at(@lows, count) > low
  proof ranks_in_gap(self, offset, offset + 1, count)
  count
}

// The offsets from..to, which have `count` marks at or before them.
pub data Gap { from: u32 = 0, to: u32 = 0, count: u32 = 0 }

// Returns the gaps that are at least this long, including any at the ends of the segment.
pub simd fn Marks.long_gaps(self, shortest: u32) -> List<Gap> {
  require 0 < shortest <= span

  claim never panics
  claim every gap in result { @has_gap(gap) }

  offsets = @widened()
  var gaps = List<Gap>()
  for first in 0..=@size() by 32 {
    invariant every gap in gaps { @has_gap(gap) }

    window = offsets[first..first + 33]
    var found = masks.bitmask_x32(k => window[k] +% shortest <= window[k + 1])
    while found != 0 {
      k = found.trailing_zeros()
      proof gap_between(self, first + k, window[k], window[k + 1])
      gaps.push(Gap { from: window[k], to: window[k + 1], count: u32(first + k) })

      found &= found - 1
    }
  }

  gaps
}

pub spec fn Marks.has_gap(self, gap: Gap) -> Bool {
  gap.from < gap.to <= span
    and gap.count <= @size()
    and if @ascend() {
      every offset in gap.from..gap.to { @rank(offset) == gap.count }
    }
}

// Returns 0, then each mark's offset, and then `span` enough times to fill a window.
inline fn Marks.widened(self) -> List<u32> {
  claim never panics
  claim result.size == @size() + 34 and result[0] == 0
  claim every i, offset in result { offset <= span and (i <= @size() or offset == span) }
  claim if @ascend() {
    every i in 0..@size() { result[i + 1] == @mark(i) }
  }

  var offsets = List.filled(@size() + 2 + 32, u32(span))
  offsets[0] = 0
  for bucket in 0..bucket_count {
    invariant offsets.size == @size() + 34 and offsets[0] == 0
    invariant every offset in offsets { offset <= span }
    invariant if @ascend() {
      every i in 0..@buckets[bucket] { offsets[i + 1] == @mark(i) }
    }

    (from, to) = (Int(@buckets[bucket]), Int(@buckets[bucket + 1]))
    for first in from..to by 32 {
      invariant if @ascend() {
        every i in 0..min(first, to) { offsets[i + 1] == @mark(i) }
      }

      widen(@lows[2 * first..2 * (first + 32)], bucket, edit offsets[first + 1..first + 33])
    }
  }

  offsets[@size() + 1..].fill(u32(span))
  offsets
}

inline fn widen(lows: [u8], bucket: Int, edit wide: [u32]) {
  require lows.size == 64, wide.size == 32, 0 <= bucket < bucket_count

  claim every k in 0..32 { wide[k] == (bucket << bucket_bits) + low_at(lows, k) }

  for k in 0..32 { wide[k] = u32(bucket << bucket_bits) + lows.load_le16(2 * k) }
}

pub data Segment {
  firsts: Marks,  // For each boundary, the position of the row after it.
  jumps: Packed,  // The position of the row before it, as a distance forward from that one.

  // Where revisions start. That cuts the segment into *cells*, each of which is in one revision.
  starts: Marks,
  limits: Packed,  // For each cell, the position at which the next revision starts.
} where jumps.size == firsts.size(), limits.size == starts.size() + 1

pub Segment is Bytes { is_saved = true }

pub spec fn Segment.sample_count(self) -> Int { @firsts.size() + @jumps.size }

pub spec fn Segment.cell_at(self, position: Int) -> Int { @starts.rank(position % span) }

// Whether a match ends before the separator of the revision in which it starts.
pub spec fn Segment.has_room(self, position: Int, size: Int) -> Bool {
  position + size < @limits.get(@cell_at(position))
}

// The jump of the latest boundary at this offset or before it, which may be in an earlier segment.
pub spec fn Segment.jump_at(self, offset: Int, carried: Int) -> Int {
  count = @firsts.rank(offset)
  if count > 0 { @jumps.get(count - 1) } else { carried }
}

// Returns the position's cell, if one revision's text has all `size` bytes from there.
pub inline fn Segment.cell_of(self, position: Number, size: Size) -> Size? {
  claim if result is some(cell) { cell < @limits.size and position + size < @limits.get(cell) }
  claim if @starts.ascend() {
    if result is some(cell) {
      cell == @cell_at(position) and @has_room(position, size)
    } else {
      not @has_room(position, size)
    }
  }

  cell = @starts.count_up_to(position % span)
  if position + size < @limits.get(cell) { cell } else { none }
}
