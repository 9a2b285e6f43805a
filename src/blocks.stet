// The runs as they're saved, in blocks of consecutive rows. A step of a search reads one block.
//
// An *entry* is a run, or as much of one as fits in 15 bits and in its block. Entries have a fixed
// width so that vector instructions can add them up.
import bytes { Bytes }
import ./columns { Number, Packed }

pub const max_entries = 4096
pub const max_length = 0x7fff
const link_flag: u16 = 0x8000

pub type Entries {
  pub readonly symbols: List<u8>,
  lengths: List<u8>,  // Two bytes each. The top bit says that the entry has a link.
} where symbols.size <= max_entries, lengths.size == 2 * symbols.size

pub Entries is Bytes

pub fn Entries.of(symbols: [u8], lengths: [u16]) -> Entries {
  var encoded = List<u8>()
  encoded.put_le16s(lengths, length => length)
  Entries { symbols, lengths: encoded }
}

pub fn Entries.size(self) -> Size { @symbols.size }

pub inline fn Entries.length(self, entry: Int) -> u16 {
  require 0 <= entry < @size()

  @lengths.load_le16(2 * entry) & max_length
}

pub inline fn Entries.has_link(self, entry: Int) -> Bool {
  require 0 <= entry < @size()

  @lengths.load_le16(2 * entry) >= link_flag
}

pub fn Entries.starts_new_symbol(self, entry: Int) -> Bool {
  require 0 <= entry < @size()

  entry > 0 and @symbols[entry - 1] != @symbols[entry]
}

pub fn Entries.mark_linked(edit self, entry: Int) {
  require 0 <= entry < @size()

  @lengths.store_le16(2 * entry, @length(entry) | link_flag)
}

// A row, as its entry and the number of rows before it in that entry.
pub data Spot { entry: Size, offset: u16 }

// How many rows the first entries have. With a symbol, only the rows that have it are counted.
pub spec fn Entries.total(self, count: Int, wanted: u8?) -> Int {
  claim result >= 0

  if not (0 < count <= @size()) { return 0 }
  @total(count - 1, wanted) + @counted(count - 1, wanted)
}

pub inline fn Entries.counted(self, entry: Int, wanted: u8?) -> u16 {
  require 0 <= entry < @size()

  length = @length(entry)
  if (wanted else @symbols[entry]) == @symbols[entry] { length } else { 0 }
}

// Whether the spot is a counted row, with this many others before it.
pub spec fn Entries.is_spot(self, spot: Spot, rows: Int, wanted: u8?) -> Bool {
  spot.entry < @size()
    and spot.offset < @counted(spot.entry, wanted)
    and @total(spot.entry, wanted) + spot.offset == rows
}

// Finds the row that has `rows` rows before it in the block.
pub simd fn Entries.seek(self, rows: Size) -> Spot? {
  claim if result is some(spot) { spot.entry < @size() }
  claim if result is some(spot) { @is_spot(spot, rows, none) }

  @seek_by(rows, none)
}

// The same, counting only the rows that have this symbol.
pub simd fn Entries.seek_symbol(self, rows: Size, symbol: u8) -> Spot? {
  claim if result is some(spot) { spot.entry < @size() }
  claim if result is some(spot) { @is_spot(spot, rows, symbol) }

  @seek_by(rows, symbol)
}

inline fn Entries.seek_by(self, rows: Size, wanted: u8?) -> Spot? {
  claim if result is some(spot) { @is_spot(spot, rows, wanted) }

  var from: Size = 0, left: Size = rows
  while from + 128 <= @size() {
    invariant from <= @size() and left + @total(from, wanted) == rows

    left = Size.of(left - @sum(from, from + 128, wanted)) else break
    from += 128
  }

  for entry in from..@size() {
    length = @counted(entry, wanted)
    if left < length { return Spot { entry, offset: u16(left) } }
    left -= length
  }

  none
}

inline fn Entries.sum(self, from: Size, to: Size, wanted: u8?) -> u32 {
  require from <= to <= @size()

  claim result == @total(to, wanted) - @total(from, wanted)

  var total: u32 = 0
  for entry in from..to { total += @counted(entry, wanted) }

  total
}

// Returns how many of the block's rows come before this one.
pub simd fn Entries.rows_before(self, spot: Spot) -> Number {
  require spot.entry < @size()

  claim result == @total(spot.entry, none) + spot.offset

  Int(@sum(0, spot.entry, none)) + spot.offset
}

// Returns how many of those have this symbol.
pub simd fn Entries.count_before(self, spot: Spot, symbol: u8) -> Number {
  require spot.entry < @size()

  claim result == @total(spot.entry, symbol) + Int(@symbols[spot.entry] == symbol) * spot.offset

  in_entry = if @symbols[spot.entry] == symbol { spot.offset } else { 0 }
  Int(@sum(0, spot.entry, symbol)) + in_entry
}

pub data Block {
  entries: Entries,

  // For each symbol that the text has, how many suffixes sort before the one that's that symbol
  // followed by the suffix in the block's first row.
  targets: Packed,

  // For each entry that has a link, the number of the sample for its first row.
  links: Packed,
}

pub Block is Bytes { is_saved = true }

pub simd fn Block.link(self, entry: Size) -> Number? {
  require entry < @entries.size()

  if not @entries.has_link(entry) { return none }
  var before: u16 = 0
  for earlier in 0..entry { before += u16(@entries.has_link(earlier)) }

  if before < @links.size { @links.get(before) } else { none }
}
