// Keeps tails until they're sorted. There are millions, and each is read once, at random. So a
// tail's bytes and its rows are side by side, where one cache miss usually brings both.
//
// A *stem* is a tail together with those of its own endings that occur just where it does. It has:
// - its bytes
// - its number of rows, and the positions at which the pieces end in the first and the last
// - its size
// - above the first level, the span of each of its tails, shortest first
// - the runs of its longest tail, unless that's a whole piece, each after a 1 and then a 0
import ./cutter { TooLarge }
import ./dictionary { Spelling }
import ./positions { position_bits, position_mask }
import ./sorting { Batches, Grouped }

pub type Kind =
  | run       // A run. If it's a tail's, another follows.
  | last_run  // The last of a tail's runs.
  | whole     // All the rows of a whole piece. What precedes each depends on the piece before.

// Consecutive rows, with the text positions of the first and the last. There are millions, so the
// numbers take just `position_bits` each. Positions count the terminator as being in front of the
// text.
pub type Rows { pub symbol: u32, lows: [u32; 3], highs: [u8; 3], pub kind: Kind }

pub inline fn Rows.new(kind: Kind, symbol: u32, length: Int, first: Int, last: Int) -> Rows {
  lows = [u32.wrap(length), u32.wrap(first), u32.wrap(last)]
  Rows { symbol, lows, highs: [u8(length >> 32), u8(first >> 32), u8(last >> 32)], kind }
}

pub inline fn Rows.length(self) -> Int { (Int(@highs[0]) << 32) + @lows[0] }
pub inline fn Rows.first(self) -> Int { (Int(@highs[1]) << 32) + @lows[1] }
pub inline fn Rows.last(self) -> Int { (Int(@highs[2]) << 32) + @lows[2] }

const number_size = position_bits / 8
const numbers_size = 3 * number_size

inline fn load_number(bytes: [u8], at: Int) -> Int { Int(bytes.load_le64(at) & position_mask) }

// How many of a tail's bytes are copied for sorting, which settles most comparisons.
const head_size = 26

// This stands for the size of a long stem or any of its tails, which `LongStem` gives instead.
const long: u8 = 0xff

type LongStem { start: Int, end: Int, dictionary_end: Int }

// A tail's offset in its shard, and its size.
type Tail { bytes: [u8; 5] = [0; 5] }

const tail_bits = 5 * 8

inline fn Tail.offset(self) -> Int { @bytes.load_le32(0) }

// The largest level's batches are sorted in rounds, so that each can reuse what the last has freed.
pub fn round_size_for(batches: Batches, spelling: Spelling) -> Int {
  if spelling.is_text() { batches.count.ceil_div(5) } else { batches.count }
}

// The tails of some of the pieces.
pub type Shard {
  stems: List<u8>,
  long_stems: List<LongStem>,
  round_size: Int,
  tails: List<Grouped<Tail>>,          // For each round that's left, by batch.
  pub readonly whole_rows: List<Int>,  // For each batch, how many rows start with a whole piece.
}

pub type Writer {
  spelling: Spelling,
  batches: read Batches,
  long_piece: Int,
  stems: List<u8> = [],
  long_stems: List<LongStem> = [],
  tails: List<u64> = [],  // Each has its batch above its Tail.
  whole_rows: List<Int>,
}

pub fn Writer.new(spelling: Spelling, batches: read Batches, long_piece: Int) -> Writer {
  Writer { spelling, batches, long_piece, whole_rows: List.filled(batches.count, 0) }
}

// Starts a stem that's at start..end in the dictionary, and has `count` tails.
pub inline fn Writer.start_stem(
  edit self,
  dictionary: [u8],
  start: Int,
  end: Int,
  count: Int,
  rows: Rows,
) {
  (offset, size) = (@stems.size, end - start)
  if offset + size > 0xffff_ffff { fail TooLarge {} }
  is_long = size > @long_piece
  if is_long {
    @long_stems.push(LongStem { start: offset, end: offset + size, dictionary_end: end })
  }

  for i in 0..count {
    skipped = i * @spelling.symbol_size
    batch = @batches.of_string(dictionary, start + skipped)
    tail_size = if is_long { Int(long) } else { size - skipped }
    @tails.push(u64((batch << tail_bits) | (tail_size << 32) | (offset + skipped)))
  }

  @whole_rows[@batches.of_string(dictionary, start)] += Int(rows.kind is :whole) * rows.length()
  @stems.extend(dictionary[start..end])
  @add_numbers(rows.length(), rows.first(), rows.last(), if is_long { long } else { u8(size) })
}

inline fn Writer.add_numbers(edit self, length: Int, first: Int, last: Int, next_byte: u8) {
  @stems.put_le64(u64(length) | (u64(first) <<% position_bits))
  rest_of_first = u64(first) >> (64 - position_bits)
  @stems.put_le64(rest_of_first | (u64(last) << (2 * position_bits - 64)) | (u64(next_byte) << 56))
}

pub inline fn Writer.add_span(edit self, span: Int) {
  @stems.put_le64(u64(span))
  @stems.truncate(@stems.size - (8 - number_size))
}

// Says whether the stem has runs, after its spans.
pub inline fn Writer.start_runs(edit self, has_runs: Bool) { @stems.push(u8(has_runs)) }

pub inline fn Writer.add_run(edit self, run: Rows) {
  @stems.put_le32(run.symbol)
  @stems.truncate(@stems.size - (4 - @spelling.symbol_size))
  @add_numbers(run.length(), run.first(), run.last(), u8(run.kind is :run))
}

pub fn Writer.finish(take self) -> Shard {
  tails = Grouped.of(@batches.count, Tail {}, add => {
    for bits in @tails {
      var tail = Tail {}
      tail.bytes.store_le32(0, u32.wrap(bits))
      tail.bytes[4] = u8.wrap(bits >> 32)
      add(Int(bits >> tail_bits), tail)
    }
  })

  round_size = round_size_for(@batches, @spelling)
  @stems.grow_by(head_size, 0)  // This makes room for the last loads.
  stems = copy @stems[..]       // This leaves no spare capacity.
  Shard {
    stems,
    long_stems: take @long_stems,
    round_size,
    tails: tails.split(round_size),
    whole_rows: take @whole_rows,
  }
}

pub fn Shard.end_round(edit self) { @tails.remove(0) }

fn Shard.long_stem(self, offset: Int) -> LongStem? {
  stem = try @long_stems.get(@long_stems.partition_point(stem => stem.end <= offset))
  if offset < stem.start { none } else { stem }
}

type Head {
  bytes: [u8; head_size] = [0; head_size],
  is_long: Bool = false,
  shard: u8 = 0,
  offset: u32 = 0,
}

// One batch's tails, copied from all the shards. Tail k's rows start at `starts[k]`.
pub type Batch {
  shards: [Shard],
  heads: List<Head>,
  pub readonly starts: List<u32>,
  pub readonly rows: List<Rows>,
}

// How many tails ahead `Batch.of` asks for the memory that it will read.
const lookahead = 16

// The batch has to be in the current round.
pub fn Batch.of(shards: [Shard], number: Int, spelling: Spelling) -> Batch {
  var tails = List<Tail>(), owners = List<u8>()
  for s, shard in shards {
    tails.extend(shard.tails[0].group(number % shard.round_size))
    owners.grow_to(tails.size, u8(s))
  }

  // In eighths of a tail's size, how far it is to the end of its span.
  reach = if spelling.is_text() { 8 } else { 8 + 8 * number_size / spelling.symbol_size }
  all_stems = shards.map(shard => shard.stems[..])
  var heads = List.filled(tails.size, Head {}), starts = List.filled(tails.size, u32(0))
  var rows = List<Rows>()
  rows.reserve(2 * tails.size)
  for i, tail in tails {
    if tails.get(i + lookahead) is some(soon) {
      later = all_stems[owners[i + lookahead]]
      later.prefetch(soon.offset() - 1)
      later.prefetch(soon.offset() + soon.bytes[4] + 20)
      later.prefetch(soon.offset() + Int(soon.bytes[4]) * reach / 8 + 20)
    }

    (stems, offset) = (all_stems[owners[i]], tail.offset())
    edit head = heads[i]
    head.bytes.copy_from(stems[offset..offset + head_size])
    (head.is_long, head.shard, head.offset) = (tail.bytes[4] == long, owners[i], u32(offset))
    starts[i] = u32(rows.size)

    var end = offset + tail.bytes[4], is_longest = false
    if tail.bytes[4] == long {
      stem = shards[owners[i]].long_stem(offset) else panic("every long stem is listed")
      (end, is_longest) = (stem.end, offset == stem.start)
    } else {
      is_longest = stems[end + numbers_size] == tail.bytes[4]
    }

    add_rows(stems, offset, end, is_longest, spelling, edit rows)
  }

  Batch { shards, heads, starts, rows }
}

// Adds the rows of the tail at start..end.
inline fn add_rows(
  stems: [u8],
  start: Int,
  end: Int,
  is_longest: Bool,
  spelling: Spelling,
  edit rows: List<Rows>,
) {
  var at = end + numbers_size + 1, span = end - start - spelling.overlap
  if not spelling.is_text() {
    at += number_size * (span / spelling.symbol_size)
    span = load_number(stems, at - number_size)
  }

  if not is_longest {
    rows.push(load_rows(stems, end, :last_run, spelling.symbol_before(stems, start), span))
    return
  }

  if stems[at] == 0 { rows.push(load_rows(stems, end, :whole, 0, span)) }
  while stems[at] != 0 {
    symbol = u32(u64(stems.load_le32(at + 1)) & ((u64(1) << spelling.bits) - 1))
    at += 1 + spelling.symbol_size + numbers_size
    kind = if stems[at] == 0 { Kind.last_run } else { :run }
    rows.push(load_rows(stems, at - numbers_size, kind, symbol, span))
  }
}

inline fn load_rows(stems: [u8], at: Int, kind: Kind, symbol: u32, span: Int) -> Rows {
  numbers = stems[at..at + 2 * number_size + 8]
  (first, last) = (load_number(numbers, number_size), load_number(numbers, 2 * number_size))
  Rows(kind, symbol, load_number(numbers, 0), first - span, last - span)
}

// Returns eight of a tail's bytes, as `sorting.order` wants them.
pub inline fn Batch.key(self, tail: Int, depth: Int) -> u64 {
  head = @heads[tail]
  if depth + 8 <= head_size { return @heads[tail].bytes.load_be64(depth) }
  @shards[head.shard].stems.load_be64(head.offset + depth)
}

// Returns where a tail is in the dictionary, if its stem is long.
pub inline fn Batch.long_offset(self, tail: Int) -> Int? {
  head = @heads[tail]
  if not head.is_long { return none }
  stem = try @shards[head.shard].long_stem(head.offset)
  stem.dictionary_end - (stem.end - head.offset)
}
