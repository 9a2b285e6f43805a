// Packs a text's runs into blocks and segments, on all cores.
//
// The runs come in the order of their rows, and their samples are needed in the order of the text.
// So each block's samples are first grouped into a few hundred *zones* of the text, and then each
// zone's are gathered and sorted by one core.
part proofs/packing

import bytes
import parallel
import sorted/numbers
import ./answers { Damaged }
import ./blocks { Block, Entries, max_entries, max_length }
import ./columns { Number, Packed }
import ./positions { TextSize, position_bits, position_mask }
import ./runs { Run }
import ./segments { Marks, Offset, Segment, span, span_bits }

// Only some runs are linked to their samples. But from any sample, one that's linked is fewer than
// this many positions back in the text.
pub const link_spacing = 16

// What a search needs before it reads any block or segment.
pub data Layout {
  text_size: TextSize,
  run_count: Number,
  alphabet: List<u8>,  // The symbols that the text has, in the order of a block's targets.
  rows: Packed,        // Each block's first row, and then text_size.
  samples: Packed,     // The number of each segment's first pair of samples, and then their total.
  carried: Packed,     // For each segment, the jump of the last boundary before it.
}
  where rows.size >= 2,
    carried.size == (text_size - 1) / span + 1,
    samples.size == carried.size + 1,
    samples.get(carried.size) == run_count

// Whether the segment has as many samples as the layout says.
pub spec fn Layout.lists(self, segment: Segment, number: Int) -> Bool {
  0 <= number < @carried.size
    and segment.sample_count() == 2 * (@samples.get(number + 1) - @samples.get(number))
}

// `Index.segment` refuses any that isn't as listed, so this holds of all that a file can give.
pub proof fn at_most_two_samples_per_run(layout: Layout, segments: [Segment]) {
  require segments.size == layout.carried.size
  require every number, segment in segments { layout.lists(segment, number) }

  claim segments.sum(segment => segment.sample_count()) <= 2 * layout.run_count

  samples_add_up(layout, segments, segments.size)
}

// Returns the position of the row before this position's, which has to be in the segment.
pub inline fn Layout.previous(self, segment: Segment, position: Number) -> Number {
  claim if succeeds { result < @text_size and position < @text_size }
  claim if succeeds and segment.firsts.ascend() {
    result == @around(position + segment.jump_at(position % span, @carried.get(position / span)))
  }

  if position >= @text_size { fail Damaged {} }

  // Rows that are neighbors in a run stay neighbors when its symbol is put in front of both. So the
  // row before this one is as far away in the text as it is at the latest sampled position.
  count = segment.firsts.count_up_to(position % span)
  jump = if count > 0 { segment.jumps.get(count - 1) } else { @carried.get(position / span) }
  @advance(position, jump)
}

// Moves forward by a boundary's jump, going around the end of the text if need be.
pub inline fn Layout.advance(self, position: Number, jump: Number) -> Number {
  claim if succeeds { result < @text_size and position < @text_size }
  claim if succeeds { result == @around(position + jump) }

  target = position + jump - Int(position + jump >= @text_size) * @text_size
  if max(position, target) >= @text_size { fail Damaged {} }
  target
}

pub spec fn Layout.around(self, position: Int) -> Int {
  if position < @text_size { position } else { position - @text_size }
}

pub data Parts {
  layout: Layout,
  blocks: List<List<u8>>,
  segments: List<List<u8>>,
  decoded: ProofOnly<List<Segment>>,  // what `segments` holds
}

spec fn spell(encoded: [List<u8>], decoded: [Segment]) -> Bool {
  encoded.size == decoded.size and every k, part in encoded { bytes.spells(part, decoded[k]) }
}

const zone_count = 256

fn zone_bits(text_size: TextSize) -> Int { max(u64(text_size / zone_count).bit_width(), span_bits) }

// The pair of samples for the boundary before an entry. The offset is from the start of a zone.
type Sample { offset: u32, jump_low: u32, jump_high: u8, entry: u16 }

// Returns the zone and the sample for the boundary between two runs.
inline fn sample_between(before: Run, run: Run, entry: Int, text_size: TextSize) -> (u8, Sample) {
  bits = zone_bits(text_size)
  jump = before.last - run.first + Int(before.last < run.first) * text_size
  sample = Sample {
    offset: u32(run.first & ((1 << bits) - 1)),
    jump_low: u32.wrap(jump),
    jump_high: u8(jump >> 32),
    entry: u16(entry),
  }

  (u8(run.first >> bits), sample)
}

fn Sample.jump(self) -> Number { (Int(@jump_high) << 32) + @jump_low }

// A block that doesn't have its targets or links yet.
type Draft {
  entries: Entries,
  counts: [u32; 256],  // How many of its rows have each symbol.
  samples: List<Sample>,
  zones: [u16; zone_count + 1],  // Where each zone's samples start.
}

fn Draft.of(symbols: [u8], lengths: [u16], zoned: [(u8, Sample)]) -> Draft {
  var counts = [u32(0); 256], zones = [u16(0); zone_count + 1]
  for entry, symbol in symbols { counts[symbol] += lengths[entry] }
  for (zone, _) in zoned { zones[Int(zone) + 1] += 1 }
  for zone in 0..zone_count { zones[zone + 1] += zones[zone] }

  var samples = List<Sample>(), free = copy zones
  samples.reserve_exact(zoned.size + 1)  // There's room for `add_sample`.
  samples.grow_to(zoned.size, Sample { offset: 0, jump_low: 0, jump_high: 0, entry: 0 })
  for (zone, sample) in zoned {
    samples[free[zone]] = sample
    free[zone] += 1
  }

  Draft { entries: Entries.of(symbols, lengths), counts, samples, zones }
}

fn Draft.add_sample(edit self, zone: u8, sample: Sample) {
  @samples.insert(@zones[zone], sample)
  for edit start in @zones[Int(zone) + 1..] { start += 1 }
}

// Some consecutive runs. Its first and last may carry on in the neighboring stretches.
pub type Stretch { drafts: List<Draft>, head: Run, tail: Run }

// Neighbors among the runs have to have different symbols.
pub fn Stretch.of(runs: [Run], text_size: TextSize) -> Stretch {
  require runs.size > 0

  entry_count = runs.sum(run => run.length.ceil_div(max_length))
  block_size = entry_count.ceil_div(entry_count.ceil_div(max_entries))

  var drafts = List<Draft>()
  var symbols = List<u8>(), lengths = List<u16>(), zoned = List<(u8, Sample)>()
  for i, run in runs {
    if i > 0 {
      zoned.push(sample_between(runs[i - 1], run, symbols.size, text_size))
    }

    var left = run.length
    while left > 0 {
      symbols.push(u8(run.symbol))
      lengths.push(u16(min(left, max_length)))
      left -= max_length
      if symbols.size == block_size {
        drafts.push(Draft.of(symbols, lengths, zoned))
        symbols.clear()
        lengths.clear()
        zoned.clear()
      }
    }
  }

  if not symbols.is_empty() { drafts.push(Draft.of(symbols, lengths, zoned)) }
  Stretch { drafts, head: runs[0], tail: runs[runs.size - 1] }
}

pub fn Stretch.count_of(self, symbol: u8) -> Int { @drafts.sum(draft => Int(draft.counts[symbol])) }

// The stretches have to have all the runs of one text, in order. `bounds` lists where each revision
// starts, and then where the last one's separator ends.
pub fn pack(take stretches: List<Stretch>, bounds: [Number]) -> Parts {
  require bounds.size > 0

  // The bytes to be saved have two samples for each run.
  claim spell(result.segments, result.decoded)
  claim result.decoded.sum(segment => segment.sample_count()) == 2 * result.layout.run_count
  claim any count_runs returned counted { result.layout.run_count == counted }

  text_size = TextSize(bounds[bounds.size - 1] + 1)
  var drafts = join(stretches, text_size)
  run_count = count_runs(drafts)
  zones = parallel.filled_by(text_size.ceil_div(1 << zone_bits(text_size)), zone => {
    pack_zone(drafts, zone, bounds, text_size)
  })

  for edit draft in drafts { draft.samples = [] }

  var encoded = List<List<u8>>(), samples: List<Number> = [0], links = List<(Number, List<Link>)>()
  var carried = List<Number>(), latest_jump: Number = 0
  var decoded: ProofOnly<List<Segment>> = proof_only([])
  for zone in take zones {
    invariant spell(encoded, decoded) and samples.size == carried.size + 1
    invariant decoded.sum(one => one.sample_count()) == 2 * samples[samples.size - 1]

    links.push((samples[samples.size - 1], take zone.links))
    for segment in take zone.segments {
      invariant decoded.sum(one => one.sample_count()) == 2 * samples[samples.size - 1]

      decoded = proof_only(decoded + [segment.decoded])
      samples.push(samples[samples.size - 1] + segment.sample_count)
      carried.push(latest_jump)
      latest_jump = segment.last_jump else latest_jump
      Encoded { bytes: saved, .. } = take segment
      encoded.push(saved)
    }
  }

  var rows: List<Number> = [0]
  for draft in drafts {
    rows.push(rows[rows.size - 1] + draft.counts.sum(count => Int(count)))
  }

  (alphabet, finished) = finish_blocks(drafts, links)
  layout = Layout {
    text_size,
    run_count,
    alphabet,
    rows: Packed.of(rows),
    samples: Packed.of(samples),
    carried: Packed.of(carried),
  }

  Parts { layout, blocks: finished, segments: encoded, decoded }
}

// Counts the runs from the entries themselves, and not from where samples were taken. A Layout then
// checks that the two agree.
fn count_runs(drafts: [Draft]) -> Number {
  claim result == runs_in(drafts.flat_map(draft => draft.entries.symbols))

  var count: Number = 0, latest: u8? = none
  for at, draft in drafts {
    spec done = drafts[..at].flat_map(own => own.entries.symbols)

    invariant count == runs_in(done) and latest == done.last()

    symbols = draft.entries.symbols
    if symbols.is_empty() { continue }
    count += Int(latest != symbols[0])
    for i in 1..symbols.size {
      invariant count == runs_in(done + symbols[..i])

      count += Int(symbols[i - 1] != symbols[i])
    }

    latest = symbols.last()
  }

  count
}

spec fn runs_in(symbols: [u8]) -> Int {
  if symbols.size <= 1 { return symbols.size }
  runs_in(symbols[..symbols.size - 1]) + Int(symbols[symbols.size - 2] != symbols[symbols.size - 1])
}

// Returns all the drafts, with a sample added wherever a run ends between two stretches.
fn join(take stretches: List<Stretch>, text_size: TextSize) -> List<Draft> {
  tails = stretches.map(stretch => stretch.tail)
  stretches.parallel_each((i, edit stretch) => {
    before = tails[(i - 1).floor_mod(tails.size)]
    if i == 0 or before.symbol != stretch.head.symbol {
      (zone, sample) = sample_between(before, stretch.head, 0, text_size)
      stretch.drafts[0].add_sample(zone, sample)
    }
  })

  var drafts = List<Draft>()
  for stretch in take stretches { drafts.append(take stretch.drafts) }
  drafts
}

// The sample is numbered from the first in its zone.
type Link { block: u32, entry: u16, sample: u32 }

// The links are in the order of their blocks.
type Zone { segments: List<Encoded> = [], links: List<Link> = [] }

// The count is of pairs.
type Encoded {
  bytes: List<u8>,
  sample_count: Size,
  last_jump: Number?,
  decoded: ProofOnly<Segment>,
}
  claim bytes.spells(@bytes, @decoded) and @decoded.sample_count() == 2 * @sample_count

fn Encoded.of(segment: Segment) -> Encoded {
  count = segment.jumps.size
  Encoded {
    bytes: encode_tightly(segment),
    sample_count: count,
    last_jump: if count > 0 { segment.jumps.get(count - 1) } else { none },
    decoded: proof_only(segment),
  }
}

fn pack_zone(drafts: [Draft], number: Int, bounds: [Number], text_size: TextSize) -> Zone {
  var gathered = List<Sample>(), owners = List<u32>()
  for block, draft in drafts {
    if drafts.get(block + 4) is some(soon) {
      for i in Int(soon.zones[number])..soon.zones[number + 1] by 5 { soon.samples.prefetch(i) }
    }

    gathered.extend(draft.samples[draft.zones[number]..draft.zones[number + 1]])
    owners.grow_to(gathered.size, u32(block))
  }

  // A key is an offset above an index in `gathered`, and a link is such an index above a key's.
  var keys = List.filled_by(gathered.size, i => (u64(gathered[i].offset) << 32) | u64(i))
  numbers.sort_u64s(edit keys)
  var linked = choose_links(keys)
  numbers.sort_u64s(edit linked)

  var zone = Zone {}, rest = keys[..]
  zone.links = linked.map(link => {
    i = Int(link >> 32)
    Link { block: owners[i], entry: gathered[i].entry, sample: u32.wrap(link) }
  })

  zone_start = number << zone_bits(text_size)
  for start in zone_start..min(zone_start + (1 << zone_bits(text_size)), text_size) by span {
    own = rest[..rest.partition_point(key => zone_start + Int(key >> 32) < start + span)]
    firsts = Marks.of(own.map(key => Offset(Int(key >> 32) % span)))
    jumps = own.map(key => gathered[u32.wrap(key)].jump())
    zone.segments.push(Encoded.of(segment_of(firsts, jumps, bounds, start)))
    rest = rest[own.size..]
  }

  zone
}

fn choose_links(keys: [u64]) -> List<u64> {
  var linked = List.filled(keys.size, u64(0)), count = 0, due = 0
  for sample, key in keys {
    offset = Int(key >> 32)
    linked[count] = (key <<% 32) | u64(sample)
    is_due = Int(offset >= due)
    count += is_due
    due += is_due * (offset + link_spacing - due)
  }

  linked.truncate(count)
  linked
}

// Whether some revision's text has all `size` bytes from this position.
spec fn is_in_one_revision(bounds: [Number], position: Int, size: Int) -> Bool {
  any k in 1..bounds.size { bounds[k - 1] <= position and position + size < bounds[k] }
}

// Returns the segment that starts at this position, with a cell for each revision there.
fn segment_of(take firsts: Marks, jumps: [Number], bounds: [Number], start: Int) -> Segment {
  require start >= 0, start % span == 0

  // A search accepts a match just if it starts and ends within one revision.
  claim if bounds.first() == 0 and bounds.is_sorted() {
    result.starts.ascend() and every position in start..start + span {
      every size: Size {
        result.has_room(position, size) == is_in_one_revision(bounds, position, size)
      }
    }
  }

  earlier = bounds.partition_point(bound => bound <= start)
  later = bounds[earlier..]
  count = later.partition_point(bound => bound < start + span)

  // The cell after the last bound has only the terminator, so nothing fits in it.
  limits: List<Number> = List.filled_by(count + 1, cell => later.get(cell) else 0)
  offsets = later[..count].map(bound => Offset(bound - start))
  segment = Segment {
    firsts,
    jumps: Packed.of(jumps),
    starts: Marks.of(offsets),
    limits: Packed.of(limits),
  }

  prove every position in start..start + span {
    every size: Size {
      if bounds.first() == 0 and bounds.is_sorted() {
        segment.has_room(position, size) == is_in_one_revision(bounds, position, size)
      }
    }
  } by {
    prove position % span == position - start
    segments.rank_is_gap(segment.starts, position - start)
    cell = segment.cell_at(position)
    revision_around(bounds, earlier + cell, position, size)
  }

  segment
}

// How many blocks a core finishes at a time.
const group_size = 16

// Returns the alphabet, and each block's bytes. Each zone's links come with its first sample.
fn finish_blocks(drafts: [Draft], links: [(Number, List<Link>)]) -> (List<u8>, List<List<u8>>) {
  var totals = [0; 256], counts_before = List<[Int; 256]>()
  for block, draft in drafts {
    if block % group_size == 0 { counts_before.push(totals) }
    for symbol in 0..256 { totals[symbol] += draft.counts[symbol] }
  }

  alphabet = List.filled_by(256, symbol => u8(symbol)).filter(symbol => totals[symbol] > 0)
  groups = parallel.filled_by(counts_before.size, group => {
    var targets = copy counts_before[group], smaller = 0
    for symbol in 0..256 {
      targets[symbol] += smaller
      smaller += totals[symbol]
    }

    group_links = gather_links(links, group * group_size)
    var finished = List<List<u8>>(), rest = group_links[..]
    for i, draft in drafts.chunk_up_to(group, group_size) {
      own = rest[..rest.partition_point(link => link >> place_shift == i)]
      rest = rest[own.size..]

      var block = Block {
        entries: draft.entries,
        targets: Packed.of(alphabet.map(symbol => Number(targets[symbol]))),
        links: Packed.of(own.map(link => Number(link & position_mask))),
      }

      for link in own {
        block.entries.mark_linked((link >> position_bits) & (max_entries - 1))
      }

      finished.push(encode_tightly(block))
      for symbol in 0..256 { targets[symbol] += draft.counts[symbol] }
    }

    finished
  })

  var finished = List<List<u8>>()
  for group in take groups { finished.append(group) }
  (alphabet, finished)
}

// A gathered link has its block's place in the group, then 12 bits for its entry, and then its
// sample's number, which is no larger than a position.
const place_shift = position_bits + 12

// Returns the links of the group that starts with this block, in order.
fn gather_links(links: [(Number, List<Link>)], first_block: Int) -> List<Int> {
  var gathered = List<Int>()
  for (first_sample, in_zone) in links {
    for link in in_zone[in_zone.partition_point(link => link.block < first_block)..] {
      place = Int(link.block) - first_block
      if place >= group_size { break }
      sample = first_sample + link.sample
      gathered.push((place << place_shift) | (Int(link.entry) << position_bits) | sample)
    }
  }

  numbers.sort_ints(edit gathered)
  gathered
}

fn encode_tightly<T: bytes.Bytes<bytes.Anywhere>>(value: T) -> List<u8> {
  var encoded = bytes.encode(value)
  encoded.shrink_to_fit()
  encoded
}
