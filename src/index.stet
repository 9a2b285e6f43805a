// An r-index (Gagie, Navarro and Prezza). It counts and locates a phrase in a text that it doesn't
// keep, and decodes only the blocks and segments that the phrase leads to.
part proofs/index

import bytes
import ./answers { Damaged }
import ./blocks { Block, Spot }
import ./columns { Number }
import ./container { Container }
import ./model { Model }
import ./packing { Layout, link_spacing }
import ./segments { Segment, span }

// The container's first parts are the blocks, and then come the segments.
pub data Index {
  container: Container,
  layout: Layout,

  // The program never works this out. Each claim is proved whatever it is, so each holds for the
  // text that was really indexed.
  model: ProofOnly<Model> = proof_only(Model {}),
}

pub fn Index.block_count(self) -> Size { @layout.rows.size - 1 }

pub fn Index.segment_count(self) -> Size { @layout.samples.size - 1 }

pub fn Index.run_count(self) -> Number { @layout.run_count }

pub fn Index.sample_count(self) -> Int {
  claim result <= 2 * @run_count()

  2 * @layout.samples.get(@segment_count())
}

pub fn Index.segment(self, number: Size) -> Segment {
  claim if succeeds { result.starts.ascend() }

  if number >= @segment_count() { fail Damaged {} }
  part = @container.part(@block_count() + number)
  segment = bytes.try_decode<Segment>(part) else fail Damaged {}
  runs = @layout.samples.get(number + 1) - @layout.samples.get(number)
  if segment.firsts.size() != runs or not segment.starts.check_order() { fail Damaged {} }
  segment
}

// A block, with its rows from..to.
type Cursor { block: Block, from: Number, to: Number }

// Whether all that a call has read was saved from the model's text. The claims about a search's
// answers rest on this, and index.tests checks it of what a build saves.
pub spec fn Index.reads_are_right(self) -> Bool {
  is_layout_right(@layout, @model)
    and every Index.cursor(_, _) returned cursor { @is_block_right(cursor) }
}

pub spec fn is_layout_right(layout: Layout, model: Model) -> Bool {
  model.is_sorted()
    and layout.text_size == model.size()
    and every byte in model.text { layout.alphabet.has(byte) }
}

spec fn Index.is_block_right(self, cursor: Cursor) -> Bool { cursor.has_rows_of(@model, @layout) }

spec fn Cursor.has_rows_of(self, model: Model, layout: Layout) -> Bool {
  opaque

  Block { entries, targets, .. } = @block
  (every entry in 0..entries.size() {
    @row(entry + 1) <= model.size()
      and every row in @row(entry)..@row(entry + 1) { model.symbol(row) == entries.symbols[entry] }
  })
    and every column, symbol in layout.alphabet {
      column < targets.size and targets.get(column) == model.target(symbol, @from)
    }
}

// An entry's first row.
spec fn Cursor.row(self, entry: Int) -> Int { @from + @block.entries.total(entry, none) }

spec fn Cursor.has_spot(self, spot: Spot, row: Int) -> Bool {
  @block.entries.is_spot(spot, row - @from, none)
}

fn Index.cursor(self, number: Size) -> Cursor {
  require number < @block_count()

  block = bytes.try_decode<Block>(@container.part(number)) else fail Damaged {}
  Cursor { block, from: @layout.rows.get(number), to: @layout.rows.get(number + 1) }
}

// Moves the cursor to the row's block, and finds the row there.
fn Index.seek(self, edit cursor: Cursor, row: Int) -> Spot {
  claim if succeeds { result.entry < cursor.block.entries.size() }
  claim if succeeds { cursor.has_spot(result, row) }
  claim if succeeds and @reads_are_right() and @is_block_right(old cursor) {
    @is_block_right(cursor)
  }

  wanted = Number.of(row) else fail Damaged {}
  if not (cursor.from <= wanted < cursor.to) {
    cursor = @cursor(@layout.rows.range_with(wanted) else fail Damaged {})
  }

  rows_before = Size.of(wanted - cursor.from) else fail Damaged {}
  cursor.block.entries.seek(rows_before) else fail Damaged {}
}

fn Index.first_target(self, cursor: Cursor, symbol: u8) -> Number {
  claim if succeeds and @is_block_right(cursor) { result == @model.target(symbol, cursor.from) }

  column = @layout.alphabet.find(symbol) else fail Damaged {}
  if column >= cursor.block.targets.size { fail Damaged {} }
  cursor.block.targets.get(column)
}

// Returns how many suffixes sort before the one that's the symbol followed by this row's.
fn Index.step(self, cursor: Cursor, spot: Spot, symbol: u8) -> Number {
  require spot.entry < cursor.block.entries.size()

  spec row = cursor.row(spot.entry) + spot.offset
  claim if succeeds { result <= @layout.text_size }
  claim if succeeds and @is_block_right(cursor) and cursor.has_spot(spot, row) {
    result == @model.target(symbol, row)
      and row < @model.size()
      and @model.symbol(row) == cursor.block.entries.symbols[spot.entry]
  }

  proof spot_has_target(self, cursor, spot, symbol)
  target = @first_target(cursor, symbol) + cursor.block.entries.count_before(spot, symbol)
  if target > @layout.text_size { fail Damaged {} }
  target
}

// The rows whose suffixes start with a phrase.
pub type Matches {
  pub readonly from: Number = 0,
  pub readonly count: Number = 0,
  clue: Clue = Clue {},
}

// How to find the last match. It's `distance` bytes before the last row of some run, and putting
// that run's symbol in front of that row leads to `target`.
type Clue { symbol: u8 = 0, target: Number = 0, distance: Size = 0 }

// Searches backward, narrowing the rows to those that start with more and more of the phrase's end.
pub fn Index.find(self, phrase: Str) -> Matches {
  require not phrase.is_empty()

  claim if succeeds and @reads_are_right() {
    @model.has_in_rows(phrase.bytes, result.from, result.from + result.count)
  }

  proof model.no_text_has_a_marker(phrase)
  proof if @model.is_sorted() { @model.every_row_has_nothing() }
  var cursor = @cursor(0), from: Number = 0, count: Number = @layout.text_size, clue = Clue {}
  for at, symbol in reverse phrase.bytes {
    invariant count > 0
    invariant if @reads_are_right() {
      @is_block_right(cursor) and @model.has_in_rows(phrase.bytes[at..], from, from + count)
    }

    if not @layout.alphabet.has(symbol) {
      proof if @reads_are_right() { @model.lacks_longer(phrase.bytes, at, 0) }
      return Matches {}
    }

    first = @seek(edit cursor, from)
    next_from = @step(cursor, first, symbol)
    last = @seek(edit cursor, from + count - 1)
    is_last_kept = cursor.block.entries.symbols[last.entry] == symbol
    next_to = @step(cursor, last, symbol) + Int(is_last_kept)
    prove if @reads_are_right() { @model.has_in_rows(phrase.bytes[at..], next_from, next_to) } by {
      @model.next_target(symbol, from + count - 1)
      prove phrase.bytes[at..][1..] == phrase.bytes[at + 1..]
      @model.narrows(phrase.bytes[at..], from, from + count)
    }

    if next_to == next_from {
      proof if @reads_are_right() { @model.lacks_longer(phrase.bytes, at, next_to) }
      return Matches {}
    }

    if not (next_from < next_to <= @layout.text_size) { fail Damaged {} }

    // The last row that has this symbol either is the last row, or ends a run. In the first step
    // it's sure to end one.
    if not is_last_kept or at == phrase.size - 1 {
      clue = Clue { symbol, target: next_to - 1, distance: at + 1 }
    }

    (from, count) = (next_from, next_to - next_from)
  }

  Matches { from, count, clue }
}

// Returns the position of the match in the last row.
pub fn Index.last_position(self, matches: Matches) -> Number {
  require matches.count > 0

  anchor = @anchor_for_run((@row_of(matches.clue) + 1) % @layout.text_size)
  after = anchor.position(@segment(anchor.segment))
  segment = @segment(after / span)
  end_of_run = @layout.previous(segment, after, segment.firsts.count_up_to(after % span))
  Number.of(end_of_run - matches.clue.distance) else fail Damaged {}
}

// Undoes the clue's step.
fn Index.row_of(self, clue: Clue) -> Number {
  var low: Size = 0, high = @block_count()
  while high - low > 1 {
    middle = (low + high) / 2
    is_reached = @first_target(@cursor(middle), clue.symbol) <= clue.target
    if is_reached { low = middle } else { high = middle }
  }

  cursor = @cursor(low)
  rank = Size.of(clue.target - @first_target(cursor, clue.symbol)) else fail Damaged {}
  spot = cursor.block.entries.seek_symbol(rank, clue.symbol) else fail Damaged {}
  Number.of(cursor.from + cursor.block.entries.rows_before(spot)) else fail Damaged {}
}

// Steps back in the text from a row that starts a run, until it reaches one that's linked.
fn Index.anchor_for_run(self, first_row: Number) -> Anchor {
  claim if succeeds { result.distance < link_spacing }

  var cursor = @cursor(0), row = first_row
  for distance in 0..link_spacing {
    spot = @seek(edit cursor, row)
    if spot.offset == 0 and cursor.block.link(spot.entry) is some(sample) {
      return @anchor(first_row, sample, distance)
    }

    row = @step(cursor, spot, cursor.block.entries.symbols[spot.entry])
  }

  fail Damaged {}
}

// A row whose position is a known distance after one of a segment's samples.
pub data Anchor { row: Number, segment: Size, sample: Size, distance: Size }

fn Index.anchor(self, row: Number, sample: Number, distance: Size) -> Anchor {
  segment = @layout.samples.range_with(sample) else fail Damaged {}
  Anchor { row, segment, sample: sample - @layout.samples.get(segment), distance }
}

pub fn Anchor.position(self, segment: Segment) -> Number {
  if @sample >= segment.firsts.size() { fail Damaged {} }
  start = Number.of(@segment.checked_mul(span) else fail Damaged {}) else fail Damaged {}
  Number.of(start + segment.firsts.get(@sample) + @distance) else fail Damaged {}
}

// Some of the matches, from the one numbered `first`, which all follow the same `distance` bytes.
// With those put in front, they're the rows from `from`.
type Detour { first: Number, from: Number, count: Number, distance: Size }

fn is_longer(a: Detour, b: Detour) -> Bool { a.count > b.count }

// How many stretches without anchors are worth a look, at most.
const max_detours = 256

// Returns matches whose positions are known, so that many walks can run side by side. Their rows
// are numbered from the first match, in ascending order, and few are under `spacing` apart.
pub fn Index.anchors(self, matches: Matches, spacing: u16) -> List<Anchor> {
  claim never panics

  var cursor = @cursor(0), anchors = List<Anchor>(), detours = Heap<Detour>()
  detours.push(
    Detour { first: 0, from: matches.from, count: matches.count, distance: 0 },
    is_longer,
  )

  // A long run has no samples inside it, but its rows part further back in the text.
  for round in 0..max_detours {
    invariant every waiting in detours.items() { waiting.distance <= round }

    detour = detours.pop(is_longer) else break
    for next in @explore(
      edit cursor,
      detour,
      spacing,
      4 * Int(spacing) + matches.count / 128,
      edit anchors,
    ) {
      invariant every waiting in detours.items() { waiting.distance <= round + 1 }

      if next.count > matches.count / max_detours { detours.push(next, is_longer) }
    }
  }

  anchors.sorted_by(anchor => anchor.row)
}

// Adds the anchors among the detour's rows, and returns a detour for each long run there. A run
// without a link costs more, so it's used only after `patience` rows with none.
fn Index.explore(
  self,
  edit cursor: Cursor,
  detour: Detour,
  spacing: u16,
  patience: Size,
  edit anchors: List<Anchor>,
) -> List<Detour> {
  require detour.distance < max_detours

  claim never panics
  claim if succeeds {
    every next in result { next.distance == detour.distance + 1 }
  }

  var further = List<Detour>(), done: Number = 0, due: Int = spacing
  while done < detour.count {
    invariant 0 <= due <= done + spacing
    invariant every next in further { next.distance == detour.distance + 1 }

    var spot = @seek(edit cursor, detour.from + done)
    entries = cursor.block.entries
    while done < detour.count and spot.entry < entries.size() {
      invariant 0 <= due <= done + spacing
      invariant every next in further { next.distance == detour.distance + 1 }

      first = Number.of(detour.first + done) else fail Damaged {}
      if done >= due and spot.offset == 0 and cursor.block.link(spot.entry) is some(sample) {
        anchors.push(@anchor(first, sample, detour.distance))
        due = done + spacing
      } else if done > due + patience and entries.starts_new_symbol(spot.entry) {
        found = @anchor_for_run(Number.of(detour.from + done) else fail Damaged {})
        anchors.push(Anchor { ..found, row: first, distance: found.distance + detour.distance })
        due = done + spacing
      }

      count = min(Int(entries.length(spot.entry)) - spot.offset, detour.count - done)
      if count <= 0 { fail Damaged {} }
      if count > 2 * Int(spacing) {
        from = @step(cursor, spot, entries.symbols[spot.entry])
        add_detour(edit further, Detour { first, from, count, distance: detour.distance + 1 })
      }

      done += count
      spot = Spot { entry: spot.entry + 1, offset: 0 }
    }
  }

  further
}

// Joins the entries of one run again.
fn add_detour(edit detours: List<Detour>, next: Detour) {
  proved require every detour in detours { detour.distance == next.distance }

  claim every detour in detours { detour.distance == next.distance }

  if edit detours.last() is some(last)
      and (last.first + last.count, last.from + last.count) == (next.first, next.from) {
    last.count = Number.of(last.count + next.count) else fail Damaged {}
  } else {
    detours.push(next)
  }
}
