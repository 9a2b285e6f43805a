// An r-index (Gagie, Navarro and Prezza). It counts and locates a phrase in a text that it doesn't
// keep, and decodes only the blocks and segments that the phrase leads to.
part assumptions, proofs/index

import bytes
import ./answers { Damaged }
import ./blocks { Block, Spot }
import ./columns { Number }
import ./container { Container }
import ./model { Model }
import ./packing { Layout, link_spacing }
import ./segments { Offset, Segment, span }

// The container's first parts are the blocks, and then come the segments.
pub data Index {
  container: Container,
  layout: Layout,

  // The program never works this out. Each claim is proved whatever it is, so each holds for the
  // text that was really indexed.
  model: ProofOnly<Model> = proof_only(Model {}),
}

pub fn Index.block_count(self) -> Size { @layout.rows.size - 1 }

pub fn Index.segment_count(self) -> Size { @layout.samples.size - 1 }

pub fn Index.run_count(self) -> Number { @layout.run_count }

pub fn Index.sample_count(self) -> Int {
  claim result <= 2 * @run_count()

  2 * @layout.samples.get(@segment_count())
}

pub fn Index.segment(self, number: Size) -> Segment {
  claim if succeeds { result.starts.ascend() }
  claim if succeeds { @layout.lists(result, number) }

  if number >= @segment_count() { fail Damaged {} }
  part = @container.part(@block_count() + number)
  segment = bytes.try_decode<Segment>(part) else fail Damaged {}
  runs = @layout.samples.get(number + 1) - @layout.samples.get(number)
  if segment.firsts.size() != runs or not segment.starts.check_order() { fail Damaged {} }
  segment
}

// A block, with its rows from..to.
type Cursor { block: Block, from: Number, to: Number }

spec fn Cursor.has_spot(self, spot: Spot, row: Int) -> Bool {
  @block.entries.is_spot(spot, row - @from, none)
}

fn Index.cursor(self, number: Size) -> Cursor {
  require number < @block_count()

  block = bytes.try_decode<Block>(@container.part(number)) else fail Damaged {}
  Cursor { block, from: @layout.rows.get(number), to: @layout.rows.get(number + 1) }
}

// Moves the cursor to the row's block, and finds the row there.
fn Index.seek(self, edit cursor: Cursor, row: Int) -> Spot {
  claim if succeeds { result.entry < cursor.block.entries.size() }
  claim if succeeds { cursor.has_spot(result, row) }
  claim if succeeds and @reads_are_right() and @is_block_right(old cursor) {
    @is_block_right(cursor)
  }

  wanted = Number.of(row) else fail Damaged {}
  if not (cursor.from <= wanted < cursor.to) {
    cursor = @cursor(@layout.rows.range_with(wanted) else fail Damaged {})
  }

  rows_before = Size.of(wanted - cursor.from) else fail Damaged {}
  cursor.block.entries.seek(rows_before) else fail Damaged {}
}

fn Index.first_target(self, cursor: Cursor, symbol: u8) -> Number {
  claim if succeeds and @is_block_right(cursor) { result == @model.target(symbol, cursor.from) }

  column = @layout.alphabet.find(symbol) else fail Damaged {}
  if column >= cursor.block.targets.size { fail Damaged {} }
  cursor.block.targets.get(column)
}

// Returns how many suffixes sort before the one that's the symbol followed by this row's.
fn Index.step(self, cursor: Cursor, spot: Spot, symbol: u8) -> Number {
  require spot.entry < cursor.block.entries.size()

  spec row = cursor.row(spot.entry) + spot.offset
  claim if succeeds { result <= @layout.text_size }
  claim if succeeds and @is_block_right(cursor) and cursor.has_spot(spot, row) {
    result == @model.target(symbol, row)
      and row < @model.size()
      and @model.symbol(row) == cursor.block.entries.symbols[spot.entry]
  }

  proof spot_has_target(self, cursor, spot, symbol)
  target = @first_target(cursor, symbol) + cursor.block.entries.count_before(spot, symbol)
  if target > @layout.text_size { fail Damaged {} }
  target
}

// The rows whose suffixes start with a phrase.
pub type Matches {
  pub readonly from: Number = 0,
  pub readonly count: Number = 0,
  clue: Clue = Clue {},
}

// How to find the last match. It's `distance` bytes before the last row of some run, and putting
// that run's symbol in front of that row leads to `target`.
type Clue { symbol: u8 = 0, target: Number = 0, distance: Size = 0 }

spec fn Clue.leads_to(self, model: Model, row: Int, remaining: Int) -> Bool {
  0 <= @target < model.size()
    and 0 <= model.position(@target) < model.size() - 1
    and model.text[model.position(@target)] == @symbol
    and model.position(row) == model.position(@target) + 1 + remaining - @distance
}

pub spec fn Matches.are_in(self, model: Model) -> Bool {
  @count == 0 or (@from + @count <= model.size() and @clue.leads_to(model, @from + @count - 1, 0))
}

// Searches backward, narrowing the rows to those that start with more and more of the phrase's end.
pub fn Index.find(self, phrase: Str) -> Matches {
  require not phrase.is_empty()

  claim if succeeds and @reads_are_right() {
    @model.has_in_rows(phrase.bytes, result.from, result.from + result.count)
  }

  claim if succeeds and @reads_are_right() { result.are_in(@model) }

  proof model.no_text_has_a_marker(phrase)
  proof if @model.is_sorted() { @model.every_row_has_nothing() }
  var cursor = @cursor(0), from: Number = 0, count: Number = @layout.text_size, clue = Clue {}
  for at, symbol in reverse phrase.bytes {
    invariant count > 0
    invariant if @reads_are_right() {
      @is_block_right(cursor) and @model.has_in_rows(phrase.bytes[at..], from, from + count)
    }

    invariant if @reads_are_right() and at < phrase.size {
      from + count <= @model.size() and clue.leads_to(@model, from + count - 1, at)
    }

    if not @layout.alphabet.has(symbol) {
      proof if @reads_are_right() { @model.lacks_longer(phrase.bytes, at, 0) }
      return Matches {}
    }

    first = @seek(edit cursor, from)
    next_from = @step(cursor, first, symbol)
    last = @seek(edit cursor, from + count - 1)
    is_last_kept = cursor.block.entries.symbols[last.entry] == symbol
    next_to = @step(cursor, last, symbol) + Int(is_last_kept)
    prove if @reads_are_right() { @model.has_in_rows(phrase.bytes[at..], next_from, next_to) } by {
      @model.next_target(symbol, from + count - 1)
      prove phrase.bytes[at..][1..] == phrase.bytes[at + 1..]
      @model.narrows(phrase.bytes[at..], from, from + count)
    }

    if next_to == next_from {
      proof if @reads_are_right() { @model.lacks_longer(phrase.bytes, at, next_to) }
      return Matches {}
    }

    if not (next_from < next_to <= @layout.text_size) { fail Damaged {} }

    // The last row that has this symbol either is the last row, or ends a run. In the first step
    // it's sure to end one.
    if not is_last_kept or at == phrase.size - 1 {
      clue = Clue { symbol, target: next_to - 1, distance: at + 1 }
    }

    prove if @reads_are_right() { clue.leads_to(@model, next_to - 1, at) } by {
      @model.match_in_row(phrase.bytes[at..], next_from, next_to, next_to - 1)
      @model.at_position(@model.position(next_to - 1))
      @model.back_is_target(from + count - 1)
      @model.at_row(from + count - 1)
    }

    (from, count) = (next_from, next_to - next_from)
  }

  Matches { from, count, clue }
}

// Returns the position of the match in the last row.
pub fn Index.last_position(self, matches: Matches) -> Number {
  require matches.count > 0

  claim if succeeds and @reads_are_right() and matches.are_in(@model) {
    result == @model.position(matches.from + matches.count - 1)
  }

  row = @row_of(matches.clue)
  next_row = if row + 1 < @layout.text_size { row + 1 } else { 0 }
  anchor = @anchor_for_run(next_row)
  sampled = @segment(anchor.segment)
  after = anchor.position(sampled)
  proof @anchor_locates(anchor, sampled, next_row)
  segment = @segment(after / span)
  end_of_run = @layout.previous(segment, after)
  proof jump_is_right(segment, @model, @layout, next_row)
  proof if @reads_are_right() and matches.are_in(@model) { @model.at_row(row) }
  Number.of(end_of_run - matches.clue.distance) else fail Damaged {}
}

// Undoes the clue's step.
fn Index.row_of(self, clue: Clue) -> Number {
  claim if succeeds and @reads_are_right() {
    result < @model.size()
      and @model.back(result) == clue.target
      and @model.symbol(result) == clue.symbol
  }

  var low: Size = 0, high = @block_count()
  while high - low > 1 {
    middle = (low + high) / 2
    is_reached = @first_target(@cursor(middle), clue.symbol) <= clue.target
    if is_reached { low = middle } else { high = middle }
  }

  cursor = @cursor(low)
  rank = Size.of(clue.target - @first_target(cursor, clue.symbol)) else fail Damaged {}
  spot = cursor.block.entries.seek_symbol(rank, clue.symbol) else fail Damaged {}
  row = Number.of(cursor.from + cursor.block.entries.rows_before(spot)) else fail Damaged {}
  proof spot_has_target(self, cursor, spot, clue.symbol)
  proof if @reads_are_right() { @model.back_is_target(row) }
  row
}

// Steps back in the text from a row that starts a run, until it reaches one that's linked.
fn Index.anchor_for_run(self, first_row: Number) -> Anchor {
  claim if succeeds { result.distance < link_spacing and result.row == first_row }
  claim if succeeds and @reads_are_right() { @is_anchor_for(result, first_row) }

  var cursor = @cursor(0), row = first_row
  for distance in 0..link_spacing {
    invariant if @reads_are_right() {
      @is_block_right(cursor) and @model.locates(@model.position(row) + distance, first_row)
    }

    spot = @seek(edit cursor, row)
    if spot.offset == 0 and cursor.block.link(spot.entry) is some(sample) {
      proof link_is_right(self, cursor, spot.entry)
      return @anchor(first_row, sample, distance)
    }

    earlier = @step(cursor, spot, cursor.block.entries.symbols[spot.entry])
    proof if @reads_are_right() { @model.back_is_target(row) }

    row = earlier
  }

  fail Damaged {}
}

// A row whose position is a known distance after one of a segment's samples.
pub data Anchor { row: Number, segment: Size, sample: Size, distance: Size }

pub spec fn Index.is_anchor_for(self, anchor: Anchor, row: Int) -> Bool {
  anchor.segment < @segment_count()
    and @model.samples.get(@layout.samples.get(anchor.segment) + anchor.sample) is some(position)
    and @model.locates(position + anchor.distance, row)
}

fn Index.anchor(self, row: Number, sample: Number, distance: Size) -> Anchor {
  claim if succeeds {
    result.row == row
      and result.distance == distance
      and result.segment < @segment_count()
      and @layout.samples.get(result.segment) + result.sample == sample
  }

  segment = @layout.samples.range_with(sample) else fail Damaged {}
  Anchor { row, segment, sample: sample - @layout.samples.get(segment), distance }
}

pub fn Anchor.position(self, segment: Segment) -> Number {
  claim if succeeds { @is_at(segment, result) }

  if @sample >= segment.firsts.size() { fail Damaged {} }
  start = Number.of(@segment.checked_mul(span) else fail Damaged {}) else fail Damaged {}
  Number.of(start + segment.firsts.get(@sample) + @distance) else fail Damaged {}
}

pub spec fn Anchor.is_at(self, segment: Segment, position: Int) -> Bool {
  @sample < segment.firsts.size()
    and position == @segment * span + segment.firsts.mark(@sample) + @distance
}

// Some of the matches, from the one numbered `first`, which all follow the same `distance` bytes.
// With those put in front, they're the rows from `from`.
type Detour { first: Number, from: Number, count: Number, distance: Size }

// `base` is the row of the first match.
spec fn Detour.is_right(self, model: Model, base: Int) -> Bool {
  opaque

  every row in @from..@from + @count {
    model.locates(model.position(row) + @distance, base + @first + row - @from)
  }
}

spec fn are_right(detours: [Detour], model: Model, base: Int) -> Bool {
  every detour in detours { detour.is_right(model, base) }
}

pub spec fn Index.are_anchors(self, anchors: [Anchor], base: Int) -> Bool {
  every anchor in anchors { @is_anchor_for(anchor, base + anchor.row) }
}

fn is_longer(a: Detour, b: Detour) -> Bool { a.count > b.count }

// How many stretches without anchors are worth a look, at most.
const max_detours = 256

// Returns matches whose positions are known, so that many walks can run side by side. Their rows
// are numbered from the first match, in ascending order, and few are under `spacing` apart.
pub fn Index.anchors(self, matches: Matches, spacing: u16) -> List<Anchor> {
  claim never panics
  claim if succeeds and @reads_are_right() { @are_anchors(result, matches.from) }

  var cursor = @cursor(0), anchors = List<Anchor>(), detours = Heap<Detour>()
  whole = Detour { first: 0, from: matches.from, count: matches.count, distance: 0 }
  detours.push(whole, is_longer)

  // A long run has no samples inside it, but its rows part further back in the text.
  for round in 0..max_detours {
    invariant every waiting in detours.items() { waiting.distance <= round }
    invariant if @reads_are_right() {
      @is_block_right(cursor)
        and @are_anchors(anchors, matches.from)
        and are_right(detours.items(), @model, matches.from)
    }

    detour = detours.pop(is_longer) else break
    for next in @explore(edit cursor, matches, detour, spacing, edit anchors) {
      invariant if @reads_are_right() { are_right(detours.items(), @model, matches.from) }

      if next.count > matches.count / max_detours { detours.push(next, is_longer) }
    }
  }

  anchors.sorted_by(anchor => anchor.row)
}

// Adds the anchors among the detour's rows, and returns a detour for each long run there.
fn Index.explore(
  self,
  edit cursor: Cursor,
  matches: Matches,
  detour: Detour,
  spacing: u16,
  edit anchors: List<Anchor>,
) -> List<Detour> {
  require detour.distance < max_detours

  spec starts_right = @is_block_right(old cursor)
    and detour.is_right(@model, matches.from)
    and @are_anchors(old anchors, matches.from)

  claim never panics
  claim if succeeds {
    every next in result { next.distance == detour.distance + 1 }
  }

  claim if succeeds and starts_right and @reads_are_right() {
    @is_block_right(cursor)
      and @are_anchors(anchors, matches.from)
      and are_right(result, @model, matches.from)
  }

  // A run without a link costs more, so it's used only after this many rows with none.
  patience = 4 * Int(spacing) + matches.count / 128
  var further = List<Detour>(), done: Number = 0, due: Int = spacing
  while done < detour.count {
    invariant if starts_right and @reads_are_right() {
      @is_block_right(cursor)
        and @are_anchors(anchors, matches.from)
        and are_right(further, @model, matches.from)
    }

    var spot = @seek(edit cursor, detour.from + done)
    entries = cursor.block.entries
    while done < detour.count and spot.entry < entries.size() {
      invariant done >= detour.count or cursor.row(spot.entry) + spot.offset == detour.from + done
      invariant if starts_right and @reads_are_right() {
        @are_anchors(anchors, matches.from) and are_right(further, @model, matches.from)
      }

      if done >= due
          and @anchor_at(cursor, spot, detour, done, done > due + patience) is some(anchor) {
        anchors.push(anchor)
        due = done + spacing
      }

      count = min(Int(entries.length(spot.entry)) - spot.offset, detour.count - done)
      if count <= 0 { fail Damaged {} }
      if count > 2 * Int(spacing) {
        first = Number.of(detour.first + done) else fail Damaged {}
        from = @step(cursor, spot, entries.symbols[spot.entry])
        next = Detour { first, from, count, distance: detour.distance + 1 }
        prove if starts_right and @reads_are_right() { next.is_right(@model, matches.from) } by {
          detour_goes_on(self, cursor, spot, matches.from, detour, next)
        }

        add_detour(edit further, next)
      }

      done += count
      spot = Spot { entry: spot.entry + 1, offset: 0 }
    }
  }

  further
}

// Returns an anchor for the row that's `done` into the detour, if it has a link. If one is overdue,
// any row that starts a run will do.
inline fn Index.anchor_at(
  self,
  cursor: Cursor,
  spot: Spot,
  detour: Detour,
  done: Number,
  is_overdue: Bool,
) -> Anchor? {
  require spot.entry < cursor.block.entries.size(), detour.distance < max_detours
  proved require cursor.row(spot.entry) + spot.offset == detour.from + done

  claim never panics
  claim if succeeds and result is some(anchor) and @is_block_right(cursor) and @reads_are_right() {
    anchor.row == detour.first + done
      and anchor.distance >= detour.distance
      and @is_anchor_for(
        Anchor { ..anchor, distance: anchor.distance - detour.distance },
        detour.from + done,
      )
  }

  row = Number.of(detour.first + done) else fail Damaged {}
  if spot.offset == 0 and cursor.block.link(spot.entry) is some(sample) {
    return @anchor(row, sample, detour.distance)
  }

  if not (is_overdue and cursor.block.entries.starts_new_symbol(spot.entry)) { return none }
  found = @anchor_for_run(Number.of(detour.from + done) else fail Damaged {})
  Anchor { ..found, row, distance: found.distance + detour.distance }
}

// Joins the entries of one run again.
fn add_detour(edit detours: List<Detour>, next: Detour) {
  proved require every detour in detours { detour.distance == next.distance }

  claim every detour in detours { detour.distance == next.distance }
  claim every model: Model {
    every base: Number {
      if are_right(old detours, model, base) and next.is_right(model, base) {
        are_right(detours, model, base)
      }
    }
  }

  if edit detours.last() is some(last)
      and (last.first + last.count, last.from + last.count) == (next.first, next.from) {
    last.count = Number.of(last.count + next.count) else fail Damaged {}
  } else {
    detours.push(next)
  }
}
