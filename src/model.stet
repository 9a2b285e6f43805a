// The text that an index stands for, and the order of its suffixes. A search never has these, but
// its claims say what it finds in them.
part proofs/model

import ./cutter { separator, terminator }

// Each *row* has one suffix. `positions` says where each row's starts, and `rows` is the reverse.
pub data Model {
  text: List<u8> = [],
  positions: List<Int> = [],
  rows: List<Int> = [],
  samples: List<Int> = [],  // The positions that are sampled, by their numbers.
}

pub spec fn Model.size(self) -> Int { @text.size }

pub spec fn Model.position(self, row: Int) -> Int {
  opaque

  @positions.get(row) else 0
}

pub spec fn Model.row(self, position: Int) -> Int {
  opaque

  @rows.get(position) else 0
}

// Positions and rows both go around in a circle.
pub spec fn Model.before(self, number: Int) -> Int {
  if number == 0 { @size() - 1 } else { number - 1 }
}

// The byte before a row's suffix.
pub spec fn Model.symbol(self, row: Int) -> u8 {
  opaque

  @text.get(@before(@position(row))) else 0
}

// The row of the suffix that starts with that byte.
pub spec fn Model.back(self, row: Int) -> Int {
  opaque

  @row(@before(@position(row)))
}

// Whether each suffix has one row, and they're in the order of their first bytes, and then of what
// follows those.
pub spec fn Model.is_sorted(self) -> Bool {
  opaque

  @size() > 0
    and (every at, byte in @text { (byte == terminator) == (at == @size() - 1) })
    and (every row in 0..@size() {
      0 <= @position(row) < @size() and @row(@position(row)) == row
    })
    and (every at in 0..@size() { 0 <= @row(at) < @size() and @position(@row(at)) == at })
    and every a in 0..@size() {
      every b in 0..@size() {
        if @precedes(a, @symbol(b), b) { @back(a) < @back(b) }
      }
    }
}

// Whether the suffix that's a step back from `own` sorts before the symbol followed by `row`'s.
pub spec fn Model.precedes(self, own: Int, symbol: Int, row: Int) -> Bool {
  @symbol(own) < symbol or (@symbol(own) == symbol and own < row)
}

// How many suffixes sort before the one that's the symbol followed by this row's.
pub spec fn Model.target(self, symbol: Int, row: Int) -> Int {
  opaque

  claim 0 <= result <= @size()

  range_list(0, @size()).count(own => @precedes(own, symbol, row))
}

// Whether the position's row is the first of a run.
pub spec fn Model.starts_run(self, position: Int) -> Bool {
  row = @row(position)
  row == 0 or @symbol(row) != @symbol(row - 1)
}

// How far forward it is from a position to that of the row before, going around the end.
pub spec fn Model.jump(self, position: Int) -> Int {
  opaque

  above = @position(@before(@row(position)))
  if above >= position { above - position } else { above + @size() - position }
}

// The number of the revision that has a position.
pub spec fn Model.revision(self, position: Int) -> Int {
  opaque

  if 0 <= position <= @size() { @text[..position].count_of(separator) } else { -1 }
}

// Whether start..end is one revision's whole text.
pub spec fn Model.is_revision(self, start: Int, end: Int) -> Bool {
  0 <= start <= end < @size()
    and (start == 0 or @text[start - 1] == separator)
    and @text[end] == separator
    and every at in start..end { @text[at] != separator }
}

// Whether it's the row's position. One that's past the end will do too, as a search refuses that.
pub spec fn Model.locates(self, position: Int, row: Int) -> Bool {
  position == @position(row) or position >= @size()
}

// Whether the rows from..to are just those whose suffixes start with the phrase.
pub spec fn Model.has_in_rows(self, phrase: [u8], from: Int, to: Int) -> Bool {
  opaque

  0 <= from <= to <= @size()
    and every at in 0..@size() { appears_at(@text, phrase, at) == (from <= @row(at) < to) }
}

pub spec fn Model.has_match(self, phrase: [u8], position: Int) -> Bool {
  opaque

  position < @size() and appears_at(@text, phrase, position)
}

// What a plain search counts. Matches may overlap.
pub spec fn plain_count(text: [u8], phrase: [u8]) -> Int {
  range_list(0, text.size).count(at => appears_at(text, phrase, at))
}

// The text of an index, apart from the terminator at its end.
pub spec fn joined(revisions: [Text]) -> [u8] {
  last = revisions.last() else return []
  joined(revisions[..revisions.size - 1]) + last.bytes + [separator]
}

// This covers both phrases and revisions, since each is made of Strs.
pub proof fn no_text_has_a_marker(text: Str) {
  claim every byte in text.bytes { byte != separator and byte != terminator }

  prove is_utf8(text.bytes)
}

// So a count in the joined text is that of searching every revision separately.
pub proof fn no_match_spans_two(revisions: [Text], phrase: Str) {
  require not phrase.is_empty()

  claim plain_count(joined(revisions) + [terminator], phrase.bytes)
    == revisions.sum(revision => plain_count(revision.bytes, phrase.bytes))

  no_text_has_a_marker(phrase)
  counts_add_up(revisions, phrase.bytes, [terminator])
}
