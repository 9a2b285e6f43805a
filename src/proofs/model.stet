// Why a backward search works.
part of model

// A byte that the phrase lacks divides a search in two.
proof fn count_divides(first: [u8], second: [u8], phrase: [u8], size: Int) {
  require phrase.size > 0, not phrase.has(separator), 0 <= size <= first.size + 1 + second.size

  claim range_list(0, size).count(at => appears_at(first + [separator] + second, phrase, at))
    == range_list(0, min(size, first.size)).count(at => appears_at(first, phrase, at))
      + range_list(0, max(size - first.size - 1, 0)).count(at => appears_at(second, phrase, at))

  if size > 0 {
    count_divides(first, second, phrase, size - 1)
    match_divides(first, second, phrase, size - 1)
  }
}

proof fn match_divides(first: [u8], second: [u8], phrase: [u8], at: Int) {
  require phrase.size > 0, not phrase.has(separator), at >= 0

  spec whole = first + [separator] + second
  claim appears_at(whole, phrase, at)
    == (appears_at(first, phrase, at) or appears_at(second, phrase, at - first.size - 1))
}

proof fn counts_add_up(revisions: [Text], phrase: [u8], rest: [u8]) {
  require phrase.size > 0, not phrase.has(separator)

  claim plain_count(joined(revisions) + rest, phrase)
    == revisions.sum(revision => plain_count(revision.bytes, phrase)) + plain_count(rest, phrase)

  if revisions.last() is some(last) {
    (earlier, later) = (revisions[..revisions.size - 1], last.bytes + [separator] + rest)
    counts_add_up(earlier, phrase, later)
    count_divides(last.bytes, rest, phrase, later.size)
    prove joined(revisions) + rest == joined(earlier) + later
  }
}

pub proof fn Model.at_row(self, row: Int) {
  require @is_sorted(), 0 <= row < @size()

  claim 0 <= @position(row) < @size() and @row(@position(row)) == row
  claim 0 <= @back(row) < @size() and @position(@back(row)) == @before(@position(row))
  claim @symbol(row) == @text[@before(@position(row))]
  claim (@symbol(row) == terminator) == (@position(row) == 0)
}

pub proof fn Model.at_position(self, position: Int) {
  require @is_sorted(), 0 <= position < @size()

  claim 0 <= @row(position) < @size() and @position(@row(position)) == position
  claim (@text[position] == terminator) == (position == @size() - 1)
}

// The row from which a step back leads to this one.
spec fn Model.forward(self, row: Int) -> Int {
  @row(if @position(row) == @size() - 1 { 0 } else { @position(row) + 1 })
}

proof fn Model.count_back_below(self, limit: Int) {
  require @is_sorted(), 0 <= limit <= @size()

  spec all = range_list(0, @size())
  claim all.count(own => @back(own) < limit) == limit

  if limit > 0 {
    @count_back_below(limit - 1)
    last = @forward(limit - 1)
    count_differs_at(all, last, own => @back(own) < limit, own => @back(own) < limit - 1)
  }
}

pub proof fn Model.back_is_target(self, row: Int) {
  require @is_sorted(), 0 <= row < @size()

  claim @back(row) == @target(@symbol(row), row)

  @count_back_below(@back(row))

  // A row's number is how many rows come before it, and those are the ones that `target` counts.
  prove every own in 0..@size() {
    (@back(own) < @back(row)) == @precedes(own, @symbol(row), row)
  }
}

pub proof fn Model.next_target(self, symbol: Int, row: Int) {
  require 0 <= row < @size()

  claim @target(symbol, row + 1) == @target(symbol, row) + Int(@symbol(row) == symbol)

  all = range_list(0, @size())
  count_differs_at(
    all,
    row,
    own => @precedes(own, symbol, row + 1),
    own => @precedes(own, symbol, row),
  )
}

proof fn Model.is_below_target(self, own: Int, symbol: Int, row: Int) {
  require @is_sorted(), 0 <= own < @size()

  claim (@back(own) < @target(symbol, row)) == @precedes(own, symbol, row)

  @back_is_target(own)
  if @precedes(own, symbol, row) { @next_target(@symbol(own), own) }
}

pub proof fn Model.every_row_has_nothing(self) {
  require @is_sorted()

  claim @has_in_rows([], 0, @size())
}

// One step of the search.
pub proof fn Model.narrows(self, phrase: [u8], from: Int, to: Int) {
  require @is_sorted(),
    phrase.size > 0,
    phrase[0] != terminator,
    @has_in_rows(phrase[1..], from, to)

  spec low = @target(phrase[0], from)
  spec high = @target(phrase[0], to)
  claim @has_in_rows(phrase, low, high)

  prove every at in 0..@size() { appears_at(@text, phrase, at) == (low <= @row(at) < high) } by {
    @is_below_target(@forward(@row(at)), phrase[0], from)
    @is_below_target(@forward(@row(at)), phrase[0], to)
  }
}

// A phrase isn't there if its end isn't.
pub proof fn Model.lacks_longer(self, phrase: [u8], skipped: Int, row: Int) {
  require 0 <= skipped < phrase.size
  require not @text.has(phrase[skipped]) or @has_in_rows(phrase[skipped..], row, row)

  claim @has_in_rows(phrase, 0, 0)

  prove every at in 0..@size() { not appears_at(@text, phrase, at) } by {
    if appears_at(@text, phrase, at) { prove @text[at + skipped] == phrase[skipped] }
  }
}

proof fn Model.count_in_rows(self, from: Int, to: Int) {
  require @is_sorted(), 0 <= from <= to <= @size()

  spec all = range_list(0, @size())
  claim all.count(at => from <= @row(at) < to) == to - from

  if from < to {
    @count_in_rows(from, to - 1)
    last = @position(to - 1)
    count_differs_at(all, last, at => from <= @row(at) < to, at => from <= @row(at) < to - 1)
  }
}

pub proof fn Model.rows_are_count(self, phrase: [u8], from: Int, to: Int) {
  require @is_sorted(), @has_in_rows(phrase, from, to)

  claim plain_count(@text, phrase) == to - from

  @count_in_rows(from, to)
}

// A jump changes only where a run starts.
pub proof fn Model.keeps_jump(self, position: Int) {
  require @is_sorted(), 0 <= position < @size(), not @starts_run(position)

  claim position > 0 and @jump(position) == @jump(position - 1)

  row = @row(position)
  @back_is_target(row)
  @next_target(@symbol(row), row - 1)

  // Neighbors in a run are still neighbors after a step back.
  prove @back(row) == @back(row - 1) + 1
}

// What a row that has the phrase says about the text.
pub proof fn Model.match_in_row(self, phrase: [u8], from: Int, to: Int, row: Int) {
  require @is_sorted(), @has_in_rows(phrase, from, to), from <= row < to, phrase.size > 0

  claim 0 <= @position(row) < @size() and @text[@position(row)] == phrase[0]
}

pub proof fn Model.matches_by_row(self, phrase: [u8], from: Int, to: Int) {
  require @has_in_rows(phrase, from, to)

  claim 0 <= from <= to <= @size()
  claim every at: Size {
    @has_match(phrase, at) == (at < @size() and from <= @row(at) < to)
  }
}

pub proof fn Model.matches_in_revision(self, phrase: [u8], start: Int, end: Int) {
  require @is_revision(start, end), phrase.size > 0, not phrase.has(separator)

  claim every at in 0..@size() { (@revision(at) == @revision(start)) == (start <= at <= end) }

  claim every at in start..end + 1 {
    @has_match(phrase, at) == appears_at(@text[start..end], phrase, at - start)
  }
}
