// Why a backward search works.
part of model

// A byte that the phrase lacks divides a search in two.
proof fn count_divides(first: [u8], second: [u8], phrase: [u8], size: Int) {
  require phrase.size > 0, not phrase.has(separator), 0 <= size <= first.size + 1 + second.size

  claim range_list(0, size).count(at => appears_at(first + [separator] + second, phrase, at))
    == range_list(0, min(size, first.size)).count(at => appears_at(first, phrase, at))
      + range_list(0, max(size - first.size - 1, 0)).count(at => appears_at(second, phrase, at))

  if size > 0 {
    count_divides(first, second, phrase, size - 1)
    match_divides(first, second, phrase, size - 1)
  }
}

proof fn match_divides(first: [u8], second: [u8], phrase: [u8], at: Int) {
  require phrase.size > 0, not phrase.has(separator), at >= 0

  spec whole = first + [separator] + second
  claim appears_at(whole, phrase, at)
    == (appears_at(first, phrase, at) or appears_at(second, phrase, at - first.size - 1))

  if at <= first.size < at + phrase.size { prove whole[first.size] != phrase[first.size - at] }
}

proof fn counts_add_up(revisions: [Text], phrase: [u8], rest: [u8]) {
  require phrase.size > 0, not phrase.has(separator)

  claim plain_count(joined(revisions) + rest, phrase)
    == revisions.sum(revision => plain_count(revision.bytes, phrase)) + plain_count(rest, phrase)

  if revisions.last() is some(last) {
    (earlier, later) = (revisions[..revisions.size - 1], last.bytes + [separator] + rest)
    counts_add_up(earlier, phrase, later)
    count_divides(last.bytes, rest, phrase, later.size)
    prove joined(revisions) + rest == joined(earlier) + later
  }
}

pub proof fn Model.at_row(self, row: Int) {
  require @is_sorted(), 0 <= row < @size()

  claim 0 <= @position(row) < @size() and @row(@position(row)) == row
  claim 0 <= @back(row) < @size() and @position(@back(row)) == @before(@position(row))
  claim @symbol(row) == @text[@before(@position(row))]
  claim (@symbol(row) == terminator) == (@position(row) == 0)
}

pub proof fn Model.at_position(self, position: Int) {
  require @is_sorted(), 0 <= position < @size()

  claim 0 <= @row(position) < @size() and @position(@row(position)) == position
  claim (@text[position] == terminator) == (position == @size() - 1)
}

proof fn Model.keeps_order(self, a: Int, b: Int) {
  require @is_sorted(), 0 <= a < @size(), 0 <= b < @size()

  claim (@back(a) < @back(b)) == @precedes(a, @symbol(b), b)
  claim (@back(a) == @back(b)) == (a == b)

  prove if @precedes(a, @symbol(b), b) { @back(a) < @back(b) }
  prove if @precedes(b, @symbol(a), a) { @back(b) < @back(a) }
}

// The row from which a step back leads to this one.
spec fn Model.forward(self, row: Int) -> Int {
  @row(if @position(row) == @size() - 1 { 0 } else { @position(row) + 1 })
}

proof fn Model.forward_and_back(self, row: Int) {
  require @is_sorted(), 0 <= row < @size()

  claim 0 <= @forward(row) < @size() and @back(@forward(row)) == row
  claim @symbol(@forward(row)) == @text[@position(row)]

  @at_row(row)
  @at_position(if @position(row) == @size() - 1 { 0 } else { @position(row) + 1 })
  @at_row(@forward(row))
}

proof fn Model.count_back_below(self, limit: Int) {
  require @is_sorted(), 0 <= limit <= @size()

  spec all = range_list(0, @size())
  claim all.count(own => @back(own) < limit) == limit

  if limit == 0 {
    prove every own in 0..@size() { @back(own) >= 0 } by { @at_row(own) }
  } else {
    @count_back_below(limit - 1)
    @forward_and_back(limit - 1)
    last = @forward(limit - 1)
    prove every own in 0..@size() { own == last or @back(own) != limit - 1 } by {
      @keeps_order(own, last)
    }

    count_differs_at(all, last, own => @back(own) < limit, own => @back(own) < limit - 1)
  }
}

pub proof fn Model.back_is_target(self, row: Int) {
  require @is_sorted(), 0 <= row < @size()

  claim @back(row) == @target(@symbol(row), row)

  @at_row(row)
  @count_back_below(@back(row))
  prove every own in 0..@size() {
    (@back(own) < @back(row)) == @precedes(own, @symbol(row), row)
  } by {
    @keeps_order(own, row)
  }

  count_same(
    range_list(0, @size()),
    own => @back(own) < @back(row),
    own => @precedes(own, @symbol(row), row),
  )
}

pub proof fn Model.next_target(self, symbol: Int, row: Int) {
  require 0 <= row < @size()

  claim @target(symbol, row + 1) == @target(symbol, row) + Int(@symbol(row) == symbol)

  all = range_list(0, @size())
  count_differs_at(
    all,
    row,
    own => @precedes(own, symbol, row + 1),
    own => @precedes(own, symbol, row),
  )
}

proof fn Model.targets_ascend(self, symbol: Int, row: Int, later_symbol: Int, later_row: Int) {
  require symbol < later_symbol or (symbol == later_symbol and row <= later_row)

  claim @target(symbol, row) <= @target(later_symbol, later_row)

  prove range_list(0, @size()).count(own => @precedes(own, symbol, row))
    <= range_list(0, @size()).count(own => @precedes(own, later_symbol, later_row))
}

proof fn Model.is_below_target(self, own: Int, symbol: Int, row: Int) {
  require @is_sorted(), 0 <= own < @size()

  claim (@back(own) < @target(symbol, row)) == @precedes(own, symbol, row)

  @back_is_target(own)
  if @precedes(own, symbol, row) {
    @next_target(@symbol(own), own)
    @targets_ascend(@symbol(own), own + 1, symbol, row)
  } else {
    @targets_ascend(symbol, row, @symbol(own), own)
  }
}

pub proof fn Model.every_row_has_nothing(self) {
  require @is_sorted()

  claim @has_in_rows([], 0, @size())

  prove every at in 0..@size() { 0 <= @row(at) < @size() } by { @at_position(at) }
}

proof fn appears_by_parts(text: [u8], phrase: [u8], at: Int) {
  require phrase.size > 0, 0 <= at < text.size

  claim appears_at(text, phrase, at)
    == (text[at] == phrase[0] and appears_at(text, phrase[1..], at + 1))

  if text[at] == phrase[0] and appears_at(text, phrase[1..], at + 1) {
    prove every k in 1..phrase.size { text[at + k] == phrase[k] } by {
      prove text[at + 1 + (k - 1)] == phrase[1..][k - 1]
    }
  }
}

// One step of the search.
pub proof fn Model.narrows(self, phrase: [u8], from: Int, to: Int) {
  require @is_sorted(),
    phrase.size > 0,
    phrase[0] != terminator,
    @has_in_rows(phrase[1..], from, to)

  spec low = @target(phrase[0], from)
  spec high = @target(phrase[0], to)
  claim @has_in_rows(phrase, low, high)

  @targets_ascend(phrase[0], from, phrase[0], to)
  prove every at in 0..@size() { appears_at(@text, phrase, at) == (low <= @row(at) < high) } by {
    @at_position(at)
    @forward_and_back(@row(at))
    @is_below_target(@forward(@row(at)), phrase[0], from)
    @is_below_target(@forward(@row(at)), phrase[0], to)
    appears_by_parts(@text, phrase, at)
    if at + 1 < @size() { @is_match(phrase[1..], from, to, at + 1) }
  }
}

pub proof fn Model.is_match(self, phrase: [u8], from: Int, to: Int, at: Int) {
  require @has_in_rows(phrase, from, to)

  claim 0 <= from <= to <= @size()
  claim if 0 <= at < @size() { appears_at(@text, phrase, at) == (from <= @row(at) < to) }
}

// A phrase isn't there if its end isn't.
pub proof fn Model.lacks_longer(self, phrase: [u8], skipped: Int, row: Int) {
  require 0 <= skipped < phrase.size
  require not @text.has(phrase[skipped]) or @has_in_rows(phrase[skipped..], row, row)

  claim @has_in_rows(phrase, 0, 0)

  prove every at in 0..@size() { not appears_at(@text, phrase, at) } by {
    if appears_at(@text, phrase, at) {
      prove @text[at + skipped] == phrase[skipped]
      prove appears_at(@text, phrase[skipped..], at + skipped)
      @is_match(phrase[skipped..], row, row, at + skipped)
    }
  }
}

proof fn Model.count_in_rows(self, from: Int, to: Int) {
  require @is_sorted(), 0 <= from <= to <= @size()

  spec all = range_list(0, @size())
  claim all.count(at => from <= @row(at) < to) == to - from

  if from < to {
    @count_in_rows(from, to - 1)
    @at_row(to - 1)
    last = @position(to - 1)
    prove every at in 0..@size() { at == last or @row(at) != to - 1 } by { @at_position(at) }
    count_differs_at(all, last, at => from <= @row(at) < to, at => from <= @row(at) < to - 1)
  }
}

pub proof fn Model.rows_are_count(self, phrase: [u8], from: Int, to: Int) {
  require @is_sorted(), @has_in_rows(phrase, from, to)

  claim plain_count(@text, phrase) == to - from

  @count_in_rows(from, to)
  count_same(
    range_list(0, @size()),
    at => appears_at(@text, phrase, at),
    at => from <= @row(at) < to,
  )
}

// A jump changes only where a run starts.
pub proof fn Model.keeps_jump(self, position: Int) {
  require @is_sorted(), 0 <= position < @size(), not @starts_run(position)

  claim position > 0 and @jump(position) == @jump(position - 1)

  @at_position(position)
  row = @row(position)
  @at_row(row)
  @at_row(row - 1)
  @back_is_target(row)
  @back_is_target(row - 1)
  @next_target(@symbol(row), row - 1)
  prove position > 0
  @at_position(position - 1)
  @at_row(@back(row))
  prove @row(position - 1) == @back(row) and @back(row) == @back(row - 1) + 1
}

pub proof fn Model.jumps_to_row_before(self, row: Int) {
  require @is_sorted(), 0 <= row < @size()

  spec landing = @position(row) + @jump(@position(row))
  claim @position(@before(row)) == if landing < @size() { landing } else { landing - @size() }

  @at_row(row)
  @at_row(@before(row))
}

// What a row that has the phrase says about the text.
pub proof fn Model.match_in_row(self, phrase: [u8], from: Int, to: Int, row: Int) {
  require @is_sorted(), @has_in_rows(phrase, from, to), from <= row < to, phrase.size > 0

  claim 0 <= @position(row) < @size() and @text[@position(row)] == phrase[0]

  @is_match(phrase, from, to, @position(row))
  @at_row(row)
  prove @text[@position(row) + 0] == phrase[0]
}

pub proof fn Model.matches_by_row(self, phrase: [u8], from: Int, to: Int) {
  require @has_in_rows(phrase, from, to)

  claim 0 <= from <= to <= @size()
  claim every at: Size {
    @has_match(phrase, at) == (at < @size() and from <= @row(at) < to)
  } by {
    @is_match(phrase, from, to, at)
  }
}

proof fn Model.revisions_ascend(self, first: Int, second: Int) {
  require 0 <= first <= second <= @size()

  claim @revision(second) == @revision(first) + @text[first..second].count_of(separator)

  prove @text[..second] == @text[..first] + @text[first..second]
}

proof fn Model.is_in_revision(self, start: Int, end: Int, at: Int) {
  require @is_revision(start, end), 0 <= at < @size()

  claim (@revision(at) == @revision(start)) == (start <= at <= end)

  if at < start {
    @revisions_ascend(at, start)
    prove @text[at..start][start - 1 - at] == separator
  } else {
    @revisions_ascend(start, at)
    if at > end { prove @text[start..at][end - start] == separator }
  }
}

proof fn Model.match_is_in_revision(self, phrase: [u8], start: Int, end: Int, at: Int) {
  require @is_revision(start, end), phrase.size > 0, not phrase.has(separator), start <= at <= end

  claim @has_match(phrase, at) == appears_at(@text[start..end], phrase, at - start)

  if end < at + phrase.size { prove @text[at + (end - at)] != phrase[end - at] }
}

pub proof fn Model.matches_in_revision(self, phrase: [u8], start: Int, end: Int) {
  require @is_revision(start, end), phrase.size > 0, not phrase.has(separator)

  claim every at in 0..@size() { (@revision(at) == @revision(start)) == (start <= at <= end) } by {
    @is_in_revision(start, end, at)
  }

  claim every at in start..end + 1 {
    @has_match(phrase, at) == appears_at(@text[start..end], phrase, at - start)
  } by {
    @match_is_in_revision(phrase, start, end, at)
  }
}
