// Sorts all the suffixes of a parsed text, and returns the bytes that precede them as runs: its
// run-length Burrows-Wheeler transform. A suffix's place in the sorted order is its *row*.
//
// It first sorts the suffixes of the outlines, and then works down a level at a time. Each suffix
// starts with a tail of a piece, and no tail is a prefix of another, since it ends with its only
// cut. So suffixes are ordered by their tails, and then as in the level above.
import parallel
import ./cutter { Settings, TooLarge }
import ./dictionary { Dictionary }
import ./shards { Batch, Rows }
import ./sorting { Batches }
import ./suffixes
import ./tails

// Consecutive rows whose suffixes follow the same symbol, with the text positions of the first and
// the last. The terminator is at the end of the text, and counts as preceding position 0.
pub data Run { symbol: u32, length: Int, first: Int, last: Int }

// Takes each level's dictionary, and the text as names of the top level's pieces. Cuts the rows
// into stretches, and returns what `pack` makes of each one's runs. Within a stretch, neighbors
// have different symbols.
pub fn of<T: Owned>(
  take levels: List<Dictionary>,
  take outlines: List<u32>,
  settings: Settings,
  pack: pure fn([Run]) -> T,
) -> List<T> {
  require levels.size > 0, outlines.size > 0

  top_spans = levels[levels.size - 1].spans
  text_size = outlines.sum(name => top_spans[name])
  var upper = top_runs(outlines, top_spans, settings)
  while levels.size > 1 {
    dictionary = levels.remove(levels.size - 1)
    upper = expand(dictionary, levels[levels.size - 1].spans, upper, settings, (edit runs) => {
      runs.map(run => run.stored(text_size))
    })
  }

  expand(levels.remove(0), none, upper, settings, (edit runs) => {
    for edit run in runs {
      (run.first, run.last) = (as_end(run.first, text_size) - 1, as_end(run.last, text_size) - 1)
    }

    pack(runs)
  })
}

// The piece before the suffix at position 0 is the last, which ends at the end of the text.
inline fn as_end(position: Int, text_size: Int) -> Int {
  if position == 0 { text_size } else { position }
}

inline fn Run.stored(self, text_size: Int) -> Rows {
  Rows(:run, @symbol, @length, as_end(@first, text_size), as_end(@last, text_size))
}

fn top_runs(take outlines: List<u32>, spans: [Int], settings: Settings) -> List<List<Rows>> {
  if outlines.size > suffixes.max_size { fail TooLarge {} }

  var end = 0
  ends = outlines.map(name => {
    end += spans[name]
    end
  })

  // The first piece occurs only once. With it at the end, suffixes sort as they would in a circle.
  order = suffixes.sort_numbers(outlines[1..] + outlines[..1], spans.size)
  parallel.map(order.chunks(settings.batch_size).list(), indexes => {
    var writer = Writer(indexes.size)
    for i in indexes { writer.add(outlines[i], 1, ends[i], ends[i]) }
    writer.finish().map(run => run.stored(ends[ends.size - 1]))
  })
}

// Turns the runs of a level's pieces into runs of the symbols that those are made of.
fn expand<T: Owned>(
  take dictionary: Dictionary,
  spans: [Int]?,
  take upper: List<List<Rows>>,
  settings: Settings,
  pack: pure fn(edit [Run]) -> T,
) -> List<T> {
  batches = choose_batches(dictionary, upper, settings)
  var (found, ranks) = parallel.both_complete(
    () => tails.find(dictionary, spans, upper, batches, settings),
    () => Ranks.of(dictionary, settings.long_piece),
  )

  spelling = copy dictionary.spelling
  var preceding = Preceding.of(dictionary, upper)
  var whole_rows_before = List.filled(batches.count + 1, 0)
  for shard in found {
    for batch, count in shard.whole_rows { whole_rows_before[batch + 1] += count }
  }

  for batch in 0..batches.count { whole_rows_before[batch + 1] += whole_rows_before[batch] }

  var stretches = List<T>()
  round_size = shards.round_size_for(batches, spelling)
  for first in 0..batches.count by round_size {
    end = min(first + round_size, batches.count)
    packed = parallel.filled_by(end - first, i => {
      cursor = preceding.from(whole_rows_before[first + i])
      var runs = sort_batch(Batch.of(found, first + i, spelling), ranks, cursor)
      if runs.is_empty() { none } else { some(pack(edit runs)) }
    })

    for one in take packed {
      if take one is some(stretch) { stretches.push(stretch) }
    }

    for edit shard in found { shard.end_round() }
    preceding.drop_before(whole_rows_before[end])
  }

  stretches
}

// Batches decide where an index's blocks end. They go only by the pieces that the text uses, so
// that the same text gives the same file, whatever else was read.
fn choose_batches(dictionary: Dictionary, upper: [List<Rows>], settings: Settings) -> Batches {
  var is_used = List.filled(dictionary.count(), false)
  for runs in upper {
    for run in runs { is_used[run.symbol] = true }
  }

  Dictionary { spelling, bytes, bounds, .. } = dictionary
  spacing = settings.batch_size / 64 + 1
  var prefixes = List<u32>(), due = spacing / 2 + 1
  for name in 0..dictionary.count() {
    due -= Int(is_used[name])
    if due > 0 { continue }
    due = spacing
    for at in bounds[name]..bounds[name + 1] - spelling.overlap by spelling.symbol_size {
      prefixes.push(sorting.prefix_at(bytes, at))
    }
  }

  wanted = prefixes.size * spacing / settings.batch_size
  Batches.of(prefixes, wanted)
}

fn sort_batch(batch: Batch, ranks: Ranks, take preceding: Cursor) -> List<Run> {
  order = sorting.order(
    batch.starts.size,
    (i, depth) => batch.key(i, depth),
    (i, _) => { some(ranks.of_tail(try batch.long_offset(i))) },
  )

  (rows, starts) = (batch.rows[..], order.map(i => batch.starts[i]))
  var writer = Writer(rows.size)
  for k, start in starts {
    if starts.get(k + 12) is some(soon) { rows.prefetch(soon) }
    if rows[start].kind is :whole {
      preceding.copy_to(edit writer, rows[start])
      continue
    }

    for run in rows[start..] {
      writer.add(run.symbol, run.length(), run.first(), run.last())
      if run.kind is not :run { break }
    }
  }

  writer.finish()
}

// The order of the long pieces' tails. In text such as "aaa…", comparing them would take quadratic
// time.
type Ranks { pieces: List<(Int, Int, Int)>, ranks: List<u32> }

fn Ranks.of(dictionary: Dictionary, long_piece: Int) -> Ranks {
  var pieces = List<(Int, Int, Int)>(), joined = List<u8>()
  for name in 0..dictionary.count() {
    (start, end) = (dictionary.bounds[name], dictionary.bounds[name + 1])
    if end - start <= long_piece { continue }
    pieces.push((start, end, joined.size))
    joined.extend(dictionary.bytes[start..end])
  }

  if joined.size > suffixes.max_size { fail TooLarge {} }
  var ranks = List.filled(joined.size, u32(0))
  for rank, start in suffixes.sort_bytes(joined) { ranks[start] = u32(rank) }
  Ranks { pieces, ranks }
}

fn Ranks.of_tail(self, offset: Int) -> u32 {
  (start, _, first) = @pieces[@pieces.partition_point(piece => piece.1 <= offset)]
  @ranks[first + offset - start]
}

// The runs of the level above, with each piece replaced by its last symbol before the overlap. So
// these are the runs of the suffixes that start with a whole piece.
type Preceding { stretches: List<List<Rows>>, first_rows: List<Int> }

fn Preceding.of(take dictionary: Dictionary, take stretches: List<List<Rows>>) -> Preceding {
  symbols = parallel.filled_by(dictionary.count(), name => {
    dictionary.symbol_before(dictionary.bounds[name + 1] - dictionary.spelling.overlap)
  })

  stretches.parallel_each((_, edit runs) => {
    for edit run in runs { run.symbol = symbols[run.symbol] }
  })

  var first_rows: List<Int> = [0]
  for count in parallel.map(stretches, runs => runs.sum(run => run.length())) {
    first_rows.push(first_rows[first_rows.size - 1] + count)
  }

  Preceding { stretches, first_rows }
}

fn Preceding.drop_before(edit self, row: Int) {
  for k, edit runs in @stretches {
    if @first_rows[k + 1] <= row { runs = [] }
  }
}

// The runs that are left, of which the first has had `used` of its rows copied.
type Cursor { runs: [Rows] = [], later: [List<Rows>] = [], used: Int = 0 }

fn Preceding.from(self, row: Int) -> Cursor {
  stretch = @first_rows.partition_point(first => first <= row) - 1
  runs = @stretches.get(stretch) else return Cursor {}
  var at = 0, used = row - @first_rows[stretch]
  while used >= runs[at].length() {
    used -= runs[at].length()
    at += 1
  }

  Cursor { runs: runs[at..], later: @stretches[stretch + 1..], used }
}

// Copies the runs of a whole piece's rows. Where those cut a run, the position is the piece's own.
inline fn Cursor.copy_to(edit self, edit writer: Writer, whole: Rows) {
  var left = whole.length()
  while left > 0 {
    if @runs.is_empty() { (@runs, @later) = (@later[0], @later[1..]) }
    run = @runs[0]
    first = if @used == 0 { run.first() } else { whole.first() }
    length = min(run.length() - @used, left)
    left -= length
    writer.add(run.symbol, length, first, if left == 0 { whole.last() } else { run.last() })

    is_finished = Int(@used + length == run.length())
    (@runs, @used) = (@runs[is_finished..], (@used + length) * (1 - is_finished))
  }
}

const growth = 128
const no_run = Run { symbol: 0, length: 0, first: 0, last: 0 }

// Takes the rows in order, and joins them into runs. About half start a new one, which is too
// irregular to branch on.
type Writer { runs: List<Run>, current: Int = -1, symbol: Int = -1, length: Int = 0 }

fn Writer.new(room: Size) -> Writer {
  var runs = List<Run>()
  runs.reserve(room + growth)
  Writer { runs }
}

inline fn Writer.add(edit self, symbol: u32, length: Int, first: Int, last: Int) {
  if @current + 1 >= @runs.size { @runs.grow_by(growth, no_run) }
  @runs[@current + 1].first = first

  is_new = Int(symbol != @symbol)
  @current += is_new
  (@symbol, @length) = (symbol, (@length & (is_new - 1)) + length)
  edit run = @runs[@current]
  (run.symbol, run.length, run.last) = (symbol, @length, last)
}

fn Writer.finish(take self) -> List<Run> {
  @runs.truncate(@current + 1)
  take @runs
}
