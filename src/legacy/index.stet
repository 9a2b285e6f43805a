// An r-index (Gagie, Navarro and Prezza). It counts and locates a phrase in a text that it doesn't
// keep, and each of its columns has one entry for each run.
import bytes { Bytes }
import ../columns { Ascending, Number, Packed }
import ../answers { Damaged }

// This leaves room for a byte above a row in one Number.
pub type TextSize = Int where 1 <= it < 1 << 48

pub type Index {
  pub readonly text_size: TextSize,  // It includes the terminator.

  // These three list the runs by symbol, and then by row.
  keys: Ascending,     // The run's symbol and first row, as `key` joins them.
  targets: Ascending,  // The row of its first suffix with the symbol put in front. Then text_size.
  links: Packed,       // Which samples are those at the boundary after the run.

  // These two are the position samples, a pair for each boundary between runs. The last run counts
  // as coming before the first.
  firsts: Ascending,  // The position of the row after the boundary.
  jumps: Packed,      // The position of the row before it, as a distance forward from that one.
}
  where targets.size() == keys.size() + 1,
    links.size == keys.size(),
    firsts.size() == keys.size(),
    jumps.size == keys.size()

pub Index is Bytes

fn key(symbol: u8, row: Number, text_size: TextSize) -> Int { Int(symbol) * text_size + row }

pub fn Index.run_count(self) -> Size { @keys.size() }

pub fn Index.sample_count(self) -> Int {
  claim result <= 2 * @run_count()

  @firsts.size() + @jumps.size
}

// The rows whose suffixes start with a phrase. If there are any, `last` is the last one's position.
pub type Matches { pub readonly count: Size, last: Number }

// Searches backward, narrowing the rows to those that start with more and more of the phrase's end.
pub fn Index.find(self, phrase: Str) -> Matches {
  require not phrase.is_empty()

  // The first step starts from the very last row, which ends a run, and so has a sample.
  var from: Number = 0, to: Number = @text_size, last: Number = 0
  for symbol in reverse phrase.bytes {
    (next_from, _) = @step(symbol, from)
    (next_to, ended_run) = @step(symbol, to)
    if next_from == next_to { return Matches { count: 0, last: 0 } }

    // The last row that has this symbol either is the last row, or ends a run.
    if ended_run is some(run) { last = @last_position(run) }
    if not (next_from < next_to <= @text_size) or last == 0 { fail Damaged {} }
    (from, to, last) = (next_from, next_to, last - 1)
  }

  Matches { count: to - from, last }
}

// Returns how many suffixes sort before the one that's the symbol followed by this row's. Also
// returns the latest run before this symbol and row, unless that run continues into the row.
fn Index.step(self, symbol: u8, row: Number) -> (Number, Size?) {
  wanted = key(symbol, row, @text_size)
  run = Size.of(@keys.count_below(wanted) - 1) else return (0, none)
  target = @targets.get(run) + (wanted - @keys.get(run))
  end = @targets.get(run + 1)
  if target >= end { return (end, run) }
  (Number.of(target) else fail Damaged {}, none)
}

fn Index.last_position(self, run: Size) -> Number {
  require run < @run_count()

  boundary = @links.get(run)
  if boundary >= @run_count() { fail Damaged {} }
  @jump(@firsts.get(boundary), boundary)
}

// Calls `visit` with the position of each match, in no useful order.
pub fn Index.each_position<E>(self, matches: Matches, visit: fn(Number) fails E) {
  var position = matches.last
  for _ in 0..matches.count {
    visit(position)

    // Rows that are neighbors in a run stay neighbors when its symbol is put in front of both. So
    // the row before this one is as far away in the text as it is at the latest sampled position.
    boundary = Size.of(@firsts.count_below(position + 1) - 1) else fail Damaged {}
    position = @jump(position, boundary)
  }
}

// Moves forward by a boundary's jump, going around the end of the text if need be.
fn Index.jump(self, position: Number, boundary: Size) -> Number {
  require boundary < @run_count()

  var target = position + @jumps.get(boundary)
  if target >= @text_size { target -= @text_size }
  if target >= @text_size { fail Damaged {} }
  target
}
