// Finds the different tails of one level's pieces, and the rows that start with each.
//
// A *tail* is an ending of a piece that's longer than the overlap, and every suffix starts with
// one. Suffixes with the same tail are in the order of what follows the piece, which is the order
// of the runs in the level above. So this visits those runs, and never a single occurrence.
import parallel
import sorted/numbers
import ./cutter { Settings }
import ./dictionary { Dictionary }
import ./shards { Kind, Rows, Shard, Writer }
import ./sorting { Batches, Grouped }

// `spans` are those of the level below, and `upper` has the runs of the level above, in order.
// Pieces that share a tail go in the same shard.
pub fn find(
  dictionary: Dictionary,
  spans: [Int]?,
  upper: [List<Rows>],
  batches: Batches,
  settings: Settings,
) -> List<Shard> {
  count = min(2 * upper.sum(runs => Int(runs.size)) / settings.batch_size + 1, 256)
  shortest = dictionary.spelling.overlap + dictionary.spelling.symbol_size
  owners = parallel.filled_by(dictionary.count(), name => {
    ending = dictionary.bytes.load_le64(dictionary.bounds[name + 1] - 8) >> (64 - 8 * shortest)
    u8((ending *% 0x9e37_79b9_7f4a_7c15).mul_high(u64(count)))
  })

  dealt = parallel.map(upper, runs => Grouped.of(count, u32(0), add => {
    for i, run in runs { add(owners[run.symbol], u32(i)) }
  }))

  parallel.filled_by(count, shard => {
    var own = List<Rows>()
    own.reserve_exact(dealt.sum(groups => Int(groups.group(shard).size)))
    for k, runs in upper {
      if dealt.get(k + 1) is some(soon) {
        for i in soon.group(shard) { upper[k + 1].prefetch(i) }
      }

      for i in dealt[k].group(shard) { own.push(runs[i]) }
    }

    var writer = Writer(dictionary.spelling, batches, settings.long_piece)
    Tree.of(dictionary, own).walk(spans, edit writer)
    writer.finish()
  })
}

// A piece that has runs. Pieces are listed by their endings, so those that share a tail are
// together.
type Piece {
  end: Int = 0,  // in the dictionary
  size: Int = 0,
  // How many of its last bytes are the same in the piece before, in whole symbols.
  shared: Int = 0,
  runs_before: Int,  // How many runs the pieces before it have.
  rows_before: Int,
}

// A run's index in the shard, and its piece's place in the list.
type Member { run: u32 = 0, place: u32 = 0 }

// The pieces from..to, which are all those that end with the same `size` bytes and one more symbol.
// Their members are in the order of their rows, in one half of the tree's list.
type Family { from: Int, to: Int, half: Int, size: Int }

// The pieces' endings form a tree, which is walked from its root, dividing the runs at each fork.
type Tree {
  dictionary: read Dictionary,
  runs: [Rows],
  pieces: List<Piece>,  // There's one more at the end, with the totals.
  members: List<Member>,
}

fn Tree.of(dictionary: read Dictionary, runs: [Rows]) -> Tree {
  var by_name = List.filled_by(runs.size, i => (u64(runs[i].symbol) << 32) | u32(i))
  numbers.sort_u64s(edit by_name)

  var starts = List.filled(runs.size + 1, 0), count = 0
  for i in 1..runs.size {
    starts[count + 1] = i
    count += Int((by_name[i - 1] ^ by_name[i]) >> 32 != 0)
  }

  count += Int(runs.size > 0)
  starts[count] = runs.size

  bytes = dictionary.bytes
  extents = List.filled_by(count, i => {
    name = Int(by_name[starts[i]] >> 32)
    (dictionary.bounds[name], dictionary.bounds[name + 1])
  })

  // No piece ends with another, so any two differ before either runs out.
  order =
    sorting.order(count, (i, depth) => bytes.load_le64(extents[i].1 - depth - 8), (_, _) => none)

  var pieces = List<Piece>(), members = List.filled(2 * runs.size, Member {})
  var runs_before = 0, rows_before = 0
  pieces.reserve_exact(count + 1)
  for place, i in order {
    (start, end) = extents[i]
    shared = if place == 0 { 0 } else { shared_ending(dictionary, pieces[place - 1].end, end) }
    pieces.push(Piece { end, size: end - start, shared, runs_before, rows_before })
    runs_before += starts[i + 1] - starts[i]
    for key in by_name[starts[i]..starts[i + 1]] {
      run = u32.wrap(key)
      members[run] = Member { run, place: u32(place) }
      rows_before += runs[run].length()
    }
  }

  pieces.push(Piece { runs_before, rows_before })
  Tree { dictionary, runs, pieces, members }
}

inline fn shared_ending(dictionary: Dictionary, end: Int, other_end: Int) -> Int {
  var size = 0
  loop {
    bytes = dictionary.bytes
    difference = bytes.load_le64(end - size - 8) ^ bytes.load_le64(other_end - size - 8)
    size += difference.leading_zeros() / 8
    if difference != 0 { return size - size % dictionary.spelling.symbol_size }
  }
}

// Writes a stem for each family, which is all the bytes that its pieces end with.
fn Tree.walk(take self, spans: [Int]?, edit writer: Writer) {
  if @runs.is_empty() { return }

  (step, overlap) = (@dictionary.spelling.symbol_size, @dictionary.spelling.overlap)
  var waiting = List<Family>(), fork = Fork.of(@pieces.size)
  var tail_spans: List<Int> = [0]  // The latest stem's, which start with those of its ancestors.
  root = Family { from: 0, to: @pieces.size - 1, half: 0, size: overlap }
  @divide(root, edit fork, edit waiting)
  while waiting.pop() is some(family) {
    (piece, after) = (@pieces[family.from], @pieces[family.to])
    members = @members[family.half + piece.runs_before..family.half + after.runs_before]
    (first, last) = (@runs[members[0].run].first(), @runs[members[members.size - 1].run].last())
    length = after.rows_before - piece.rows_before

    var shared = piece.size
    for other in @pieces[family.from + 1..family.to] { shared = min(shared, other.shared) }

    is_fork = family.to - family.from > 1
    rows = Rows(if is_fork { :run } else { :whole }, 0, length, first, last)
    writer.start_stem(
      @dictionary.bytes,
      piece.end - shared,
      piece.end,
      (shared - family.size) / step,
      rows,
    )
    if spans is some(below) {
      tail_spans.truncate(family.size / step)
      for size in family.size..shared by step {
        symbol = @dictionary.symbol_before(piece.end - size)
        tail_spans.push(tail_spans[tail_spans.size - 1] + below[symbol])
      }

      for span in tail_spans[1..] { writer.add_span(span) }
    }

    writer.start_runs(is_fork)
    if is_fork {
      @divide(Family { ..family, size: shared }, edit fork, edit waiting)
      @add_runs(family, fork, edit writer)
    }
  }
}

// The branches into which a family was last divided.
type Fork {
  branches: List<u32>,  // for each place
  symbols: List<u32>,   // For each branch, the symbol before what the family shares.
  free: List<Int>,      // Where each branch's next member goes.
}

fn Fork.of(size: Size) -> Fork {
  Fork { branches: List.filled(size, 0), symbols: List.filled(size, 0), free: List.filled(size, 0) }
}

// Divides pieces that share their last `size` bytes by the symbol before those.
inline fn Tree.divide(edit self, family: Family, edit fork: Fork, edit waiting: List<Family>) {
  half = @runs.size - family.half
  var from = family.from, branch: u32 = 0
  for place in family.from..family.to {
    fork.branches[place] = branch
    if @pieces[place + 1].shared > family.size { continue }
    fork.symbols[branch] = @dictionary.symbol_before(@pieces[from].end - family.size)
    fork.free[branch] = half + @pieces[from].runs_before
    waiting.push(Family { ..family, from, to: place + 1, half })
    (from, branch) = (place + 1, branch + 1)
  }

  for i in @pieces[family.from].runs_before..@pieces[family.to].runs_before {
    member = @members[family.half + i]
    edit free = fork.free[fork.branches[member.place]]
    @members[free] = member
    free += 1
  }
}

// Adds the runs of the tail at which the family has just been divided.
inline fn Tree.add_runs(self, family: Family, fork: Fork, edit writer: Writer) {
  var at = family.half + @pieces[family.from].runs_before
  end = family.half + @pieces[family.to].runs_before
  while at < end {
    branch = fork.branches[@members[at].place]
    first = @runs[@members[at].run].first()
    var length = 0
    while at < end and fork.branches[@members[at].place] == branch {
      length += @runs[@members[at].run].length()
      at += 1
    }

    last = @runs[@members[at - 1].run].last()
    kind = if at < end { Kind.run } else { :last_run }
    writer.add_run(Rows(kind, fork.symbols[branch], length, first, last))
  }
}
