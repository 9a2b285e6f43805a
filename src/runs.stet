// Sorts all the suffixes of a parsed text, and returns the bytes that precede them as runs: its
// run-length Burrows-Wheeler transform. A suffix's place in the sorted order is its *row*.
//
// Each suffix starts with a *tail* of a piece that's longer than the overlap. No such tail is a
// prefix of another, since it ends with its only cut. So suffixes are ordered by their tails, and
// then by the sequence of pieces that follows. That takes two small sorts, and all the suffixes
// that share a tail can usually be written out in one step.
import parallel
import ./pieces { Dictionary, Parse, overlap }
import ./suffixes

// Consecutive rows whose suffixes follow the same byte, with the text positions of the first and
// the last. The terminator is at the end of the text, and counts as preceding position 0.
pub data Run { symbol: u8, length: Int, first: Int, last: Int }

// Returns the runs in the order of their rows. Neighbors have different symbols.
pub fn of(parse: Parse) -> List<Run> {
  (occurrences, tail_starts) = parallel.both_complete(
    () => Occurrences.of(parse),
    () => suffixes.sort_bytes(parse.dictionary.bytes),
  )

  dictionary = parse.dictionary
  owners = Owners.of(dictionary)
  var writer = Writer {}
  for i, start in tail_starts {
    if tail_starts.get(i + 16) is some(soon) { dictionary.bytes.prefetch(soon) }
    id = owners.find(dictionary, start)
    size = Int(dictionary.bounds[id + 1] - start)
    if size <= overlap { continue }

    // A tail that several pieces share is written once, for the first of them.
    family = occurrences.family(id, size) else continue
    if start == dictionary.bounds[id] {
      writer.add_whole_piece(occurrences, family[0], size)
    } else if family[1..].all(piece => piece.shared > size) {
      writer.add_uniform(occurrences, family, size, dictionary.bytes[start - 1])
    } else {
      writer.add_merged(occurrences, family, size, dictionary.bytes)
    }
  }

  writer.finish(occurrences)
}

// Finds which piece has a byte of the dictionary, starting from the owner of its block.
type Owners { by_block: List<u32> }

const block_size = 64

fn Owners.of(dictionary: Dictionary) -> Owners {
  var by_block = List<u32>()
  for id, end in dictionary.bounds[1..] { by_block.grow_to(Int(end).ceil_div(block_size), u32(id)) }
  Owners { by_block }
}

fn Owners.find(self, dictionary: Dictionary, offset: Int) -> Int {
  var id = Int(@by_block[offset / block_size])
  while dictionary.bounds[id + 1] <= offset { id += 1 }
  id
}

type Piece {
  end: u32,     // in the dictionary
  shared: u32,  // How many of its last bytes are the same in the piece that's listed before it.
  from: u32,    // Its occurrences are at from..to in `ranks` and `preceding`.
  to: u32,
}

// Where each piece occurs in the text. An occurrence's *rank* is its place when all of them are
// sorted by the text that follows.
type Occurrences {
  pieces: List<Piece>,  // Sorted by their endings, so those that share a tail are together.
  places: List<u32>,  // For each id, its index in `pieces`.
  ranks: List<u32>,  // Each piece's are in ascending order.
  preceding: List<u8>,  // The byte before each of those occurrences.
  by_rank: List<u32>,  // For each rank, the index in the sequence.
  ends: List<Int>,  // For each index in the sequence, the text position at which that piece ends.
}

fn Occurrences.of(parse: Parse) -> Occurrences {
  Parse { dictionary, sequence } = parse
  (listed, places) = list_pieces(parse)
  by_rank = sort_occurrences(parse)

  last_own_bytes = List.filled_by(dictionary.count(), id => {
    dictionary.bytes[dictionary.bounds[id + 1] - overlap - 1]
  })

  var ranks = List.filled(sequence.size, u32(0)), preceding = List.filled(sequence.size, u8(0))
  var free_slots = places.map(place => listed[place].from)
  for rank, index in by_rank {
    if by_rank.get(rank + 16) is some(soon) { sequence.prefetch(soon) }
    edit slot = free_slots[sequence[index]]
    ranks[slot] = u32(rank)
    preceding[slot] =
      last_own_bytes[sequence[if index == 0 { sequence.size - 1 } else { index - 1 }]]
    slot += 1
  }

  // The first piece starts with the terminator, one byte before position 0.
  var end = overlap - 1, ends = List<Int>()
  ends.reserve_exact(sequence.size)
  for id in sequence {
    end += dictionary.piece(id).size - overlap
    ends.push(end)
  }

  Occurrences { pieces: listed, places, ranks, preceding, by_rank, ends }
}

// Returns the `pieces` and `places` of an Occurrences.
fn list_pieces(parse: Parse) -> (List<Piece>, List<u32>) {
  dictionary = parse.dictionary
  var counts = List.filled(dictionary.count(), u32(0))
  for id in parse.sequence { counts[id] += 1 }

  backward = dictionary.bytes.reversed()
  endings = List.filled_by(dictionary.count(), id => {
    backward[backward.size - dictionary.bounds[id + 1]..backward.size - dictionary.bounds[id]]
  })

  var listed = List<Piece>(), places = List.filled(dictionary.count(), u32(0))
  var from = u32(0), previous = backward[..0]
  for place, id in sorted_indexes(endings) {
    shared = u32(endings[id].common_prefix(previous).size)
    listed.push(Piece { end: dictionary.bounds[id + 1], shared, from, to: from + counts[id] })
    places[id] = u32(place)
    from += counts[id]
    previous = endings[id]
  }

  (listed, places)
}

// Returns the indexes in the sequence, sorted by the text that follows each.
fn sort_occurrences(parse: Parse) -> List<u32> {
  Parse { dictionary, sequence } = parse
  var names = List.filled(dictionary.count(), u32(0))
  for name, id in sorted_indexes(List.filled_by(dictionary.count(), id => dictionary.piece(id))) {
    names[id] = u32(name)
  }

  // The first piece occurs only once. With it at the end, suffixes sort as they would in a circle.
  var following = sequence[1..].map(id => names[id])
  following.push(names[sequence[0]])
  suffixes.sort_numbers(following, names.size)
}

fn sorted_indexes(strings: [[u8]]) -> List<Int> {
  var indexes = List.filled_by(strings.size, i => i)
  indexes.sort_by(i => strings[i])
  indexes
}

// Returns the pieces that end with the same `size` bytes as this one, if it's the first of them.
fn Occurrences.family(self, id: Int, size: Int) -> [Piece]? {
  first = Int(@places[id])
  if @pieces[first].shared >= size { return none }
  var end = first + 1
  while end < @pieces.size and @pieces[end].shared >= size { end += 1 }
  @pieces[first..end]
}

// The suffix that starts `size` bytes before the end of the occurrence with this rank.
type Suffix { rank: u32, size: Int }

fn Occurrences.position(self, suffix: Suffix) -> Int {
  position = @ends[@by_rank[suffix.rank]] - suffix.size
  if position >= 0 { position } else { @ends[@ends.size - 1] - overlap }  // That's the terminator.
}

// Rows with one symbol. Their positions cost cache misses, so only a finished run's are looked up.
type Rows { symbol: u8, length: Int, first: Suffix, last: Suffix }

// Takes the rows in order, and joins them into runs.
type Writer { finished: List<Run> = [], current: Rows? = none }

fn Writer.add(edit self, occurrences: Occurrences, rows: Rows) {
  if edit @current is some(current) and current.symbol == rows.symbol {
    current.length += rows.length
    current.last = rows.last
  } else {
    @end_run(occurrences)
    @current = rows
  }
}

fn Writer.end_run(edit self, occurrences: Occurrences) {
  Rows { symbol, length, first, last } = @current.take() else return
  @finished.push(Run {
    symbol,
    length,
    first: occurrences.position(first),
    last: occurrences.position(last),
  })
}

fn Writer.finish(take self, occurrences: Occurrences) -> List<Run> {
  @end_run(occurrences)
  take @finished
}

// Adds a tail that's a whole piece, so each occurrence has its own preceding byte. No other piece
// can have that tail, since it starts with a cut.
fn Writer.add_whole_piece(edit self, occurrences: Occurrences, piece: Piece, size: Int) {
  for slot in piece.from..piece.to {
    suffix = Suffix { rank: occurrences.ranks[slot], size }
    symbol = occurrences.preceding[slot]
    @add(occurrences, Rows { symbol, length: 1, first: suffix, last: suffix })
  }
}

// Adds a tail that follows the same byte in every piece, so only its first and last rows matter.
fn Writer.add_uniform(edit self, occurrences: Occurrences, family: [Piece], size: Int, symbol: u8) {
  var length = 0, first = Suffix { rank: u32.max_value(), size }, last = Suffix { rank: 0, size }
  for piece in family {
    length += piece.to - piece.from
    first.rank = min(first.rank, occurrences.ranks[piece.from])
    last.rank = max(last.rank, occurrences.ranks[piece.to - 1])
  }

  @add(occurrences, Rows { symbol, length, first, last })
}

// The occurrences of a piece that a merge hasn't written yet.
type Pending { symbol: u8, ranks: [u32] }

fn is_sooner(a: Pending, b: Pending) -> Bool { a.ranks[0] < b.ranks[0] }

// Adds a tail that follows different bytes in different pieces, by merging their occurrences.
fn Writer.add_merged(edit self, occurrences: Occurrences, family: [Piece], size: Int, bytes: [u8]) {
  var heap = Heap.of(
    family.map(piece => Pending {
      symbol: bytes[piece.end - size - 1],
      ranks: occurrences.ranks[piece.from..piece.to],
    }),
    is_sooner,
  )

  while heap.pop(is_sooner) is some(Pending { symbol, ranks }) {
    length = match heap.peek() {
      some(next) => ranks.partition_point(rank => rank < next.ranks[0])
      none => ranks.size
    }

    (first, last) = (Suffix { rank: ranks[0], size }, Suffix { rank: ranks[length - 1], size })
    @add(occurrences, Rows { symbol, length, first, last })
    if length < ranks.size {
      heap.push(Pending { symbol, ranks: ranks[length..] }, is_sooner)
    }
  }
}
