// The revisions' texts, as an index keeps them for updates. They stay in the cutter's pieces, so
// they take room only for what changed, and are never spelled out.
//
// Each level's pieces are numbered and listed in the order of their first use. Neighbors that
// overlap are joined into a *chain*, which a cutter cuts into the same pieces again.
import bytes { Bytes }
import leb128
import parallel
import ./answers { Damaged }
import ./cutter { Cutter, id_size, overlap, terminator }
import ./dictionary { Dictionary }
import ./repeats

// The outlines are chains too, one for each text.
pub data Texts { levels: List<Level>, outlines: Level }

// Chains end to end, and their sizes, both squeezed. Each size is doubled, plus 1 if the chain
// closes a text. Such a chain's last overlap is always the same, so it's left out.
pub data Level { symbols: List<u8>, sizes: List<u8> }

pub Texts is Bytes

// Takes the texts as names of the top level's pieces. Pieces that they don't use aren't kept.
pub fn Texts.of(dictionaries: [Dictionary], outlines: [u32]) -> Texts {
  closing = which_close(dictionaries)
  var sizes = List<u8>(), start = 0
  for at, name in outlines {
    if closing[closing.size - 1][name] {
      put_size(edit sizes, at + 1 - replace(edit start, at + 1), true)
    }
  }

  var numbering = Numbering(dictionaries[dictionaries.size - 1].count())
  var of_ids: List<(List<u32>, List<u8>)> = [(outlines.map(name => numbering.number(name)), sizes)]
  for level in reverse 1..dictionaries.size {
    spelling = dictionaries[level].spelling
    chains = Chains.of(dictionaries[level], closing[level], numbering.names)
    numbering = Numbering(dictionaries[level - 1].count())
    ids = List.filled_by(chains.size / spelling.symbol_size, i => {
      numbering.number(spelling.symbol_before(chains.bytes, (i + 1) * spelling.symbol_size))
    })

    of_ids.insert(0, (ids, take chains.sizes))
  }

  var (upper, lowest) = parallel.both_complete(
    () => parallel.map(of_ids, own => Level {
      symbols: repeats.squeeze_ids(own.0),
      sizes: repeats.squeeze_bytes(own.1),
    }),
    () => Chains.of(dictionaries[0], closing[0], numbering.names),
  )

  upper.insert(0, Level {
    symbols: repeats.squeeze_bytes(lowest.bytes[..lowest.size]),
    sizes: repeats.squeeze_bytes(lowest.sizes),
  })

  Texts { outlines: upper.remove(upper.size - 1), levels: upper }
}

// Returns whether each piece of each level is the last of a text.
fn which_close(dictionaries: [Dictionary]) -> List<List<Bool>> {
  var closing = List<List<Bool>>()
  for level, dictionary in dictionaries {
    closing.push(parallel.filled_by(dictionary.count(), name => {
      end = dictionary.bounds[name + 1] - dictionary.spelling.overlap
      if level == 0 { return dictionary.bytes[end] >= terminator }
      closing[level - 1][dictionary.symbol_before(end)]
    }))
  }

  closing
}

// Numbers one level's names in the order of their first use.
type Numbering { numbers: List<u32>, names: List<u32> = [] }

const unused = u32.max_value()

fn Numbering.new(count: Size) -> Numbering { Numbering { numbers: List.filled(count, unused) } }

inline fn Numbering.number(edit self, name: u32) -> u32 {
  if @numbers[name] == unused {
    @numbers[name] = u32(@names.size)
    @names.push(name)
  }

  @numbers[name]
}

// The chains are the first `size` bytes. The rest is room to load the last symbol.
type Chains { bytes: List<u8>, size: Size, sizes: List<u8> }

fn Chains.of(dictionary: Dictionary, closing: [Bool], names: [u32]) -> Chains {
  Dictionary { spelling, bounds, .. } = dictionary
  var joined = List<u8>(), sizes = List<u8>(), start = 0
  for i, name in names {
    piece = dictionary.bytes[bounds[name]..bounds[name + 1]]
    joined.extend(if joined.size == start { piece } else { piece[spelling.overlap..] })
    if closing[name] {
      joined.truncate(joined.size - spelling.overlap)
    } else if names.get(i + 1) is some(next)
        and piece.ends_with(dictionary.bytes[bounds[next]..bounds[next] + spelling.overlap]) {
      continue
    }

    put_size(edit sizes, (joined.size - start) / spelling.symbol_size, closing[name])
    start = joined.size
  }

  joined.grow_by(id_size, 0)
  Chains { size: joined.size - id_size, bytes: joined, sizes }
}

fn put_size(edit sizes: List<u8>, size: Int, is_closing: Bool) {
  leb128.put(edit sizes, u64(2 * size + Int(is_closing)))
}

// Gives the pieces to a new cutter, and returns each text's outline. The cutter's settings have to
// be those that the pieces were cut with.
pub fn Texts.restore(self, edit cutter: Cutter) -> List<List<u8>> {
  if @levels.size != cutter.level_count() { fail Damaged {} }

  for level, saved in @levels {
    saved.each_chain(cutter.count_below(level), (chain, is_closing) => {
      if not is_closing and chain.size <= overlap { fail Damaged {} }
      cutter.add_chain(level, chain, is_closing)
    })
  }

  var outlines = List<List<u8>>()
  @outlines.each_chain(cutter.count_below(@levels.size), (chain, _) => outlines.push(copy chain))
  outlines
}

// Passes on each chain as a cutter spells it, and whether it closes a text. `id_count` is the
// number of pieces in the level below, if there is one.
fn Level.each_chain<E>(self, id_count: Size?, visit: fn([u8], Bool) fails E) {
  (symbols, symbol_size) = match id_count {
    none => (repeats.restore_bytes(@symbols), 1)
    some(count) => (spell_ids(repeats.restore_ids(@symbols), count), id_size)
  }

  sizes = repeats.restore_bytes(@sizes)
  var rest = symbols[..], at = 0
  while at < sizes.size {
    doubled = repeats.read_size(sizes, edit at)
    size = doubled / 2 * symbol_size
    if not (0 < size <= rest.size) { fail Damaged {} }
    visit(rest[..size], doubled % 2 == 1)
    rest = rest[size..]
  }
}

fn spell_ids(ids: [u32], count: Size) -> List<u8> {
  if ids.any(id => id >= count) { fail Damaged {} }
  var spelled = List<u8>()
  spelled.put_le32s(ids, id => id)
  spelled
}
