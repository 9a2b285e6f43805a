// Merges the pieces that several cutters found, and *names* each by its place in sorted order.
import parallel
import ./cutter { Settings, Store, TooLarge }
import ./sorting { Batches, Grouped }

// Spare bytes at each end make room for eight-byte loads.
const margin = 8

// How a level's symbols are written, so that pieces compare as their bytes do. A symbol is a byte
// of the text, or the name of a piece in the level below, with its highest bit first.
pub data Spelling {
  symbol_size: Int where 1 <= it <= 4,
  bits: Int where 1 <= it <= 32,
  overlap: Int,
}

const of_text = Spelling { symbol_size: 1, bits: 8, overlap: cutter.overlap }

fn Spelling.of_names(count: Size, settings: Settings) -> Spelling {
  bits = max(u32(count).bit_width(), settings.name_bits)
  Spelling { symbol_size: bits.ceil_div(8), bits, overlap: bits.ceil_div(8) }
}

pub inline fn Spelling.is_text(self) -> Bool { @symbol_size == 1 }

pub inline fn Spelling.symbol_before(self, bytes: [u8], offset: Int) -> u32 {
  bytes.load_be32(offset - @symbol_size) >> (32 - @bits)
}

// One level's different pieces, in order. Piece k is between bounds k and k + 1.
pub data Dictionary { spelling: Spelling, bytes: List<u8>, bounds: List<Int>, spans: List<Int> }

pub fn Dictionary.count(self) -> Size { @spans.size }

pub inline fn Dictionary.symbol_before(self, offset: Int) -> u32 {
  @spelling.symbol_before(@bytes, offset)
}

// For each cutter, the name of each of its ids.
pub type Names = List<List<u32>>

// Takes each cutter's stores. Returns a dictionary for each level, and the top level's names.
pub fn merge_levels(take cut: List<List<Store>>, settings: Settings) -> (List<Dictionary>, Names) {
  var levels = List<Dictionary>(), names: Names = []
  for level in 0..settings.levels {
    var stores = List<Store>(), spelling = of_text
    for edit own in cut { stores.push(own.remove(0)) }
    if level > 0 {
      spelling = Spelling.of_names(levels[level - 1].count(), settings)
      stores.parallel_each((i, edit store) => {
        store.respell(spelling.symbol_size, id => names[i][id] << (32 - spelling.bits))
      })
    }

    (dictionary, next_names) = merge(stores, spelling, settings)
    levels.push(dictionary)
    names = next_names
  }

  (levels, names)
}

fn merge(stores: [Store], spelling: Spelling, settings: Settings) -> (Dictionary, Names) {
  var prefixes = List<u32>()
  for store in stores {
    for id in 0..store.count() by settings.batch_size / 64 + 1 {
      prefixes.push(sorting.prefix_at(store.bytes, store.bounds[id]))
    }
  }

  count = stores.sum(store => Int(store.count()))
  batches = Batches.of(prefixes, 2 * count / settings.batch_size)
  dealt = parallel.map(stores, store => Grouped.of(batches.count, u32(0), add => {
    for id in 0..store.count() {
      add(batches.of_string(store.bytes, store.bounds[id]), u32(id))
    }
  }))

  sorted = parallel.filled_by(batches.count, batch => sort_batch(stores, dealt, batch))
  parallel.both_complete(() => join(sorted, spelling), () => names_by_store(stores, dealt, sorted))
}

// A batch's different pieces in order, and the names that it gave, counted from its first.
type Sorted {
  bytes: List<u8> = [],
  ends: List<Int> = [],
  spans: List<Int> = [],
  names: List<u32> = [],   // in the order in which the pieces were dealt
  starts: List<Int> = [],  // where each store's are in `names`
}

fn sort_batch(stores: [Store], dealt: [Grouped<u32>], batch: Int) -> Sorted {
  // Each piece is listed with all that follows it, so that any key can be loaded.
  var sorted = Sorted {}, pieces = List<([u8], Int, Int)>()
  for i, store in stores {
    sorted.starts.push(pieces.size)
    for id in dealt[i].group(batch) {
      store.bytes.prefetch(store.bounds[id])
      pieces.push((store.bytes[store.bounds[id]..], store.piece(id).size, store.span(id)))
    }
  }

  // No piece is a prefix of another, so those that tie as far as one's end are equal.
  order = sorting.order(
    pieces.size,
    (i, depth) => pieces[i].0.load_be64(depth),
    (i, depth) => if depth >= pieces[i].1 { u32(i) } else { none },
  )

  sorted.names.grow_to(pieces.size, 0)
  sorted.bytes.reserve_exact(pieces.sum(piece => piece.1))
  var previous: [u8] = []
  for i in order {
    (onward, size, span) = pieces[i]
    if onward[..size] != previous {
      previous = onward[..size]
      sorted.bytes.extend(previous)
      sorted.ends.push(sorted.bytes.size)
      sorted.spans.push(span)
    }

    sorted.names[i] = u32(sorted.ends.size - 1)
  }

  sorted
}

fn join(sorted: [Sorted], spelling: Spelling) -> Dictionary {
  var bytes = List.filled(margin, u8(0)), bounds: List<Int> = [margin], spans = List<Int>()
  count = sorted.sum(batch => Int(batch.ends.size))
  bytes.reserve_exact(sorted.sum(batch => Int(batch.bytes.size)) + margin)
  bounds.reserve_exact(count)
  spans.reserve_exact(count)
  for batch in sorted {
    for end in batch.ends { bounds.push(bytes.size + end) }
    bytes.extend(batch.bytes)
    spans.extend(batch.spans)
  }

  bytes.grow_by(margin, 0)
  Dictionary { spelling, bytes, bounds, spans }
}

fn names_by_store(stores: [Store], dealt: [Grouped<u32>], sorted: [Sorted]) -> Names {
  parallel.filled_by(stores.size, i => {
    var names = List.filled(stores[i].count(), u32(0)), first_name: u32 = 0
    for batch, own in sorted {
      next_first = u32.of(Int(first_name) + own.ends.size) else fail TooLarge {}
      for k, id in dealt[i].group(batch) { names[id] = first_name + own.names[own.starts[i] + k] }
      first_name = next_first
    }

    names
  })
}
