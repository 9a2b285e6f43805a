// Cuts a repetitive text into pieces as it arrives, and keeps each different piece only once. This
// is prefix-free parsing (Boucher, Gagie, Kuhnle, Langmead, Manzini and Mun), and it's why a build
// never has to hold the whole text.
//
// A *cut* is a window of eight bytes whose hash is small. A piece runs from the start of one cut to
// the end of the next, so neighbors overlap. Cuts depend only on their own bytes, so an edit
// changes only the pieces around it.
//
// The text is treated as a circle, closed by one terminator. The first piece starts with that, and
// the last ends with a whole window of terminators in place of a cut.
import ./suffixes

pub const overlap = 8

// UTF-8 never has this byte.
pub const terminator: u8 = 0xfe

// The average distance between cuts. It affects a build's time and memory, but not its result.
pub type Spacing = Int where it >= 1

// There are more pieces, or more bytes in the different ones, than can be sorted.
pub data TooLarge {}

TooLarge is Shown {
  fn text(self) -> Text {
    "there's too much text for one index, so split the articles among several"
  }
}

// The different pieces, end to end. Piece k is between bounds k and k + 1.
pub data Dictionary { bytes: List<u8> = [], bounds: List<u32> = [0] }

pub fn Dictionary.count(self) -> Int { @bounds.size - 1 }

pub fn Dictionary.piece(self, id: Int) -> [u8] { @bytes[@bounds[id]..@bounds[id + 1]] }

// A text, as the sequence of its pieces' ids.
pub data Parse { dictionary: Dictionary = Dictionary {}, sequence: List<u32> = [] }

pub type Cutter {
  hash_limit: u64,
  parse: Parse = Parse {},
  ids: Map<List<u8>, u32> = Map(),
  followers: List<u32?> = [],           // For each piece, the one that most recently came after it.
  unfinished: List<u8> = [terminator],  // The text from the start of the latest cut.
}

pub fn Cutter.new(spacing: Spacing = 128) -> Cutter {
  Cutter { hash_limit: u64.max_value() / u64(spacing) }
}

// Adds to the end of the text. The bytes mustn't include the terminator.
pub fn Cutter.add(edit self, text: [u8]) {
  searched = @unfinished.size
  var buffer = @unfinished.take(), start = 0
  buffer.extend(text)
  loop {
    // Most text repeats the revision before, where one comparison finds both the cut and the id.
    if @expected_piece() is some(id) and buffer[start..].starts_with(@parse.dictionary.piece(id)) {
      @append(id)
      start += @parse.dictionary.piece(id).size - overlap
      continue
    }

    end = find_cut(buffer, max(start + overlap, searched), @hash_limit) else break
    @append(@identify(buffer[start..end]))
    start = end - overlap
  }

  buffer.remove_range(0, start)
  @unfinished = buffer
}

pub fn Cutter.finish(take self) -> Parse {
  last = @unfinished + List.filled(overlap, terminator)
  @append(@identify(last))
  take @parse
}

// Returns the end of the first cut that ends beyond `after`.
fn find_cut(text: [u8], after: Int, hash_limit: u64) -> Int? {
  for end in after + 1..=text.size {
    if text.load_le64(end - overlap) *% 0x9e37_79b9_7f4a_7c15 <= hash_limit { return end }
  }

  none
}

fn Cutter.expected_piece(self) -> u32? { @followers[try @parse.sequence.last()] }

// Returns the piece's id, after adding it to the dictionary if it's new.
fn Cutter.identify(edit self, piece: [u8]) -> u32 {
  if @ids.get(piece) is some(known) { return known }

  edit dictionary = @parse.dictionary
  if dictionary.bytes.size + piece.size > suffixes.max_size { fail TooLarge {} }
  id = u32(dictionary.count())
  dictionary.bytes.extend(piece)
  dictionary.bounds.push(u32(dictionary.bytes.size))
  @ids[copy piece] = id
  @followers.push(none)
  id
}

fn Cutter.append(edit self, id: u32) {
  if @parse.sequence.size == suffixes.max_size { fail TooLarge {} }
  if @parse.sequence.last() is some(previous) { @followers[previous] = id }
  @parse.sequence.push(id)
}
