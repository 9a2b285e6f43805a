// Texts for the other tests, which look like an article's history.
import random
import ./builder { Builder }
import ./container
import ./cutter { Cutter, Settings }
import ./dictionary
import ./runs { Run }

// Returns versions of a text, each made from the one before by an edit, a revert or a blanking.
// They use few letters, so that unrelated parts match too.
pub fn revisions(seed: u64, count: Size, first_size: Size = 40) -> List<Text> {
  var rng = random.new(seed), versions = List<Text>()
  letters = "ab c".bytes[..rng.between(1, 4)]
  var text = scribble(edit rng, letters, first_size)
  for _ in 0..count {
    versions.push(text)
    start = rng.between(0, text.size)
    end = min(start + rng.below(6), text.size)
    text = match rng.below(12) {
      0 => ""
      1 | 2 => copy versions[rng.below(versions.size)]
      else => text[..start] + scribble(edit rng, letters, rng.below(12)) + text[end..]
    }
  }

  versions
}

fn scribble(edit rng: random.Rng, letters: [u8], size: Int) -> Text {
  List.filled_by(size, _ => letters[rng.below(letters.size)]).into_text_lossy()
}

// Returns settings under which a short text takes every path that a long one does.
pub fn settings(seed: u64) -> Settings {
  var rng = random.new(~seed)
  Settings {
    levels: rng.between(1, 4),
    byte_spacing: [1, 3, 10, 128][rng.below(4)],
    id_spacing: [1, 2, 3, 8][rng.below(4)],
    batch_size: [8, 50, 16_000][rng.below(3)],
    long_piece: [1, 12, 254][rng.below(3)],
    name_bits: [9, 16, 17, 24, 25, 32][rng.below(6)],
  }
}

// Sorts the suffixes by comparing them whole.
pub fn plain_runs(body: [u8]) -> List<Run> {
  text = concat([body, [0xfe]])
  var positions = List.filled_by(text.size, i => i), runs = List<Run>()
  positions.sort_with((a, b) => text[a..] < text[b..])
  for position in positions {
    symbol = u32(text[(position + text.size - 1) % text.size])
    if runs.is_empty() or runs[runs.size - 1].symbol != symbol {
      runs.push(Run { symbol, length: 0, first: position, last: position })
    }

    runs[runs.size - 1].length += 1
    runs[runs.size - 1].last = position
  }

  runs
}

// Fills the buffer from the input, as a file would.
pub fn supply(input: [u8], edit at: Int, edit buffer: [u8]) -> Int {
  size = min(input.size - at, buffer.size)
  buffer[..size].copy_from(input[at..at + size])
  at += size
  size
}

// Returns a page with one revision, which was saved at this second.
pub fn page(title: Str, id: Int, second: Int, text: Str) -> Text {
  escaped = text.replace("&", "&amp;").replace("<", "&lt;").replace("\r", "&#13;")
  "<page><title>{title}</title><revision><id>{id}</id>"
    + "<timestamp>{Moment.from_seconds(second)}</timestamp>"
    + "<contributor><username>Ann</username></contributor><comment>c</comment>"
    + "<text>{escaped}</text></revision></page>"
}

pub fn export(pages: [Text]) -> Text { "<mediawiki>{pages.join("")}</mediawiki>" }

pub fn index_file_of(input: [u8]) -> List<u8> {
  var builder = Builder(Settings { byte_spacing: 4, id_spacing: 2, batch_size: 50 })
  var at = 0, file = List<u8>()
  builder.add_stream((edit buffer) => supply(input, edit at, edit buffer))
  container.write(builder.finish(), piece => file.extend(piece))
  file
}

// Whether two outlines are cut alike at every level. Equal pieces may have different ids.
pub fn are_alike(own: Cutter, used: Settings, first: [u8], second: [u8]) -> Bool {
  (_, names) = dictionary.merge_levels([own.finish()], used)
  first.load_le32s(id => names[0][id]) == second.load_le32s(id => names[0][id])
}

// XML 1.0 allows no other character below a space.
pub fn is_allowed_in_xml(char: Char) -> Bool { char is '\t' | '\n' | '\r' or Int(char) >= 32 }
