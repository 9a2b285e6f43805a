// An article's title and revisions, as they're saved. Each article is encoded by itself, so a
// search reads only those that have a match.
import leb128
import ./columns { Number }

// What's known of a revision, apart from its text.
pub data Record {
  id: Int,
  parent: Int? = none,  // The revision that was edited to make this one, or none for a new page.
  time: Moment = Moment.epoch(),
  editor: [u8]? = none,  // This is none if the wiki has hidden the name.
  comment: [u8] = "",
  has_text: Bool = true,  // It's false if the wiki has hidden the text, or the export lacks it.
  start: Number = 0,      // Where its text is in the index.
  size: Number = 0,
}

// The records are oldest first.
pub data Article { title: Str, records: List<Record> }

// Edits that were saved in the same second are in the order of their ids.
pub spec fn are_oldest_first(records: [Record]) -> Bool {
  every i in 1..records.size {
    (earlier, later) = (records[i - 1], records[i])
    earlier.time < later.time or (earlier.time == later.time and earlier.id <= later.id)
  }
}

pub fn oldest_first(take records: List<Record>) -> List<Record> {
  claim are_oldest_first(result) and is_permutation(result, old records)

  records.sort_by(record => (record.time, record.id))
  records
}

pub fn check_order(records: [Record]) -> Bool {
  claim result == are_oldest_first(records)

  every i in 1..records.size {
    (records[i - 1].time, records[i - 1].id) <= (records[i].time, records[i].id)
  }
}

const has_parent = 1
const has_editor = 2
const has_text = 4
const has_fraction = 8

// Numbers are saved as differences from what the record before would suggest.
pub type Writer { pub readonly bytes: List<u8>, id: Int = 0, seconds: Int = 0, end: Int = 0 }

pub fn Writer.new(title: Str) -> Writer {
  var bytes = List<u8>()
  put_text(edit bytes, title)
  Writer { bytes }
}

pub fn Writer.add(edit self, record: Record) {
  seconds = record.time.micros().floor_div(1_000_000)
  fraction = record.time.micros().floor_mod(1_000_000)
  flags = Int(record.parent is not none) * has_parent
    + Int(record.editor is not none) * has_editor
    + Int(record.has_text) * has_text
    + Int(fraction != 0) * has_fraction

  @bytes.push(u8(flags))
  leb128.put_zigzag(edit @bytes, record.id -% @id)
  if record.parent is some(parent) { leb128.put_zigzag(edit @bytes, parent -% @id) }
  leb128.put_zigzag(edit @bytes, seconds - @seconds)
  if fraction != 0 { leb128.put_zigzag(edit @bytes, fraction) }
  leb128.put_zigzag(edit @bytes, record.start - @end)
  leb128.put_zigzag(edit @bytes, record.size)
  if record.editor is some(editor) { put_text(edit @bytes, editor) }
  put_text(edit @bytes, record.comment)
  (@id, @seconds, @end) = (record.id, seconds, record.start + record.size)
}

fn put_text(edit bytes: List<u8>, text: [u8]) {
  leb128.put_zigzag(edit bytes, text.size)
  bytes.extend(text)
}

pub fn encode(article: Article) -> List<u8> {
  var writer = Writer(article.title)
  for record in article.records { writer.add(record) }
  take writer.bytes
}

pub fn decode(bytes: [u8]) -> Article? {
  claim never panics

  var at = 0, records = List<Record>(), id = 0, seconds = 0, end = 0
  title = try (try read_text(bytes, edit at)).utf8()
  while bytes.get(at) is some(flags) {
    at += 1
    next_id = id +% try read_number(bytes, edit at)
    parent = if flags & has_parent != 0 { id +% try read_number(bytes, edit at) } else { none }
    seconds = try seconds.checked_add(try read_number(bytes, edit at))
    fraction = if flags & has_fraction != 0 { try read_number(bytes, edit at) } else { 0 }
    start = try Number.of(try end.checked_add(try read_number(bytes, edit at)))
    size = try Number.of(try read_number(bytes, edit at))
    micros = try (try seconds.checked_mul(1_000_000)).checked_add(fraction)
    records.push(Record {
      id: next_id,
      parent,
      time: try Moment.checked_from_micros(micros),
      editor: if flags & has_editor != 0 { try read_text(bytes, edit at) } else { none },
      comment: try read_text(bytes, edit at),
      has_text: flags & has_text != 0,
      start,
      size,
    })

    (id, end) = (next_id, start + size)
  }

  Article { title, records }
}

inline fn read_number(bytes: [u8], edit at: Int) -> Int? {
  leb128.from_zigzag(try leb128.read(bytes, edit at))
}

inline fn read_text(bytes: [u8], edit at: Int) -> [u8]? {
  size = try read_number(bytes, edit at)
  start = at
  at = try at.checked_add(size)
  bytes.slice(start, at)
}
