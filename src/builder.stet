// Collects revisions, and makes the parts of their index file.
import bytes
import parallel
import ./catalog { Article, Record }
import ./collection { Contents, Summary }
import ./columns { Number, Packed }
import ./cutter { Cutter, Settings, TooLarge, separator, terminator }
import ./dictionary
import ./exports { ArticleName, Entry, Revision }
import ./packing { Stretch, TextSize }
import ./runs

// This covers both phrases and revisions, since each is a Str.
pub proof fn no_text_has_a_marker(text: Str) {
  claim every byte in text.bytes { byte != separator and byte != terminator }

  prove is_utf8(text.bytes)
}

// A revision's *slot* is its place in the joined text.
pub type Builder {
  settings: Settings,
  cutter: Cutter,
  outlines: List<u8> = [],
  numbers: Map<ArticleName, Size> = Map(),
  slots: List<Map<Int, Size>> = [],  // For each article, by the revision's id.
  revisions: List<Revision> = [],
  owners: List<Number> = [],  // Each slot's article.
  // Where each slot starts, and then where the last one's separator ends.
  bounds: List<Number> = [0],
}

pub fn Builder.new(settings: Settings = Settings {}) -> Builder {
  Builder { settings, cutter: Cutter(settings) }
}

fn Builder.opening(self) -> u8 {
  if @revisions.is_empty() { terminator } else { separator }
}

// Revisions may come in any order. Exports often overlap, so one that's already here is skipped,
// unless only the new copy has its text. The old copy's slot is then empty, and in no history.
pub fn Builder.add(edit self, entry: Entry) {
  number = Size(@numbers.get_or_insert(entry.article, @slots.size))
  @slots.grow_to(number + 1, Map())
  if @slots[number].get(entry.revision.id) is some(slot) {
    if @revisions[slot].has_text or not entry.revision.has_text { return }
  }

  @outlines += @cutter.outline(@opening(), entry.text, separator)
  @slots[number][entry.revision.id] = @revisions.size
  @revisions.push(entry.revision)
  @owners.push(number)
  @bounds.push(@bounds[@bounds.size - 1] + entry.text.size + 1)
}

// Returns the parts for `container.write`.
pub fn Builder.finish(take self) -> List<List<u8>> {
  names = @numbers.keys()
  articles = parallel.filled_by(names.size, number => {
    records = @slots[number].values().map(slot => @record(slot))
    history = records.sorted_by(record => (record.time, record.id))
    catalog.encode(Article { title: names[number].title, records: history })
  })

  summary = @summary()
  @outlines += @cutter.outline(@opening(), "", terminator)
  Builder { settings, cutter: own, outlines, bounds, .. } = take self
  text_size = TextSize.of(bounds[bounds.size - 1] + 1) else fail TooLarge {}
  (levels, top_names) = dictionary.merge_levels([own.finish()], settings)
  top = outlines.load_le32s(id => top_names[0][id])
  stretches = runs.of(levels, top, settings, found => Stretch.of(found, text_size))

  packing.Parts { layout, blocks, segments } = packing.pack(stretches, bounds)
  var parts = take blocks
  parts.append(segments)
  parts.append(articles)
  parts.push(bytes.encode(Contents { layout, summary }))
  parts
}

fn Builder.record(self, slot: Size) -> Record {
  Revision { id, parent, time, editor, comment, has_text } = @revisions[slot]
  (start, size) = (@bounds[slot], @bounds[slot + 1] - @bounds[slot] - 1)
  Record { id, parent, time, editor: editor?.bytes, comment, has_text, start, size }
}

fn Builder.summary(self) -> Summary {
  var bounds = List<Number>(), owners = List<Number>()
  for slot, owner in @owners {
    if owners.last() == owner { continue }
    bounds.push(@bounds[slot])
    owners.push(owner)
  }

  end = @bounds[@owners.size]
  bounds.push(end)
  Summary {
    articles: @slots.size,
    revisions: @slots.sum(slots => Int(slots.size)),
    without_text: @slots.sum(slots => slots.count((_, slot) => not @revisions[slot].has_text)),
    text_bytes: end - @owners.size,
    bounds: Packed.of(bounds),
    owners: Packed.of(owners),
  }
}
