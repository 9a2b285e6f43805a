// Collects revisions, and makes the parts of their index file.
import bytes
import io
import parallel
import ./articles
import ./catalog { Article, Record }
import ./collection { Contents, Summary }
import ./columns { Number, Packed }
import ./cutter { Cutter, Positive, Settings, Store, TooLarge, id_size, separator, terminator }
import ./dictionary { Names }
import ./exports { Page }
import ./packing { Stretch, TextSize }
import ./ranges
import ./runs

pub type Builder {
  settings: Settings,
  cutters: List<Cutter>,
  pages: List<(Size, Page)> = [],  // Each is with the number of the cutter that made its outlines.
}

pub fn Builder.new(settings: Settings = Settings {}, core_count: Positive = 1) -> Builder {
  Builder { settings, cutters: List.filled(core_count, Cutter(settings)) }
}

fn Builder.opening(self) -> u8 {
  if @pages.is_empty() { terminator } else { separator }
}

// Reads an export in order. `source` is as for `Window.fill`.
pub fn Builder.add_stream<E>(edit self, source: fn(edit [u8]) -> Int fails E) {
  opening = @opening()
  for page in take exports.read(edit @cutters[0], opening, source) { @pages.push((0, page)) }
}

// Reads a large export on all cores. If this returns false, it has to be read in order instead.
pub fn Builder.add_file(
  edit self,
  size: Size,
  read_at: concurrent fn(Int, edit [u8]) fails io.Error,
) -> Bool {
  if size <= @settings.shortest_range { return false }
  bounds = ranges.choose_bounds(size, @settings.shortest_range, read_at)
  opening = @opening()
  @pages.append(ranges.read(edit @cutters, opening, bounds, read_at) else return false)
  true
}

// Returns the parts for `container.write`.
pub fn Builder.finish(take self) -> List<List<u8>> {
  ending = @cutters[0].outline(@opening(), "", terminator)
  Builder { settings, cutters, pages } = take self
  var stores = List<List<Store>>()
  for own in take cutters { stores.push(own.finish()) }

  (levels, names) = dictionary.merge_levels(stores, settings)
  Arranged { histories, summary, bounds, outlines } = arrange(pages, names)
  top = outlines + ending.load_le32s(id => names[0][id])
  text_size = TextSize.of(bounds[bounds.size - 1] + 1) else fail TooLarge {}
  stretches = runs.of(levels, top, settings, found => Stretch.of(found, text_size))

  // A slip in cutting or splicing could let a match span two revisions, or hide one.
  markers = [separator, terminator].map(marker => stretches.sum(one => one.count_of(marker)))
  if markers != [bounds.size - 1, 1] {
    panic("each revision has one separator, and no other marker")
  }

  packing.Parts { layout, blocks, segments, .. } = packing.pack(stretches, bounds)
  var parts = take blocks
  parts.append(segments)
  parts.append(histories)
  parts.push(bytes.encode(Contents { layout, summary }))
  parts
}

type Arranged {
  histories: List<List<u8>>,  // Each article, encoded.
  summary: Summary,
  // Where each revision starts, and then where the last one's separator ends.
  bounds: List<Number>,
  outlines: List<u32>,  // All the revisions, as names.
}

// Gives each revision that's to be indexed its place in the text.
fn arrange(take pages: List<(Size, Page)>, names: Names) -> Arranged {
  groups = articles.of(pages)
  chosen = parallel.map(groups, group => choose(group.pages.map(k => pages[k].1.decoded())))

  // For each page, its article and its place among that article's pages.
  var places = List.filled(pages.size, (0, 0))
  for number, group in groups {
    for place, k in group.pages { places[k] = (number, place) }
  }

  var bounds: List<Number> = [0], outlines = List<u32>(), page_starts = List<Number>()
  for k, (cutter_number, page) in pages {
    page_starts.push(bounds[bounds.size - 1])
    for slot in chosen[places[k].0][places[k].1] {
      bounds.push(bounds[bounds.size - 1] + slot.size + 1)
      for at in page.bounds[slot.index]..page.bounds[slot.index + 1] by id_size {
        outlines.push(names[cutter_number][page.outlines.load_le32(at)])
      }
    }
  }

  encoded = parallel.filled_by(groups.size, number => {
    var records = List<Record>()
    for place, k in groups[number].pages {
      records += listed(pages[k].1.decoded(), chosen[number][place], page_starts[k])
    }

    catalog.encode(Article { title: groups[number].title, records: catalog.oldest_first(records) })
  })

  summary = summarize(chosen, places.map(place => Number(place.0)), page_starts, bounds)
  Arranged { histories: encoded, summary, bounds, outlines }
}

// One of a page's revisions that has a place in the text.
type Slot { index: Size, size: Number, has_text: Bool, is_replaced: Bool = false }

// Takes all of an article's pages, and returns each one's slots. Revisions may come in any order.
// Exports often overlap, so one that came before is skipped, unless only the new copy has its text.
// The old copy's slot is then empty, and in no history.
fn choose(pages: [List<Record>]) -> List<List<Slot>> {
  var slots = List.filled(pages.size, List<Slot>()), by_id = Map<Int, (Int, Int)>()
  for place, records in pages {
    for index, Record { id, size, has_text, .. } in records {
      if by_id.get(id) is some((page, k)) {
        if slots[page][k].has_text or not has_text { continue }
        slots[page][k].is_replaced = true
      }

      by_id[id] = (place, slots[place].size)
      slots[place].push(Slot { index, size, has_text })
    }
  }

  slots
}

// Returns the records that a page adds to its history, if its text starts at this position.
fn listed(records: [Record], slots: [Slot], page_start: Number) -> List<Record> {
  var found = List<Record>(), start = page_start
  for slot in slots {
    if not slot.is_replaced { found.push(Record { ..records[slot.index], start }) }
    start += slot.size + 1
  }

  found
}

fn summarize(
  chosen: [List<List<Slot>>],
  page_owners: [Number],
  page_starts: [Number],
  bounds: [Number],
) -> Summary {
  var revisions = 0, without_text = 0
  for pages in chosen {
    for slots in pages {
      revisions += slots.count(slot => not slot.is_replaced)
      without_text += slots.count(slot => not slot.is_replaced and not slot.has_text)
    }
  }

  var starts = List<Number>(), owners = List<Number>()
  for k, owner in page_owners {
    if owners.last() == owner { continue }
    starts.push(page_starts[k])
    owners.push(owner)
  }

  end = bounds[bounds.size - 1]
  Summary {
    articles: chosen.size,
    revisions,
    without_text,
    text_bytes: end - (bounds.size - 1),
    bounds: Packed.of(starts + [end]),
    owners: Packed.of(owners),
  }
}
