// Collects revisions, and makes the parts of their index file.
import bytes { Bytes }
import io
import parallel
import ./answers { Damaged }
import ./catalog { Article, Record }
import ./collection { Contents, Summary }
import ./columns { Number, Packed }
import ./copies { Listed }
import ./cutter { Cutter, Positive, Settings, Store, TooLarge, id_size, separator, terminator }
import ./dictionary { Names }
import ./exports
import ./filing { Filing }
import ./index_file { Saved }
import ./ledger { Ledger }
import ./news { Before }
import ./packing { Stretch }
import ./pages { Page }
import ./positions { TextSize }
import ./ranges
import ./runs
import ./texts { Texts }

// What an index keeps of its exports, beside its articles, so that a build can carry on from it.
data Sources { texts: Texts, ledger: Ledger }

Sources is Bytes { is_saved = true }

pub type Builder {
  settings: Settings,
  cutters: List<Cutter>,
  pages: List<Page> = [],
  before: Before = Before {},  // What the index that it resumed from had.
}

pub fn Builder.new(settings: Settings = Settings {}, core_count: Positive = 1) -> Builder {
  Builder { settings, cutters: List.filled(core_count, Cutter(settings)) }
}

pub data TooOld {}

TooOld is Shown {
  fn text(self) -> Text {
    "an index from before there were updates can't take one, so build it again"
  }
}

// Returns a builder that's as good as one that has read all of the index's exports.
pub fn Builder.resume(
  saved: Saved,
  settings: Settings = Settings {},
  core_count: Positive = 1,
) -> Builder {
  part = saved.check_while(() => saved.sources()) else fail TooOld {}
  Sources { texts, ledger } = bytes.try_decode<Sources>(part) else fail Damaged {}

  totals = saved.totals()
  var encoded = List<List<u8>>()
  for number in 0..totals.articles { encoded.push(saved.article(number)) }
  articles = encoded.map(one => catalog.decode(one) else fail Damaged {})
  if totals.revisions != articles.sum(article => Int(article.records.size)) { fail Damaged {} }

  var builder = Builder(settings, core_count)
  builder.before = Before { revisions: totals.revisions, without_text: totals.without_text }
  outlines = texts.restore(edit builder.cutters[0])
  builder.pages = ledger.restore(articles, outlines, builder.cutters[0])
  builder
}

fn Builder.opening(self) -> u8 {
  if @pages.is_empty() { terminator } else { separator }
}

// Reads an export in order. `source` is as for `Window.fill`.
pub fn Builder.add_stream<E>(edit self, source: fn(edit [u8]) -> Int fails E) {
  opening = @opening()
  @pages.append(exports.read(edit @cutters[0], opening, source))
}

// Reads a large export on all cores. If this returns false, it has to be read in order instead.
pub fn Builder.add_file(
  edit self,
  size: Size,
  read_at: concurrent fn(Int, edit [u8]) fails io.Error,
) -> Bool {
  if size <= @settings.shortest_range { return false }
  bounds = ranges.choose_bounds(size, @settings.shortest_range, read_at)
  opening = @opening()
  @pages.append(ranges.read(edit @cutters, opening, bounds, read_at) else return false)
  true
}

// Returns the parts for `container.write`.
pub fn Builder.finish(take self) -> List<List<u8>> {
  filed = Filing.of(@pages)
  @parts(filed)
}

// Returns those parts, and a report of what has been added since the builder was resumed.
pub fn Builder.finish_update(take self) -> (List<List<u8>>, Text) {
  filed = Filing.of(@pages)
  report = news.report(filed, @before)
  (@parts(filed), report)
}

fn Builder.parts(take self, take filed: Filing) -> List<List<u8>> {
  ending = @cutters[0].outline(@opening(), "", terminator)
  Builder { settings, cutters, pages, .. } = take self
  var stores = List<List<Store>>()
  for own in take cutters { stores.push(own.finish()) }

  (levels, names) = dictionary.merge_levels(stores, settings)
  ledger = Ledger.of(pages, filed)
  Arranged { histories, summary, bounds, outlines } = arrange(pages, filed, names)
  sources = bytes.encode(Sources { texts: Texts.of(levels, outlines), ledger })
  top = outlines + ending.load_le32s(id => names[0][id])
  text_size = TextSize.of(bounds[bounds.size - 1] + 1) else fail TooLarge {}
  stretches = runs.of(levels, top, settings, found => Stretch.of(found, text_size))

  // A slip in cutting or splicing could let a match span two revisions, or hide one.
  markers = [separator, terminator].map(marker => stretches.sum(one => one.count_of(marker)))
  if markers != [bounds.size - 1, 1] {
    panic("each revision has one separator, and no other marker")
  }

  packing.Parts { layout, blocks, segments, .. } = packing.pack(stretches, bounds)
  var parts = take blocks
  parts.append(segments)
  parts.append(histories)
  parts.push(sources)
  parts.push(bytes.encode(Contents { layout, summary }))
  parts
}

type Arranged {
  histories: List<List<u8>>,  // Each article, encoded.
  summary: Summary,
  // Where each revision starts, and then where the last one's separator ends.
  bounds: List<Number>,
  outlines: List<u32>,  // All the revisions, as names.
}

// Lists the texts in the order in which they're indexed, and the records by article.
fn arrange(take pages: List<Page>, take filed: Filing, names: Names) -> Arranged {
  var bounds = List<Number>(), outlines = List<u32>()
  for k, page in pages {
    for index, one in filed.chosen.by_page[k] {
      if one.role is :skipped { continue }
      bounds.push(one.start)
      outline = page.revisions.outline(index)
      for at in 0..outline.size by id_size {
        outlines.push(names[page.cutter][outline.load_le32(at)])
      }
    }
  }

  bounds.push(filed.chosen.end)
  remaining = articles_with_revisions(filed)
  Arranged {
    histories: encode_histories(pages, filed, remaining),
    summary: summarize(filed, remaining, text_count: bounds.size - 1),
    bounds,
    outlines,
  }
}

fn encode_histories(pages: [Page], filed: Filing, remaining: [Size]) -> List<List<u8>> {
  // Decoded records are large, so only those that leave their page's article are held here.
  var moved_to = List.filled(filed.groups.size, List<Record>())
  for k, listed in filed.chosen.by_page {
    own = filed.article_of_page[k]
    if listed.all(one => filed.article_of(one.revision) == own) { continue }
    for (article, record) in records_of(pages[k], listed, filed) {
      if article != own { moved_to[article].push(record) }
    }
  }

  parallel.map(remaining, number => {
    var records = copy moved_to[number]
    for k in filed.groups[number].pages {
      for (article, record) in records_of(pages[k], filed.chosen.by_page[k], filed) {
        if article == number { records.push(record) }
      }
    }

    title = filed.groups[number].title
    catalog.encode(Article { title, records: catalog.oldest_first(records) })
  })
}

// Returns the records that a page adds to histories, each with its article.
fn records_of(page: Page, listed: [Listed], filed: Filing) -> List<(Size, Record)> {
  var found = List<(Size, Record)>()
  for index, record in page.revisions.decoded() {
    Listed { revision, role, start } = listed[index]
    if role is not :indexed { continue }
    parent = filed.chosen.revisions[revision].parent
    found.push((filed.article_of(revision), Record { ..record, parent, start }))
  }

  found
}

// Only these are saved, and they're numbered again by their places in the result.
fn articles_with_revisions(filed: Filing) -> List<Size> {
  var has_any = List.filled(filed.groups.size, false)
  for revision in 0..filed.chosen.revisions.size { has_any[filed.article_of(revision)] = true }

  List.filled_by(has_any.size, number => Size(number)).filter(number => has_any[number])
}

fn summarize(filed: Filing, remaining: [Size], text_count: Size) -> Summary {
  var starts = List<Number>(), owners = List<Size>()
  for listed in filed.chosen.by_page {
    for Listed { revision, role, start } in listed {
      if role is :indexed and owners.last() != filed.article_of(revision) {
        starts.push(start)
        owners.push(filed.article_of(revision))
      }
    }
  }

  renumbered = owners.map(owner => Number(remaining.partition_point(number => number < owner)))
  Summary {
    articles: remaining.size,
    revisions: filed.chosen.revisions.size,
    without_text: filed.chosen.revisions.count(revision => not revision.has_text),
    text_bytes: filed.chosen.end - text_count,  // That leaves out the separators.
    bounds: Packed.of(starts + [filed.chosen.end]),
    owners: Packed.of(renumbered),
  }
}
