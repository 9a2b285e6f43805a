// All the revisions of some articles, with one index over their texts. The texts are joined in the
// order in which they were read, with a separator after each.
import bytes { Bytes }
import ./answers { Damaged, Places, Totals, Wanted }
import ./columns { Number, Packed }
import ./container { Container }
import ./index { Index }
import ./model { plain_count }
import ./packing { Layout }
import ./walks { Request }

pub data Summary {
  articles: Number,
  revisions: Size,
  without_text: Size,
  text_bytes: Size,

  // The text from each bound to the next belongs to one article, which is its owner.
  bounds: Packed,
  owners: Packed,
} where bounds.size == owners.size + 1

// The container has the index's parts, then one for each article, then one for updates unless it's
// from before those, and then this.
pub data Contents { layout: Layout, summary: Summary }

pub Contents is Bytes { is_saved = true }

pub type Collection { pub readonly index: Index, summary: Summary }

pub fn Collection.open(take container: Container) -> Collection {
  last_part = container.part(container.part_count() - 1)
  Contents { layout, summary } = bytes.try_decode<Contents>(last_part) else fail Damaged {}
  Collection { index: Index { container, layout }, summary }
}

// Returns the number of matches in all the revisions. Matches may overlap.
pub fn Collection.count(self, phrase: Str) -> Size {
  require not phrase.is_empty()

  claim never panics
  claim if succeeds and @index.reads_are_right() {
    result == plain_count(@index.model.text, phrase.bytes)
  }

  matches = @index.find(phrase)
  proof if @index.reads_are_right() {
    @index.model.rows_are_count(phrase.bytes, matches.from, matches.from + matches.count)
  }

  matches.count
}

pub fn Collection.is_common(self, phrase: Str) -> Bool {
  require not phrase.is_empty()

  walks.are_many(@index, @index.find(phrase))
}

pub fn Collection.places(self, phrase: Str, wanted: Wanted) -> Places {
  require not phrase.is_empty()

  claim never panics
  claim if succeeds { result.are_in_order() }
  claim if succeeds and walks.reads_are_right(@index) {
    result.are_for(@index.model, phrase.bytes, wanted)
  }

  matches = @index.find(phrase)
  request = Request { wanted, size: phrase.size, phrase: proof_only(phrase.bytes) }
  if walks.are_many(@index, matches) { return walks.many(@index, matches, request) }
  walks.few(@index, matches, request)
}

// Returns the numbers of the articles that have any of the places, in ascending order.
pub fn Collection.articles_with(self, places: Places) -> List<Size> {
  claim if succeeds and places.are_in_order() {
    every i in 0..@summary.owners.size {
      if @has_place_in(i, places) { result.has(@summary.owners.get(i)) }
    }
  }

  Summary { bounds, owners, .. } = @summary
  var numbers = List<Size>(), finder = places.finder()
  for i in 0..owners.size {
    invariant if places.are_in_order() {
      every k in 0..i {
        if @has_place_in(k, places) { numbers.has(owners.get(k)) }
      }
    }

    size = Number.of(bounds.get(i + 1) - bounds.get(i)) else fail Damaged {}
    if finder.has_any_within(bounds.get(i), size) { numbers.push(owners.get(i)) }
  }

  numbers.sort()
  numbers.dedup()
  numbers
}

spec fn Collection.has_place_in(self, range: Int, places: Places) -> Bool {
  0 <= range < @summary.owners.size
    and places.has_any(@summary.bounds.get(range), @summary.bounds.get(range + 1))
}

// Returns an article, for `catalog.decode`.
pub fn Collection.article(self, number: Size) -> List<u8> {
  if number >= @summary.articles { fail Damaged {} }
  @index.container.part(@index.block_count() + @index.segment_count() + number)
}

// Returns the part for `Builder.resume`.
pub fn Collection.sources(self) -> List<u8>? {
  number = @index.block_count() + @index.segment_count() + @summary.articles
  if number == @index.container.part_count() - 1 { none } else { @index.container.part(number) }
}

pub fn Collection.totals(self) -> Totals {
  Summary { articles, revisions, without_text, text_bytes, .. } = @summary
  (runs, samples) = (@index.run_count(), @index.sample_count())
  Totals { articles, revisions, without_text, text_bytes, runs, samples }
}
