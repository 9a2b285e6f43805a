// The first release's format, which is only read now.
//
// All the revisions of some articles, with one index over their texts. The texts are joined in the
// order in which they were read, with a separator after each.
import bytes { Bytes }
import ../catalog { Record }
import ../columns { Number }
import ./index { Index }
import ../answers { Damaged, Places, Totals, Wanted }

// The fields are as in a Record.
pub data Revision {
  id: Int,
  parent: Int?,
  time: Moment,
  editor: Text?,
  comment: Text,
  has_text: Bool,
}

// A revision's *slot* is its place in the joined text. The history lists slots, oldest first.
pub data Article { title: Text, history: List<Size> }

pub type Collection {
  pub readonly articles: List<Article>,
  pub readonly revisions: List<Revision>,  // by slot
  bounds: List<Size>,  // Where each slot starts, and then where the last one's separator ends.
  pub readonly index: Index,
}
  where bounds.size == revisions.size + 1,
    every article in articles {
      every slot in article.history { slot < revisions.size }
    }

pub Collection is Bytes { is_saved = true }

// The size of all the revisions' texts together.
pub fn Collection.text_size(self) -> Int { @index.text_size - @revisions.size - 1 }

// Returns the number of matches in all the revisions. Matches may overlap.
pub fn Collection.count(self, phrase: Str) -> Size {
  require not phrase.is_empty()

  claim never panics

  @index.find(phrase).count
}

// Returns the number of matches in each slot.
pub fn Collection.count_by_slot(self, phrase: Str) -> List<Int> {
  require not phrase.is_empty()

  claim never panics

  var counts = List.filled(@revisions.size, 0)
  @each_match(phrase, (slot, _) => counts[slot] += 1)
  counts
}

// Returns the offsets at which the matches in each slot start, in ascending order.
pub fn Collection.locate(self, phrase: Str) -> List<List<Int>> {
  require not phrase.is_empty()

  claim never panics

  var offsets = List.filled(@revisions.size, List<Int>())
  @each_match(phrase, (slot, offset) => offsets[slot].push(offset))
  for edit in_slot in offsets { in_slot.sort() }
  offsets
}

// Calls `visit` with each match's slot, and its offset there.
fn Collection.each_match(self, phrase: Str, visit: fn(Int, Int)) {
  require not phrase.is_empty()

  @index.each_position(@index.find(phrase), position => {
    slot = slot_of(@bounds, position, phrase.size) else fail Damaged {}
    visit(slot, position - @bounds[slot])
  })
}

// Returns the slot whose text has all `size` bytes from this position, if there is one.
fn slot_of(bounds: [Size], position: Size, size: Size) -> Int? {
  claim if result is some(slot) {
    0 <= slot < bounds.size - 1 and bounds[slot] <= position and position + size < bounds[slot + 1]
  }

  next = bounds.partition_point(bound => bound <= position)
  if 0 < next < bounds.size and position + size < bounds[next] { next - 1 } else { none }
}

pub fn Collection.places(self, phrase: Str, wanted: Wanted) -> Places {
  require not phrase.is_empty()

  claim never panics

  var places = Places {}
  match wanted {
    :every_match => for slot, offsets in @locate(phrase) {
      for offset in offsets {
        places.push(position_in(@bounds, slot, offset) else fail Damaged {})
      }
    }
    :one_per_revision => for slot, count in @count_by_slot(phrase) {
      if count > 0 {
        places.push(position_in(@bounds, slot, 0) else fail Damaged {})
      }
    }
  }

  places
}

fn position_in(bounds: [Size], slot: Int, offset: Int) -> Number? {
  Number.of(try offset.checked_add(try bounds.get(slot)))
}

pub fn Collection.articles_with(self, places: Places) -> List<Size> {
  var has_place = List.filled(@revisions.size, false)
  for cluster in places.clusters {
    for offset in cluster.offsets {
      if slot_of(@bounds, cluster.start + offset, 0) is some(slot) { has_place[slot] = true }
    }
  }

  numbers = List.filled_by(@articles.size, number => Size(number))
  numbers.filter(number => @articles[number].history.any(slot => has_place[slot]))
}

pub fn Collection.article(self, number: Size) -> List<u8> {
  Article { title, history } = @articles[number]
  catalog.encode(catalog.Article { title, records: history.map(slot => @record(slot)) })
}

pub fn Collection.totals(self) -> Totals {
  slots = @articles.flat_map(article => copy article.history)
  Totals {
    articles: @articles.size,
    revisions: slots.size,
    without_text: slots.count(slot => not @revisions[slot].has_text),
    text_bytes: @text_size(),
    runs: @index.run_count(),
    samples: @index.sample_count(),
  }
}

fn Collection.record(self, slot: Size) -> Record {
  Revision { id, parent, time, editor, comment, has_text } = @revisions[slot]
  start = Number.of(@bounds[slot]) else fail Damaged {}
  size = Number.of(@bounds[slot + 1] - start - 1) else fail Damaged {}
  Record { id, parent, time, editor: editor?.bytes, comment, has_text, start, size }
}
