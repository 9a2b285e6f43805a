// Cuts revisions into pieces, and keeps each different piece only once. This is prefix-free parsing
// (Boucher, Gagie, Kuhnle, Langmead, Manzini and Mun), and it's why a build never has to hold the
// whole text.
//
// A *cut* is a window of four bytes whose hash is small. A piece runs from the start of one cut to
// the end of the next, so neighbors overlap. A revision starts with the marker that's before it in
// the text, and ends with a whole window of the marker that's after it, in place of a cut.
//
// The pieces' ids, which take four bytes each, are cut in the same way to make the next *level*,
// and so on. That leaves a revision as a few ids, its *outline*. Cuts depend only on what's in
// them, so an edit changes only a piece or two at each level, however long the revision is.
import masks
import ./positions { position_bits }

pub const overlap = 4
pub const id_size = 4

// This is the overlap of a revision's last piece, at the levels that are made of ids.
const no_id: u32 = 0xffff_ffff

// UTF-8 never has these bytes. The first follows each revision. The second follows the last
// separator, and the text is treated as a circle, so it also precedes the first revision.
pub const separator: u8 = 0xff
pub const terminator: u8 = 0xfe

pub spec fn has_no_marker(text: [u8]) -> Bool {
  every byte in text { byte < terminator }
}

pub type Positive = Int where it >= 1

// These affect a build's time and memory, but not its runs or their samples. An index keeps its
// pieces for updates, so the first three, and the hashes that find cuts, are part of its format.
pub data Settings {
  levels: Positive = 5,
  byte_spacing: Positive = 16,  // The average distance between cuts, at the first level.
  id_spacing: Positive = 7,  // The same at the others.
  batch_size: Positive = 12_000,  // How many strings a core sorts at a time.
  shortest_range: Positive = 1 << 23,  // The fewest bytes of a file that a core is given.
  long_piece: Int where 1 <= it < 255 = 254,  // How many bytes of two tails are compared directly.

  // The fewest bits in a piece's name. With two bytes, every tail has the three that choose its
  // batch.
  name_bits: Int where 9 <= it <= 32 = 9,
}

// There's more text, or there are more different pieces, than a build can number.
pub data TooLarge {}

TooLarge is Shown {
  fn text(self) -> Text {
    "there's too much text for one index, so split the articles among several"
  }
}

const hash_bits = 64 - position_bits  // A digest has a span above its hash.

// The follower is the place of the piece that most recently came after this one.
type Known { id: u32, follower: u32 }

// The pieces of one level, end to end. Piece k is between bounds k and k + 1.
pub type Store {
  pub readonly bytes: List<u8> = [],
  pub readonly bounds: List<Int> = [0],

  // Each piece's span, above a hash of its text that doesn't depend on any ids.
  digests: List<u64> = [],

  // The pieces that can be looked up, and a hash table of them. Each slot is empty, or has a hash
  // of a piece's bytes above its place in `known`.
  known: List<Known> = [],
  slots: List<u64> = List.filled(256, 0),
}

pub fn Store.count(self) -> Size { @digests.size }

pub inline fn Store.piece(self, id: Int) -> [u8] { @bytes[@bounds[id]..@bounds[id + 1]] }

// A piece's *span* is how much of the text it stands for, without the overlap at its end.
pub inline fn Store.span(self, id: Int) -> Int { Int(@digests[id] >> hash_bits) }

inline fn Store.hash(self, id: Int) -> u64 { @digests[id] & ((1 << hash_bits) - 1) }

inline fn digest(span: Int, hash: u64) -> u64 {
  if span >= 1 << position_bits { fail TooLarge {} }
  (u64(span) << hash_bits) | (hash >> (64 - hash_bits))
}

inline fn digest_of_text(piece: [u8]) -> u64 {
  span = piece.size - overlap
  ends = (u64(piece.load_le32(1)) << 32) | piece.load_le32(span - 1)
  digest(span, mix(mix(ends) ^ (u64(span) <<% 32) ^ piece.load_le32(span / 2)))
}

// Returns the digest of a piece of the next level, which is made of this one's ids.
fn Store.digest_of_ids(self, piece: [u8]) -> u64 {
  var span = 0, hash: u64 = 0
  for at in 0..piece.size - overlap by id_size {
    span += @span(piece.load_le32(at))
    hash = mix(hash ^ @hash(piece.load_le32(at)))
  }

  digest(span, hash)
}

inline fn mix(word: u64) -> u64 {
  odd: u64 = 0x9e37_79b9_7f4a_7c15
  ((word ^ odd) *% odd) ^ (word ^ odd).mul_high(odd)
}

// It's never zero.
inline fn hash_bytes(piece: [u8]) -> u32 {
  var hash = u64(piece.size)
  for at in 0..piece.size - 7 by 8 { hash = mix(hash ^ piece.load_le64(at)) }
  ending = (u64(piece.load_le32(max(piece.size - 8, 0))) << 32) | piece.load_le32(piece.size - 4)
  max(u32.wrap(mix(hash ^ ending)), 1)
}

// Adds a piece, whether or not it's here already, and returns its id.
inline fn Store.add(edit self, piece: [u8], below: read Store?) -> u32 {
  if @count() >= no_id { fail TooLarge {} }
  @bytes.extend(piece)
  @bounds.push(@bytes.size)
  @digests.push(match below {
    some(store) => store.digest_of_ids(piece)
    none => digest_of_text(piece)
  })

  u32(@count() - 1)
}

// Returns the piece's place in `known`, after adding it if it's new.
inline fn Store.identify(edit self, piece: [u8], below: read Store?) -> u32 {
  hash = hash_bytes(piece)
  var at = Int(hash) & (@slots.size - 1)
  while @slots[at] != 0 {
    place = u32.wrap(@slots[at])
    if @slots[at] >> 32 == u64(hash) and @piece(@known[place].id) == piece { return place }
    at = (at + 1) & (@slots.size - 1)
  }

  place = u32(@known.size)
  @slots[at] = (u64(hash) << 32) | place
  id = @add(piece, below)
  @known.push(Known { id, follower: place })
  if 2 * @known.size > @slots.size { @grow_table() }
  place
}

fn Store.grow_table(edit self) {
  var slots = List.filled(4 * @slots.size, u64(0))
  for slot in @slots {
    if slot == 0 { continue }
    var at = Int(slot >> 32) & (slots.size - 1)
    while slots[at] != 0 { at = (at + 1) & (slots.size - 1) }
    slots[at] = slot
  }

  @slots = slots
}

// Replaces each id in the pieces with the first `size` bytes of its code, highest first. Nothing
// but `no_id` ever follows a revision's last piece, so that can share a code.
pub fn Store.respell(edit self, size: Int, code: fn(u32) -> u32) {
  require 1 <= size <= id_size

  for i in 0..@bounds[@count()] / id_size {
    id = @bytes.load_le32(i * id_size)
    @bytes.store_be32(i * size, if id == no_id { 0 } else { code(id) })
  }

  for edit bound in @bounds { bound = bound / id_size * size }
}

// Some of a list of ids, as byte offsets in it, and the range of the text that they stand for.
type Cover { from: Int, to: Int, start: Int, end: Int }

// Returns the fewest of the ids that cover from..to in the text, if the first is at `origin`.
inline fn Store.cover(self, ids: [u8], origin: Int, from: Int, to: Int) -> Cover {
  var cover = Cover { from: 0, to: id_size, start: origin, end: origin + @span(ids.load_le32(0)) }
  while cover.end < to {
    if cover.end <= from { (cover.from, cover.start) = (cover.to, cover.end) }
    cover.end += @span(ids.load_le32(cover.to))
    cover.to += id_size
  }

  cover
}

// Replaces `spelled` with what these pieces were cut from.
fn Store.spell(self, ids: [u8], edit spelled: List<u8>) {
  spelled.clear()
  spelled.extend(@piece(ids.load_le32(0)))
  for at in id_size..ids.size by id_size { spelled.extend(@piece(ids.load_le32(at))[overlap..]) }
}

// The largest hash of a cut.
type Limits { of_text: u32, of_ids: u64 }

// An edit is small if it adds less than this.
const small_edit = 512

pub type Cutter {
  stores: List<Store>,  // by level
  limits: Limits,

  // The rest are scratch space. `cut` turns `uncut` into `ids`.
  uncut: List<u8> = [],
  ids: List<u8> = [],
  before: List<u8> = [],
}

pub fn Cutter.new(settings: Settings) -> Cutter {
  Cutter {
    stores: List.filled(settings.levels, Store {}),
    limits: Limits {
      of_text: u32(0xffff_ffff / settings.byte_spacing),
      of_ids: u64((1 << hash_bits) / settings.id_spacing),
    },
  }
}

// Returns the outline of a text that's between two markers. Texts come in only as Strs, here and in
// `splice`, so none can bring a marker of its own.
pub fn Cutter.outline(edit self, opening: u8, text: Str, closing: u8) -> List<u8> {
  @ids.clear()
  @ids.push(opening)
  @ids.extend(text)
  for level in 0..@stores.size {
    swap(edit @ids, edit @uncut)

    @uncut.grow_by(overlap, if level == 0 { closing } else { u8.wrap(no_id) })
    @cut(level, false)
  }

  copy @ids
}

// Adds a stretch of one level's overlapping pieces, as if they were all new. If they close a text,
// `chain` lacks the last one's overlap.
pub fn Cutter.add_chain(edit self, level: Int, chain: [u8], is_closing: Bool) {
  @uncut.clear()
  @uncut.extend(chain)
  if is_closing {
    @uncut.grow_by(overlap, if level == 0 { separator } else { u8.wrap(no_id) })
  }

  @cut(level, true)
}

pub fn Cutter.level_count(self) -> Size { @stores.size }

// Returns how many pieces the level below this one has, if there is one.
pub fn Cutter.count_below(self, level: Size) -> Size? { @stores[..level].last()?.count() }

pub fn Cutter.text_size(self, outline: [u8]) -> Int {
  var span = 0
  for at in 0..outline.size by id_size {
    span += @stores[@stores.size - 1].span(outline.load_le32(at))
  }

  span - 1
}

// Changes an outline to that of its text with from..to replaced.
pub fn Cutter.splice(edit self, edit outline: List<u8>, from: Int, to: Int, inserted: Str) {
  @ids.clear()
  @ids.extend(inserted)

  // Positions here count the opening marker.
  var start = from + 1, end = to + 1
  for level in 0..@stores.size {
    // The piece before the change is cut again too, if the change is in its overlap.
    touched =
      @spell_around(outline, level, max(start - if level == 0 { overlap } else { 1 }, 0), end)
    old = if level == 0 {
      Cover { from: start - touched.start, to: end - touched.start, start, end }
    } else {
      @stores[level - 1].cover(@before, touched.start, start, end)
    }

    @replace(old)
    @cut(level, inserted.size < small_edit)
    (start, end) = (touched.start, touched.end)
  }

  swap(edit outline, edit @before)
  @replace(@stores[@stores.size - 1].cover(@before, 0, start, end))
  swap(edit outline, edit @uncut)
}

// Sets `before` to what the pieces that cover from..to at this level were cut from.
fn Cutter.spell_around(edit self, outline: [u8], level: Int, from: Int, to: Int) -> Cover {
  top = @stores.size - 1
  var cover = @stores[top].cover(outline, 0, from, to)
  @stores[top].spell(outline[cover.from..cover.to], edit @before)
  for store in reverse @stores[level..top] {
    swap(edit @before, edit @uncut)
    cover = store.cover(@uncut, cover.start, from, to)
    store.spell(@uncut[cover.from..cover.to], edit @before)
  }

  cover
}

// Sets `uncut` to `before`, with `ids` in place of a part.
fn Cutter.replace(edit self, part: Cover) {
  @uncut.clear()
  @uncut.extend(@before[..part.from])
  @uncut.extend(@ids)
  @uncut.extend(@before[part.to..])
}

// A small edit's pieces are nearly all new, and looking them up would only miss the cache. Any that
// aren't are merged later.
fn Cutter.cut(edit self, level: Int, is_small_edit: Bool) {
  @ids.clear()
  (limits, uncut) = (@limits, @uncut[..])
  edit ids = @ids
  @stores.edit_item(level, (edit lower, edit store, edit _) => {
    if is_small_edit {
      store.add_all(Uncut { bytes: uncut, below: lower.last(), limits }, edit ids)
    } else {
      store.identify_all(Uncut { bytes: uncut, below: lower.last(), limits }, edit ids)
    }
  })
}

fn Store.add_all(edit self, uncut: Uncut, edit ids: List<u8>) {
  var start = 0
  for base in 1..=uncut.last_cut() by 32 {
    var found = uncut.cuts_from(base)
    while found != 0 {
      next = base + found.trailing_zeros()
      ids.put_le32(@add(uncut.bytes[start..next + overlap], uncut.below))
      start = next
      found &= found - 1
    }
  }
}

simd fn Store.identify_all(edit self, uncut: Uncut, edit ids: List<u8>) {
  var start = 0, previous: u32? = none
  while start < uncut.last_cut() {
    var base = start + 1, found = uncut.cuts_from(base)
    while found == 0 {
      base += 32
      found = uncut.cuts_from(base)
    }

    next = base + found.trailing_zeros()
    var place = @identify(uncut.bytes[start..next + overlap], uncut.below)
    if previous is some(before) { @known[before].follower = place }
    ids.put_le32(@known[place].id)
    start = next

    // Most text repeats an earlier revision, where one comparison finds both the cut and the id.
    loop {
      id = @known[@known[place].follower].id
      if not starts_with_piece(uncut.bytes[start..], @bytes[@bounds[id]..], @piece(id).size) {
        break
      }

      ids.put_le32(id)
      start += @piece(id).size - overlap
      place = @known[place].follower
    }

    previous = place
  }
}

// The piece is the first `size` bytes of `onward`.
inline fn starts_with_piece(text: [u8], onward: [u8], size: Size) -> Bool {
  if size > 64 or min(text.size, onward.size) < 64 { return text.starts_with(onward[..size]) }
  masks.bitmask_x64(k => text[k] != onward[k]).trailing_zeros() >= size
}

// Text, or ids of the level below, from the start of one piece to the end of another.
type Uncut { bytes: [u8], below: read Store?, limits: Limits }

inline fn Uncut.last_cut(self) -> Int { @bytes.size - overlap }

// Returns a bit for each of the 32 offsets from `base`, which is set if a cut starts there.
inline fn Uncut.cuts_from(self, base: Int) -> u32 {
  count = min(@last_cut() - base, 32)
  var found = u32.wrap(1 << count)
  if @below is some(store) {
    for k in (-base) & (id_size - 1)..count by id_size {
      found |= u32(store.hash(@bytes.load_le32(base + k)) <= @limits.of_ids) << k
    }
  } else if count == 32 {
    found = text_cuts(@bytes[base..base + 32 + overlap], @limits.of_text)
  } else {
    for k in 0..count {
      found |= u32(is_text_cut(@bytes.load_le32(base + k), @limits.of_text)) << k
    }
  }

  found
}

inline fn is_text_cut(window: u32, limit: u32) -> Bool { window *% 0x9e37_79b1 <= limit }

simd fn text_cuts(text: [u8], limit: u32) -> u32 {
  require text.size == 32 + overlap

  masks.bitmask_x32(k => {
    low = u32(text[k]) | (u32(text[k + 1]) << 8)
    is_text_cut(low | (u32(text[k + 2]) << 16) | (u32(text[k + 3]) << 24), limit)
  })
}

// Returns each level's pieces, which can no longer be added to. Eight bytes can be loaded from
// anywhere in one.
pub fn Cutter.finish(take self) -> List<Store> {
  for edit store in @stores {
    (store.known, store.slots) = ([], [])
    store.bytes.grow_by(8, 0)
  }

  take @stores
}
