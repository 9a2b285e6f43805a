// Makes a revision's outline from that of an earlier one, the *base*. The two texts are compared as
// they are in the export, so only what differs is unescaped, checked and cut.
part proofs/edits

import masks
import ./cutter { Cutter, has_no_marker, separator }
import ./elements
import ./model

// The base's bytes from..to became the new text's new_from..new_to.
pub data Hunk { from: Int, to: Int, new_from: Int, new_to: Int }

// Whether the hunks have all that differs between base[..end] and text[..new_end], in order.
pub spec fn cover_changes(hunks: [Hunk], base: [u8], text: [u8], end: Int, new_end: Int) -> Bool {
  last = hunks.last() else return are_same(base, 0, end, text, 0, new_end)
  last.from <= last.to
    and last.new_from <= last.new_to
    and are_same(base, last.to, end, text, last.new_to, new_end)
    and cover_changes(hunks[..hunks.size - 1], base, text, last.from, last.new_from)
}

spec fn are_same(base: [u8], from: Int, to: Int, text: [u8], new_from: Int, new_to: Int) -> Bool {
  0 <= from <= to <= base.size
    and 0 <= new_from <= new_to <= text.size
    and to - from == new_to - new_from
    and every at in new_from..new_to { text[at] == base[at - new_from + from] }
}

// How many equal bytes show that two texts are in step again.
const anchor_size = 64

// Each hunk leaves some pieces that only lead up to the next, so more than this become one.
const max_hunks = 16

// Compares the base with the input's text, which ends at its first `<`, and returns that text's
// size. Returns none if there's no `<` yet. The base mustn't have one.
pub simd fn compare(base: [u8], input: [u8], edit hunks: List<Hunk>) -> Size? {
  claim if result is some(size) {
    size <= input.size and cover_changes(hunks, base, input, base.size, size)
  }

  hunks.clear()
  var from = 0, new_from = 0
  loop {
    same = common_prefix_size(base[from..], input[new_from..])
    from += same
    new_from += same
    if from == base.size and (try input.get(new_from)) == '<' { return new_from }

    is_scattered = hunks.size == max_hunks
    if is_scattered {
      proof start_is_same(hunks, base, input, from, new_from)
      (from, new_from) = (hunks[0].from, hunks[0].new_from)
      hunks.clear()
    }

    (before, after) = (base[from..], input[new_from..])
    found = if is_scattered { none } else { find_anchor(before, after) }
    (skipped, new_skipped) = found else (before.size, try after.find('<'))
    back = common_suffix_size(before[..skipped], after[..new_skipped])
    hunk = Hunk { from, to: from + skipped - back, new_from, new_to: new_from + new_skipped - back }

    hunks.push(hunk)

    from += skipped
    new_from += new_skipped
  }
}

// Returns how much to skip of each text to reach bytes that are in both.
fn find_anchor(base: [u8], input: [u8]) -> (Int, Int)? {
  var reach = 192
  while base.slice(reach, reach + anchor_size) is some(anchor) {
    window = input.first_items(3 * reach)
    if window[..window.find_or_end('<')].find_bytes(anchor) is some(at) { return (reach, at) }
    reach *= 2
  }

  none
}

inline fn common_prefix_size(first: [u8], second: [u8]) -> Size {
  claim result <= min(first.size, second.size) and every i in 0..result { first[i] == second[i] }

  size = min(first.size, second.size)
  var at: Size = 0
  while at + 128 <= size {
    (a, b) = (first[at..at + 128], second[at..at + 128])
    if masks.bitmask_x64(k => (a[k] ^ b[k]) | (a[k + 64] ^ b[k + 64]) != 0) != 0 { break }

    at += 128
  }

  at + first[at..].common_prefix(second[at..]).size
}

inline fn common_suffix_size(first: [u8], second: [u8]) -> Int {
  claim end_alike(first, second, result)

  var a = first, b = second
  while min(a.size, b.size) >= 8 {
    invariant a.is_prefix_of(first) and b.is_prefix_of(second)
    invariant first.size - a.size == second.size - b.size
      and end_alike(first, second, first.size - a.size)

    difference = a.load_le64(a.size - 8) ^ b.load_le64(b.size - 8)
    proof words_end_alike(a, b)
    if difference != 0 { return first.size - a.size + difference.leading_zeros() / 8 }
    (a, b) = (a[..a.size - 8], b[..b.size - 8])
  }

  rest = a.common_suffix(b).size
  first.size - a.size + rest
}

// An offset in the escaped text, and the same place in the text itself.
type Milestone { escaped: Int, plain: Int }

const milestone_spacing = 512

// What's known of the base, apart from its bytes.
pub type Base {
  pub readonly outline: List<u8>,
  milestones: List<Milestone> = [Milestone { escaped: 0, plain: 0 }],
  unescaped: List<u8> = [],  // scratch space
}

pub fn Base.empty(edit cutter: Cutter) -> Base {
  Base { outline: cutter.outline(separator, "", separator) }
}

spec fn Hunk.is_checked(self, text: [u8]) -> Bool {
  every at, byte in text {
    if @new_from <= at < @new_to { byte < cutter.terminator }
  }
}

pub spec fn are_checked(hunks: [Hunk], text: [u8]) -> Bool {
  every hunk in hunks { hunk.is_checked(text) }
}

// Makes the new text the base. It returns none, and is then of no use, if a hunk isn't valid by
// itself. The text may still be valid then, so the caller has to read it in full.
pub fn Base.apply(edit self, edit cutter: Cutter, base: [u8], text: [u8], hunks: [Hunk]) -> ()? {
  claim if succeeds and result is not none { are_checked(hunks, text) }

  // If little of the base is left, it's quicker to start from nothing than to take it apart.
  if hunks.sum(hunk => hunk.to - hunk.from) > base.size / 2 + milestone_spacing {
    self = Base.empty(edit cutter)
    whole = [Hunk { from: 0, to: 0, new_from: 0, new_to: text.size }]
    try @apply(edit cutter, "", text, whole)
    return ()
  }

  // Going backward leaves the offsets of the hunks that remain as they were.
  var limit = base.size
  for i, tight in reverse hunks {
    invariant are_checked(hunks[i..], text)

    (from, to) = (safe_start(base, tight.from), safe_end(base, tight.to))
    if to > limit or (i > 0 and from <= hunks[i - 1].to) { return none }
    limit = from - 1

    start = @plain_offset(base, from)
    end = @plain_offset(base, to)
    escaped = text[tight.new_from - (tight.from - from)..tight.new_to + (to - tight.to)]
    @unescaped.clear()
    try elements.unescape(escaped, edit @unescaped)
    inserted = try @unescaped.utf8()

    // UTF-8 has no marker, and unescaping would have kept one.
    prove has_no_marker(escaped)

    cutter.splice(edit @outline, start, end, inserted)

    growth = Milestone {
      escaped: escaped.size - (to - from),
      plain: @unescaped.size - (end - start),
    }

    kept = @milestones.partition_point(one => one.escaped <= from)
    @milestones.remove_range(kept, @milestones.partition_point(one => one.escaped <= to))
    for edit later in @milestones[kept..] {
      later.escaped += growth.escaped
      later.plain += growth.plain
    }
  }

  ()
}

fn Base.plain_offset(edit self, base: [u8], escaped: Int) -> Int {
  next = @milestones.partition_point(one => one.escaped <= escaped)
  before = @milestones[next - 1]
  @unescaped.clear()
  elements.unescape(base[before.escaped..escaped], edit @unescaped) else panic("the base is valid")

  plain = before.plain + @unescaped.size
  if escaped - before.escaped > milestone_spacing {
    @milestones.insert(next, Milestone { escaped, plain })
  }

  plain
}

// Moves an offset back out of any reference or character, or line ending that an edit may join.
fn safe_start(text: [u8], offset: Int) -> Int {
  claim result <= offset

  var at = reference_around(text, offset) else offset
  while continues_character(text, at) { at -= 1 }
  at - Int(text[..at].ends_with("\r"))
}

// The same, moving forward.
fn safe_end(text: [u8], offset: Int) -> Int {
  claim result >= offset

  var at = offset
  if reference_around(text, at) is not none { at += text[at..].find_or_end(';') + 1 }
  while continues_character(text, at) { at += 1 }
  at + Int(text[at..].starts_with("\n"))
}

fn continues_character(text: [u8], at: Int) -> Bool { text.get(at) is some(0x80..=0xbf) }

// Returns where a reference starts, if the offset is inside one.
fn reference_around(text: [u8], offset: Int) -> Int? {
  for at, byte in reverse text[..offset] {
    if byte == '&' { return at }
    if not (byte.is_letter() or byte.is_digit() or byte == '#') { break }
  }

  none
}
