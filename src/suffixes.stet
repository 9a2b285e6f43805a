// Sorts the suffixes of a string in linear time, by induced sorting (Nong, Zhang and Chan's SA-IS).
//
// A suffix is *rising* if it sorts before the one that follows it in the string, and *falling*
// otherwise. A *valley* is a rising suffix just after a falling one. The order of all the suffixes
// follows from that of the valleys, and the valleys are sorted by solving a problem that's at most
// half as large.

part proofs/suffixes

// Positions take 32 bits, which halves the memory that the sort moves.
pub const max_size = 0xffff_ffff

// Returns where each suffix starts, in ascending order of the suffixes.
pub fn sort_bytes(text: [u8]) -> List<u32> {
  require text.size <= max_size

  claim is_suffix_order(text, result)

  order = sort(text, 256, byte => Int(byte))
  if not check_order(text, order) { panic("induced sorting orders the suffixes") }
  order
}

// The same, for a string of numbers that are all below `alphabet_size`.
pub fn sort_numbers(text: [u32], alphabet_size: Size) -> List<u32> {
  require text.size <= max_size

  claim is_suffix_order(text, result)

  order = sort_names(text, alphabet_size)
  if not check_order(text, order) { panic("induced sorting orders the suffixes") }
  order
}

// There are as many starts as suffixes, and none is repeated, so each suffix is there.
pub spec fn is_suffix_order<T: Exact + Ordered>(text: [T], order: [u32]) -> Bool {
  order.size == text.size
    and (every start in order { start < text.size })
    and every j in 0..order.size {
      every i in 0..j { sorts_before(text, order[i], order[j]) }
    }
}

// Compares two suffixes as a dictionary would.
spec fn sorts_before<T: Exact + Ordered>(text: [T], a: Int, b: Int) -> Bool {
  decreases text.size - a

  if not (0 <= a and 0 <= b < text.size) { return false }
  a >= text.size or text[a] < text[b] or (text[a] == text[b] and sorts_before(text, a + 1, b + 1))
}

// It's enough that neighbors are in the order of their first symbols, and then of the places of the
// suffixes after those (Burkhardt and Kärkkäinen).
fn check_order<T: Plain + Ordered>(text: [T], order: [u32]) -> Bool {
  require text.size <= max_size

  claim if result { is_suffix_order(text, order) }

  if order.size != text.size { return false }

  // Places count from 1, which leaves 0 for the empty suffix.
  var places = List.filled(text.size + 1, u32(0))
  for at, start in order {
    invariant places.size == text.size + 1 and places[text.size] == 0

    if start >= text.size { return false }
    places[start] = u32(at + 1)
  }

  for start in 0..text.size {
    invariant every earlier in 0..start { is_placed(order, places, earlier) }

    if order.get(Int(places[start]) - 1) != u32(start) { return false }
  }

  for at in 1..order.size {
    invariant every i in 1..at { is_step_up(text, places, order[i - 1], order[i]) }

    (a, b) = (Int(order[at - 1]), Int(order[at]))
    if not (text[a] < text[b] or (text[a] == text[b] and places[a + 1] < places[b + 1])) {
      return false
    }
  }

  proof neighbors_suffice(text, order, places)
  true
}

fn sort_names(text: [u32], alphabet_size: Size) -> List<u32> {
  sort(text, alphabet_size, number => Int(number))
}

fn sort<T: Plain + Ordered>(text: [T], alphabet_size: Size, bucket: fn(T) -> Int) -> List<u32> {
  if text.is_empty() { return [] }

  var bounds = List.filled(alphabet_size + 1, u32(0))
  for symbol in text { bounds[bucket(symbol) + 1] += 1 }
  for i in 0..alphabet_size { bounds[i + 1] += bounds[i] }

  // Inducing from unsorted valleys sorts them as far as the next valley.
  valleys = find_valleys(text)
  var order = List.filled(text.size, u32(0)), sorted_valleys = List<u32>()
  induce(text, bounds, bucket, valleys, edit order, valley => sorted_valleys.push(valley))
  sorted_valleys.reverse()

  (names, name_count) = name_valleys(text, valleys, sorted_valleys, edit order)
  if name_count < valleys.size {
    for i, valley in sort_names(names, name_count) { sorted_valleys[i] = valleys[valley] }
  }

  induce(text, bounds, bucket, sorted_valleys, edit order, _ => {})
  order
}

fn find_valleys<T: Plain + Ordered>(text: [T]) -> List<u32> {
  var valleys = List<u32>(), is_rising = false
  for i in reverse 1..text.size {
    if is_rising and text[i - 1] > text[i] { valleys.push(u32(i)) }
    is_rising = (text[i - 1] < text[i]) | ((text[i - 1] == text[i]) & is_rising)
  }

  valleys.reverse()
  valleys
}

// How many slots ahead `induce` asks for the text that it will read.
const lookahead = 32

// Fills `order` from the valleys, and passes them to `visit` in descending order. The suffixes that
// start with a symbol go between its bound and the next.
fn induce<T: Plain + Ordered>(
  text: [T],
  bounds: [u32],
  bucket: fn(T) -> Int,
  valleys: [u32],
  edit order: [u32],
  visit: fn(u32),
) {
  // Zero can stand for an empty slot, since nothing is induced from the suffix at 0.
  order.fill(0)
  var tails = copy bounds[1..]
  for valley in reverse valleys {
    put_at_tail(edit order, edit tails[bucket(text[valley])], valley)
  }

  var heads = copy bounds
  last = u32(text.size - 1)
  put_at_head(edit order, edit heads[bucket(text[last])], last)
  for slot in 0..order.size {
    if order.get(slot + lookahead) is some(soon) { text.prefetch(soon) }
    start = order[slot]
    if start > 0 and text[start - 1] >= text[start] {
      put_at_head(edit order, edit heads[bucket(text[start - 1])], start - 1)
    }
  }

  tails.copy_from(bounds[1..])
  for slot in reverse 0..order.size {
    if order.get(slot - lookahead) is some(soon) { text.prefetch(soon) }
    start = order[slot]
    if start == 0 { continue }

    // The rising suffixes are those that this pass has put at the tail of their bucket.
    (before, first) = (text[start - 1], text[start])
    is_rising = slot >= tails[bucket(first)]
    if before < first or (before == first and is_rising) {
      put_at_tail(edit order, edit tails[bucket(before)], start - 1)
    } else if is_rising {
      visit(start)
    }
  }
}

fn put_at_head(edit order: [u32], edit head: u32, start: u32) {
  order[head] = start
  head += 1
}

fn put_at_tail(edit order: [u32], edit tail: u32, start: u32) {
  tail -= 1
  order[tail] = start
}

// Numbers the stretches from each valley to the next by their order, with one number for equal
// ones. Returns the numbers in the order of the text, and how many different ones there are.
fn name_valleys<T: Plain + Ordered>(
  text: [T],
  valleys: [u32],
  sorted_valleys: [u32],
  edit scratch: [u32],
) -> (List<u32>, Size) {
  // Valleys are never adjacent, so each has a slot at half its position. That holds the size of its
  // stretch, and later its name. The last stretch equals no other, which a size of 0 ensures.
  for i, valley in valleys {
    scratch[valley / 2] = if valleys.get(i + 1) is some(next) { next - valley + 1 } else { 0 }
  }

  var name_count: Size = 0, previous = text[..0]
  for valley in sorted_valleys {
    stretch = text[valley..valley + scratch[valley / 2]]
    if stretch.is_empty() or stretch != previous { name_count += 1 }
    scratch[valley / 2] = u32(name_count - 1)
    previous = stretch
  }

  (valleys.map(valley => scratch[valley / 2]), name_count)
}
