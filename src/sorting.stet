// Sorts millions of short strings on all cores. They're dealt into batches by their first three
// bytes, and each batch is small enough to be sorted in one core's cache.
import sorted/numbers

// Returns the numbers in 0..count, in the order of their strings. `key(i, depth)` returns the eight
// bytes of string i from that depth, with the first at the top. It's asked only about strings that
// tie that far. If `rank(i, depth)` gives each of those a different number, that orders them
// instead.
pub inline fn order(
  count: Size,
  key: fn(Int, Int) -> u64,
  rank: fn(Int, Int) -> u32?,
) -> List<u32> {
  // An item is as much of a key as fits above its string's number.
  number_bits = u32(count).bit_width().round_up(8)
  number_mask = (u64(1) << number_bits) - 1

  var items = List.filled_by(count, i => (key(i, 0) & ~number_mask) | u64(i))
  var ties = List.filled(count / 2 + 1, Tie {}), next_ties = copy ties, depth = 0
  var tie_count = sort_tie(edit items, Tie { to: u32(count) }, number_mask, edit ties)
  while tie_count > 0 {
    depth += 8 - number_bits / 8

    // All the keys are fetched before any is used, so that their cache misses overlap.
    for tie in ties[..tie_count] {
      edit tied = items[tie.from..tie.to]
      if put_ranks(edit tied, number_mask, i => rank(i, depth)) { continue }
      for edit item in tied {
        item = (key(Int(item & number_mask), depth) & ~number_mask) | (item & number_mask)
      }
    }

    var found = 0
    for tie in ties[..tie_count] {
      found += sort_tie(edit items, tie, number_mask, edit next_ties[found..])
    }

    swap(edit ties, edit next_ties)
    tie_count = found
  }

  items.map(item => u32(item & number_mask))
}

// Returns whether every item had a rank.
inline fn put_ranks(edit items: [u64], number_mask: u64, rank: fn(Int) -> u32?) -> Bool {
  for edit item in items {
    item = (u64(rank(Int(item & number_mask)) else return false) << 32) | (item & number_mask)
  }

  true
}

// Two or more items whose keys have been equal so far.
type Tie { from: u32 = 0, to: u32 = 0 }

// Sorts the tie's items, writes the ties that remain to `ties`, and returns how many there are.
inline fn sort_tie(edit items: [u64], tie: Tie, number_mask: u64, edit ties: [Tie]) -> Int {
  if tie.to - tie.from == 2 {
    (a, b) = (items[tie.from], items[tie.from + 1])
    items[tie.from] = min(a, b)
    items[tie.from + 1] = max(a, b)
    ties[0] = tie
    return Int(a ^ b <= number_mask)
  }

  numbers.sort_u64s(edit items[tie.from..tie.to])

  // Ties are too irregular to branch on.
  var count = 0, from = Int(tie.from)
  for i in from + 1..tie.to {
    differs = Int(items[i - 1] ^ items[i] > number_mask)
    ties[count] = Tie { from: u32(from), to: u32(i) }
    count += differs & Int(i - from > 1)
    from = max(from, differs * i)
  }

  ties[count] = Tie { from: u32(from), to: tie.to }
  count + Int(tie.to - from > 1)
}

// Says which batch a string belongs in. All of one batch's strings sort before all of the next's.
pub type Batches {
  pub readonly count: Size,

  // For each pair of bytes, a place in `numbers`, above a mask for the third byte to add to that.
  // The mask is 0 unless a batch ends among the strings that start with the pair.
  by_pair: List<u32>,
  numbers: List<u16>,
} where by_pair.size == 1 << 16

pub inline fn prefix_at(bytes: [u8], start: Int) -> u32 { bytes.load_be32(start) >> 8 }

// Shares out the strings that start with these prefixes evenly, into about `wanted` batches.
pub fn Batches.of(take prefixes: List<u32>, wanted: Size) -> Batches {
  numbers.sort_u32s(edit prefixes)
  share = prefixes.size / wanted.clamp(1, 8192) + 1

  var lasts = List<u32>(), at = share
  while prefixes.get(at) is some(prefix) {
    lasts.push(prefix)
    at = prefixes.partition_point(other => other <= prefix) + share
  }

  var by_pair = List<u32>(), listed: List<u16> = [0], count = 0
  while lasts.get(count) is some(last) {
    by_pair.grow_to(last >> 8, u32(listed.size - 1) << 8)
    by_pair.push((u32(listed.size) << 8) | 0xff)
    for prefix in Int(last & ~u32(0xff))..=(last | 0xff) {
      listed.push(u16(count))
      if lasts.get(count) == u32(prefix) { count += 1 }
    }

    listed.push(u16(count))
  }

  by_pair.grow_to(1 << 16, u32(listed.size - 1) << 8)
  Batches { count: count + 1, by_pair, numbers: listed }
}

pub inline fn Batches.of_string(self, bytes: [u8], start: Int) -> Int {
  prefix = prefix_at(bytes, start)
  entry = @by_pair[prefix >> 8]
  @numbers[(entry >> 8) + (entry & prefix & 0xff)]
}

// Items that are sorted into numbered groups, and are otherwise in their first order.
pub type Grouped<T: Plain> { items: List<T>, bounds: List<Int> }

// `each` is called twice, and has to pass the same groups and items both times.
pub inline fn Grouped.of<T: Plain>(
  group_count: Size,
  filler: T,
  each: fn(fn(Int, T)),
) -> Grouped<T> {
  var bounds = List.filled(group_count + 2, 0)
  each((group, _) => bounds[group + 2] += 1)
  for group in 2..bounds.size { bounds[group] += bounds[group - 1] }

  var items = List.filled(bounds[group_count + 1], filler)
  each((group, item) => {
    items[bounds[group + 1]] = item
    bounds[group + 1] += 1
  })

  bounds.pop()
  Grouped { items, bounds }
}

pub inline fn Grouped.group<T: Plain>(self, number: Int) -> [T] {
  @items[@bounds[number]..@bounds[number + 1]]
}

// Cuts it into parts of this many groups, which can be freed one by one.
pub fn Grouped.split<T: Plain>(self, size: Int) -> List<Grouped<T>> {
  group_count = @bounds.size - 1
  List.filled_by(group_count.ceil_div(size), part => {
    bounds = @bounds[part * size..=min((part + 1) * size, group_count)]
    items = copy @items[bounds[0]..bounds[bounds.size - 1]]
    Grouped { items, bounds: bounds.map(bound => bound - bounds[0]) }
  })
}
