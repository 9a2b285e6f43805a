import random

test "strings are ordered as by comparing them whole" (seed: u64) {
  var rng = random.new(seed)
  count = each(0, 1, 2, 3, 255, 256, 600)
  strings = List.filled_by(count, _ => List.filled_by(48, i => u8(i < 40 and rng.below(20) == 0)))
  found = order(
    count,
    (i, depth) => strings[i].load_be64(depth),
    (i, depth) => if depth >= 40 { u32(i) } else { none },
  )
  expect found.map(i => strings[i]) == strings.sorted()
  expect found.sorted() == List.filled_by(count, i => u32(i))
}

test "batches are in the order of their strings" (words: List<u32>, wanted: u8) {
  prefixes = words + words.map(word => word ^ 0x100)
  batches = Batches.of(prefixes.map(prefix => prefix >> 8), wanted)
  found =
    (prefixes + [0, 0xffff_ffff]).sorted().map(prefix => batches.of_string(prefix.be_bytes(), 0))
  expect found.is_sorted() and found[found.size - 1] < batches.count
}

test "each group has its items in their first order" (items: List<u8>) {
  grouped = Grouped.of(3, u8(0), add => for item in items { add(item % 3, item) })
  for group in 0..3 {
    expect grouped.group(group) == items.filter(item => item % 3 == group)
    expect grouped.split(2)[group / 2].group(group % 2) == grouped.group(group)
  }
}
