import ./samples

test "any bytes are restored" (plain: List<u8>) {
  expect restore_bytes(squeeze_bytes(plain)) == plain
}

test "bytes that repeat are restored" (seed: u64) {
  plain = samples.revisions(seed, 12).join("")
  expect restore_bytes(squeeze_bytes(plain)) == plain.bytes
}

test "a short pattern takes a few bytes for each chunk" {
  plain = "abc".repeat(chunk_size)
  expect squeeze_bytes(plain).size < 40
  expect restore_bytes(squeeze_bytes(plain)) == plain.bytes
}

test "any ids that are numbered by their first use are restored" (seed: u64, drawn: List<u8>) {
  var numbers = Map<u8, u32>()
  symbols = concat([drawn, samples.revisions(seed, 5).join(""), drawn])
  ids = symbols.map(symbol => copy numbers.get_or_insert(symbol, u32(numbers.size)))
  expect restore_ids(squeeze_ids(ids)) == ids
}

test "ids cost only what changed" {
  first = List.filled_by(1000, id => u32(id))
  expect squeeze_ids(first + first[..500] + [1000] + first[501..]).size < 16
}

test "a step that reaches outside what's there is refused" {
  expect restore_once(each([4, 'a'], [2, 'a', 3, 2], [2, 'a', 3, 0], [2, 'a', 3])) fails Damaged {}
  expect restore_ids(each([2, 3, 2], [3, 1], [0x80])) fails Damaged {}
}
