fn plainly_sorted<T: Plain + Ordered>(text: [T]) -> List<u32> {
  var starts = List.filled_by(text.size, i => u32(i))
  starts.sort_with((a, b) => text[a..] < text[b..])
  starts
}

expect sort_bytes("banana") == [5, 3, 1, 0, 4, 2]
expect sort_bytes("") == []

test "bytes are sorted as by comparing whole suffixes" (text: List<u8>) {
  expect sort_bytes(text) == plainly_sorted(text)
}

test "every string of up to eight symbols from three is sorted" {
  for size in 0..=8 {
    for code in 0..3.pow(size) {
      text = List.filled_by(size, i => u32(code / 3.pow(i) % 3))
      expect sort_numbers(text, 3) == plainly_sorted(text)
    }
  }
}

test "a Fibonacci string, which needs the deepest recursion, is sorted" {
  var shorter = "a", longer = "ab"
  while longer.size < 1500 { (shorter, longer) = (longer, longer + shorter) }
  expect sort_bytes(longer) == plainly_sorted(longer.bytes)
}

test "the check passes only the right order" {
  for code in 0..5.pow(4) {
    order = List.filled_by(4, i => u32(code / 5.pow(i) % 5))
    for text in ["abab", "aaaa", "baab"] {
      expect check_order(text.bytes, order) == (order == plainly_sorted(text.bytes))
    }
  }
}
