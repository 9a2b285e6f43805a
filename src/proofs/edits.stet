// Why checking what an edit changed covers the whole revision.
part of edits

pub proof fn hunks_are_enough(
  hunks: [Hunk],
  base: [u8],
  input: [u8],
  size: Int,
  end: Int,
  new_end: Int,
) {
  require cover_changes(hunks, base, input, end, new_end), new_end <= size <= input.size, size >= 0
  require has_no_marker(base), are_checked(hunks, input[..size])

  claim 0 <= new_end and has_no_marker(input[..new_end])

  if hunks.last() is some(last) {
    hunks_are_enough(hunks[..hunks.size - 1], base, input, size, last.from, last.new_from)
  }
}

proof fn start_is_same(hunks: [Hunk], base: [u8], text: [u8], end: Int, new_end: Int) {
  require hunks.size > 0, cover_changes(hunks, base, text, end, new_end)

  claim are_same(base, 0, hunks[0].from, text, 0, hunks[0].new_from)

  last = hunks[hunks.size - 1]
  if hunks.size > 1 {
    start_is_same(hunks[..hunks.size - 1], base, text, last.from, last.new_from)
  }
}

spec fn end_alike(first: [u8], second: [u8], size: Int) -> Bool {
  0 <= size <= min(first.size, second.size) and every at in first.size - size..first.size {
    first[at] == second[at - first.size + second.size]
  }
}

proof fn high_byte_is_same(a: u64, b: u64, k: Int) {
  require 0 <= k < 8, k >= 8 - (a ^ b).leading_zeros() / 8

  claim byte_of(a, k) == byte_of(b, k) by bits
}

proof fn words_end_alike(a: [u8], b: [u8]) {
  require a.size >= 8, b.size >= 8

  spec size = (a.load_le64(a.size - 8) ^ b.load_le64(b.size - 8)).leading_zeros() / 8
  claim end_alike(a, b, size)

  loaded_word_has_bytes(a, a.size - 8)
  loaded_word_has_bytes(b, b.size - 8)
  prove every at in a.size - size..a.size { a[at] == b[at - a.size + b.size] } by {
    high_byte_is_same(a.load_le64(a.size - 8), b.load_le64(b.size - 8), at - a.size + 8)
  }
}
