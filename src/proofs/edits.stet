// Why checking what an edit changed covers the whole revision.
part of edits

pub proof fn hunks_are_enough(
  hunks: [Hunk],
  base: [u8],
  input: [u8],
  size: Int,
  end: Int,
  new_end: Int,
) {
  require cover_changes(hunks, base, input, end, new_end), new_end <= size <= input.size, size >= 0
  require has_no_marker(base), are_checked(hunks, input[..size])

  claim 0 <= new_end and has_no_marker(input[..new_end])

  if hunks.last() is some(last) {
    prove last.is_checked(input[..size])
    hunks_are_enough(hunks[..hunks.size - 1], base, input, size, last.from, last.new_from)
  }
}

proof fn same_bytes_extend(
  hunks: [Hunk],
  base: [u8],
  text: [u8],
  end: Int,
  new_end: Int,
  same: Int,
) {
  require cover_changes(hunks, base, text, end, new_end)
  require 0 <= end, 0 <= new_end, 0 <= same, end + same <= base.size, new_end + same <= text.size
  require every i in 0..same { base[end..][i] == text[new_end..][i] }

  claim cover_changes(hunks, base, text, end + same, new_end + same)

  prove every at in new_end..new_end + same { text[at] == base[at - new_end + end] } by {
    prove base[end..][at - new_end] == text[new_end..][at - new_end]
  }
}

proof fn start_is_same(hunks: [Hunk], base: [u8], text: [u8], end: Int, new_end: Int) {
  require hunks.size > 0, cover_changes(hunks, base, text, end, new_end)

  claim are_same(base, 0, hunks[0].from, text, 0, hunks[0].new_from)

  last = hunks[hunks.size - 1]
  if hunks.size > 1 {
    start_is_same(hunks[..hunks.size - 1], base, text, last.from, last.new_from)
  }
}

spec fn end_alike(first: [u8], second: [u8], size: Int) -> Bool {
  0 <= size <= min(first.size, second.size) and every at in first.size - size..first.size {
    first[at] == second[at - first.size + second.size]
  }
}

proof fn equal_endings(a: [u8], b: [u8], size: Int) {
  require 0 <= size <= min(a.size, b.size), a[a.size - size..] == b[b.size - size..]

  claim end_alike(a, b, size)

  prove every at in a.size - size..a.size { a[at] == b[at - a.size + b.size] } by {
    prove a[a.size - size..][at - a.size + size] == b[b.size - size..][at - a.size + size]
  }
}

proof fn endings_join(first: [u8], second: [u8], a: [u8], b: [u8], size: Int) {
  require a.is_prefix_of(first), b.is_prefix_of(second), first.size - a.size == second.size - b.size
  require end_alike(first, second, first.size - a.size), end_alike(a, b, size)

  claim end_alike(first, second, first.size - a.size + size)
}

proof fn high_byte_is_same(a: u64, b: u64, k: Int) {
  require 0 <= k < 8, k >= 8 - (a ^ b).leading_zeros() / 8

  claim byte_of(a, k) == byte_of(b, k) by bits
}

proof fn words_end_alike(a: [u8], b: [u8]) {
  require a.size >= 8, b.size >= 8

  spec size = (a.load_le64(a.size - 8) ^ b.load_le64(b.size - 8)).leading_zeros() / 8
  claim end_alike(a, b, size)

  loaded_word_has_bytes(a, a.size - 8)
  loaded_word_has_bytes(b, b.size - 8)
  prove every at in a.size - size..a.size { a[at] == b[at - a.size + b.size] } by {
    high_byte_is_same(a.load_le64(a.size - 8), b.load_le64(b.size - 8), at - a.size + 8)
  }
}
