import ../old_indexes { first_release_banana }

test "a saved index reads back" {
  file = first_release_banana
  expect decode(file).locate("ana") == [[3, 5], [6], []]
  expect bytes.encode(decode(file)) == file[signature.size..file.size - checksum_size]
}

test "a file that's changed or cut short anywhere is refused" {
  file = first_release_banana
  for at in 0..file.size {
    var changed = copy file
    changed[at] ^= 1
    for damaged in [changed[..], file[..at]] { expect decode(damaged) fails Damaged {} }
  }
}

// Such a file may give wrong answers, since it may be another text's index.
test "a changed file with a correct checksum can't crash a search" {
  file = first_release_banana
  for at in signature.size..file.size - checksum_size {
    for bit in 0..8 {
      var forged = copy file[..file.size - checksum_size]
      forged[at] ^= u8(1) << bit
      forged.put_le32(crc.crc32c(0, forged))
      opened = decode(forged) catch Damaged {} { continue }
      for phrase in ["a", "ban", " "] {
        found = opened.locate(phrase) catch Damaged {} { continue }
        expect found.size == opened.revisions.size
      }
    }
  }
}
