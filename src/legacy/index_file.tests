import ../exports { ArticleName, Entry, Revision }

fn sample_file() -> List<u8> {
  var builder = collection.Builder()
  for id, text in ["a banana", "a bandana", ""] {
    revision = Revision {
      id,
      parent: none,
      time: Moment.epoch(),
      editor: "Ann",
      comment: "c",
      has_text: true,
    }

    builder.add(Entry { article: ArticleName { wiki: "w", title: "T" }, revision, text })
  }

  encode(builder.finish())
}

test "a saved index reads back" {
  file = sample_file()
  expect decode(file).locate("ana") == [[3, 5], [6], []]
  expect encode(decode(file)) == file
}

test "a file that's changed or cut short anywhere is refused" {
  file = sample_file()
  for at in 0..file.size {
    var changed = copy file
    changed[at] ^= 1
    for damaged in [changed[..], file[..at]] {
      if at < signature.size {
        expect decode(damaged) fails NotAnIndex {}
      } else {
        expect decode(damaged) fails Damaged {}
      }
    }
  }
}

// Such a file may give wrong answers, since it may be another text's index.
test "a changed file with a correct checksum can't crash a search" {
  file = sample_file()
  for at in signature.size..file.size - checksum_size {
    for bit in 0..8 {
      var forged = copy file[..file.size - checksum_size]
      forged[at] ^= u8(1) << bit
      forged.put_le32(crc.crc32c(0, forged))
      opened = decode(forged) catch Damaged {} { continue }
      for phrase in ["a", "ban", " "] {
        found = opened.locate(phrase) catch Damaged {} { continue }
        expect found.size == opened.revisions.size
      }
    }
  }
}
