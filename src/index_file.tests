import crc
import random
import ./answers { Damaged }
import ./old_indexes { first_release_banana }
import ./report { Question }
import ./samples
import ./walks

// This has the same revisions as `first_release_banana`.
fn sample_file() -> List<u8> {
  texts = ["a banana", "a bandana", ""]
  samples.index_file_of(
    samples.export(List.filled_by(3, id => samples.page("T", id, 0, texts[id])))
  )
}

test "a saved index reads back, in either format" {
  (saved, old_saved) = (open(:memory(sample_file())), open(:memory(first_release_banana)))
  expect saved.places("ana", :every_match).clusters[0].offsets == [3, 5, 15]
  expect old_saved.places("ana", :every_match) == saved.places("ana", :every_match)
  expect old_saved.articles_with(old_saved.places("d", :one_per_revision)) == [0]
  expect old_saved.article(0) == saved.article(0)
  expect old_saved.totals() == saved.totals()
}

test "a file that's changed or cut short anywhere is refused" {
  file = each(sample_file(), copy first_release_banana)
  for at in 0..file.size {
    var changed = copy file
    changed[at] ^= 1
    for damaged in [changed[..], file[..at]] {
      if at < signature_size {
        expect report.of(:memory(damaged), :count("z")) fails NotAnIndex {}
      } else {
        expect report.of(:memory(damaged), :count("z")) fails Damaged {}
      }
    }
  }
}

// Such a file may give wrong answers, since it may be another text's index.
test "a changed file with a correct checksum can't crash a search" {
  set_time_limit(120s)
  file = sample_file()
  for at in signature_size..file.size - 4 {
    for bit in 0..8 {
      var forged = copy file[..file.size - 4]
      forged[at] ^= u8(1) << bit
      forged.put_le32(crc.crc32c(0, crc.crc32c(0, forged).le_bytes()))
      for phrase in ["a", "ban", " "] { search_every_way(forged, phrase) }
    }
  }
}

fn search_every_way(file: [u8], phrase: Str) {
  for question in [
    Question.locate(phrase),
    :history(phrase, false),
    :history(phrase, true),
    :stats,
  ] {
    _ = report.of(:memory(file), question) catch Damaged {} {}
  }

  :current(saved) = (open(:memory(file)) catch Damaged {} { return }) else return
  request = walks.Request { wanted: :one_per_revision, size: phrase.size }
  found = walks.many(saved.index, saved.index.find(phrase), request, 0) catch Damaged {} { return }
  expect found.clusters.size <= saved.index.segment_count()
}

test "a changed file with a correct checksum can't crash a search that takes shortcuts" (
  seed: u64,
) {
  text = "a banana {"and so on ".repeat(40)}"
  file =
    samples.index_file_of(samples.export(List.filled_by(4, id => samples.page("T", id, 0, text))))
  var rng = random.new(seed)
  for _ in 0..20 {
    var forged = copy file[..file.size - 4]
    forged[rng.between(signature_size, forged.size - 1)] = u8(rng.below(256))
    forged.put_le32(crc.crc32c(0, crc.crc32c(0, forged).le_bytes()))
    search_every_way(forged, "an")
  }
}
