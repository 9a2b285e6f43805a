import random
import ./old_indexes { before_updates_banana, first_release_banana, first_updatable_words }
import ./pages { PageName }
import ./samples { page }
import ./container

fn of_pages(pages: [Text]) -> Saved {
  index_file.open(:memory(samples.index_file_of(samples.export(pages))))
}

// Returns an article's title, and where each of its revisions starts.
fn history_of(built: Saved, number: Size) -> (Text, List<Number>) {
  encoded = built.article(number)
  article = catalog.decode(encoded) else panic("it was just built")
  (article.title, article.records.map(record => record.start))
}

fn of_texts(texts: [Text]) -> Saved {
  of_pages(List.filled_by(texts.size, i => page("T", i, i, texts[i])))
}

fn check_against_plain_search(built: Saved, texts: [Text], phrase: Str) {
  expected = texts.map(text => {
    List.filled_by(text.size, i => i).filter(i => text.bytes[i..].starts_with(phrase))
  })

  every_match = built.places(phrase, :every_match)
  one_each = built.places(phrase, :one_per_revision)
  var start = 0, every_finder = every_match.finder(), one_finder = one_each.finder()
  for i, text in texts {
    var found = List<Int>()
    every_finder.each_within(start, text.size + 1, (offsets, shift) => {
      found += offsets.map(offset => shift + offset)
    })

    expect found == expected[i]
    expect one_finder.has_any_within(start, text.size) != expected[i].is_empty()
    start += text.size + 1
  }

  expect built.count(phrase) == expected.sum(offsets => Int(offsets.size))
}

test "matches are those of searching every revision separately" (seed: u64) {
  texts = samples.revisions(seed, 8)
  built = of_texts(texts)
  expect built.totals().text_bytes == texts.join("").size
  for phrase in ["a", "b", "aa", "c a"] { check_against_plain_search(built, texts, phrase) }

  // These are the phrases that would be found if a match could span two revisions.
  for i in 1..texts.size {
    phrase = texts[i - 1].last_bytes(4) + texts[i].first_bytes(4)
    if not phrase.is_empty() { check_against_plain_search(built, texts, phrase) }
  }
}

fn without_controls(text: Str) -> Text {
  text.char_list().filter(char => samples.is_allowed_in_xml(char)).map(char => "{char}").join("")
}

test "any phrase's matches in any texts are those of searching each text separately" (
  texts: List<Text>,
  phrase: Text,
) {
  if not phrase.is_empty() {
    with_phrase = (texts + [phrase + phrase]).map(text => without_controls(text))
    check_against_plain_search(of_texts(with_phrase), with_phrase, phrase)
  }
}

test "no character matches the gap between two revisions" {
  built = of_texts(["left", "right"])
  expect built.count("tr") == 0
  for code in 0..=255 { expect built.count("t{Char(u8(code))}r") == 0 }
}

test "a history is in order of time and then id, however its revisions arrive" {
  built = of_pages([
    page("B", 9, 20, "x"),
    page("A", 4, 10, "x"),
    page("B", 8, 20, "x"),
    page("B", 9, 20, "x"),
    page("B", 50, 5, "x"),
  ])

  expect built.totals().articles == 2
  expect history_of(built, 0) == ("B", [6, 4, 0])
  expect history_of(built, 1) == ("A", [2])
  expect built.count("x") == 4
}

test "articles from two wikis are kept apart" {
  first = page("T", 1, 0, "x")
  expect of_pages([first, "<siteinfo><dbname>other</dbname></siteinfo>", first]).totals().articles
    == 2
}

test "revisions that change nothing add no runs" {
  text = samples.revisions(7, 1, first_size: 300)[0]
  expect of_texts(List.filled(200, text)).totals().runs
    == of_texts(List.filled(3, text)).totals().runs
}

test "matches are found across segments, whether they're few or many" {
  set_time_limit(120s)
  filler = List.filled_by(6000, i => "word {i} ").join("")
  texts = List.filled_by(90, i => if i % 9 == 4 { "" } else { "{i} {filler[i..]}" })
  built = of_texts(texts)
  expect built.totals().text_bytes > 1 << 22
  expect built.is_common("word 5") and not built.is_common("d 512 ")
  for phrase in ["word 5", "d 512 "] { check_against_plain_search(built, texts, phrase) }
}

// Only the record is that large. slow/too_large.py sends the real text.
test "a text that's one byte too long for 40-bit positions is refused" {
  var builder = Builder(), page = Page { name: PageName { wiki: "", title: "T" } }
  page.revisions.add(Record { id: 1, size: (1 << 40) - 2 }, [])
  builder.pages.push(page)
  expect builder.finish() fails TooLarge {}
}

// Returns the file that results from adding the export to this index, or to none.
fn extended(file: List<u8>?, input: [u8], settings: Settings) -> List<u8> {
  var builder = match file {
    some(saved) => Builder.resume(index_file.open(:memory(saved)), settings)
    none => Builder(settings)
  }

  var at = 0, result = List<u8>()
  builder.add_stream((edit buffer) => samples.supply(input, edit at, edit buffer))
  container.write(builder.finish(), piece => result.extend(piece))
  result
}

test "a build that's resumed makes the same file, however its exports overlap" (seed: u64) {
  var rng = random.new(seed), file: List<u8>? = none, all = ""
  (texts, settings) = (samples.revisions(seed, 24, first_size: 100), samples.settings(seed))
  for day in texts.chunks(6) {
    // A copy's text may differ from the first one's, and then none of its pieces is used.
    pages = day[..rng.below(7)].map(text => page("T{rng.below(3)}", rng.below(12), 0, text))
    input = samples.export(pages).replace("<text></text>", "")
    all += input
    file = extended(file, input, settings)
    expect file == extended(none, all, settings)
  }
}

test "an index from before updates answers as it did, but can't be resumed" {
  saved = index_file.open(:memory(each(before_updates_banana, first_release_banana)))
  expect saved.count("ana") == 3 and history_of(saved, 0) == ("T", [0, 9, 19])
  expect Builder.resume(saved) fails TooOld {}
}

// If a change to the cutter breaks this test, saved pieces no longer fit new ones, so indexes need
// a new format.
test "an index that's already saved can still be resumed" {
  text = List.filled_by(500, i => "word {i} ").join("")
  (first, second) = (page("T", 1, 0, text), page("T", 2, 0, text.replace("77", "7")))
  expect extended(copy first_updatable_words, samples.export([second]), Settings {})
    == extended(none, samples.export([first, second]), Settings {})
}
