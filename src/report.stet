// What the commands print.
import printf
import unicode
import ./collection { Collection }

// Prints a line for each match, with tabs between its article, its revision and its offset.
pub fn matches<E>(saved: Collection, phrase: Str, print: fn([u8]) fails E) {
  require not phrase.is_empty()

  offsets = saved.locate(phrase)
  var lines = ""
  for article in saved.articles {
    title = printf.replace_control_chars(article.title)
    for slot in article.history {
      lines.clear()
      for offset in offsets[slot] { lines.add("{title}\t{saved.revisions[slot].id}\t{offset}\n") }
      print(lines)
    }
  }
}

pub fn stats(saved: Collection, file_size: Size) -> Text {
  rows = [
    ("articles", Int(saved.articles.size)),
    ("revisions", saved.revisions.size),
    ("revisions without text", saved.revisions.count(revision => not revision.has_text)),
    ("bytes of text", saved.text_size()),
    ("runs", saved.index.run_count()),
    ("position samples", saved.index.sample_count()),
    ("bytes of index", file_size),
  ]

  unicode.format_table(rows.map(((name, number)) => [name, number.with_commas()]), [:left, :right])
}
