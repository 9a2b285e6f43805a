// What the commands print.
import unicode
import ./collection { Collection }

pub fn stats(saved: Collection, file_size: Size) -> Text {
  rows = [
    ("articles", Int(saved.articles.size)),
    ("revisions", saved.revisions.size),
    ("revisions without text", saved.revisions.count(revision => not revision.has_text)),
    ("bytes of text", saved.text_size()),
    ("runs", saved.index.run_count()),
    ("position samples", saved.index.sample_count()),
    ("bytes of index", file_size),
  ]

  unicode.format_table(rows.map(((name, number)) => [name, number.with_commas()]), [:left, :right])
}
