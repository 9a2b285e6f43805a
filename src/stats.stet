// What's printed of an index's totals, by `stats` and in a search's warning.
import unicode
import ./answers { Totals }

pub fn of(totals: Totals, file_size: Size) -> Text {
  rows = [
    ("articles", Int(totals.articles)),
    ("revisions", totals.revisions),
    ("revisions without text", totals.without_text),
    ("bytes of text", totals.text_bytes),
    ("runs", totals.runs),
    ("position samples", totals.samples),
    ("bytes of index", file_size),
  ]

  unicode.format_table(rows.map(((name, number)) => [name, number.with_commas()]), [:left, :right])
}

pub fn missing_text_warning(totals: Totals) -> Text? {
  if totals.without_text == 0 { return none }
  "not searched, as the text is hidden or left out: {share(totals.without_text, totals.revisions)}"
}

pub fn share(part: Int, revisions: Int) -> Text {
  "{part.with_commas()} of {revisions.with_noun("revision")}"
}
