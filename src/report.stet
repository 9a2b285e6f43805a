// What the commands print.
import printf
import time
import unicode
import ./collection { Collection }
import ./exports { Revision }
import ./history { Change }

const uncertainty_note =
  "\"Present by\" and \"gone by\" credit nobody, as the revision before is hidden or missing.\n"

// Returns a section for each article that has ever had the phrase, with the edits that changed
// that.
pub fn edits(saved: Collection, phrase: Str) -> Text {
  require not phrase.is_empty()

  counts = saved.count_by_slot(phrase)
  var sections = List<Text>(), is_uncertain = false
  for article in saved.articles {
    has_phrase = article.history.map(slot => counts[slot] > 0)
    if not has_phrase.has(true) { continue }

    revisions = article.history.map(slot => saved.revisions[slot])
    var rows = List<List<Text>>()
    for at, found in history.changes(revisions, has_phrase) {
      change = found else continue
      rows.push(edit_row(change, revisions[at]))
      if change is :present_by | :gone_by { is_uncertain = true }
    }

    sections.push(heading(article.title, revisions, has_phrase) + unicode.format_table(rows, []))
  }

  if sections.is_empty() { return "No revision has the phrase.\n" }
  if is_uncertain { sections.push(uncertainty_note) }
  sections.join("\n")
}

fn heading(title: Str, revisions: [Revision], has_phrase: [Bool]) -> Text {
  require has_phrase.size == revisions.size, revisions.size > 0

  latest = revisions.size - 1
  state = if not revisions[latest].has_text {
    "and the latest is hidden"
  } else if has_phrase[latest] {
    "including the latest"
  } else {
    "but not the latest"
  }

  share = "{has_phrase.count(has => has).with_commas()} of {revisions.size.with_noun("revision")}"
  "{printf.replace_control_chars(title)}: in {share}, {state}\n"
}

table label(change: Change) -> Str {
  :added        => "added"
  :brought_back => "brought back"
  :removed      => "removed"
  :present_by   => "present by"
  :gone_by      => "gone by"
}

fn edit_row(change: Change, revision: Revision) -> List<Text> {
  var row: List<Text> = [
    "  {label(change)}",
    "{time.Timestamp.of(revision.time)}",
    "revision {revision.id}",
  ]

  // A name beside an uncertain change would read as an accusation.
  if change is :present_by | :gone_by { return row }
  row.push(revision.editor else "(name hidden)")
  if not revision.comment.is_empty() { row.push(revision.comment) }
  row
}

// Prints a line for each match, with tabs between its article, its revision and its offset.
pub fn matches<E>(saved: Collection, phrase: Str, print: fn([u8]) fails E) {
  require not phrase.is_empty()

  offsets = saved.locate(phrase)
  var lines = ""
  for article in saved.articles {
    title = printf.replace_control_chars(article.title)
    for slot in article.history {
      lines.clear()
      for offset in offsets[slot] { lines.add("{title}\t{saved.revisions[slot].id}\t{offset}\n") }
      print(lines)
    }
  }
}

pub fn stats(saved: Collection, file_size: Size) -> Text {
  slots = saved.articles.flat_map(article => copy article.history)
  rows = [
    ("articles", Int(saved.articles.size)),
    ("revisions", slots.size),
    ("revisions without text", slots.count(slot => not saved.revisions[slot].has_text)),
    ("bytes of text", saved.text_size()),
    ("runs", saved.index.run_count()),
    ("position samples", saved.index.sample_count()),
    ("bytes of index", file_size),
  ]

  unicode.format_table(rows.map(((name, number)) => [name, number.with_commas()]), [:left, :right])
}
