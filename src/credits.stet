// What `history` prints: a table of each article's edits, with the credit that history.stet gives.
import cores
import printf
import time
import unicode
import ./answers { Damaged, Places }
import ./catalog { Article, Record }
import ./history { Change }
import ./index_file { Saved }
import ./stats { share }

const uncertainty_note = "\"Present by\" and \"gone by\" credit nobody, as the revision before is "
  + "hidden, missing, blank or not named as the parent.\n"

// Returns a section for each article that has ever had the phrase, with the edits that changed
// that.
pub fn of(saved: Saved, places: Places, skip_blanks: Bool) -> Text {
  found = cores.map(saved.articles_with(places), number => {
    encoded = saved.article(number)
    section(catalog.decode(encoded) else fail Damaged {}, places, skip_blanks)
  })

  if found.is_empty() { return "No revision has the phrase.\n" }
  var sections = found.map(part => part.text[..])
  if found.any(part => part.is_uncertain) { sections.push(uncertainty_note) }
  sections.join("\n")
}

type Section { text: Text, is_uncertain: Bool }

fn section(article: Article, places: Places, skip_blanks: Bool) -> Section {
  // The credits come from this article's revisions, oldest first, and from their own places.
  claim before edit_rows(listed, has, skips) {
    listed == article.records
      and skips == skip_blanks
      and catalog.are_oldest_first(listed)
      and if places.are_in_order() { say_which_have(has, listed, places) }
  }

  claim if succeeds { edit_rows returned _ }

  revisions = article.records
  has_phrase = which_have(revisions, places)
  if not has_phrase.has(true) or not catalog.check_order(revisions) { fail Damaged {} }

  rows = edit_rows(revisions, has_phrase, skip_blanks)
  text = heading(article.title, revisions, has_phrase) + unicode.format_table(rows, [])
  Section { text, is_uncertain: rows.any(row => row.size <= name_column) }
}

// Returns whether each revision has any of the places.
fn which_have(revisions: [Record], places: Places) -> List<Bool> {
  claim result.size == revisions.size
  claim if places.are_in_order() { say_which_have(result, revisions, places) }

  var has_phrase = List<Bool>(), finder = places.finder()
  for Record { start, size, .. } in revisions {
    has_phrase.push(finder.has_any_within(start, size))
    finder.skip_to(start + size)
  }

  has_phrase
}

spec fn say_which_have(has_phrase: [Bool], revisions: [Record], places: Places) -> Bool {
  has_phrase.size == revisions.size and every at, revision in revisions {
    has_phrase[at] == places.has_any(revision.start, revision.start + revision.size)
  }
}

fn heading(title: Str, revisions: [Record], has_phrase: [Bool]) -> Text {
  require has_phrase.size == revisions.size, revisions.size > 0

  latest = revisions.size - 1
  state = if not revisions[latest].has_text {
    "and the latest is hidden"
  } else if has_phrase[latest] {
    "including the latest"
  } else {
    "but not the latest"
  }

  found_in = share(has_phrase.count(has => has), revisions.size)
  "{printf.replace_control_chars(title)}: in {found_in}, {state}\n"
}

table label(change: Change) -> Str {
  :added        => "added"
  :brought_back => "brought back"
  :removed      => "removed"
  :present_by   => "present by"
  :gone_by      => "gone by"
}

// A row has a change, a time and a revision, and then perhaps a name and an edit summary.
const name_column = 3

// Returns a row for each edit that changed whether the phrase is there, oldest first.
fn edit_rows(revisions: [Record], has_phrase: [Bool], skip_blanks: Bool) -> List<List<Text>> {
  require has_phrase.size == revisions.size

  spec changed = changed_before(revisions, has_phrase, skip_blanks, revisions.size)
  claim result.size == changed.size
  claim every k, at in changed {
    0 <= at < revisions.size
      and history.expected_change(revisions, has_phrase, skip_blanks, at) is some(change)
      and shows(result[k], change, revisions[at])
  }

  // A name is printed only beside that editor's own revision, and only if it changed the phrase.
  claim every row in result {
    if row.size > name_column {
      any at, revision in revisions {
        row[name_column] == editor_name(revision)
          and row[2] == "revision {revision.id}"
          and has_phrase[at] != (at > 0 and has_phrase[at - 1])
          and has_phrase[at] == (row[0] != "  removed")
      }
    }
  }

  var rows = List<List<Text>>()
  for at, found in history.changes(revisions, has_phrase, skip_blanks) {
    invariant rows.size == changed_before(revisions, has_phrase, skip_blanks, at).size
    invariant every k, done in changed_before(revisions, has_phrase, skip_blanks, at) {
      0 <= done < revisions.size
        and history.expected_change(revisions, has_phrase, skip_blanks, done) is some(change)
        and shows(rows[k], change, revisions[done])
    }

    if found is some(change) { rows.push(edit_row(change, revisions[at])) }
  }

  rows
}

// Which of the first revisions made a change.
spec fn changed_before(
  revisions: [Record],
  has_phrase: [Bool],
  skip_blanks: Bool,
  count: Int,
) -> [Int] {
  if count <= 0 { return [] }
  is_change = history.expected_change(revisions, has_phrase, skip_blanks, count - 1) is not none
  changed_before(revisions, has_phrase, skip_blanks, count - 1)
    + if is_change { [count - 1] } else { [] }
}

spec fn shows(row: [Text], change: Change, revision: Record) -> Bool {
  row.size >= name_column
    and row[0] == "  {label(change)}"
    and row[2] == "revision {revision.id}"
    and match change {
      :present_by | :gone_by => row.size == name_column
      :added | :brought_back | :removed =>
        row.size > name_column and row[name_column] == editor_name(revision)
    }
}

fn edit_row(change: Change, revision: Record) -> List<Text> {
  claim shows(result, change, revision)

  var row: List<Text> = [
    "  {label(change)}",
    "{time.Timestamp.of(revision.time)}",
    "revision {revision.id}",
  ]

  // A name beside an uncertain change would read as an accusation.
  if change is :present_by | :gone_by { return row }
  row.push(editor_name(revision))
  if not revision.comment.is_empty() { row.push(revision.comment.utf8_lossy()) }
  row
}

fn editor_name(revision: Record) -> Text {
  claim if revision.editor is some(name) and is_utf8(name) { result.bytes == name }

  (revision.editor else "(name hidden)").utf8_lossy()
}
