// Whom history credits when a text or a parent is missing, or a page is blanked.
import server/scenarios { run_command, write_file }
import ./generated { Version }
import ./xml { export, in_january, on_day, page_with_id, revision, revision_with }
import ../main { build_index, closing_note, printed_edits, update_with, warning, with_tool }
import ../old_indexes

// A blanking, as MediaWiki writes it.
fn blank_on_day(day: Int, id: Int, parent: Int, editor: Str) -> Text {
  revision_with("<text bytes='0' />", id, parent, editor, time: in_january(day))
}

const blanked = page_with_id("Moon", 1, [
  on_day(1, 1, 0, "Ann", "rock"),
  on_day(2, 2, 1, "Bob", "rock cheese"),
  blank_on_day(3, 3, 2, "Cat"),
  on_day(4, 4, 3, "Dan", "rock cheese"),
  on_day(5, 5, 4, "Eve", "rock"),
])
  + page_with_id("Mars", 2, [
    on_day(1, 11, 0, "Fay", "cheese"),
    blank_on_day(2, 12, 11, "Gus"),
    blank_on_day(3, 13, 12, "Hal"),
    on_day(4, 14, 13, "Ida", "red cheese"),
    on_day(5, 15, 14, "Jon", " "),
    on_day(6, 16, 15, "Kim", "red cheese"),
    blank_on_day(7, 17, 16, "Lee"),
  ])
  + page_with_id("Venus", 3, [
    on_day(1, 21, 0, "Max", "cheese"),
    blank_on_day(2, 22, 21, "Ned"),
    on_day(3, 23, 22, "Oli", none),
    on_day(4, 24, 23, "Pam", "cheese"),
    blank_on_day(5, 25, 24, "Ray"),
    on_day(7, 27, 26, "Sue", "cheese"),
  ])
  + page_with_id("Pluto", 4, [
    on_day(1, 31, 0, "Tom", "ice"),
    blank_on_day(2, 32, 0, "Uma"),
    on_day(3, 33, 0, "Val", "ice cheese"),
  ])

// Half of these revisions are drawn empty. An unexported one is a gap, if the next names a parent.
type Step { is_blanked: Bool, otherwise: Version, names_parent: Bool }
type Steps = List<Step> where it.size <= 24
type Exported { id: Int, parent: Int, text: Str? }

// Builds "index", and returns its revisions.
fn build_steps(steps: [Step]) -> List<Exported> {
  var all = List<Exported>()
  for i, step in steps {
    version = if step.is_blanked { Version.blank } else { step.otherwise }
    parent = if step.names_parent { i } else { 0 }
    if version != :unexported { all.push(Exported { id: i + 1, parent, text: version.text }) }
  }

  input = export("T", all.map(one => revision(one.id, one.parent, "E{one.id}", one.text)))
  build_index(input)
  all
}

// Returns the revision before the blanking that this one is in, if that's to be passed over.
fn before_blanking(all: [Exported], at: Int) -> Exported? {
  before = try all[..at].find_last_where(one => one.text != "")
  after = at + try all[at..].find_where(one => one.text != "")
  if after == at or all[before].text is none or all[after].text is none { return none }
  for i in before + 1..=after {
    if all[i].parent != 0 and all[i].parent != all[i - 1].id { return none }
  }

  all[before]
}

// Returns the words that are true of the revision before this one.
fn state_before(all: [Exported], at: Int) -> List<Str> {
  (before, parent) = (all[..at].last(), all[at].parent)
  [
    ("hidden", at > 0 and all[at - 1].text is none),
    ("missing", parent != 0 and before?.id != parent),
    ("blank", at > 0 and all[at - 1].text == ""),
    ("not named as the parent", at > 0 and before?.id != parent),
  ].filter_map(((words, is_true)) => if is_true { words } else { none })
}

test "history names nobody for a change that it can't be sure of" with scenarios {
  with_tool(() => {
    input = export("T", [revision(2, 1, "Ann", "hoax", "comma"), revision(3, 2, "Bob", none)])
    build_index(input)
    expect run_command("history index hoax").stdout == """
      T: in 1 of 2 revisions, and the latest is hidden
        present by  2020-01-01T00:02:00Z  revision 2

      {closing_note}

      """
  })
}

test "starting a page that's later merged into an article doesn't remove a phrase" with scenarios {
  with_tool(() => {
    input = export("Moon", [
      revision(1, 0, "Ann", "rock"),
      revision(2, 1, "Bob", "cheese"),
      revision(3, 0, "Cat", "dust", "new page"),
      revision(4, 3, "Dan", "dust and cheese"),
    ])

    build_index(input)
    expect run_command("history index cheese").stdout == """
      Moon: in 2 of 4 revisions, including the latest
        added         2020-01-01T00:02:00Z  revision 2  Bob
        gone by       2020-01-01T00:03:00Z  revision 3
        brought back  2020-01-01T00:04:00Z  revision 4  Dan

      {closing_note}

      """
  })
}

test "the closing note gives a true reason for each row that credits nobody" (steps: Steps)
    with scenarios {
  with_tool(() => {
    all = build_steps(steps)
    for options in ["", "--skip-blanks"] {
      note = run_command("history {options} index ab").stdout.lines().last() else ""
      rows = printed_edits(options)
      for at, one in all {
        if rows.any(row => row.ends_with(" by revision {one.id}")) {
          expect state_before(all, at).any(words => note.contains(words))
        }
      }
    }
  })
}

test "history passes over a blanking on request, if the history is unbroken there" with scenarios {
  with_tool(() => {
    build_index(blanked)
    skipped = run_command("history --skip-blanks index cheese")
    expect skipped.exit_code == 0 and skipped.stderr == warning("1 of 21 revisions")
    expect skipped.stdout == """
      Moon: in 2 of 5 revisions, but not the latest
        added    2024-01-02T00:00:00Z  revision 2  Bob
        removed  2024-01-05T00:00:00Z  revision 5  Eve

      Mars: in 3 of 7 revisions, but not the latest
        added         2024-01-01T00:00:00Z  revision 11  Fay
        removed       2024-01-05T00:00:00Z  revision 15  Jon
        brought back  2024-01-06T00:00:00Z  revision 16  Kim
        removed       2024-01-07T00:00:00Z  revision 17  Lee

      Venus: in 3 of 6 revisions, including the latest
        added       2024-01-01T00:00:00Z  revision 21  Max
        removed     2024-01-02T00:00:00Z  revision 22  Ned
        present by  2024-01-04T00:00:00Z  revision 24
        removed     2024-01-05T00:00:00Z  revision 25  Ray
        present by  2024-01-07T00:00:00Z  revision 27

      Pluto: in 1 of 3 revisions, including the latest
        added  2024-01-03T00:00:00Z  revision 33  Val

      {closing_note}

      """
    expect run_command("history index rock").stdout == """
      Moon: in 4 of 5 revisions, including the latest
        added         2024-01-01T00:00:00Z  revision 1  Ann
        removed       2024-01-03T00:00:00Z  revision 3  Cat
        brought back  2024-01-04T00:00:00Z  revision 4  Dan

      """
    expect run_command("history index ice --skip-blanks").stdout == """
      Pluto: in 2 of 3 revisions, including the latest
        added  2024-01-01T00:00:00Z  revision 31  Tom

      """
  })
}

test "a blanking is passed over once an update has mended the history around it" with scenarios {
  day = page_with_id("Mars", 2, [on_day(8, 18, 17, "Wes", "red cheese")])
    + page_with_id("Venus", 3, [
      on_day(3, 23, 22, "Oli", "cheese"),
      on_day(6, 26, 25, "Xan", "cheese"),
    ])

  with_tool(() => {
    build_index(blanked)
    expect update_with(day) == "2 new revisions, 1 text filled in\n"
    expect run_command("history index --skip-blanks cheese").stdout == """
      Moon: in 2 of 5 revisions, but not the latest
        added    2024-01-02T00:00:00Z  revision 2  Bob
        removed  2024-01-05T00:00:00Z  revision 5  Eve

      Mars: in 4 of 8 revisions, including the latest
        added         2024-01-01T00:00:00Z  revision 11  Fay
        removed       2024-01-05T00:00:00Z  revision 15  Jon
        brought back  2024-01-06T00:00:00Z  revision 16  Kim

      Venus: in 5 of 7 revisions, including the latest
        added  2024-01-01T00:00:00Z  revision 21  Max

      Pluto: in 1 of 3 revisions, including the latest
        added  2024-01-03T00:00:00Z  revision 33  Val

      """
  })
}

test "whoever rewrites a blanked page isn't blamed for what it lost" with scenarios {
  with_tool(() => {
    input = export("T", [
      revision(1, 0, "Ann", "ab"),
      revision(2, 1, "Bob", ""),
      revision(3, 2, "Cy", "b"),
    ])
    build_index(input)
    expect run_command("history --skip-blanks index ab").stdout == """
      T: in 1 of 3 revisions, but not the latest
        added    2020-01-01T00:01:00Z  revision 1  Ann
        gone by  2020-01-01T00:03:00Z  revision 3

      {closing_note}

      """
  })
}

test "blankings are passed over in an older release's index too" with scenarios {
  with_tool(() => {
    write_file("index", each(old_indexes.first_release_blanked, old_indexes.before_updates_blanked))
    expect printed_edits("--skip-blanks")
      == ["added revision 1 Ann", "removed revision 4 Bob", "brought back revision 5 Ann"]
  })
}

test "--skip-blanks changes only the rows of an unbroken blanking and the edit after it" (
  steps: Steps,
) with scenarios {
  with_tool(() => {
    all = build_steps(steps)
    usual = printed_edits()
    var expected = List<Text>()
    for at, one in all {
      if before_blanking(all, at) is not none { continue }
      if at > 0
          and before_blanking(all, at - 1)?.text is some(old_text)
          and old_text.contains("ab") {
        if not (one.text else "").contains("ab") { expected.push("gone by revision {one.id}") }
      } else {
        expected += usual.filter(row => row.words().has("{one.id}"))
      }
    }

    expect printed_edits("--skip-blanks") == expected
    (skipped, whole) =
      (run_command("history --skip-blanks index ab"), run_command("history index ab"))
    expect skipped.stdout.lines()[0] == whole.stdout.lines()[0] and skipped.stderr == whole.stderr
    expect skipped.stdout.contains("credit nobody") == expected.any(row => row.contains(" by "))
  })
}
