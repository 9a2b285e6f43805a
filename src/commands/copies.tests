// A revision may be in several exports, under any page, and some of its copies may lack its text or
// its parent. It has to be indexed just once.
import server/scenarios { CommandResult, read_file_bytes, run_command, write_file }
import ./generated { Name, Saved, SmallId, Version, expected_edits }
import ./xml { Wiki, export, minutes_into, no_pages, on_wiki, page_with_id, revision }
import ./xml { revision_with }
import ../main { brie, build_index, closing_note, contradiction, printed_edits, try_build }
import ../main { update_with, warning, with_tool }

// The later export has the draft's revisions under another title and page id, and lacks one's text.
const draft = page_with_id("Draft:Mars", 7, [
  revision(11, 0, "Eve", "red cheese"),
  revision(12, 11, "Fay", "very red cheese"),
])

const mars = page_with_id("Mars", 9, [
  revision(11, 0, "Eve", "red cheese"),
  revision(12, 11, "Fay", none),
  revision(13, 12, "Gus", "very red"),
])

// The ways in which an export leaves out a text. N stands for the text's size.
table Stub | element: Str {
  id_only  | "<text id='55' />"
  sized    | "<text id='55' bytes='N' />"
  located  | "<text bytes='N' sha1='x' location='tt:55' id='55' />"
  unloaded | "<text bytes='N' xml:space='preserve'></text>"
  hidden   | "<text deleted='deleted' />"
  absent   | ""
}

// What one copy of a revision leaves out.
type Omission = parent | text | both

// One copy of a revision, in an export of its own. Each title has its own page id, so a wiki and a
// title make an article.
type ExportedCopy { wiki: Wiki, title: Name, id: SmallId, saved: Saved, version: Version }
type ExportedCopies = List<ExportedCopy> where it.size <= 24

fn ExportedCopy.article(self) -> (Wiki, Name) { (@wiki, @title) }

fn ExportedCopy.identity(self) -> (Wiki, SmallId, Saved) { (@wiki, @id, @saved) }

fn ExportedCopy.contradicts(self, other: ExportedCopy) -> Bool {
  @article() == other.article() and @id == other.id and @saved != other.saved
}

fn ExportedCopy.exported(self) -> Text {
  element = revision(@id, 0, "E{@id}", @version.text, time: @saved.time)
  on_wiki(@wiki, @title.name, Int(@title) + 1, [element])
}

fn all_exported(copies: [ExportedCopy]) -> Text {
  no_pages + copies.map(one => one.exported()).join("")
}

fn has_text_of(copies: [ExportedCopy], one: ExportedCopy) -> Bool {
  copies.any(other => other.identity() == one.identity() and other.version.text is not none)
}

// Returns each article's revisions, oldest first, by NOTES.md.
fn expected_articles(copies: [ExportedCopy]) -> List<List<ExportedCopy>> {
  var by_article = Map<(Wiki, Name), List<ExportedCopy>>()
  for i, one in copies {
    edit own = by_article.get_or_insert(one.article(), [])
    if copies[i + 1..].any(later => later.identity() == one.identity()) { continue }
    full = copies.first_where(
      other => other.identity() == one.identity() and other.version.text is not none
    )
    own.push(ExportedCopy { ..one, version: full?.version else :hidden })
  }

  by_article.values()
    .filter(own => not own.is_empty())
    .map(own => own.sorted_by(one => (Int(one.saved), one.id)))
}

fn check_against_model(copies: [ExportedCopy]) {
  histories = expected_articles(copies)
  var located = "", credits = List<Text>(), revisions = 0, without_text = 0
  for own in histories {
    for one in own {
      text = one.version.text else ""
      for at in 0..text.size {
        if text[at..].starts_with("ab") { located += "{one.title.name}\t{one.id}\t{at}\n" }
      }
    }

    credits += expected_edits(own.map(one => one.version), own.map(one => Int(one.id)))
    revisions += own.size
    without_text += own.count(one => one.version.text is none)
  }

  build_index(all_exported(copies))
  expect run_command("count index ab").stdout == "{located.lines().size}\n"
  expect run_command("locate index ab").stdout == located
  expect printed_edits() == credits
  totals = run_command("stats index").stdout.words().filter_map(word => word.to_int())
  expect totals[..3] == [histories.size, revisions, without_text]
}

test "a revision is searched if any export has its text, whichever comes first" with scenarios {
  with_tool(() => {
    write_file("stub.xml", export("Moon", [revision(2, 1, "Bob", none)]))
    order = each("stub.xml moon.xml", "moon.xml stub.xml")
    expect run_command("build -o both {order} brie.xml") == CommandResult {}
    expect run_command("history both cheese") == run_command("history index cheese")
    expect run_command("stats both").stdout.lines()[..4]
      == run_command("stats index").stdout.lines()[..4]
  })
}

test "nobody is blamed for blanking a page because an old stub dump lacks its text" with scenarios {
  with_tool(() => {
    stub = revision_with("<text id='55' />", 2, 1, "Bob")
    input = export("T", [revision(1, 0, "Ann", "ab"), stub, revision(3, 2, "Cy", "ab")])
    build_index(input)
    expect printed_edits() == ["added revision 1 Ann"]
  })
}

test "stubs change no answer, whether they come before the full export or after it" (
  drawn: List<(Version, Stub)>,
  are_first: Bool,
) with scenarios {
  var full = List<Text>(), stubs = List<Text>(), count = 0
  for i, (version, stub) in drawn {
    if version == :unexported { continue }
    full.push(revision(i + 1, i, "E{i + 1}", version.text))
    element = stub.element.replace("N", "{(version.text else "secret").size}")
    stubs.push(revision_with(element, i + 1, i, "E{i + 1}"))
    count += (version.text else "").count("ab")
  }

  (first, second) = if are_first { (stubs, full) } else { (full, stubs) }
  expected = expected_edits(drawn.map(one => one.0), List.filled_by(drawn.size, i => i + 1))
  with_tool(() => {
    input = export("T", first) + export("T", second)
    build_index(input)
    expect run_command("count index ab").stdout == "{count}\n"
    expect printed_edits() == expected
  })
}

test "a revision's parent counts, even if an older export doesn't name it" with scenarios {
  with_tool(() => {
    older = export("T", [revision(1, 0, "Ann", "ab"), revision(3, 0, "Cat", "b")])
    newer = export("T", [revision(3, 2, "Cat", "b")])
    build_index(older + newer)
    expect printed_edits() == ["added revision 1 Ann", "gone by revision 3"]
  })
}

test "a revision's parent and its text count, whichever of its copies have them" (
  drawn: List<(Version, Omission, Bool)>,
) with scenarios {
  var copies = List<Text>()
  for i, (version, first, is_text_next) in drawn {
    if version == :unexported { continue }
    rest = if is_text_next { [Omission.parent, :text] } else { [Omission.text, :parent] }
    for omission in [first, rest[0], rest[1]] {
      parent = if omission is :text { i } else { 0 }
      text = if omission is :parent { version.text } else { none }
      copies.push(revision(i + 1, parent, "E{i + 1}", text))
    }
  }

  expected = expected_edits(drawn.map(one => one.0), List.filled_by(drawn.size, i => i + 1))
  with_tool(() => {
    build_index(export("T", copies))
    expect printed_edits() == expected
  })
}

test "a revision whose title and page id both changed is counted once" with scenarios {
  with_tool(() => {
    redirect = page_with_id("Draft:Mars", 7, [revision(14, 0, "Hal", "#REDIRECT [[Mars]]")])
    build_index(draft + mars + redirect)
    expect run_command("count index cheese").stdout == "2\n"
    expect run_command("locate index cheese").stdout == "Mars\t11\t4\nMars\t12\t9\n"
    expect run_command("history index cheese").stdout == """
      Mars: in 2 of 3 revisions, but not the latest
        added    2020-01-01T00:11:00Z  revision 11  Eve
        removed  2020-01-01T00:13:00Z  revision 13  Gus

      """
    expect run_command("history index REDIRECT").stdout == """
      Draft:Mars: in 1 of 1 revision, including the latest
        added  2020-01-01T00:14:00Z  revision 14  Hal

      """
  })
}

test "an article that loses all its revisions is no longer an article" with scenarios {
  with_tool(() => {
    build_index(draft + brie + mars)
    expect run_command("stats index").stdout.words().list()[..4]
      == ["articles", "2", "revisions", "4"]
    expect run_command("locate index cheese").stdout == "Brie\t3\t2\nMars\t11\t4\nMars\t12\t9\n"
  })
}

test "merged histories, moved revisions and a missing text are reported together" with scenarios {
  merged = page_with_id("Moon", 1, [
    revision(1, 0, "Ann", "rock"),
    revision(2, 1, "Bob", "cheese"),
    revision(3, 0, "Cat", "dust", "new page"),
    revision(4, 3, "Dan", "dust and cheese"),
  ])

  redirect = page_with_id("Draft:Mars", 7, [revision(14, 0, "Hal", "#REDIRECT [[Mars]]")])
  venus =
    page_with_id("Venus", 3, [revision(21, 0, "Ida", "cheese"), revision(22, 0, "Jon", "cloud")])
  pluto = page_with_id("Pluto", 4, [
    revision(31, 0, "Kim", "ice"),
    revision(32, 31, "Lou", none),
    revision(33, 32, "Max", "ice."),
    revision(34, 0, "Ned", "iced cheese"),
  ])

  with_tool(() => {
    write_file("old.xml", merged + draft)
    write_file("new.xml", mars + redirect + venus + pluto)
    expect run_command("build -o index old.xml new.xml") == CommandResult {}

    stderr = warning("1 of 14 revisions")
    expect run_command("count index cheese") == CommandResult { stdout: "6\n", stderr }
    expect run_command("history index hoax")
      == CommandResult { stdout: "No revision has the phrase.\n", stderr }
    expect run_command("locate index cheese").stdout
      == "Moon\t2\t0\nMoon\t4\t9\nMars\t11\t4\nMars\t12\t9\nVenus\t21\t0\nPluto\t34\t5\n"
    expect run_command("history index cheese").stdout == """
      Moon: in 2 of 4 revisions, including the latest
        added         2020-01-01T00:02:00Z  revision 2  Bob
        gone by       2020-01-01T00:03:00Z  revision 3
        brought back  2020-01-01T00:04:00Z  revision 4  Dan

      Mars: in 2 of 3 revisions, but not the latest
        added    2020-01-01T00:11:00Z  revision 11  Eve
        removed  2020-01-01T00:13:00Z  revision 13  Gus

      Venus: in 1 of 2 revisions, but not the latest
        added    2020-01-01T00:21:00Z  revision 21  Ida
        removed  2020-01-01T00:22:00Z  revision 22  Jon

      Pluto: in 1 of 4 revisions, including the latest
        added  2020-01-01T00:34:00Z  revision 34  Ned

      {closing_note}

      """
  })
}

test "each revision is indexed once, in the article that had it last, wherever its copies are" (
  drawn: ExportedCopies,
) with scenarios {
  var copies = List<ExportedCopy>()
  for one in drawn {
    if not copies.any(earlier => earlier.contradicts(one)) { copies.push(one) }
  }

  with_tool(() => check_against_model(copies))
}

test "an update's report counts each revision once, wherever its copies are" (drawn: ExportedCopies)
    with scenarios {
  copies = drawn.map(one => ExportedCopy { ..one, saved: :early })
  (earlier, later) = (copies[..copies.size / 2], copies[copies.size / 2..])
  known = Set.of(earlier.map(one => one.identity()))
  added = Set.of(later.map(one => one.identity())).difference(known)
  filled_in = earlier.filter(one => has_text_of(later, one) and not has_text_of(earlier, one))
  with_tool(() => {
    build_index(all_exported(earlier))
    printed = update_with(all_exported(later))
    expect printed.words().filter_map(word => word.to_int())
      == [added.size, Set.of(filled_in.map(one => one.identity())).size]
  })
}

test "two wikis that have the same name and reuse an article's revision id are refused"
    with scenarios {
  with_tool(() => {
    other_first = revision(1, 0, "Bob", "cheese", time: "2019-01-05T00:01:00Z")
    input = on_wiki(:named, "Main Page", 1, [revision(1, 0, "Ann", "rock")])
      + on_wiki(:named, "Main Page", 1, [other_first, revision(2, 1, "Cat", "cheese.")])

    before = read_file_bytes("index")
    expect try_build(input) == contradiction("Main Page", 1)
    expect read_file_bytes("index") == before
  })
}

test "an id with two times is two revisions in two articles, unless one has had both"
    with scenarios {
  with_tool(() => {
    first = revision(1, 0, "Ann", "cheese")
    second = revision(1, 0, "Ann", "cheese", time: minutes_into(2021, 1))
    apart = export("A", [first]) + export("B", [second])
    build_index(apart)
    expect run_command("locate index cheese").stdout == "A\t1\t0\nB\t1\t0\n"
    expect try_build(export("A", [second]) + apart) == contradiction("A", 1)
  })
}

test "whatever the copies' times, each revision is indexed once or the build is refused" (
  copies: ExportedCopies,
) with scenarios {
  disputed = copies.filter(one => copies.any(other => other.contradicts(one)))
  with_tool(() => {
    if disputed.is_empty() { return check_against_model(copies) }
    expect disputed
      .map(one => contradiction(one.title.name, one.id))
      .has(try_build(all_exported(copies)))
  })
}
