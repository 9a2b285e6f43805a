// Runs the real main on a simulated machine, for the tests in commands/.
import server/scenarios { CommandResult, check_all_or_nothing, check_concurrent, read_file }
import server/scenarios { read_file_bytes, run_command, start_command, write_file }
import ./commands/generated { Few, Name, Version }
import ./commands/xml { Wiki, export, minutes_into, no_pages, on_day, on_wiki, page_with_id }
import ./commands/xml { revision, revision_with }
import ./old_indexes

pub const moon = export("Moon", [
  revision(1, 0, "Ann", "It is rock."),
  revision(2, 1, "Bob", "It is cheese.", "typo"),
  revision(4, 2, "Ann", "It is rock.", "revert"),
  revision(5, 4, "Bob", "It is cheese, blue cheese."),
])

pub const brie = export("Brie", [revision(3, 0, "Cy", "A cheese &amp; a région.")])
pub const more_moon = export("Moon", [revision(6, 5, "Cy", "It is dust.")])

// Runs a test's commands on a machine that has moon.xml, brie.xml and their index, "index".
pub fn with_tool(scene: fn()) {
  scenarios.run(main, autostart: false, files: [("moon.xml", moon), ("brie.xml", brie)], () => {
    expect run_command("build -o index moon.xml brie.xml") == CommandResult {}
    scene()
  })
}

// Builds "index" from standard input.
pub fn try_build(input: Str) -> CommandResult { run_command("build -o index -", input: input) }

pub fn build_index(input: Str) { expect try_build(input) == CommandResult {} }

// Returns what an update of "index" prints.
pub fn update_with(input: Str) -> Text {
  result = run_command("update index -", input: input)
  expect result.exit_code == 0 and result.stderr == ""
  result.stdout
}

// Returns the words of each row that history prints for "ab", apart from the times.
pub fn printed_edits(options: Str = "") -> List<Text> {
  printed = run_command("history {options} index ab").stdout
  rows = printed.lines().filter(line => line.starts_with("  "))
  rows.map(row => row.words().filter(word => not word.ends_with("Z")).join(" "))
}

pub fn failure(exit_code: Int, message: Str) -> CommandResult {
  CommandResult { exit_code, stderr: "revsearch: {message}\n" }
}

pub fn contradiction(title: Str, id: Int) -> CommandResult {
  failure(
    1,
    "revision {id} of \"{title}\" has two different times, so the exports may mix two wikis",
  )
}

pub fn warning(share: Str) -> Text {
  "revsearch: not searched, as the text is hidden or left out: {share}\n"
}

pub const closing_note =
  `"Present by" and "gone by" credit nobody, as the revision before is hidden, `
    + "missing, blank or not named as the parent."

// A copy of a revision that may be under any name, in a wiki where any title or id may be reused.
type Stray {
  wiki: Wiki,
  title: Name,
  page_id: Few,
  id: Few,
  parent: Few,
  luck: u8,
  version: Version,
}

type Day = List<Stray> where it.size <= 5
type Days = List<Day> where it.size <= 5

// Page id 0 stands for none. A few copies have the wrong time.
fn Stray.exported(self) -> Text {
  time = minutes_into(if @luck % 16 == 7 { 2019 } else { 2020 }, @id + 1)
  element = revision(@id + 1, @parent, "E{@page_id}", @version.text, time: time)
  on_wiki(@wiki, @title.name, if @page_id == 0 { none } else { @page_id }, [element])
}

test "updates make the index that one build does, or are refused just as it is" (days: Days)
    with scenarios {
  with_tool(() => {
    var taken = no_pages
    build_index(taken)
    for day in days {
      input = no_pages + day.map(one => one.exported()).join("")
      updated = run_command("update index -", input: input)
      built = run_command("build -o whole -", input: taken + input)
      expect (updated.exit_code, updated.stderr) == (built.exit_code, built.stderr)
      if built.exit_code == 0 { taken += input }

      expect run_command("build -o whole -", input: taken) == CommandResult {}
      expect read_file_bytes("index") == read_file_bytes("whole")
      _ = run_command("update index -", input: input)
      expect read_file_bytes("index") == read_file_bytes("whole")
    }
  })
}

test "a build doesn't replace an export" with scenarios {
  with_tool(() => {
    expect run_command("build -o moon.xml brie.xml")
      == failure(2, "moon.xml: won't replace a file that isn't an index")
    expect read_file("moon.xml") == moon
  })
}

// Builds Brie's index from a pipe, and calls `meanwhile` once the build is waiting for its input.
fn build_slowly(out: Str, meanwhile: fn()) -> Int? {
  process = start_command("build -o {out} -")
  if process.wait_for_exit(1s) is some(code) { return code }
  meanwhile()
  process.type_text(brie)
  process.close_input()
  process.wait_for_exit(1m)
}

test "a build doesn't replace an export that's downloaded while it reads" with scenarios {
  with_tool(() => {
    expect build_slowly("new.xml", () => write_file("new.xml", brie)) == 2
    expect read_file("new.xml") == brie
  })
}

test "a build reports a missing output folder before it reads any export" with scenarios {
  with_tool(() => {
    expect run_command(
      "build -o missing/index -",
      input: "This isn't an export, but it's never read.\n",
    ) == failure(3, "missing/index: no such file or folder")
  })
}

test "a build waits for its input just if it can save the index" with scenarios {
  with_tool(() => {
    write_file("kept/note", "")
    folder = each("", "./", "kept/", "kept/../", "lost/", "lost/deep/", "kept/lost/", "lost/../")
    out = folder + each("new", "new/")
    process = start_command("build -o {out} -")
    can_save = not out.contains("lost") and not out.ends_with("/")
    expect process.wait_for_exit(1s) == if can_save { none } else { 3 }
    expect read_file_bytes("new") is none and read_file_bytes("kept/new") is none
    if can_save {
      process.type_text(brie)
      process.close_input()
      expect process.wait_for_exit(1m) == 0
      expect run_command("count {out} cheese").stdout == "1\n"
    }
  })
}

type Occupant = nothing | empty | index | export | short_note

test "a build replaces only an index or an empty file, whenever it's put there" with scenarios {
  with_tool(() => {
    (before, meanwhile) = (each(Occupant.all), each(Occupant.all))
    occupy("out", before)
    exit_code = build_slowly("out", () => occupy("out", meanwhile))
    last = if before is :export | :short_note or meanwhile is :nothing { before } else { meanwhile }
    if last is :export | :short_note {
      expect exit_code == 2 and read_file_bytes("out") == contents_of(last)
    } else {
      expect exit_code == 0 and run_command("count out cheese").stdout == "1\n"
    }
  })
}

fn occupy(path: Str, occupant: Occupant) {
  if contents_of(occupant) is some(contents) { write_file(path, contents) }
}

fn contents_of(occupant: Occupant) -> List<u8>? {
  match occupant {
    :nothing => none
    :empty => List<u8>()
    :index => read_file_bytes("index")
    :export => copy moon.bytes
    :short_note => copy "rev".bytes
  }
}

test "whatever fails in a build, the index is the old one or the new one" with scenarios {
  with_tool(() => check_all_or_nothing("build -o index moon.xml", reads: ["count index cheese"]))
}

test "an update adds revisions without the earlier exports" with scenarios {
  with_tool(() => {
    write_file("moon.xml", "")
    write_file("more.xml", more_moon)
    input = export("Feta", [revision(7, 0, "Di", "dust")])
    expect run_command("update index more.xml -", input: input)
      == CommandResult { stdout: "2 new revisions, 0 texts filled in\n" }
    expect run_command("locate index dust").stdout == "Moon\t6\t6\nFeta\t7\t0\n"
    expect run_command("count index cheese").stdout == "4\n"
  })
}

test "updates bring renames, moves, gaps, older revisions and missing texts" with scenarios {
  first = page_with_id("Moon", 1, [
    on_day(1, 1, 0, "Ann", "rock"),
    on_day(2, 2, 1, "Bob", none),
    on_day(3, 3, 2, "Cat", "rock and cheese"),
  ])
    + page_with_id("Draft:Mars", 7, [on_day(4, 11, 0, "Eve", "red cheese")])
    + page_with_id("Venus", 3, [on_day(5, 21, 0, "Ida", "cloud")])

  day = page_with_id("The Moon", 1, [on_day(8, 24, 3, "Dan", "rock")])
    + page_with_id("Mars", 8, [on_day(4, 11, 0, "Eve", none), on_day(9, 25, 11, "Fay", "red")])
    + page_with_id("Venus", 3, [on_day(7, 23, 22, "Kim", "cloud of cheese")])

  older = page_with_id("Moon", 1, [on_day(2, 2, 1, "Bob", "cheese")])
    + page_with_id("Venus", 3, [on_day(6, 22, 21, "Jon", "cheese, cheese")])

  with_tool(() => {
    build_index(first)
    expect update_with(day) == """
      3 new revisions, 0 texts filled in
      gap in Venus: revision 23 follows 22, which is missing

      """
    with_gaps = run_command("history index cheese")
    expect with_gaps.stderr == warning("1 of 8 revisions")
    expect with_gaps.stdout == """
      The Moon: in 1 of 4 revisions, but not the latest
        present by  2024-01-03T00:00:00Z  revision 3
        removed     2024-01-08T00:00:00Z  revision 24  Dan

      Venus: in 1 of 2 revisions, including the latest
        present by  2024-01-07T00:00:00Z  revision 23

      Mars: in 1 of 2 revisions, but not the latest
        added    2024-01-04T00:00:00Z  revision 11  Eve
        removed  2024-01-09T00:00:00Z  revision 25  Fay

      {closing_note}

      """

    expect update_with(older) == "1 new revision, 1 text filled in\n"
    write_file("good.xml", page_with_id("The Moon", 1, [on_day(10, 26, 24, "Lee", "more cheese")]))
    write_file("other.xml", page_with_id("Venus", 3, [on_day(11, 21, 0, "Max", "cheese")]))
    expect run_command("update index good.xml other.xml") == contradiction("Venus", 21)
    expect update_with(day) == "0 new revisions, 0 texts filled in\n"
    expect run_command("history index cheese").stdout == """
      The Moon: in 2 of 4 revisions, but not the latest
        added    2024-01-02T00:00:00Z  revision 2   Bob
        removed  2024-01-08T00:00:00Z  revision 24  Dan

      Venus: in 2 of 3 revisions, including the latest
        added  2024-01-06T00:00:00Z  revision 22  Jon

      Mars: in 1 of 2 revisions, but not the latest
        added    2024-01-04T00:00:00Z  revision 11  Eve
        removed  2024-01-09T00:00:00Z  revision 25  Fay

      """
    expect run_command("locate index cheese") == CommandResult {
      stdout: "The Moon\t2\t0\nThe Moon\t3\t9\nVenus\t22\t0\nVenus\t22\t8\nVenus\t23\t9\nMars\t11\t4\n",
    }
  })
}

test "gaps are in locate's order, and only a new revision has one" with scenarios {
  with_tool(() => {
    input = export("A&#9;Z", [on_day(1, 1000, 5, "Ann", "")])
      + export("Brie", [on_day(2, 30, 29, "Ann", ""), on_day(1, 41, 4000, "Ann", none)])
      + export("Brie", [on_day(1, 40, 39, "Ann", ""), on_day(3, 50, 3, "Ann", "")])
      + export("Feta", [revision(4, 2, "Ann", none)])
      + export("Moon", [on_day(9, 60, 4, "Ann", "")])

    expect update_with(input) == """
      6 new revisions, 0 texts filled in
      gap in Moon: revision 60 follows 4, which is missing
      gap in Brie: revision 40 follows 39, which is missing
      gap in Brie: revision 41 follows 4000, which is missing
      gap in Brie: revision 30 follows 29, which is missing
      gap in A\u{fffd}Z: revision 1000 follows 5, which is missing

      """
  })
}

test "the counts in an update's report take commas" with scenarios {
  with_tool(() => {
    stubs = export("T", List.filled_by(1001, i => revision(i + 10, 0, "Ann", none)))
    expect update_with(stubs) == "1,001 new revisions, 0 texts filled in\n"
    texts = export("T", List.filled_by(1001, i => revision_with("<text />", i + 10, 0, "Ann")))
    expect update_with(texts) == "0 new revisions, 1,001 texts filled in\n"
  })
}

test "an update stands if nobody reads its report" with scenarios {
  with_tool(() => {
    write_file("more.xml", more_moon)
    process = start_command("update index more.xml")
    process.close_output()
    expect process.wait_for_exit(1m) == 141
    expect run_command("count index dust").stdout == "1\n"
  })
}

test "an update reports that the index can't be saved before it reads any export" with scenarios {
  with_tool(() => {
    scenarios.main_host().edit_disk(disk => disk.failing_changes = [0])
    expect run_command("update index lost.xml").exit_code == 3
  })
}

test "whatever fails in an update, the index is the old one or the new one" with scenarios {
  with_tool(() => {
    check_all_or_nothing("update index -", input: more_moon, reads: ["history index cheese"])
  })
}

table Concurrent | arguments: Str {
  build_moon     | "build -o index moon.xml"
  build_brie     | "build -o index brie.xml"
  update_moon    | "update index more_moon.xml"
  update_brie    | "update index more_brie.xml"
  count          | "count index cheese"
}

test "two commands at once act as if one ran after the other" (
  first: Concurrent,
  second: Concurrent,
) with scenarios {
  with_tool(() => {
    write_file("more_moon.xml", more_moon)
    write_file("more_brie.xml", export("Brie", [revision(7, 3, "Di", "cheese")]))
    check_concurrent(first.arguments, second.arguments)
  })
}

test "updates take turns and lose nothing, while a search answers at once" with scenarios {
  with_tool(() => {
    slow = start_command("update index -")
    expect slow.wait_for_exit(1s) is none
    waiting = List.filled_by(3, i => {
      write_file("{i}.xml", export("T", [revision(10 + i, 0, "Ann", "dust")]))
      start_command("update index {i}.xml")
    })

    for process in waiting { expect process.wait_for_exit(1s) is none }
    expect run_command("count index dust") == CommandResult { stdout: "0\n" }
    slow.type_text(more_moon)
    slow.close_input()
    for process in waiting { expect process.wait_for_exit(1m) == 0 }
    expect slow.wait_for_exit(1m) == 0
    expect run_command("count index dust").stdout == "4\n"
  })
}

test "an update saves nothing if another program changes or removes the index" with scenarios {
  with_tool(() => {
    process = start_command("update index -")
    expect process.wait_for_exit(1s) is none
    is_removed = each(false, true)
    write_file("index", moon)
    if is_removed {
      scenarios.main_host().edit_disk(disk => _ = disk.files.swap_remove("index"))
    }

    process.type_text(more_moon)
    process.close_input()
    expect process.wait_for_exit(1m) == 3
    expect read_file("index") == if is_removed { none } else { moon }
  })
}

// Returns every file's contents, and how many writes, syncs and other changes have been tried.
fn disk_state() -> (Map<Text, List<u8>>, Int) {
  var state = (Map<Text, List<u8>>(), 0)
  scenarios.main_host().edit_disk(disk => state = (copy disk.files, disk.changes_tried))
  state
}

test "a search or stats never changes a file, whatever it's given" with scenarios {
  with_tool(() => {
    write_file("old", old_indexes.first_release_banana)
    write_file("cut", (read_file_bytes("index") else [])[..100])
    write_file("empty", "")
    before = disk_state()
    for file in ["index", "old", "cut", "empty", "moon.xml", "lost"] {
      _ = run_command("stats {file}")
      for search in ["count", "locate", "history", "history --skip-blanks"] {
        _ = run_command("{search} {file} a")
      }
    }

    expect disk_state() == before
  })
}

test "a build changes only its output, whatever its first export is" with scenarios {
  with_tool(() => {
    write_file("empty", "")
    (before, _) = disk_state()
    (first, exit_code) = each(("moon.xml", 0), ("index", 1), ("empty", 1), ("lost", 2))
    expect run_command("build {first} -o out").exit_code == exit_code
    var after = disk_state().0
    expect (after.swap_remove("out") is not none) == (exit_code == 0)
    expect after == before
  })
}
