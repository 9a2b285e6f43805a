// What an update adds to an index, and what it reports.
import server/scenarios { CommandResult, read_file_bytes, run_command, start_command, write_file }
import ./generated { Few, Name, Version }
import ./xml { Wiki, export, minutes_into, no_pages, on_day, on_wiki, page_with_id, revision }
import ./xml { revision_with }
import ../main { build_index, closing_note, contradiction, more_moon, update_with, warning }
import ../main { with_tool }

// A copy of a revision that may be under any name, in a wiki where any title or id may be reused.
type Stray {
  wiki: Wiki,
  title: Name,
  page_id: Few,
  id: Few,
  parent: Few,
  luck: u8,
  version: Version,
}

type Day = List<Stray> where it.size <= 5
type Days = List<Day> where it.size <= 5

// Page id 0 stands for none. A few copies have the wrong time.
fn Stray.exported(self) -> Text {
  time = minutes_into(if @luck % 16 == 7 { 2019 } else { 2020 }, @id + 1)
  element = revision(@id + 1, @parent, "E{@page_id}", @version.text, time: time)
  on_wiki(@wiki, @title.name, if @page_id == 0 { none } else { @page_id }, [element])
}

test "an update adds revisions without the earlier exports" with scenarios {
  with_tool(() => {
    write_file("moon.xml", "")
    write_file("more.xml", more_moon)
    input = export("Feta", [revision(7, 0, "Di", "dust")])
    expect run_command("update index more.xml -", input: input)
      == CommandResult { stdout: "2 new revisions, 0 texts filled in\n" }
    expect run_command("locate index dust").stdout == "Moon\t6\t6\nFeta\t7\t0\n"
    expect run_command("count index cheese").stdout == "4\n"
  })
}

test "updates bring renames, moves, gaps, older revisions and missing texts" with scenarios {
  first = page_with_id("Moon", 1, [
    on_day(1, 1, 0, "Ann", "rock"),
    on_day(2, 2, 1, "Bob", none),
    on_day(3, 3, 2, "Cat", "rock and cheese"),
  ])
    + page_with_id("Draft:Mars", 7, [on_day(4, 11, 0, "Eve", "red cheese")])
    + page_with_id("Venus", 3, [on_day(5, 21, 0, "Ida", "cloud")])

  day = page_with_id("The Moon", 1, [on_day(8, 24, 3, "Dan", "rock")])
    + page_with_id("Mars", 8, [on_day(4, 11, 0, "Eve", none), on_day(9, 25, 11, "Fay", "red")])
    + page_with_id("Venus", 3, [on_day(7, 23, 22, "Kim", "cloud of cheese")])

  older = page_with_id("Moon", 1, [on_day(2, 2, 1, "Bob", "cheese")])
    + page_with_id("Venus", 3, [on_day(6, 22, 21, "Jon", "cheese, cheese")])

  with_tool(() => {
    build_index(first)
    expect update_with(day) == """
      3 new revisions, 0 texts filled in
      gap in Venus: revision 23 follows 22, which is missing

      """
    with_gaps = run_command("history index cheese")
    expect with_gaps.stderr == warning("1 of 8 revisions")
    expect with_gaps.stdout == """
      The Moon: in 1 of 4 revisions, but not the latest
        present by  2024-01-03T00:00:00Z  revision 3
        removed     2024-01-08T00:00:00Z  revision 24  Dan

      Venus: in 1 of 2 revisions, including the latest
        present by  2024-01-07T00:00:00Z  revision 23

      Mars: in 1 of 2 revisions, but not the latest
        added    2024-01-04T00:00:00Z  revision 11  Eve
        removed  2024-01-09T00:00:00Z  revision 25  Fay

      {closing_note}

      """

    expect update_with(older) == "1 new revision, 1 text filled in\n"
    write_file("good.xml", page_with_id("The Moon", 1, [on_day(10, 26, 24, "Lee", "more cheese")]))
    write_file("other.xml", page_with_id("Venus", 3, [on_day(11, 21, 0, "Max", "cheese")]))
    expect run_command("update index good.xml other.xml") == contradiction("Venus", 21)
    expect update_with(day) == "0 new revisions, 0 texts filled in\n"
    expect run_command("history index cheese").stdout == """
      The Moon: in 2 of 4 revisions, but not the latest
        added    2024-01-02T00:00:00Z  revision 2   Bob
        removed  2024-01-08T00:00:00Z  revision 24  Dan

      Venus: in 2 of 3 revisions, including the latest
        added  2024-01-06T00:00:00Z  revision 22  Jon

      Mars: in 1 of 2 revisions, but not the latest
        added    2024-01-04T00:00:00Z  revision 11  Eve
        removed  2024-01-09T00:00:00Z  revision 25  Fay

      """
    expect run_command("locate index cheese") == CommandResult {
      stdout: "The Moon\t2\t0\nThe Moon\t3\t9\nVenus\t22\t0\nVenus\t22\t8\nVenus\t23\t9\nMars\t11\t4\n",
    }
  })
}

test "updates make the index that one build does, or are refused just as it is" (days: Days)
    with scenarios {
  with_tool(() => {
    var taken = no_pages
    build_index(taken)
    for day in days {
      input = no_pages + day.map(one => one.exported()).join("")
      updated = run_command("update index -", input: input)
      built = run_command("build -o whole -", input: taken + input)
      expect (updated.exit_code, updated.stderr) == (built.exit_code, built.stderr)
      if built.exit_code == 0 { taken += input }

      expect run_command("build -o whole -", input: taken) == CommandResult {}
      expect read_file_bytes("index") == read_file_bytes("whole")
      _ = run_command("update index -", input: input)
      expect read_file_bytes("index") == read_file_bytes("whole")
    }
  })
}

test "gaps are in locate's order, and only a new revision has one" with scenarios {
  with_tool(() => {
    input = export("A&#9;Z", [on_day(1, 1000, 5, "Ann", "")])
      + export("Brie", [on_day(2, 30, 29, "Ann", ""), on_day(1, 41, 4000, "Ann", none)])
      + export("Brie", [on_day(1, 40, 39, "Ann", ""), on_day(3, 50, 3, "Ann", "")])
      + export("Feta", [revision(4, 2, "Ann", none)])
      + export("Moon", [on_day(9, 60, 4, "Ann", "")])

    expect update_with(input) == """
      6 new revisions, 0 texts filled in
      gap in Moon: revision 60 follows 4, which is missing
      gap in Brie: revision 40 follows 39, which is missing
      gap in Brie: revision 41 follows 4000, which is missing
      gap in Brie: revision 30 follows 29, which is missing
      gap in A\u{fffd}Z: revision 1000 follows 5, which is missing

      """
  })
}

test "the counts in an update's report take commas" with scenarios {
  with_tool(() => {
    stubs = export("T", List.filled_by(1001, i => revision(i + 10, 0, "Ann", none)))
    expect update_with(stubs) == "1,001 new revisions, 0 texts filled in\n"
    texts = export("T", List.filled_by(1001, i => revision_with("<text />", i + 10, 0, "Ann")))
    expect update_with(texts) == "0 new revisions, 1,001 texts filled in\n"
  })
}

test "an update stands if nobody reads its report" with scenarios {
  with_tool(() => {
    write_file("more.xml", more_moon)
    process = start_command("update index more.xml")
    process.close_output()
    expect process.wait_for_exit(1m) == 141
    expect run_command("count index dust").stdout == "1\n"
  })
}
