// What the searches and stats print, and what they say of texts that they couldn't see.
import server/scenarios { CommandResult, read_file_bytes, run_command, start_command, write_file }
import ./generated { Saved, Version, expected_edits }
import ./xml { export, no_pages, revision, revision_with }
import ../main { build_index, printed_edits, update_with, warning, with_tool }
import ../old_indexes

type Title = one | two
type Edits = List<(Title, Saved, Version)> where it.size <= 24

test "count prints the number of matches in all the revisions" with scenarios {
  with_tool(() => {
    expect run_command("count index cheese") == CommandResult { stdout: "4\n" }
    expect run_command("count index '& a ré'") == CommandResult { stdout: "1\n" }
    expect run_command("count index .It") == CommandResult { stdout: "0\n" }
    expect run_command("count index -- -x") == CommandResult { stdout: "0\n" }
  })
}

test "locate lists the matches by article, revision and offset" with scenarios {
  with_tool(() => {
    expect run_command("locate index cheese")
      == CommandResult { stdout: "Moon\t2\t6\nMoon\t5\t6\nMoon\t5\t19\nBrie\t3\t2\n" }
    expect run_command("locate index chalk") == CommandResult {}
  })
}

test "history shows each article's edits" with scenarios {
  with_tool(() => {
    expect run_command("history index cheese").stdout == """
      Moon: in 2 of 4 revisions, including the latest
        added         2020-01-01T00:02:00Z  revision 2  Bob  typo
        removed       2020-01-01T00:04:00Z  revision 4  Ann  revert
        brought back  2020-01-01T00:05:00Z  revision 5  Bob

      Brie: in 1 of 1 revision, including the latest
        added  2020-01-01T00:03:00Z  revision 3  Cy

      """
    expect run_command("history index rock").stdout
      .starts_with("Moon: in 2 of 4 revisions, but not the latest\n")
    expect run_command("history index chalk")
      == CommandResult { stdout: "No revision has the phrase.\n" }
  })
}

test "stats shows what an index holds" with scenarios {
  with_tool(() => {
    input = export("T", [revision(1, 0, "Ann", "banana"), revision(2, 1, "Bob", none)])
    expect run_command("build -o small -", input: input) == CommandResult {}
    size = read_file_bytes("small")?.size else 0
    expect run_command("stats small").stdout == """
      articles                  1
      revisions                 2
      revisions without text    1
      bytes of text             6
      runs                      6
      position samples         12
      bytes of index          {size}

      """
  })
}

test "searches match a plain model, though the exports overlap and are out of order" (
  versions: List<Version>,
) with scenarios {
  var exported = List<Text>(), count = 0
  for i, version in versions {
    if version != :unexported { exported.push(revision(i + 1, i, "E{i + 1}", version.text)) }
    count += (version.text else "").count("ab")
  }

  input = export("T", exported[exported.size / 2..]) + export("T", exported.reversed())
  with_tool(() => {
    build_index(input)
    expect run_command("count index ab").stdout == "{count}\n"
    expect printed_edits() == expected_edits(versions, List.filled_by(versions.size, i => i + 1))
  })
}

test "searches match a plain model, though articles interleave and ids aren't in order of time" (
  drawn: Edits,
) with scenarios {
  edits = drawn.filter(one => one.2 != :unexported)
  var input = no_pages, titles = List<Title>()
  for i, (title, saved, version) in edits {
    input += export(title.name, [revision(99 - i, 0, "E{99 - i}", version.text, time: saved.time)])
    titles.push_unique(title)
  }

  var located = "", credits = List<Text>()
  for title in titles {
    own = List.filled_by(edits.size, i => i).filter(i => edits[i].0 == title)
    ordered = own.sorted_by(i => (Int(edits[i].1), 99 - i))
    for i in ordered {
      text = edits[i].2.text else ""
      for at in 0..text.size {
        if text[at..].starts_with("ab") { located += "{title.name}\t{99 - i}\t{at}\n" }
      }
    }

    credits += expected_edits(ordered.map(i => edits[i].2), ordered.map(i => 99 - i))
  }

  with_tool(() => {
    build_index(input)
    expect run_command("locate index ab").stdout == located
    expect printed_edits() == credits
  })
}

test "a search of a stub dump says that it saw no text" with scenarios {
  with_tool(() => {
    stub = revision_with("<text bytes='9' id='5'/>", 1, 0, "Ann")
    build_index(export("T", [stub]))
    expect run_command("history index hoax") == CommandResult {
      stdout: "No revision has the phrase.\n",
      stderr: warning("1 of 1 revision"),
    }
  })
}

test "every search says how many texts it couldn't see, if any, whatever it finds" (
  versions: List<Version>,
) with scenarios {
  input =
    export("T", List.filled_by(versions.size, i => revision(i + 1, i, "Ann", versions[i].text)))
  unseen = versions.count(version => version.text is none)
  plural = if versions.size == 1 { "" } else { "s" }
  expected = if unseen == 0 { "" } else { warning("{unseen} of {versions.size} revision{plural}") }
  with_tool(() => {
    build_index(input)
    expect run_command("stats index").stderr == ""
    for search in ["count", "locate", "history"] {
      for phrase in ["ab", "hoax"] {
        printed = run_command("{search} index {phrase}")
        expect printed.exit_code == 0 and printed.stderr == expected
      }
    }
  })
}

test "an editor can't forge a line of the report, or control the terminal" with scenarios {
  with_tool(() => {
    input = export("T&#9;U", [revision(1, 0, "A&#155;2J", "hoax", "c&#10;  added")])
    build_index(input)
    expect run_command("locate index hoax").stdout == "T\u{fffd}U\t1\t0\n"
    expect run_command("history index hoax").stdout.lines() == [
      "T\u{fffd}U: in 1 of 1 revision, including the latest",
      "  added  2020-01-01T00:01:00Z  revision 1  A\u{fffd}2J  c\u{fffd}  added",
    ]
  })
}

test "a saved index's control characters are printed safely, and it still takes updates"
    with scenarios {
  with_tool(() => {
    write_file("index", old_indexes.before_splits_controls)
    expect printed_edits() == ["added revision 1 A\u{fffd}[2J"]
    expect update_with(export("T", [revision(2, 1, "Bob", "b")]))
      == "1 new revision, 0 texts filled in\n"
    expect printed_edits() == ["added revision 1 A\u{fffd}[2J", "removed revision 2 Bob"]
  })
}

test "a reader that goes away ends the tool with 141" with scenarios {
  with_tool(() => {
    process = start_command("stats index")
    process.close_output()
    expect process.wait_for_exit(1m) == 141
  })
}
