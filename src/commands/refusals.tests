// Bad command lines, exports and indexes are refused, and the old index is kept.
import server/scenarios { CommandResult, read_file_bytes, run_command, write_file }
import ./xml { export, revision }
import ../main { contradiction, failure, moon, more_moon, try_build, with_tool }
import ../old_indexes

test "a bad command line or a missing file is refused" with scenarios {
  with_tool(() => {
    expect run_command("count index ''").exit_code == 2
    expect run_command("build -o index").exit_code == 2
    expect run_command("count lost a") == failure(2, "lost: no such file or folder")
    expect run_command("build -o index lost") == failure(2, "lost: no such file or folder")
    expect run_command("count moon.xml a") == failure(1, "moon.xml: this isn't an index")
  })
}

test "--skip-blanks is an option only after history and before --" with scenarios {
  with_tool(() => {
    expect run_command("history index -- --skip-blanks")
      == CommandResult { stdout: "No revision has the phrase.\n" }
    for arguments in [
      "--skip-blanks history index cheese",
      "history index -- cheese --skip-blanks",
      "count --skip-blanks index cheese",
      "locate index cheese --skip-blanks",
      "stats --skip-blanks index",
      "build --skip-blanks -o index moon.xml",
      "update index moon.xml --skip-blanks",
    ] {
      refused = run_command(arguments)
      expect refused.exit_code == 2 and refused.stdout == ""
    }
  })
}

test "a damaged export is refused, and the old index is kept" with scenarios {
  with_tool(() => {
    before = read_file_bytes("index")
    expect try_build("<mediawiki><page>") == failure(1, "-: at byte 17: the export is cut short")
    expect read_file_bytes("index") == before
  })
}

test "a well-formed export is refused if a text in it would be lost" with scenarios {
  with_tool(() => {
    (first, second) = (revision(1, 0, "Ann", "hoax"), revision(2, 1, "Bob", "hoax"))
    input = export(
      "T",
      each(
        [first, revision(2, 1, "Bob", "<b>hoax</b>")],
        [first.replace("</revision>", ""), second.replace("<revision>", "")],
        [first, "<upload>{second}</upload>"],
      ),
    )

    expect try_build(input).exit_code == 1
  })
}

test "an export with zeroed bytes, or a reference to a control character, is refused"
    with scenarios {
  with_tool(() => {
    before = read_file_bytes("index")
    (editor, text) = each(("Pat", "cloud of \u{0}\u{0}\u{0}"), ("Pat&#27;", "cloud of cheese"))
    write_file("hole.xml", export("Moon", [revision(6, 5, editor, text)]))
    refused = run_command(each("build -o index hole.xml", "update index hole.xml"))
    expect refused.exit_code == 1 and refused.stdout == ""
    expect refused.stderr.starts_with("revsearch: hole.xml: at byte ")
    expect read_file_bytes("index") == before
  })
}

test "the first control character is reported, unless a mistake comes before it" with scenarios {
  with_tool(() => {
    control = "XML doesn't allow this control character, so the export may be damaged"
    (input, message) = each(
      ("<mediawiki><page>a\u{0}\u{0}", "18: {control}"),
      ("<mediawiki></page>\u{0}", "11: a closing tag doesn't match the open element"),
      ("\u{1f}gzip", "0: this isn't a wiki's XML export (unpack it first if it's compressed)"),
    )

    expect try_build(input) == failure(1, "-: at byte {message}")
  })
}

test "an update that's refused takes none of its exports" with scenarios {
  with_tool(() => {
    before = read_file_bytes("index")
    write_file("more.xml", more_moon)
    write_file("cut.xml", "<mediawiki><page>")
    next_year = "2021-01-01T00:00:00Z"
    write_file("mixed.xml", export("Brie", [revision(3, 0, "Cy", "cheese", time: next_year)]))
    write_file("other.xml", export("Moon", [revision(6, 5, "Cy", "dust", time: next_year)]))
    for (last, expected) in [
      ("cut.xml", failure(1, "cut.xml: at byte 17: the export is cut short")),
      ("mixed.xml", contradiction("Brie", 3)),
      ("other.xml", contradiction("Moon", 6)),
      ("lost", failure(2, "lost: no such file or folder")),
    ] {
      expect run_command("update index more.xml {last}") == expected
      expect read_file_bytes("index") == before
    }

    expect run_command("update index").exit_code == 2
  })
}

test "a damaged index is refused, and can be built again" with scenarios {
  with_tool(() => {
    write_file("index", (read_file_bytes("index") else [])[..100])
    expect run_command("count index a")
      == failure(1, "index: the index is damaged, so build it again")
    expect run_command("build -o index moon.xml") == CommandResult {}
  })
}

test "an update reports a bad index before it reads any export, and leaves it as it is"
    with scenarios {
  with_tool(() => {
    sound = read_file_bytes("index") else []
    var flipped = copy sound
    flipped[20] ^= 1
    too_old = "an index from before there were updates can't take one, so build it again"
    (contents, message) = each(
      (flipped[..], "the index is damaged, so build it again"),
      (sound[..100], "the index is damaged, so build it again"),
      (moon.bytes, "this isn't an index"),
      (sound[..0], "this isn't an index"),
      (old_indexes.before_updates_banana, too_old),
      (old_indexes.first_release_banana, too_old),
    )

    write_file("bad", contents)
    expect run_command("update bad lost.xml") == failure(1, "bad: {message}")
    expect read_file_bytes("bad") == contents
  })
}

test "an update never creates an index" with scenarios {
  with_tool(() => {
    name = each("lost", "lost/index")
    expect run_command("update {name} moon.xml") == failure(2, "{name}: no such file or folder")
    expect read_file_bytes(name) is none
  })
}
