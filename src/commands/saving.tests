// Which files a command may change, and what's left if it fails or runs beside another.
import server/scenarios { CommandResult, check_all_or_nothing, check_concurrent, read_file }
import server/scenarios { read_file_bytes, run_command, start_command, write_file }
import ./xml { export, revision }
import ../main { brie, disk_state, failure, moon, more_moon, with_tool }
import ../old_indexes

// Builds Brie's index from a pipe, and calls `meanwhile` once the build is waiting for its input.
fn build_slowly(out: Str, meanwhile: fn()) -> Int? {
  process = start_command("build -o {out} -")
  if process.wait_for_exit(1s) is some(code) { return code }
  meanwhile()
  process.type_text(brie)
  process.close_input()
  process.wait_for_exit(1m)
}

type Occupant = nothing | empty | index | export | short_note

fn occupy(path: Str, occupant: Occupant) {
  if contents_of(occupant) is some(contents) { write_file(path, contents) }
}

fn contents_of(occupant: Occupant) -> List<u8>? {
  match occupant {
    :nothing => none
    :empty => List<u8>()
    :index => read_file_bytes("index")
    :export => copy moon.bytes
    :short_note => copy "rev".bytes
  }
}

table Concurrent | arguments: Str {
  build_moon     | "build -o index moon.xml"
  build_brie     | "build -o index brie.xml"
  update_moon    | "update index more_moon.xml"
  update_brie    | "update index more_brie.xml"
  count          | "count index cheese"
}

test "a search or stats never changes a file, whatever it's given" with scenarios {
  with_tool(() => {
    write_file("old", old_indexes.first_release_banana)
    write_file("cut", (read_file_bytes("index") else [])[..100])
    write_file("empty", "")
    before = disk_state()
    for file in ["index", "old", "cut", "empty", "moon.xml", "lost"] {
      _ = run_command("stats {file}")
      for search in ["count", "locate", "history", "history --skip-blanks"] {
        _ = run_command("{search} {file} a")
      }
    }

    expect disk_state() == before
  })
}

test "a build changes only its output, whatever its first export is" with scenarios {
  with_tool(() => {
    write_file("empty", "")
    (before, _) = disk_state()
    (first, exit_code) = each(("moon.xml", 0), ("index", 1), ("empty", 1), ("lost", 2))
    expect run_command("build {first} -o out").exit_code == exit_code
    var after = disk_state().0
    expect (after.swap_remove("out") is not none) == (exit_code == 0)
    expect after == before
  })
}

test "a build doesn't replace an export" with scenarios {
  with_tool(() => {
    expect run_command("build -o moon.xml brie.xml")
      == failure(2, "moon.xml: won't replace a file that isn't an index")
    expect read_file("moon.xml") == moon
  })
}

test "a build doesn't replace an export that's downloaded while it reads" with scenarios {
  with_tool(() => {
    expect build_slowly("new.xml", () => write_file("new.xml", brie)) == 2
    expect read_file("new.xml") == brie
  })
}

test "a build replaces only an index or an empty file, whenever it's put there" with scenarios {
  with_tool(() => {
    (before, meanwhile) = (each(Occupant.all), each(Occupant.all))
    occupy("out", before)
    exit_code = build_slowly("out", () => occupy("out", meanwhile))
    last = if before is :export | :short_note or meanwhile is :nothing { before } else { meanwhile }
    if last is :export | :short_note {
      expect exit_code == 2 and read_file_bytes("out") == contents_of(last)
    } else {
      expect exit_code == 0 and run_command("count out cheese").stdout == "1\n"
    }
  })
}

test "a build reports a missing output folder before it reads any export" with scenarios {
  with_tool(() => {
    expect run_command(
      "build -o missing/index -",
      input: "This isn't an export, but it's never read.\n",
    ) == failure(3, "missing/index: no such file or folder")
  })
}

test "a build waits for its input just if it can save the index" with scenarios {
  with_tool(() => {
    write_file("kept/note", "")
    folder = each("", "./", "kept/", "kept/../", "lost/", "lost/deep/", "kept/lost/", "lost/../")
    out = folder + each("new", "new/")
    process = start_command("build -o {out} -")
    can_save = not out.contains("lost") and not out.ends_with("/")
    expect process.wait_for_exit(1s) == if can_save { none } else { 3 }
    expect read_file_bytes("new") is none and read_file_bytes("kept/new") is none
    if can_save {
      process.type_text(brie)
      process.close_input()
      expect process.wait_for_exit(1m) == 0
      expect run_command("count {out} cheese").stdout == "1\n"
    }
  })
}

test "an update reports that the index can't be saved before it reads any export" with scenarios {
  with_tool(() => {
    scenarios.main_host().edit_disk(disk => disk.failing_changes = [0])
    expect run_command("update index lost.xml").exit_code == 3
  })
}

test "whatever fails in a build, the index is the old one or the new one" with scenarios {
  with_tool(() => check_all_or_nothing("build -o index moon.xml", reads: ["count index cheese"]))
}

test "whatever fails in an update, the index is the old one or the new one" with scenarios {
  with_tool(() => {
    check_all_or_nothing("update index -", input: more_moon, reads: ["history index cheese"])
  })
}

test "two commands at once act as if one ran after the other" (
  first: Concurrent,
  second: Concurrent,
) with scenarios {
  with_tool(() => {
    write_file("more_moon.xml", more_moon)
    write_file("more_brie.xml", export("Brie", [revision(7, 3, "Di", "cheese")]))
    check_concurrent(first.arguments, second.arguments)
  })
}

test "updates take turns and lose nothing, while a search answers at once" with scenarios {
  with_tool(() => {
    slow = start_command("update index -")
    expect slow.wait_for_exit(1s) is none
    waiting = List.filled_by(3, i => {
      write_file("{i}.xml", export("T", [revision(10 + i, 0, "Ann", "dust")]))
      start_command("update index {i}.xml")
    })

    for process in waiting { expect process.wait_for_exit(1s) is none }
    expect run_command("count index dust") == CommandResult { stdout: "0\n" }
    slow.type_text(more_moon)
    slow.close_input()
    for process in waiting { expect process.wait_for_exit(1m) == 0 }
    expect slow.wait_for_exit(1m) == 0
    expect run_command("count index dust").stdout == "4\n"
  })
}

test "an update saves nothing if another program changes or removes the index" with scenarios {
  with_tool(() => {
    process = start_command("update index -")
    expect process.wait_for_exit(1s) is none
    is_removed = each(false, true)
    write_file("index", moon)
    if is_removed {
      scenarios.main_host().edit_disk(disk => _ = disk.files.swap_remove("index"))
    }

    process.type_text(more_moon)
    process.close_input()
    expect process.wait_for_exit(1m) == 3
    expect read_file("index") == if is_removed { none } else { moon }
  })
}
