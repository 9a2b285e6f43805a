// Two wikis' exports, written out in full. They have references, CDATA, CR LF, wide characters, a
// hidden name, a hidden text and two edits in one second.
import server/scenarios { CommandResult, run_command, write_file }
import ../main { disk_state, failure, try_build, warning, with_tool }

const english = "<mediawiki><siteinfo><dbname>enwiki</dbname></siteinfo>\n"
  + "<page><title>Sheep</title><id>1</id>\n"
  + "<revision><id>1</id><timestamp>2024-01-01T00:00:00Z</timestamp>"
  + "<contributor><username>Ann</username></contributor><text>wool</text></revision>\n"
  + "<revision><id>3</id><parentid>2</parentid><timestamp>2024-01-02T00:00:00Z</timestamp>"
  + "<contributor><username>Cat</username></contributor><comment>no&#9;baa</comment>"
  + "<text>BAA wool</text></revision>\n"
  + "<revision><id>2</id><parentid>1</parentid><timestamp>2024-01-02T00:00:00Z</timestamp>"
  + "<contributor deleted=\"deleted\"/><text>é &amp;\r\n<![CDATA[<b>]]>baaa</text></revision>\n"
  + "<revision><id>4</id><parentid>3</parentid><timestamp>2024-01-03T00:00:00Z</timestamp>"
  + "<contributor><username>Dan</username></contributor><text>b&#97;a ba</text></revision>\n"
  + "<revision><id>5</id><parentid>4</parentid><timestamp>2024-01-04T00:00:00Z</timestamp>"
  + "<contributor><username>Eve</username></contributor><text deleted=\"deleted\"/></revision>\n"
  + "</page></mediawiki>\n"

const german_cut_short = "<mediawiki><siteinfo><dbname>dewiki</dbname></siteinfo>\n"
  + "<page><title>Schaf</title><id>1</id>\n"
  + "<revision><id>1</id><timestamp>2024-01-01T00:00:00Z</timestamp>"
  + "<contributor><username>Fay</username></contributor><text>月baa</text></revision>\n"

fn with_both_wikis(scene: fn()) {
  with_tool(() => {
    // The fake disk would list a replaced index for a while, under a name of its own.
    scenarios.main_host().edit_disk(disk => _ = disk.files.swap_remove("index"))
    write_file("en.xml", english)
    write_file("de.xml", german_cut_short + "</page></mediawiki>\n")
    expect run_command("build -o index en.xml de.xml") == CommandResult {}
    scene()
  })
}

test "two wikis' revisions are searched as their XML spells them" with scenarios {
  with_both_wikis(() => {
    (before, stderr) = (disk_state(), warning("1 of 6 revisions"))
    expect run_command("locate index aa")
      == CommandResult { stdout: "Sheep\t2\t9\nSheep\t2\t10\nSheep\t4\t1\nSchaf\t1\t4\n", stderr }
    expect run_command("count index woolBAA") == CommandResult { stdout: "0\n", stderr }

    stdout = """
      Sheep: in 2 of 5 revisions, and the latest is hidden
        added         2024-01-02T00:00:00Z  revision 2  (name hidden)
        removed       2024-01-02T00:00:00Z  revision 3  Cat            no\u{fffd}baa
        brought back  2024-01-03T00:00:00Z  revision 4  Dan

      Schaf: in 1 of 1 revision, including the latest
        added  2024-01-01T00:00:00Z  revision 1  Fay

      """
    expect run_command("history index baa") == CommandResult { stdout, stderr }
    expect disk_state() == before
  })
}

test "refused commands leave two wikis' files as they were, and create none" with scenarios {
  with_both_wikis(() => {
    (before, _) = disk_state()
    expect run_command("build -o en.xml de.xml")
      == failure(2, "en.xml: won't replace a file that isn't an index")
    expect run_command("update lost de.xml") == failure(2, "lost: no such file or folder")
    expect try_build(german_cut_short) == failure(1, "-: at byte 237: the export is cut short")

    stdout = """
      articles                    2
      revisions                   6
      revisions without text      1
      bytes of text              36
      runs                       34
      position samples           68
      bytes of index          1,225

      """
    expect run_command("stats index") == CommandResult { stdout }
    expect disk_state().0 == before
  })
}
