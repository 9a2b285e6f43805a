// Runs the real main on a simulated machine, for the tests in commands/.
import server/scenarios { CommandResult, run_command }
import ./commands/xml { export, revision }

pub const moon = export("Moon", [
  revision(1, 0, "Ann", "It is rock."),
  revision(2, 1, "Bob", "It is cheese.", "typo"),
  revision(4, 2, "Ann", "It is rock.", "revert"),
  revision(5, 4, "Bob", "It is cheese, blue cheese."),
])

pub const brie = export("Brie", [revision(3, 0, "Cy", "A cheese &amp; a région.")])
pub const more_moon = export("Moon", [revision(6, 5, "Cy", "It is dust.")])

// Runs a test's commands on a machine that has moon.xml, brie.xml and their index, "index".
pub fn with_tool(scene: fn()) {
  scenarios.run(main, autostart: false, files: [("moon.xml", moon), ("brie.xml", brie)], () => {
    expect run_command("build -o index moon.xml brie.xml") == CommandResult {}
    scene()
  })
}

// Builds "index" from standard input.
pub fn try_build(input: Str) -> CommandResult { run_command("build -o index -", input: input) }

pub fn build_index(input: Str) { expect try_build(input) == CommandResult {} }

// Returns what an update of "index" prints.
pub fn update_with(input: Str) -> Text {
  result = run_command("update index -", input: input)
  expect result.exit_code == 0 and result.stderr == ""
  result.stdout
}

// Returns the words of each row that history prints for "ab", apart from the times.
pub fn printed_edits(options: Str = "") -> List<Text> {
  printed = run_command("history {options} index ab").stdout
  rows = printed.lines().filter(line => line.starts_with("  "))
  rows.map(row => row.words().filter(word => not word.ends_with("Z")).join(" "))
}

// Returns every file's contents, and how many writes, syncs and other changes have been tried.
pub fn disk_state() -> (Map<Text, List<u8>>, Int) {
  var state = (Map<Text, List<u8>>(), 0)
  scenarios.main_host().edit_disk(disk => state = (copy disk.files, disk.changes_tried))
  state
}

pub fn failure(exit_code: Int, message: Str) -> CommandResult {
  CommandResult { exit_code, stderr: "revsearch: {message}\n" }
}

pub fn contradiction(title: Str, id: Int) -> CommandResult {
  failure(
    1,
    "revision {id} of \"{title}\" has two different times, so the exports may mix two wikis",
  )
}

pub fn warning(share: Str) -> Text {
  "revsearch: not searched, as the text is hidden or left out: {share}\n"
}

pub const closing_note =
  `"Present by" and "gone by" credit nobody, as the revision before is hidden, `
    + "missing, blank or not named as the parent."
