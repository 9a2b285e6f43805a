// An article is followed through renames, and a history that's split becomes two articles.
import server/scenarios { CommandResult, read_file_bytes, run_command, write_file }
import ./generated { Few, Name, SmallId, Version }
import ./xml { Wiki, no_pages, on_day, on_wiki, page_with_id, revision }
import ../main { build_index, closing_note, printed_edits, update_with, with_tool }
import ../old_indexes

fn morning_star(wiki: Wiki) -> Text {
  on_wiki(wiki, "Venus", 3, [on_day(1, 21, 0, "Eve", "cheese")])
}

fn evening_star(wiki: Wiki) -> Text {
  on_wiki(wiki, "Evening star", 3, [on_day(5, 23, 22, "Fay", "cloud")])
}

const project_mars = on_wiki(:named, "Project:Mars", 4, [on_day(1, 31, 0, "Gus", "red cheese")])
const wiki_mars = on_wiki(:named, "Wiki:Mars", 4, [on_day(1, 31, 0, "Gus", "red cheese")])

const before_split = on_wiki(:named, "Moon", 1, [
  on_day(1, 1, 0, "Ann", "rock"),
  on_day(2, 2, 1, "Bob", "dust"),
  on_day(3, 3, 2, "Cat", "dust and cheese"),
]) + on_wiki(:named, "Ceres", 6, [on_day(1, 51, 0, "Kim", "cheese")])

// Ceres wasn't split. It was restored with a new id, and then renamed.
const after_split = on_wiki(:named, "Moon", 2, [
  on_day(2, 2, 1, "Bob", "dust"),
  on_day(3, 3, 2, "Cat", "dust and cheese"),
])
  + on_wiki(:named, "Moon rock", 1, [
    on_day(1, 1, 0, "Ann", "rock"),
    on_day(4, 4, 1, "Dan", "grey rock"),
  ])
  + on_wiki(:named, "Ceres", 7, [on_day(2, 52, 51, "Lee", "more cheese")])
  + on_wiki(:named, "Dwarf planet", 7, [on_day(3, 53, 52, "Max", "salt")])

const before_changes = morning_star(:named)
  + project_mars
  + before_split
  + page_with_id("Io", 9, [on_day(1, 61, 0, "Ned", "hot cheese")])
  + page_with_id("Europa", 9, [on_day(2, 62, 0, "Oli", "water")])

const after_changes = after_split + evening_star(:named) + wiki_mars

// A rename may replace a redirect, and leaves one behind.
type WikiPage { id: Int, revisions: List<Text> = [], latest: Int = 0, is_redirect: Bool = false }

fn WikiPage.save(edit self, id: Int, text: Str?) {
  @revisions.push(revision(id, @latest, "E{id}", text))
  @latest = id
}

type Event = save(Name, Version) | rename(Name, to: Name) | download
type Events = List<Event> where it.size <= 24

// Returns each export of a wiki in which these things happen, and then one more.
fn exports_of(events: [Event]) -> List<Text> {
  var wiki = Map<Name, WikiPage>(), downloads = List<Text>()
  for i, event in events + [Event.download] {
    id = 2 * i + 1
    match event {
      :save(name, version) => {
        edit page = wiki.get_or_insert(name, WikiPage { id })
        page.save(id, version.text)
        page.is_redirect = false
      }
      :rename(from, to) => {
        if from == to or wiki.get(to)?.is_redirect == false { continue }
        var page = wiki.swap_remove(from) else continue
        page.save(id, "ab")
        page.is_redirect = false
        wiki[to] = page
        wiki[from] = WikiPage { id, is_redirect: true }
        wiki[from].save(id + 1, "#REDIRECT")
      }
      :download => {
        pages = wiki.map((name, page) => page_with_id(name.name, page.id, page.revisions))
        downloads.push(no_pages + pages.join(""))
      }
    }
  }

  downloads
}

// A page is picked by its place among the wiki's pages, and a cut by its place in the history.
type Upkeep = save(page: Few, Version) | split(page: Few, cut: Few) | retitle(page: Few) | download
type Upkeeps = List<Upkeep> where it.size <= 24

// Returns each export of a wiki that starts with one page, and then one more. No page goes back to
// a title that it has had.
fn exports_during(events: [Upkeep], is_reversed: Bool, wiki: Wiki) -> List<Text> {
  var live: List<(Text, WikiPage)> = [("T", WikiPage { id: 1 })], downloads = List<Text>()
  for id in 1..=3 { live[0].1.save(id, Version.all[id].text) }
  for i, event in [Upkeep.download] + events + [Upkeep.download] {
    id = 2 * i + 4
    match event {
      :save(page, version) => live[page % live.size].1.save(id, version.text)
      :retitle(page) => live[page % live.size].0 = "T{id}"  // This saves no revision.
      // The page moves away with its first revisions, and a new page takes its title and the rest.
      :split(page, cut) => {
        (title, whole) = copy live[page % live.size]
        kept = min(cut + 1, whole.revisions.size)
        var moved = WikiPage { ..whole, revisions: whole.revisions[..kept] }
        var rest = WikiPage { ..whole, id, revisions: whole.revisions[kept..] }
        moved.save(id, "b")
        rest.save(id + 1, "ab")
        live[page % live.size] = ("T{id}", moved)
        live.push((title, rest))
      }
      :download => {
        pages = live.map(((title, page)) => on_wiki(wiki, title, page.id, page.revisions))
        downloads.push((if is_reversed { pages.reversed() } else { pages }).join(""))
      }
    }
  }

  downloads
}

// Each edit gives its page a title, which other pages may have had.
type Retitling { page: SmallId, title: Name, version: Version }
type Retitlings = List<Retitling> where it.size <= 24

// The articles are sorted, since they're printed in the order in which they were read.
fn answers_for(input: Str) -> List<List<Text>> {
  build_index(input)
  located = run_command("locate index ab").stdout
  history = run_command("history index ab").stdout
  [located.split_text("\n"), history.split_text("\n\n")].map(
    parts => parts.map(part => "{part.trim()}").sorted()
  )
}

test "an article that's renamed between two exports is counted once" with scenarios {
  with_tool(() => {
    (first, renaming) = (revision(1, 0, "Ann", "ab"), revision(2, 1, "Bob", "ab"))
    input = page_with_id("Old", 7, [first])
      + page_with_id("New", 7, [first, renaming])
      + page_with_id("Old", 8, [revision(3, 0, "Bob", "#REDIRECT [[New]]")])

    build_index(input)
    expect run_command("locate index ab").stdout == "New\t1\t0\nNew\t2\t0\n"
    expect printed_edits() == ["added revision 1 Ann"]
  })
}

test "a renamed page is one article, even if its exports don't overlap" with scenarios {
  with_tool(() => {
    input = page_with_id("Old", 7, [revision(1, 0, "Ann", "ab")])
      + page_with_id("New", 7, [revision(2, 1, "Bob", "b")])

    build_index(input)
    expect run_command("locate index ab").stdout == "New\t1\t0\n"
    expect printed_edits() == ["added revision 1 Ann", "removed revision 2 Bob"]
  })
}

test "a page that's renamed across a gap is one article, if its wiki has a name" with scenarios {
  with_tool(() => {
    build_index(morning_star(:named))
    expect update_with(evening_star(:named)) == """
      1 new revision, 0 texts filled in
      gap in Evening star: revision 23 follows 22, which is missing

      """
    expect run_command("history index cheese").stdout.lines().first_items(3) == [
      "Evening star: in 1 of 2 revisions, but not the latest",
      "  added    2024-01-01T00:00:00Z  revision 21  Eve",
      "  gone by  2024-01-05T00:00:00Z  revision 23",
    ]

    unnamed = morning_star(:unnamed) + evening_star(:unnamed)
    build_index(unnamed)
    expect run_command("history index cheese").stdout == """
      Venus: in 1 of 1 revision, including the latest
        added  2024-01-01T00:00:00Z  revision 21  Eve

      """
  })
}

test "a renamed page takes its new title, though it has no newer revision" with scenarios {
  with_tool(() => {
    build_index(project_mars)
    expect update_with(wiki_mars) == "0 new revisions, 0 texts filled in\n"
    expect run_command("locate index r").stdout == "Wiki:Mars\t31\t0\n"
    expect run_command("history index cheese").stdout == """
      Wiki:Mars: in 1 of 1 revision, including the latest
        added  2024-01-01T00:00:00Z  revision 31  Gus

      """

    // Exports aren't dated, so older revisions rename nothing, and an old export undoes a rename.
    _ = update_with(on_wiki(:named, "Mars", 4, [revision(30, 0, "Fay", "ice")]))
    expect run_command("locate index r").stdout == "Wiki:Mars\t31\t0\n"
    _ = update_with(project_mars)
    expect run_command("locate index r").stdout == "Project:Mars\t31\t0\n"
  })
}

test "earlier exports of a wiki change no answer, however its pages were renamed" (
  events: Events,
  is_newest_first: Bool,
) with scenarios {
  downloads = exports_of(events)
  input = (if is_newest_first { downloads.reversed() } else { downloads }).join("")
  with_tool(() => {
    expect answers_for(input) == answers_for(downloads[downloads.size - 1])
  })
}

test "in a wiki that has a name, a page stays one article, whatever is renamed or missing" (
  edits: Retitlings,
) with scenarios {
  var daily = no_pages, pages = Map<SmallId, WikiPage>(), titles = Map<SmallId, Name>()
  for i, Retitling { page, title, version } in edits {
    edit own = pages.get_or_insert(page, WikiPage { id: page })
    own.save(i + 1, version.text)
    if version == :unexported {
      _ = own.revisions.pop()
    } else {
      daily += on_wiki(:named, title.name, page, own.revisions.last_items(1))
      titles[page] = title
    }
  }

  at_once = titles.map((page, title) => on_wiki(:named, title.name, page, pages[page].revisions))
  with_tool(() => {
    expect answers_for(daily) == answers_for(no_pages + at_once.join(""))
  })
}

test "a history that's split becomes two articles" with scenarios {
  with_tool(() => {
    build_index(before_split)
    expect update_with(after_split) == "3 new revisions, 0 texts filled in\n"
    expect run_command("history index cheese").stdout == """
      Dwarf planet: in 2 of 3 revisions, but not the latest
        added    2024-01-01T00:00:00Z  revision 51  Kim
        removed  2024-01-03T00:00:00Z  revision 53  Max

      Moon: in 1 of 2 revisions, including the latest
        added  2024-01-03T00:00:00Z  revision 3  Cat

      """
    expect run_command("history index rock").stdout == """
      Moon rock: in 2 of 2 revisions, including the latest
        added  2024-01-01T00:00:00Z  revision 1  Ann

      """
    expect run_command("locate index r").stdout
      == "Moon rock\t1\t0\nMoon rock\t4\t1\nMoon rock\t4\t5\nDwarf planet\t52\t2\n"
  })
}

test "earlier exports that come first change no answer, however pages were split or retitled" (
  events: Upkeeps,
  is_reversed: Bool,
  wiki: Wiki,
) with scenarios {
  downloads = exports_during(events, is_reversed, wiki)
  with_tool(() => {
    expect answers_for(downloads.join("")) == answers_for(downloads[downloads.size - 1])
  })
}

test "a saved index follows splits and renames at its next update, even an empty one"
    with scenarios {
  with_tool(() => {
    write_file("index", old_indexes.before_splits_misfiled)
    expect run_command("locate index cheese").stdout.starts_with("Venus\t21\t0\nProject:Mars\t")
    expect run_command("history index cheese").stdout.ends_with("{closing_note}\n")

    expect update_with(each(no_pages, after_changes)) == "0 new revisions, 0 texts filled in\n"
    expect run_command("history index cheese").stdout == """
      Evening star: in 1 of 2 revisions, but not the latest
        added    2024-01-01T00:00:00Z  revision 21  Eve
        gone by  2024-01-05T00:00:00Z  revision 23

      Wiki:Mars: in 1 of 1 revision, including the latest
        added  2024-01-01T00:00:00Z  revision 31  Gus

      Dwarf planet: in 2 of 3 revisions, but not the latest
        added    2024-01-01T00:00:00Z  revision 51  Kim
        removed  2024-01-03T00:00:00Z  revision 53  Max

      Io: in 1 of 1 revision, including the latest
        added  2024-01-01T00:00:00Z  revision 61  Ned

      Moon: in 1 of 2 revisions, including the latest
        added  2024-01-03T00:00:00Z  revision 3  Cat

      {closing_note}

      """
    expect run_command("build -o whole -", input: before_changes + after_changes)
      == CommandResult {}
    expect read_file_bytes("index") == read_file_bytes("whole")
  })
}
