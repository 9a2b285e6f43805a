// Writes exports for the tests of the commands. Each has one page, and they can be joined with `+`.

// Exports that may have no pages start with this, since an empty file isn't an export.
pub const no_pages: Text = "<mediawiki/>"

pub table Wiki | siteinfo: Str {
  unnamed      | ""
  named        | "<siteinfo><dbname>my_wiki</dbname></siteinfo>"
}

pub fn export(title: Str, revisions: [Text]) -> Text { on_wiki(:unnamed, title, none, revisions) }

pub fn page_with_id(title: Str, id: Int, revisions: [Text]) -> Text {
  on_wiki(:unnamed, title, id, revisions)
}

pub fn on_wiki(wiki: Wiki, title: Str, page_id: Int?, revisions: [Text]) -> Text {
  id_element = if page_id is some(id) { "<id>{id}</id>" } else { "" }
  "<mediawiki>{wiki.siteinfo}<page><title>{title}</title>{id_element}"
    + "{revisions.join("")}</page></mediawiki>\n"
}

// Revision n is saved n minutes into 2020, unless it's given a time. A parent of 0 stands for none,
// and a text of none is hidden.
pub fn revision(
  id: Int,
  parent: Int,
  editor: Str,
  text: Str?,
  comment: Str = "",
  time: Str? = none,
) -> Text {
  element = if text is some(shown) { "<text>{shown}</text>" } else { "<text deleted='deleted'/>" }
  revision_with(element, id, parent, editor, comment, time)
}

// A revision that's saved on this day of January 2024.
pub fn on_day(day: Int, id: Int, parent: Int, editor: Str, text: Str?) -> Text {
  revision(id, parent, editor, text, time: in_january(day))
}

// A revision that has this XML in place of the usual <text>.
pub fn revision_with(
  text_element: Str,
  id: Int,
  parent: Int,
  editor: Str,
  comment: Str = "",
  time: Str? = none,
) -> Text {
  usual_time = minutes_into(2020, id)
  "<revision><id>{id}</id><parentid>{parent}</parentid>"
    + "<timestamp>{time else usual_time}</timestamp>"
    + "<contributor><username>{editor}</username></contributor>"
    + "<comment>{comment}</comment>{text_element}</revision>"
}

pub fn minutes_into(year: Int, minutes: Int) -> Text {
  "{year}-01-01T{(minutes / 60).zero_pad(2)}:{(minutes % 60).zero_pad(2)}:00Z"
}

pub fn in_january(day: Int) -> Text { "2024-01-{day.zero_pad(2)}T00:00:00Z" }
