// Reads the revisions in a MediaWiki export, from Special:Export or a history dump.
import time
import ./elements { Element }

pub data Revision {
  id: Int,
  parent: Int?,  // The revision that was edited to make this one, or none for a new page.
  time: Moment,
  editor: Text?,  // This is none if the wiki has hidden the name.
  comment: Text,
  has_text: Bool,  // This is false if the wiki has hidden the text, or the export leaves it out.
}

// Different wikis may have articles with the same title.
pub data ArticleName { wiki: Text, title: Text }

pub data Entry { article: ArticleName, revision: Revision, text: Text }

pub type Invalid = untitled_page | bad_field(title: Text, field: Text)

Invalid is Shown {
  fn text(self) -> Text {
    match self {
      :untitled_page => "a page has no title before its revisions"
      :bad_field(title, field) => "a revision of \"{title}\" has no valid <{field}>"
    }
  }
}

// Calls `visit` with each revision. `source` returns the export's next bytes, or none at its end.
pub fn each_entry<E>(source: fn() -> List<u8>? fails E, visit: fn(Entry) fails E) {
  var reader = elements.Reader("mediawiki"), fields = Fields {}, unread = List<u8>()
  while source() is some(chunk) {
    unread.extend(chunk)
    progress = reader.read(unread, element => fields.add(element, visit))
    unread.remove_range(0, progress.size)
  }

  reader.finish(unread)
}

// What has been read of the open wiki, page and revision.
type Fields { wiki: Text = "", title: Text? = none, draft: Draft = Draft {} }

type Draft {
  id: Text = "",
  parent: Text = "0",
  timestamp: Text = "",
  editor: Text? = none,
  comment: Text = "",
  text: Text? = none,
}

fn Fields.add<E>(edit self, element: Element, visit: fn(Entry) fails E) {
  if element.path.strip_prefix("mediawiki/page/revision/") is some(field) {
    @draft.set(field, element)
    return
  }

  match element.path {
    "mediawiki/siteinfo/dbname" => @wiki = element.text
    "mediawiki/page/title" => @title = element.text
    "mediawiki/page/revision" => {
      title = @title else fail Invalid.untitled_page
      visit(replace(edit @draft, Draft {}).finish(ArticleName { wiki: @wiki, title }))
    }
    "mediawiki/page" => @title = none
    "mediawiki" => @wiki = ""
    else => {}
  }
}

fn Draft.set(edit self, field: [u8], element: Element) {
  if element.attribute("deleted") is not none { return }
  value = element.text
  match field {
    "id" => @id = value
    "parentid" => @parent = value
    "timestamp" => @timestamp = value
    "contributor/username" | "contributor/ip" => @editor = value
    "comment" => @comment = value
    "text" => {
      // A stub dump gives only a text's size, which mustn't be mistaken for a blanked page.
      is_stub = value.is_empty() and element.attribute("bytes") is some(size) and size != "0"
      if not is_stub { @text = value }
    }
    else => {}
  }
}

fn Draft.finish(take self, take article: ArticleName) -> Entry {
  id = @id.trim().parse_digits(10) else fail Invalid.bad_field(article.title, "id")
  parent = @parent.trim().parse_digits(10) else fail Invalid.bad_field(article.title, "parentid")
  saved = time.parse(@timestamp.trim()) else fail Invalid.bad_field(article.title, "timestamp")
  revision = Revision {
    id,
    parent: if parent == 0 { none } else { parent },
    time: saved,
    editor: take @editor,
    comment: take @comment,
    has_text: @text is not none,
  }

  Entry { article, revision, text: take @text else "" }
}
