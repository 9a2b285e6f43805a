import streams

fn entries_of(export: [u8]) -> List<Entry> {
  var entries = List<Entry>(), at: Size = 0
  each_entry(() => streams.next_from(export, edit at), entry => entries.push(entry))
  entries
}

fn with_fields(fields: Str) -> Text {
  "<mediawiki><page><title>T</title><revision>{fields}</revision></page></mediawiki>"
}

const required = "<id>1</id><timestamp>2020-01-01T00:00:00Z</timestamp>"

test "a revision's fields aren't confused with those of its page, its editor or another slot" {
  export = `<mediawiki xmlns="http://www.mediawiki.org/xml/export-0.11/" xml:lang="en">`
    + "<siteinfo><dbname>enwiki</dbname></siteinfo>"
    + "<page><title>Q&amp;A</title><ns>0</ns><id>5</id><redirect title='Other'/>"
    + "<revision><id>71</id><parentid>70</parentid><timestamp>1970-01-01T00:01:00Z</timestamp>"
    + "<contributor><username>Ann</username><id>9</id></contributor><minor/><comment>c</comment>"
    + "<text bytes='6' xml:space='preserve'> &lt;b&gt;\n </text>"
    + "<content><role>extra</role><text>other</text></content><sha1>x</sha1></revision>"
    + "<revision><id>72</id><timestamp>1970-01-01T00:02:00Z</timestamp>"
    + "<contributor><ip>192.0.2.1</ip></contributor><text bytes='0'/></revision>"
    + "</page></mediawiki>"

  article = ArticleName { wiki: "enwiki", title: "Q&A" }
  first = Revision {
    id: 71,
    parent: 70,
    time: Moment.from_seconds(60),
    editor: "Ann",
    comment: "c",
    has_text: true,
  }

  second = Revision {
    id: 72,
    parent: none,
    time: Moment.from_seconds(120),
    editor: "192.0.2.1",
    comment: "",
    has_text: true,
  }

  expect entries_of(export) == [
    Entry { article, revision: first, text: " <b>\n " },
    Entry { article, revision: second, text: "" },
  ]
}

test "a text that's hidden or left out isn't taken for an empty one" {
  text = each("<text deleted='deleted'/>", "<text bytes='12' id='3'/>", "")
  expect not entries_of(with_fields(required + text))[0].revision.has_text
}

test "a hidden editor has no name" {
  hidden = "<contributor deleted='deleted'/><comment deleted='deleted'/><text>t</text>"
  expect entries_of(with_fields(required + hidden))[0].revision.editor is none
}

test "a revision that can't be placed in a history is refused" {
  expect entries_of(with_fields("<id>x</id>")) fails Invalid.bad_field("T", "id")
  expect entries_of(with_fields("<id>1</id>")) fails Invalid.bad_field("T", "timestamp")
  expect entries_of(with_fields(required + "<parentid/>")) fails Invalid.bad_field("T", "parentid")

  second_page = "</page><page><revision>{required}</revision></page>"
  expect entries_of(
    with_fields(required).replace("</page>", second_page)
  ) fails Invalid.untitled_page
}
