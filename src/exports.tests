import ./cutter { Settings }
import ./samples

// A revision's record is kept as `catalog` encodes it.
data Entry { name: PageName, record: List<u8>, has_text: Bool, text: Text }

fn Entry.of(name: PageName, record: Record, text: Str) -> Entry {
  encoded = catalog.encode(catalog.Article { title: "", records: [record] })
  Entry { name, record: encoded, has_text: record.has_text, text }
}

fn entries_of(export: [u8]) -> List<Entry> {
  var own = Cutter(Settings {}), at = 0, entries = List<Entry>()
  pages = read(edit own, separator, (edit buffer) => samples.supply(export, edit at, edit buffer))
  stores = own.finish()
  for page in pages {
    for k, record in page.revisions.decoded() {
      var text = copy page.revisions.outline(k)
      for store in reverse stores {
        pieces = text.load_le32s(id => store.piece(id))
        text = pieces.flat_map(piece => copy piece[..piece.size - cutter.overlap])
      }

      entries.push(Entry.of(page.name, record, text[1..].utf8_lossy()))
    }
  }

  entries
}

fn with_fields(fields: Str) -> Text {
  "<mediawiki><page><title>T</title><revision>{fields}</revision></page></mediawiki>"
}

const required = "<id>1</id><timestamp>2020-01-01T00:00:00Z</timestamp>"

test "a revision's fields aren't confused with those of its page, its editor or another slot" {
  export = `<mediawiki xmlns="http://www.mediawiki.org/xml/export-0.11/" xml:lang="en">`
    + "<siteinfo><dbname>enwiki</dbname></siteinfo>"
    + "<page><title>Q&amp;A</title><ns>0</ns><id>5</id><redirect title='Other'/>"
    + "<revision><id>71</id><parentid>70</parentid><timestamp>1970-01-01T00:01:00Z</timestamp>"
    + "<contributor><username>Ann</username><id>9</id></contributor><minor/><comment>c</comment>"
    + "<text bytes='6' xml:space='preserve'> &lt;b&gt;\n </text>"
    + "<content><role>extra</role><text>other</text></content><sha1>x</sha1></revision>"
    + "<revision><id>72</id><timestamp>1970-01-01T00:02:00Z</timestamp>"
    + "<contributor><ip>192.0.2.1</ip></contributor><text bytes='0'/></revision>"
    + "</page></mediawiki>"

  name = PageName { wiki: "enwiki", title: "Q&A", id: "5" }
  first = Record {
    id: 71,
    parent: 70,
    time: Moment.from_seconds(60),
    editor: "Ann".bytes,
    comment: "c",
    size: 6,
    has_text: true,
  }

  second = Record {
    id: 72,
    parent: none,
    time: Moment.from_seconds(120),
    editor: "192.0.2.1".bytes,
    comment: "",
    has_text: true,
  }

  expect entries_of(export) == [Entry.of(name, first, " <b>\n "), Entry.of(name, second, "")]
}

test "a text that's hidden or left out isn't taken for an empty one" {
  text = each("<text deleted='deleted'/>", "<text bytes='12' id='3'/>", "")
  expect not entries_of(with_fields(required + text))[0].has_text
}

test "a hidden editor has no name" {
  hidden = "<contributor deleted='deleted'/><comment deleted='deleted'/><text>t</text>"
  entries = entries_of(with_fields(required + hidden))
  expect catalog.decode(entries[0].record) is some(saved) and saved.records[0].editor is none
}

test "a revision that can't be placed in a history is refused" {
  expect entries_of(with_fields("<id>x</id>")) fails Invalid.bad_field("T", "id")
  expect entries_of(with_fields("<id>1</id>")) fails Invalid.bad_field("T", "timestamp")
  expect entries_of(with_fields(required + "<parentid/>")) fails Invalid.bad_field("T", "parentid")

  second_page = "</page><page><revision>{required}</revision></page>"
  expect entries_of(
    with_fields(required).replace("</page>", second_page)
  ) fails Invalid.untitled_page
}

test "a misshapen revision is refused, with what's wrong" {
  expect entries_of(with_fields(required + required)) fails Invalid.repeated_field("T", "id")
  expect entries_of(with_fields("<revision/>")) fails Invalid.stray_revision
  expect entries_of(with_fields("<text><b/></text>")) fails Invalid.holds_elements(
    "mediawiki/page/revision/text"
  )
}

// An export's tags and values, one to an item. Each value in a revision has a "~".
fn tokens_of_export() -> List<Text> {
  var spelled = "<mediawiki> <siteinfo> <dbname> w </dbname> </siteinfo>"
  for title in ["A", "B"] {
    spelled += " <page> <title> {title} </title> <id> 7 </id>"
    for editor in ["username", "ip"] {
      spelled += " <revision> <id> 1 </id> <timestamp> 2020-01-01T00:00:00Z </timestamp>"
        + " <contributor> <{editor}> ~ </{editor}> </contributor>"
        + " <comment> ~ </comment> <text> ~ </text> </revision>"
    }

    spelled += " </page>"
  }

  (spelled + " </mediawiki>").words().map(token => "{token}")
}

fn check_refused_or_all_read(export: Str) {
  entries = entries_of(export) catch _ { return }
  expect entries.size == export.count("<timestamp>")
  expect entries.sum(entry => entry.record.count(byte => byte == '~') + entry.text.count("~"))
    == export.count("~")
  for entry in entries {
    expect export.contains("<title>{entry.name.title}</title>")
    expect export.contains("<dbname>{entry.name.wiki}</dbname>") or not export.contains("<dbname>")
  }
}

test "whatever is lost from an export or misplaced in it, it's refused or all the rest is read" {
  tokens = tokens_of_export()
  expect entries_of(tokens.join("")).size == 4
  for from, first in tokens {
    for to in from + 1..=tokens.size {
      (before, after) = (tokens[..from].join(""), tokens[to..].join(""))
      check_refused_or_all_read(before + after)

      // An unknown element may hold fields of its own, as <content> does, but nothing else of ours.
      if first == "<page>" or first == "<revision>" or not first.starts_with("<") {
        check_refused_or_all_read("{before}<x>{tokens[from..to].join("")}</x>{after}")
      }
    }
  }
}

test "a history's texts read back, through blankings and many refills" (seed: u64) {
  texts = samples.revisions(seed, 12, first_size: if seed % 8 == 0 { 20_000 } else { 2000 })
  export = samples.export(texts.map(text => samples.page("T", 1, 0, text.replace("c", "<"))))
  expect entries_of(export).map(entry => entry.text.replace("<", "c")) == texts
}

test "a text that can't be read as an edit is read in full" {
  texts = ["x lt;", "x &lt;", "x <![CDATA[&]]>", "x <!-- -->y", "x y"]
  export = texts.map(text => with_fields("{required}<text>{text}</text>")).join("")
  expect entries_of(export).map(entry => entry.text) == ["x lt;", "x <", "x &", "x y", "x y"]
}

test "a mistake in an edit is reported at the same byte as in a first revision" {
  sound = with_fields("{required}<text>é &lt;</text>")
  start = sound.size + (sound.find_bytes("é") else 0)
  expect entries_of(sound + sound.replace("lt", "lx")) fails elements.Malformed(found)
    and found == elements.Malformed { offset: start, problem: :bad_reference }
  expect entries_of(concat([sound, sound.bytes.replace([0xa9], "!")])) fails elements.Malformed(
    other
  ) and other == elements.Malformed { offset: start + 7, problem: :not_utf8 }
}

// This has every kind of XML that's accepted. Its second text is read as an edit of the first.
const with_all_markup = "\u{feff}<?xml version='1.0'?> <!-- c --> "
  + with_fields("{required} <x y = 'z' /> <comment><![CDATA[c]]></comment ><text>a &lt; b</text>")
  + " <?p i?> "
  + with_fields("{required}<!-- c --><text>a &lt; c</text>")
  + " "

test "an export is refused if a control character is put anywhere in it" {
  sound = with_all_markup.bytes
  expect entries_of(sound).size == 2
  controls =
    List.filled_by(32, code => u8(code)).filter(code => not samples.is_allowed_in_xml(Char(code)))
  replaced = each(0, 1)
  for at in 0..=sound.size - replaced {
    // Some functions take a form feed for a space.
    for control in [0, 12, controls[at % controls.size]] {
      damaged = concat([sound[..at], [control], sound[at + replaced..]])
      expect entries_of(damaged) fails elements.Malformed(_)
    }
  }
}

test "a character is accepted just if XML allows it, however and wherever it's written" {
  place = each(
    "<text>a ~</text>",
    "<text>a &#10;</text></revision><revision>{required}<text>a ~</text>",
    "<comment>~</comment>",
    "<unread>~</unread>",
    "<unread x='~'/>",
  )

  for code in u8(0)..=33 {
    for written in ["{Char(code)}", "&#{code};", "&#00{code};", "&#x{code.hex(1)};"] {
      export = with_fields(required + place.replace("~", written))
      if samples.is_allowed_in_xml(Char(code)) {
        expect entries_of(export) succeeds
      } else {
        expect entries_of(export) fails elements.Malformed(_)
      }
    }
  }
}

test "what only looks like a reference to a control character is accepted" {
  fields = "{required}<!-- &#0; --><?p &#0;?><text>&amp;#0; <![CDATA[&#0;]]></text>"
  expect entries_of(with_fields(fields))[0].text == "&#0; &#0;"
}
