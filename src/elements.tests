import random
import ./plain_elements

// Returns a line for each element of the input, which arrives in chunks of this size.
fn lines_of(input: [u8], chunk_size: Int = 1000) -> List<Text> {
  var reader = Reader("a"), lines = List<Text>(), unread = List<u8>()
  for chunk in input.chunks(chunk_size) {
    unread.extend(chunk)
    progress = reader.read(unread, element => {
      lines.push(line(element.path, element.text else "", name => element.attribute(name)))
    })

    unread.remove_range(0, progress.size)
  }

  reader.finish(unread)
  lines
}

fn line(path: [u8], text: Str, attribute: fn(Str) -> Text?) -> Text {
  attributes = ["x", "y"].filter_map(name => attribute(name).map(value => " {name}={value}"))
  "{path.utf8_lossy()}{attributes.join("")}: {text}"
}

fn plain_lines_of(input: [u8]) -> List<Text> {
  var reader = plain_elements.Reader("a"), lines = List<Text>()
  reader.add(input, element => {
    lines.push(line(element.path, element.text, name => element.attributes.get(name)))
  })

  reader.finish(_ => {})
  lines
}

const sound = [
  "<b x='1' x=\"&lt;\"/>",
  "<c><d>é&#65;\r\n</d> </c >",
  "<e><![CDATA[<]]></e>",
  " ",
  "<!--<-->",
  "<?p?>",
]

test "documents, whole or damaged, are read as the plain reader reads them" (seed: u64) {
  var rng = random.new(seed)
  for _ in 0..20 {
    var input =
      concat(["<a>", List.filled_by(4, _ => sound[rng.below(sound.size)]).join(""), "</a>"])
    for _ in 0..rng.below(3) { input[rng.below(input.size)] = input[rng.below(input.size)] }
    expect (lines_of(input, 7) catch e { ["{e}"] }) == (plain_lines_of(input) catch e { ["{e}"] })
  }
}

test "every part of the format is read, wherever the chunks end" {
  input = "\u{feff}<?xml version='1.0'?>\n<a>\n <b x = 'p>\"' y=\"&lt;\"/>"
    + "<c><d>é &lt;&gt;&amp;amp;&quot;&apos;&#233;&#x1F600;<!-- <d> -->1\r\n2\r3&#13;</d ></c>"
    + "<e><![CDATA[<&\r\n]]>!</e></a>\n<a/>\n"

  for chunk_size in 1..=input.size {
    expect lines_of(input, chunk_size) == [
      "a/b x=p>\" y=<: ",
      "a/c/d: é <>&amp;\"'é😀1\n2\n3\r",
      "a/c: ",
      "a/e: <&\n!",
      "a: ",
      "a: ",
    ]
  }
}

test "any text that's escaped reads back" (text: Text) {
  escaped = text.replace("&", "&amp;").replace("<", "&lt;").replace("\r", "&#13;")
  expect lines_of("<a>{escaped}</a>", 3) == ["a: {text}"]
}

test "a document that's cut short anywhere is refused" {
  input = "<a><b x='1'>t &amp; u</b><!-- c --></a>"
  for size in 3..input.size {
    expect lines_of(input[..size]) fails Malformed { problem: :cut_short, .. }
  }
}

test "a failure says what's wrong and where" {
  for (input, offset, problem) in [
    ("", 0, Problem.wrong_root),
    ("BZh91<a/>", 0, :wrong_root),
    ("<!DOCTYPE html><a/>", 0, :wrong_root),
    ("<a/><b/>", 4, :wrong_root),
    ("<a/>x", 4, :cut_short),
    ("<a><></a>", 3, :bad_tag),
    ("<a><b c></b></a>", 3, :bad_tag),
    ("<a><b c=1></b></a>", 3, :bad_tag),
    ("<a><b></a>", 6, :wrong_close),
    ("<a/></>", 4, :wrong_close),
    ("<a>&nbsp;</a>", 3, :bad_reference),
    ("<a>&amp</a>", 3, :bad_reference),
    ("<a>&#xD800;</a>", 3, :bad_reference),
    ("<a>&#99999999999;</a>", 3, :bad_reference),
    ("<a>x<b/></a>", 4, :mixed_content),
    ("<a><b/>x</a>", 8, :mixed_content),
  ] {
    expect lines_of(input) fails Malformed(found) and found == Malformed { offset, problem }
  }

  expect lines_of(concat(["<a>", [0xff], "</a>"])) fails Malformed { offset: 4, problem: :not_utf8 }
}
