// Returns a line for each element of the input, which arrives in chunks of this size.
fn lines_of(input: [u8], chunk_size: Int = 1000) -> List<Text> {
  var reader = Reader("a"), lines = List<Text>()
  for chunk in input.chunks(chunk_size) { reader.add(chunk, element => lines.push(line(element))) }
  reader.finish(element => lines.push(line(element)))
  lines
}

fn line(element: Element) -> Text {
  attributes = element.attributes.map((name, value) => " {name}={value}").join("")
  "{element.path}{attributes}: {element.text}"
}

test "every part of the format is read, wherever the chunks end" {
  input = "\u{feff}<?xml version='1.0'?>\n<a>\n <b x = 'p>\"' y=\"&lt;\"/>"
    + "<c><d>é &lt;&gt;&amp;amp;&quot;&apos;&#233;&#x1F600;<!-- <d> -->1\r\n2\r3&#13;</d ></c>"
    + "<e><![CDATA[<&\r\n]]>!</e></a>\n<a/>\n"

  for chunk_size in 1..=input.size {
    expect lines_of(input, chunk_size) == [
      "a/b x=p>\" y=<: ",
      "a/c/d: é <>&amp;\"'é😀1\n2\n3\r",
      "a/c: ",
      "a/e: <&\n!",
      "a: ",
      "a: ",
    ]
  }
}

test "any text that's escaped reads back" (text: Text) {
  escaped = text.replace("&", "&amp;").replace("<", "&lt;").replace("\r", "&#13;")
  expect lines_of("<a>{escaped}</a>", 3) == ["a: {text}"]
}

test "a document that's cut short anywhere is refused" {
  input = "<a><b x='1'>t &amp; u</b><!-- c --></a>"
  for size in 3..input.size {
    expect lines_of(input[..size]) fails Malformed { problem: :cut_short, .. }
  }
}

test "a failure says what's wrong and where" {
  for (input, offset, problem) in [
    ("", 0, Problem.wrong_root),
    ("BZh91<a/>", 0, :wrong_root),
    ("<!DOCTYPE html><a/>", 0, :wrong_root),
    ("<a/><b/>", 4, :wrong_root),
    ("<a/>x", 4, :cut_short),
    ("<a><></a>", 3, :bad_tag),
    ("<a><b c></b></a>", 3, :bad_tag),
    ("<a><b c=1></b></a>", 3, :bad_tag),
    ("<a><b></a>", 6, :wrong_close),
    ("<a/></>", 4, :wrong_close),
    ("<a>&nbsp;</a>", 3, :bad_reference),
    ("<a>&amp</a>", 3, :bad_reference),
    ("<a>&#xD800;</a>", 3, :bad_reference),
    ("<a>&#99999999999;</a>", 3, :bad_reference),
    ("<a>x<b/></a>", 4, :mixed_content),
    ("<a><b/>x</a>", 8, :mixed_content),
  ] {
    expect lines_of(input) fails Malformed(found) and found == Malformed { offset, problem }
  }

  expect lines_of(concat(["<a>", [0xff], "</a>"])) fails Malformed { offset: 4, problem: :not_utf8 }
}
