// Reads XML as it arrives, and passes on each element when it closes. It's for data such as a
// wiki's export, where an element holds text or other elements but not both, and there's no
// DOCTYPE. The caller ends the input at its first control character, which `find_control` finds.

// The path is like "mediawiki/page/title". An element that holds others has no attributes or text.
pub type Element { pub readonly path: [u8], attributes: [u8], pub readonly text: Str? }

pub fn Element.attribute(self, wanted: Str) -> Text? {
  if not @attributes.contains(wanted) { return none }

  var found: Text? = none
  try each_attribute(@attributes, (name, value) => if name == wanted { found = value })
  found
}

pub table Problem | message: Str {
  wrong_root      | "this isn't a wiki's XML export (unpack it first if it's compressed)"
  cut_short       | "the export is cut short"
  bad_tag         | "a tag is malformed"
  wrong_close     | "a closing tag doesn't match the open element"
  bad_reference   | "an & doesn't start a known reference"
  not_utf8        | "the text before this isn't UTF-8"
  mixed_content   | "an element holds both text and elements"
  control         | "XML doesn't allow this control character, so the export may be damaged"
}

pub data Malformed { offset: Int, problem: Problem }

Malformed is Shown {
  fn text(self) -> Text { "at byte {@offset}: {@problem.message}" }
}

pub type Reader {
  root: Text,
  pause: Text,      // `read` stops inside each element with this path.
  offset: Int = 0,  // Where the current token starts in the input.
  has_root: Bool = false,
  path: List<u8> = [],
  parents: List<Size> = [],  // The size of each open element's parent's path.
  has_child: Bool = true,
  attributes: List<u8> = [],  // These are checked, and are cleared once the element has a child.
  text: List<u8> = [],        // All since the latest tag.
}

// Accepts one or more documents in a row, each of whose root has this name.
pub fn Reader.new(root: Str, pause: Str = "") -> Reader { Reader { root, pause } }

// Carries on as if the element had just been opened.
pub fn Reader.enter(edit self, name: [u8]) {
  @parents.push(@path.size)
  if not @path.is_empty() { @path.push('/') }
  @path.extend(name)
  @has_root = true
}

// Whether the open element has this path, and nothing but spaces has come since the latest tag.
pub fn Reader.is_between_tags(self, path: Str, unread: [u8]) -> Bool {
  @path == path.bytes and @text.trim().is_empty() and unread.trim().is_empty()
}

// How much of the input was read. Unless the reader has paused, the rest is an incomplete token.
pub data Progress { size: Size, has_paused: Bool }

pub fn Reader.read<E>(edit self, input: [u8], visit: fn(Element) fails E) -> Progress {
  var start: Size = 0
  loop {
    size = token_size(input[start..]) else return Progress { size: start, has_paused: false }
    depth = @parents.size
    @read_token(input[start..start + size], visit)
    start += size
    @offset += size
    if @parents.size > depth and @path == @pause.bytes {
      return Progress { size: start, has_paused: true }
    }
  }
}

// Passes over text that the caller has read and checked itself, after a pause.
pub fn Reader.skip(edit self, size: Size) { @offset += size }

pub fn Reader.finish(self, unread: [u8]) {
  if not @has_root { fail @malformed(:wrong_root) }
  if not @path.is_empty() or not unread.trim().is_empty() { fail @malformed(:cut_short) }
}

// Says what's wrong if a control character follows what's unread. A compressed file has them too.
pub fn Reader.stopped_by_control(self, unread: [u8]) -> Malformed {
  if not @has_root { return @malformed(:wrong_root) }
  Malformed { offset: @offset + unread.size, problem: :control }
}

// XML allows these nowhere, whether they're written out or referred to.
const controls = ascii_set_where(byte => byte < 32 and byte is not '\t' | '\n' | '\r')

pub fn find_control(input: [u8]) -> Int? { input.find_in(controls) }

fn Reader.malformed(self, problem: Problem) -> Malformed { Malformed { offset: @offset, problem } }

const tag_stops = ascii_set(">\"'")

// Returns the size of the text or markup at the start of the input, or none if it's incomplete.
inline fn token_size(input: [u8]) -> Int? {
  if not input.starts_with("<") { return input.find('<') }
  if input.get(1) is some('!' | '?') {
    for (opener, closer) in [("<!--", "-->"), ("<![CDATA[", "]]>"), ("<?", "?>")] {
      if input.strip_prefix(opener) is some(rest) {
        return opener.size + (try rest.find_bytes(closer)) + closer.size
      }
    }
  }

  var at = 0
  loop {
    at += try input[at..].find_in(tag_stops)
    if input[at] == '>' { return at + 1 }
    at += (try input[at + 1..].find(input[at])) + 2
  }
}

const byte_order_mark = "\u{feff}"

fn Reader.read_token<E>(edit self, token: [u8], visit: fn(take Element) fails E) {
  if token.starts_with("<!--") or token.starts_with("<?") { return }
  if token.starts_with("<![CDATA[") {
    @text.extend(token[9..token.size - 3].replace("\r\n", "\n").replace("\r", "\n"))
  } else if token.starts_with("</") {
    @close(token[2..token.size - 1].trim_end(), visit)
  } else if token.starts_with("<") {
    is_empty = token.ends_with("/>")
    name_size = @open(token[1..token.size - 1 - Int(is_empty)])
    if is_empty { @close(token[1..1 + name_size], visit) }
  } else if @path.is_empty() {
    blank = token.strip_prefix(byte_order_mark) else token
    if not blank.trim().is_empty() { fail @malformed(:wrong_root) }
  } else {
    unescape(token, edit @text) else fail @malformed(:bad_reference)
  }
}

const spaces = ascii_set(" \t\r\n")

// Takes what's between a tag's brackets, and returns the size of the element's name.
fn Reader.open(edit self, tag: [u8]) -> Size {
  name = tag[..tag.find_in_or_end(spaces)]
  if @path.is_empty() and name != @root.bytes { fail @malformed(:wrong_root) }
  if parse_name(name) is none { fail @malformed(:bad_tag) }

  @attributes.clear()
  if name.size < tag.size {
    @attributes.extend(tag[name.size..])
    each_attribute(@attributes, (_, _) => {}) else fail @malformed(:bad_tag)
  }

  @discard_blank_text()
  @enter(name)
  @has_child = false
  name.size
}

fn Reader.close<E>(edit self, name: [u8], visit: fn(Element) fails E) {
  parent = @parents.pop() else fail @malformed(:wrong_close)
  if @path[parent + Int(parent > 0)..] != name { fail @malformed(:wrong_close) }

  if @has_child { @discard_blank_text() }
  text = @text.utf8() else fail @malformed(:not_utf8)
  visit(Element {
    path: @path,
    attributes: @attributes,
    text: if @has_child { none } else { text },
  })

  @path.truncate(parent)
  @attributes.clear()
  @text.clear()
  @has_child = true
}

fn Reader.discard_blank_text(edit self) {
  if not @text.trim().is_empty() { fail @malformed(:mixed_content) }
  @text.clear()
}

const not_in_names = ascii_set(" \t\r\n/<>!?&=\"'")

fn parse_name(name: [u8]) -> Str? {
  if name.is_empty() or name.find_in(not_in_names) is not none { return none }
  name.utf8()
}

// Calls `visit` with each name and value, and returns none if they're malformed.
fn each_attribute(source: [u8], visit: fn(Str, Str)) -> ()? {
  var rest = source.trim(), value = List<u8>()
  while not rest.is_empty() {
    (name, some(after_name)) = rest.cut('=') else return none
    quoted = after_name.trim_start()
    quote = try quoted.first()
    if quote is not '"' | '\'' { return none }
    (escaped, some(after_value)) = quoted[1..].cut(quote) else return none

    value.clear()
    try unescape(escaped, edit value)
    visit(try parse_name(name.trim_end()), try value.utf8())
    rest = after_value.trim_start()
  }

  ()
}

const special = ascii_set("&\r")

// Appends the text with its references replaced, and with LF for each line ending, as XML requires.
pub fn unescape(escaped: [u8], edit text: List<u8>) -> ()? {
  // So a check of the text covers each of the export's bytes that isn't ASCII.
  claim if result is not none {
    every byte in escaped { byte < 128 or text.has(byte) }
  }

  text.reserve(escaped.size)
  var rest = escaped
  while rest.find_in(special) is some(at) {
    text.extend(rest[..at])
    if rest[at] == '\r' {
      text.push('\n')
      rest = rest[at + 1..].strip_prefix("\n") else rest[at + 1..]
    } else {
      (name, after) = rest[at + 1..].cut(';')
      rest = try after
      if named_byte(name) is some(byte) {
        text.push(byte)
      } else {
        text.extend("{try numbered_char(name)}")
      }
    }
  }

  text.extend(rest)
  ()
}

fn named_byte(name: [u8]) -> u8? {
  claim if result is not none {
    every byte in name { byte < 128 }
  }

  match name {
    "lt" => '<'
    "gt" => '>'
    "amp" => '&'
    "quot" => '"'
    "apos" => '\''
    else => none
  }
}

fn numbered_char(name: [u8]) -> Char? {
  claim if result is not none {
    every byte in name { byte < 128 }
  }

  digits = try name.strip_prefix("#")
  number = if digits.strip_prefix("x") is some(hex) {
    hex.parse_digits(16)
  } else {
    digits.parse_digits(10)
  }

  code = try u32.of(try number)
  if u8.of(code) is some(byte) and controls.has(byte) { return none }
  Char.of(code)
}
