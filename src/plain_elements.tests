// The plain XML reader, which copies everything. The tests compare the fast one with it.
import ./elements { Malformed, Problem }
import ./samples

// The path is like "mediawiki/page/title". An element that holds others has no attributes or text.
pub data Element { path: Str, attributes: Map<Text, Text>, text: Text }

pub type Reader {
  root: Text,
  offset: Int = 0,  // Where the current token starts in the input.
  unread: List<u8> = [],
  wanted: Int = 0,  // How much has to be unread before it's worth looking for a token's end again.
  has_root: Bool = false,
  path: Text = "",
  attributes: Map<Text, Text>? = none,  // These are none once the open element has a child.
  text: List<u8> = [],                  // All since the latest tag.
}

// Accepts one or more documents in a row, each of whose root has this name.
pub fn Reader.new(root: Str) -> Reader { Reader { root } }

pub fn Reader.add<E>(edit self, chunk: [u8], visit: fn(take Element) fails E) {
  @unread.extend(chunk)
  if @unread.size >= @wanted { @read_tokens(visit) }
}

pub fn Reader.finish<E>(take self, visit: fn(take Element) fails E) {
  @read_tokens(visit)
  if not @has_root { fail @malformed(:wrong_root) }
  if not @path.is_empty() or not @unread.trim().is_empty() { fail @malformed(:cut_short) }
}

fn Reader.malformed(self, problem: Problem) -> Malformed { Malformed { offset: @offset, problem } }

fn Reader.read_tokens<E>(edit self, visit: fn(take Element) fails E) {
  var buffer = @unread.take(), start = 0
  while token_size(buffer[start..]) is some(size) {
    @read_token(buffer[start..start + size], visit)
    start += size
    @offset += size
  }

  buffer.remove_range(0, start)
  @wanted = 2 * buffer.size  // Doubling keeps the time linear, however long a token is.
  @unread = buffer
}

// Returns the size of the text or markup at the start of the input, or none if it's incomplete.
fn token_size(input: [u8]) -> Int? {
  if not input.starts_with("<") { return input.find('<') }
  for (opener, closer) in [("<!--", "-->"), ("<![CDATA[", "]]>"), ("<?", "?>")] {
    if input.strip_prefix(opener) is some(rest) {
      return opener.size + (try rest.find_bytes(closer)) + closer.size
    }
  }

  var quote: u8? = none
  for i, byte in input {
    if quote is none and byte == '>' { return i + 1 }
    if quote == byte { quote = none } else if quote is none and byte is '"' | '\'' { quote = byte }
  }

  none
}

const byte_order_mark = "\u{feff}"

fn Reader.read_token<E>(edit self, token: [u8], visit: fn(take Element) fails E) {
  if token.starts_with("<!--") or token.starts_with("<?") { return }
  if token.starts_with("<![CDATA[") {
    @text.extend(token[9..token.size - 3].replace("\r\n", "\n").replace("\r", "\n"))
  } else if token.starts_with("</") {
    @close(token[2..token.size - 1].trim_end(), visit)
  } else if token.starts_with("<") {
    is_empty = token.ends_with("/>")
    name = @open(token[1..token.size - 1 - Int(is_empty)])
    if is_empty { @close(name, visit) }
  } else if @path.is_empty() {
    blank = token.strip_prefix(byte_order_mark) else token
    if not blank.trim().is_empty() { fail @malformed(:wrong_root) }
  } else {
    unescape(token, edit @text) else fail @malformed(:bad_reference)
  }
}

const spaces = ascii_set(" \t\r\n")

// Takes what's between a tag's brackets, and returns the element's name.
fn Reader.open(edit self, tag: [u8]) -> Text {
  name_size = tag.find_in_or_end(spaces)
  if @path.is_empty() and tag[..name_size] != @root.bytes { fail @malformed(:wrong_root) }
  name = parse_name(tag[..name_size]) else fail @malformed(:bad_tag)
  @attributes = parse_attributes(tag[name_size..]) else fail @malformed(:bad_tag)
  @discard_blank_text()
  @path.add(if @path.is_empty() { name } else { "/{name}" })
  @has_root = true
  name
}

fn Reader.close<E>(edit self, name: [u8], visit: fn(take Element) fails E) {
  slash = @path.find_last('/')
  if @path.is_empty() or @path.bytes[(slash else -1) + 1..] != name {
    fail @malformed(:wrong_close)
  }

  if @attributes is none { @discard_blank_text() }
  text = @text.take().into_text() else fail @malformed(:not_utf8)
  attributes = @attributes.take() else Map()
  visit(Element { path: @path, attributes, text })
  @path.truncate(slash else 0)
}

fn Reader.discard_blank_text(edit self) {
  if not @text.trim().is_empty() { fail @malformed(:mixed_content) }
  @text.clear()
}

const not_in_names = ascii_set(" \t\r\n/<>!?&=\"'")

fn parse_name(name: [u8]) -> Str? {
  if name.is_empty() or name.find_in(not_in_names) is not none { return none }
  name.utf8()
}

fn parse_attributes(source: [u8]) -> Map<Text, Text>? {
  var attributes = Map<Text, Text>(), rest = source.trim()
  while not rest.is_empty() {
    (name, some(after_name)) = rest.cut('=') else return none
    quoted = after_name.trim_start()
    quote = try quoted.first()
    if quote is not '"' | '\'' { return none }
    (escaped, some(after_value)) = quoted[1..].cut(quote) else return none

    var value = List<u8>()
    try unescape(escaped, edit value)
    attributes[try parse_name(name.trim_end())] = try value.into_text()
    rest = after_value.trim_start()
  }

  attributes
}

const special = ascii_set("&\r")

// Appends the text with its references replaced, and with LF for each line ending, as XML requires.
pub fn unescape(escaped: [u8], edit text: List<u8>) -> ()? {
  text.reserve(escaped.size)
  var rest = escaped
  while rest.find_in(special) is some(at) {
    text.extend(rest[..at])
    if rest[at] == '\r' {
      text.push('\n')
      rest = rest[at + 1..].strip_prefix("\n") else rest[at + 1..]
    } else {
      (name, after) = rest[at + 1..].cut(';')
      rest = try after
      if named_byte(name) is some(byte) {
        text.push(byte)
      } else {
        text.extend("{try numbered_char(name)}")
      }
    }
  }

  text.extend(rest)
  ()
}

fn named_byte(name: [u8]) -> u8? {
  match name {
    "lt" => '<'
    "gt" => '>'
    "amp" => '&'
    "quot" => '"'
    "apos" => '\''
    else => none
  }
}

fn numbered_char(name: [u8]) -> Char? {
  digits = try name.strip_prefix("#")
  code = if digits.strip_prefix("x") is some(hex) {
    hex.parse_digits(16)
  } else {
    digits.parse_digits(10)
  }

  char = try Char.of(try u32.of(try code))
  if samples.is_allowed_in_xml(char) { char } else { none }
}
