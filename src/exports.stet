// Reads the revisions in a MediaWiki export, from Special:Export or a history dump.
import time
import ./catalog { Record }
import ./cutter { Cutter, has_no_marker, separator }
import ./edits { Base, Hunk }
import ./elements { Element }
import ./pages { Page, PageName, Revisions }
import ./window { Window }

pub type Invalid =
  | untitled_page
  | stray_revision
  | holds_elements(path: Text)
  | bad_field(title: Text, field: Text)
  | repeated_field(title: Text, field: Text)

Invalid is Shown {
  fn text(self) -> Text {
    match self {
      :untitled_page => "a page has no title before its revisions"
      :stray_revision => "a revision isn't directly inside a page"
      :holds_elements(path) => "<{path}> holds elements, where it should have text"
      :bad_field(title, field) => "a revision of \"{title}\" has no valid <{field}>"
      :repeated_field(title, field) => "a revision of \"{title}\" has more than one <{field}>"
    }
  }
}

// `opening` is the marker before the first revision, and `source` is as for `Window.fill`. The
// cutter has to be the builder's first.
pub fn read<E>(
  edit cutter: Cutter,
  opening: u8,
  source: fn(edit [u8]) -> Int fails E,
) -> List<Page> {
  claim never uses elements.Reader.skip except [Reader.pass_over_text]

  var reader = Reader { fields: Fields { opening }, base: Base.empty(edit cutter) }
  reader.read(edit cutter, source)
  reader.xml.finish(reader.window.unread())
  var open = no_name
  Reading.of(take reader.fields).into_pages(edit open, cutter: 0)
}

// A range starts with the export, whose first revision follows this marker, or with a <revision>.
pub type Start = export(opening: u8) | revision

// A page's name, as far as one range shows it. A part is none if it came before the range's start.
type PartialName { wiki: Text?, title: Text?, id: Text? }

const all_inherited = PartialName { wiki: none, title: none, id: none }

// Returns the whole name, given the one that was open at the range's start.
fn PartialName.complete(take self, earlier: PageName) -> PageName {
  PartialName { wiki, title, id } = take self
  PageName {
    wiki: take wiki else earlier.wiki,
    title: take title else earlier.title,
    id: take id else earlier.id,
  }
}

// What's open at an export's start.
pub const no_name = PageName { wiki: "", title: "" }

type PartialPage { name: PartialName, revisions: Revisions = Revisions() }

// A range's pages, and the name of the one that's open at its end.
pub type Reading { pages: List<PartialPage>, open: PartialName }

fn Reading.of(take fields: Fields) -> Reading {
  Reading { pages: take fields.pages, open: take fields.name }
}

pub fn Reading.is_empty(self) -> Bool { @pages.is_empty() }

// `open` is the name that was open at the range's start, and becomes the one at its end. `cutter`
// is the number of the one that read it.
pub fn Reading.into_pages(take self, edit open: PageName, cutter: Size) -> List<Page> {
  Reading { pages: partial, open: last_name } = take self
  var whole = List<Page>()
  for PartialPage { name, revisions } in take partial {
    whole.push(Page { name: name.complete(open), revisions, cutter })
  }

  open = last_name.complete(open)
  whole
}

// Unless the range is the last, it has to end between two revisions of a page that has a title.
pub fn read_range<E>(
  edit cutter: Cutter,
  start: Start,
  is_last: Bool,
  source: fn(edit [u8]) -> Int fails E,
) -> Reading? {
  claim never uses elements.Reader.skip except [Reader.pass_over_text]

  fields = match start {
    :export(opening) => Fields { opening }
    :revision => Fields { opening: separator, name: all_inherited, has_title: true }
  }

  var reader = Reader { fields, base: Base.empty(edit cutter) }
  if start is :revision {
    for name in ["mediawiki", "page"] { reader.xml.enter(name) }
  }

  reader.read(edit cutter, source)
  unread = reader.window.unread()
  if is_last {
    reader.xml.finish(unread)
  } else if not (reader.fields.has_title and reader.xml.is_between_tags("mediawiki/page", unread)) {
    return none
  }

  Reading.of(take reader.fields)
}

type Reader {
  window: Window = Window(32_768),  // It keeps the base's bytes.
  xml: elements.Reader = elements.Reader("mediawiki", "mediawiki/page/revision/text"),
  fields: Fields,
  base: Base,
  is_base_latest: Bool = true,
  hunks: List<Hunk> = [],
}
  claim has_no_marker(@window.kept())

// Every byte is checked as it arrives, since the XML reader doesn't see them all. What's before a
// control character is still read, so that an earlier mistake is the one that's reported.
fn Reader.read<E>(edit self, edit cutter: Cutter, source: fn(edit [u8]) -> Int fails E) {
  var control: Int? = none
  @read_to_end(edit cutter, (edit buffer) => {
    if control is not none { return 0 }
    size = source(edit buffer)
    control = elements.find_control(buffer[..size])
    control else size
  })

  if control is not none { fail @xml.stopped_by_control(@window.unread()) }
}

fn Reader.read_to_end<E>(edit self, edit cutter: Cutter, source: fn(edit [u8]) -> Int fails E) {
  loop {
    edit fields = @fields
    progress = @xml.read(@window.unread(), element => fields.add(edit cutter, element))
    @window.skip(progress.size)
    if progress.has_paused {
      @read_as_edit(edit cutter, source)
    } else if not @window.fill_more(source) {
      return
    }
  }
}

// Few edits add or remove more than this.
const large_edit = 1024

// Reads a revision's text by comparing it with the base. Anything unusual, such as CDATA or a
// mistake, is left for the XML reader.
fn Reader.read_as_edit<E>(edit self, edit cutter: Cutter, source: fn(edit [u8]) -> Int fails E) {
  if @fields.opening != separator { return }
  size = @compare(source) else return
  spec compared = @window.unread()
  _ = @window.fill(size + 2, source)
  if size == 0 or not @window.unread()[size..].starts_with("</") { return }

  // A large removal is usually undone at once, so the next text is compared with the one before it.
  (earlier, text) = (@window.kept(), @window.unread()[..size])
  held = if @is_base_latest and size < earlier.size - large_edit { some(copy @base) } else { none }
  if @base.apply(edit cutter, earlier, text, @hunks) is none {
    @base = Base.empty(edit cutter)
    @window.keep(0)
    return
  }

  prove text == compared[..size]
  proof edits.hunks_are_enough(@hunks, earlier, compared, size, earlier.size, size)
  @fields.edited = @base.outline
  @is_base_latest = held is none
  if take held is some(base) { @base = base } else { @window.keep(size) }
  @pass_over_text(size)
}

// The XML reader checks that each text is UTF-8, apart from those that are passed over here.
fn Reader.pass_over_text(edit self, size: Size) {
  proved require size <= @window.unread().size and has_no_marker(@window.unread()[..size])

  @window.skip(size)
  @xml.skip(size)
}

// Sets `hunks`, and returns the size of the text, unless the input ends first.
fn Reader.compare<E>(edit self, source: fn(edit [u8]) -> Int fails E) -> Size? {
  claim if succeeds and result is some(size) {
    size <= @window.unread().size
      and edits.cover_changes(@hunks, @window.kept(), @window.unread(), @window.kept().size, size)
  }

  _ = @window.fill(@window.kept().size + large_edit, source)
  loop {
    if edits.compare(@window.kept(), @window.unread(), edit @hunks) is some(size) { return size }
    if not @window.fill_more(source) { return none }
  }
}

// What has been read of the open wiki, page and revision.
type Fields {
  opening: u8,
  name: PartialName = PartialName { wiki: "", title: "", id: "" },
  has_title: Bool = false,
  draft: Draft = Draft {},
  edited: List<u8>? = none,  // The outline of the open <text>, if that was read as an edit.
  pages: List<PartialPage> = [],
}

// The parts of a revision that are read.
type Field = id | parentid | timestamp | contributor | comment | text

type Draft {
  seen: u8 = 0,  // A bit for each Field.
  id: Int? = none,
  parent: Int? = 0,
  time: Moment? = none,
  editor: Text? = none,
  comment: Text = "",
  outline: List<u8>? = none,
}

fn Fields.add(edit self, edit cutter: Cutter, element: Element) {
  match element.path {
    "mediawiki/siteinfo/dbname" => @name.wiki = text_of(element)
    "mediawiki/page/title" => {
      @name.title = text_of(element)
      @has_title = true
    }
    "mediawiki/page/revision" => @finish_revision(edit cutter)
    "mediawiki/page/id" => @name.id = text_of(element).trim()
    "mediawiki/page" => (@has_title, @name.id) = (false, "")
    "mediawiki" => @name.wiki = ""
    path if path.ends_with("/revision") => fail Invalid.stray_revision
    path => if field_at(path) is some(field) { @set(edit cutter, field, element) }
  }
}

fn text_of(element: Element) -> Str {
  element.text else fail Invalid.holds_elements(element.path.utf8_lossy())
}

fn field_at(path: [u8]) -> Field? {
  match try path.strip_prefix("mediawiki/page/revision/") {
    "id" => :id
    "parentid" => :parentid
    "timestamp" => :timestamp
    "contributor/username" | "contributor/ip" => :contributor
    "comment" => :comment
    "text" => :text
    else => none
  }
}

fn Fields.set(edit self, edit cutter: Cutter, field: Field, element: Element) {
  // Two revisions run together if the lines between them are lost.
  bit = u8(1) << Int(field)
  if @draft.seen & bit != 0 { fail Invalid.repeated_field(@name.title else "", field.name) }
  @draft.seen |= bit

  (edited, value) = (@edited.take(), text_of(element))
  if element.attribute("deleted") is not none { return }
  match field {
    :id => @draft.id = value.trim().parse_digits(10)
    :parentid => @draft.parent = value.trim().parse_digits(10)
    :timestamp => @draft.time = time.parse(value.trim())
    :contributor => @draft.editor = value
    :comment => @draft.comment = value
    :text if edited is not none => @draft.outline = edited
    :text if value.is_empty() and is_stub(element) => {}
    :text => @draft.outline = cutter.outline(@opening, value, separator)
  }
}

// A stub dump gives only a text's size or its id, which mustn't be mistaken for a blanked page.
fn is_stub(empty_text: Element) -> Bool {
  match empty_text.attribute("bytes") {
    some(size) => size != "0"
    none => empty_text.attribute("id") is not none
  }
}

fn Fields.finish_revision(edit self, edit cutter: Cutter) {
  draft = replace(edit @draft, Draft {})
  if not @has_title { fail Invalid.untitled_page }
  title = @name.title else ""
  id = draft.id else fail Invalid.bad_field(title, "id")
  parent = draft.parent else fail Invalid.bad_field(title, "parentid")
  saved = draft.time else fail Invalid.bad_field(title, "timestamp")
  has_text = draft.outline is not none
  outline = take draft.outline else cutter.outline(@opening, "", separator)
  @opening = separator

  if not (@pages.last() is some(last) and last.name == @name) {
    @pages.push(PartialPage { name: @name })
  }

  record = Record {
    id,
    parent: if parent == 0 { none } else { parent },
    time: saved,
    editor: draft.editor?.bytes,
    comment: draft.comment,
    has_text,
    size: cutter.text_size(outline),
  }

  @pages[@pages.size - 1].revisions.add(record, outline)
}
