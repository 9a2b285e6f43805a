// Each character is a revision: x has the phrase, . lacks it, ? is hidden, and _ wasn't exported.
// X and O have it and lack it too, but name no parent. 0 is empty, and so is o, which names none.
fn changes_in(picture: Str, skip_blanks: Bool = false) -> List<Change?> {
  var revisions = List<Record>(), has_phrase = List<Bool>()
  for id, mark in picture.bytes {
    if mark == '_' { continue }
    parent = if id == 0 or mark is 'X' | 'O' | 'o' { none } else { id - 1 }
    size = if mark is '0' | 'o' | '?' { 0 } else { 1 }
    revisions.push(Record { id, parent, has_text: mark != '?', size })
    has_phrase.push(mark is 'x' | 'X')
  }

  changes(revisions, has_phrase, skip_blanks)
}

test "only the edits that change whether the phrase is there are listed" {
  expect changes_in("") == []
  expect changes_in(".xx..x.") == [none, :added, none, :removed, none, :brought_back, :removed]
}

test "a page's creator added what it starts with, but an export's first editor may not have" {
  expect changes_in("x") == [:added]
  expect changes_in("_x.x") == [:present_by, :removed, :brought_back]
}

test "a hidden revision doesn't count as removing the phrase" {
  expect changes_in("x?x") == [:added, none, none]
}

test "nobody is credited with a change that a hidden or missing edit may have made" {
  expect changes_in(".?x?.") == [none, none, :present_by, none, :gone_by]
  expect changes_in("._x_.") == [none, :present_by, :gone_by]
  expect changes_in(".?.x") == [none, none, none, :added]
}

test "a revision without a parent removes nothing, if any other names one" {
  expect changes_in(".xO") == [none, :added, :gone_by]
  expect changes_in("XO?") == [:added, :gone_by, none]
  expect changes_in("..X.X") == [none, none, :added, :removed, :brought_back]
}

test "if no revision names a parent, each follows the one before it" {
  expect changes_in("XOXO") == [:added, :removed, :brought_back, :removed]
}

fn skipping(picture: Str) -> List<Change?> { changes_in(picture, skip_blanks: true) }

test "a blanking and the edit that restores the page are passed over only on request" {
  expect changes_in("x0x") == [:added, :removed, :brought_back]
  expect skipping("x0x") == [:added, none, none]
  expect skipping("x00x0x.") == [:added, none, none, none, none, none, :removed]
  expect skipping("xo0X") == [:added, none, none, none]
  expect skipping("_x0x") == [:present_by, none, none]
}

test "the edit after a blanking is credited with a phrase that wasn't there before it" {
  expect skipping(".0x") == [none, none, :added]
  expect skipping("x.0x") == [:added, :removed, none, :brought_back]
}

test "nobody is credited with removing a phrase from an empty page" {
  expect skipping("x0.") == [:added, none, :gone_by]
  expect skipping("XoO") == [:added, none, :gone_by]
  expect skipping("x00.x") == [:added, none, none, :gone_by, :brought_back]
}

test "a blanking where the history is broken is reported as usual" {
  picture =
    each("0x", "x0", "x00", "x?0x", "x?00x", "x0?x", "x0?0x", "x_0x", "x0_x", "x0_0x", "x00_x")
  expect skipping(picture) == changes_in(picture)
}
