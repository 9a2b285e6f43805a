// Each character is a revision: x has the phrase, . lacks it, ? is hidden, and _ wasn't exported.
// X and O have it and lack it too, but name no parent.
fn changes_in(picture: Str) -> List<Change?> {
  var revisions = List<Record>(), has_phrase = List<Bool>()
  for id, mark in picture.bytes {
    if mark == '_' { continue }
    parent = if id == 0 or mark is 'X' | 'O' { none } else { id - 1 }
    revisions.push(Record { id, parent, has_text: mark != '?' })
    has_phrase.push(mark is 'x' | 'X')
  }

  changes(revisions, has_phrase)
}

test "only the edits that change whether the phrase is there are listed" {
  expect changes_in("") == []
  expect changes_in(".xx..x.") == [none, :added, none, :removed, none, :brought_back, :removed]
}

test "a page's creator added what it starts with, but an export's first editor may not have" {
  expect changes_in("x") == [:added]
  expect changes_in("_x.x") == [:present_by, :removed, :brought_back]
}

test "a hidden revision doesn't count as removing the phrase" {
  expect changes_in("x?x") == [:added, none, none]
}

test "nobody is credited with a change that a hidden or missing edit may have made" {
  expect changes_in(".?x?.") == [none, none, :present_by, none, :gone_by]
  expect changes_in("._x_.") == [none, :present_by, :gone_by]
  expect changes_in(".?.x") == [none, none, none, :added]
}

test "a revision without a parent removes nothing, if any other names one" {
  expect changes_in(".xO") == [none, :added, :gone_by]
  expect changes_in("XO?") == [:added, :gone_by, none]
  expect changes_in("..X.X") == [none, none, :added, :removed, :brought_back]
}

test "if none names a parent, each follows the one before it" {
  expect changes_in("XOXO") == [:added, :removed, :brought_back, :removed]
}
