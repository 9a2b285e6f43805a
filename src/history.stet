// Decides which edits added a phrase, removed it and brought it back.
import ./exports { Revision }

// The first three credit an edit. The others are for a revision that differs from the last one that
// can be seen, when the one before it can't be, so that the change may be someone else's.
pub type Change = added | brought_back | removed | present_by | gone_by

// Returns the change that each of an article's revisions made, if any. They have to be oldest
// first, and `has_phrase` says which have the phrase.
pub fn changes(revisions: [Revision], has_phrase: [Bool]) -> List<Change?> {
  require has_phrase.size == revisions.size

  var found = List<Change?>(), was_present = false, was_ever_present = false
  for at, revision in revisions {
    if not revision.has_text or has_phrase[at] == was_present {
      found.push(none)
      continue
    }

    found.push(classify(can_see_before(revisions, at), has_phrase[at], was_ever_present))
    was_present = has_phrase[at]
    was_ever_present = true
  }

  found
}

table classify(can_see_before: Bool, is_present: Bool, was_ever_present: Bool) -> Change {
  true  | true  | false => :added
  true  | true  | true  => :brought_back
  true  | false | _     => :removed
  false | true  | _     => :present_by
  false | false | _     => :gone_by
}

// Whether we know the text that an edit started from. For a new page, that's nothing.
fn can_see_before(revisions: [Revision], at: Size) -> Bool {
  require at < revisions.size

  parent = revisions[at].parent
  if at == 0 { return parent is none }
  revisions[at - 1].has_text and (parent is none or parent == revisions[at - 1].id)
}
