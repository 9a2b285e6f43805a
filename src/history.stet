// Decides which edits added a phrase, removed it and brought it back.
import ./catalog { Record }

// The first three credit an edit. The others are for a revision that differs from the last one that
// can be seen, when the one before it can't be, so that the change may be someone else's.
pub type Change = added | brought_back | removed | present_by | gone_by

// Returns the change that each of an article's revisions made, if any. They have to be oldest
// first, and `has_phrase` says which have the phrase.
pub fn changes(revisions: [Record], has_phrase: [Bool]) -> List<Change?> {
  require has_phrase.size == revisions.size

  claim result.size == revisions.size

  // Every revision gets exactly the change that the rules give it.
  claim every at, change in result { change == expected_change(revisions, has_phrase, at) }

  // Nobody is blamed for a phrase that was already there, or may have been.
  claim every at, change in result {
    if change is some(:added | :brought_back) {
      has_phrase[at]
        and if at == 0 {
          revisions[0].parent is none
        } else {
          revisions[at - 1].has_text and not has_phrase[at - 1]
        }
    }
  }

  // Nobody is blamed for removing a phrase that wasn't there.
  claim every at, change in result {
    if change is some(:removed) {
      at > 0 and has_phrase[at - 1] and revisions[at].has_text and not has_phrase[at]
    }
  }

  // Or for removing it from a text that they didn't edit.
  claim every at, change in result {
    if change is some(:removed) and revisions.any(other => other.parent is not none) {
      parent_had_phrase(revisions, has_phrase, revisions[at])
    }
  }

  names_parents = revisions.any(revision => revision.parent is not none)
  var found = List<Change?>(), was_present = false, was_ever_present = false
  for at, revision in revisions {
    invariant was_present == was_last_seen(revisions, has_phrase, at)
    invariant was_ever_present == was_ever_seen(revisions, has_phrase, at)

    if not revision.has_text or has_phrase[at] == was_present {
      found.push(none)
      continue
    }

    // It may have started a page that was merged into this one, and so had nothing to remove.
    may_be_new_page = names_parents and revision.parent is none
    is_certain = can_see_before(revisions, at) and (has_phrase[at] or not may_be_new_page)
    found.push(classify(is_certain, has_phrase[at], was_ever_present))
    was_present = has_phrase[at]
    was_ever_present = true
  }

  found
}

table classify(is_certain: Bool, is_present: Bool, was_ever_present: Bool) -> Change {
  true  | true  | false => :added
  true  | true  | true  => :brought_back
  true  | false | _     => :removed
  false | true  | _     => :present_by
  false | false | _     => :gone_by
}

// Whether we know the text that an edit started from. For a new page, that's nothing.
fn can_see_before(revisions: [Record], at: Size) -> Bool {
  require at < revisions.size

  parent = revisions[at].parent
  if at == 0 { return parent is none }
  revisions[at - 1].has_text and (parent is none or parent == revisions[at - 1].id)
}

pub spec fn expected_change(revisions: [Record], has_phrase: [Bool], at: Int) -> Change? {
  if not (0 <= at < revisions.size == has_phrase.size) or not revisions[at].has_text { return none }

  is_new_page = at == 0 and revisions[at].parent is none
  follows_visible = at > 0
    and revisions[at - 1].has_text
    and (revisions[at].parent else revisions[at - 1].id) == revisions[at - 1].id

  if not is_new_page and not follows_visible {
    if has_phrase[at] == was_last_seen(revisions, has_phrase, at) { return none }
    return if has_phrase[at] { :present_by } else { :gone_by }
  }

  had_phrase = follows_visible and has_phrase[at - 1]
  if has_phrase[at] == had_phrase { return none }
  if had_phrase {
    is_orphan = revisions[at].parent is none and any other in revisions { other.parent is not none }
    return if is_orphan { :gone_by } else { :removed }
  }

  if was_ever_seen(revisions, has_phrase, at) { :brought_back } else { :added }
}

// Whether a revision names a parent that's known to have had the phrase.
spec fn parent_had_phrase(revisions: [Record], has_phrase: [Bool], child: Record) -> Bool {
  has_phrase.size == revisions.size and any at, revision in revisions {
    child.parent == revision.id and revision.has_text and has_phrase[at]
  }
}

// Whether the latest visible revision before this one has the phrase.
spec fn was_last_seen(revisions: [Record], has_phrase: [Bool], at: Int) -> Bool {
  if not (0 < at <= revisions.size == has_phrase.size) { return false }
  if revisions[at - 1].has_text {
    has_phrase[at - 1]
  } else {
    was_last_seen(revisions, has_phrase, at - 1)
  }
}

// Whether any visible revision before this one has it.
spec fn was_ever_seen(revisions: [Record], has_phrase: [Bool], at: Int) -> Bool {
  if not (0 < at <= revisions.size == has_phrase.size) { return false }
  (revisions[at - 1].has_text and has_phrase[at - 1])
    or was_ever_seen(revisions, has_phrase, at - 1)
}
