// Decides which edits added a phrase, removed it and brought it back.
import ./catalog { Record }

// The first three credit an edit. The others are for a revision that differs from the last one that
// can be seen, when the one before it can't be or is passed over, so that the change may be someone
// else's.
pub type Change = added | brought_back | removed | present_by | gone_by

// Returns the change that each of an article's revisions made, if any. They have to be oldest
// first, and `has_phrase` says which have the phrase.
pub fn changes(revisions: [Record], has_phrase: [Bool], skip_blanks: Bool) -> List<Change?> {
  require has_phrase.size == revisions.size

  claim result.size == revisions.size

  // Every revision gets exactly the change that the rules give it.
  claim every at, change in result {
    change == expected_change(revisions, has_phrase, skip_blanks, at)
  }

  // Nobody is blamed for a phrase that was already there, or may have been.
  claim every at, change in result {
    if change is some(:added | :brought_back) {
      has_phrase[at]
        and if at == 0 {
          revisions[0].parent is none
        } else {
          revisions[at - 1].has_text and not has_phrase[at - 1]
        }
    }
  }

  // Nobody is blamed for removing a phrase that wasn't there.
  claim every at, change in result {
    if change is some(:removed) {
      at > 0 and has_phrase[at - 1] and revisions[at].has_text and not has_phrase[at]
    }
  }

  // Or for removing it from a text that they didn't edit.
  claim every at, change in result {
    if change is some(:removed) and revisions.any(other => other.parent is not none) {
      parent_had_phrase(revisions, has_phrase, revisions[at])
    }
  }

  names_parents = revisions.any(revision => revision.parent is not none)
  is_skipped = if skip_blanks { passed_over(revisions) } else { List.filled(revisions.size, false) }
  var found = List<Change?>(), was_present = false, was_ever_present = false
  for at, revision in revisions {
    invariant was_present == was_last_seen(revisions, has_phrase, skip_blanks, at)
    invariant was_ever_present == was_ever_seen(revisions, has_phrase, skip_blanks, at)

    if not revision.has_text or is_skipped[at] or has_phrase[at] == was_present {
      found.push(none)
      continue
    }

    // It may have started a page that was merged into this one, and so had nothing to remove.
    may_be_new_page = names_parents and revision.parent is none

    // If a phrase doesn't come back after a blanking, the next editor had nothing to remove either.
    is_inherited = at > 0 and has_phrase[at] == has_phrase[at - 1]
    is_certain =
      can_see_before(revisions, at) and not is_inherited and (has_phrase[at] or not may_be_new_page)
    found.push(classify(is_certain, has_phrase[at], was_ever_present))
    was_present = has_phrase[at]
    was_ever_present = true
  }

  found
}

table classify(is_certain: Bool, is_present: Bool, was_ever_present: Bool) -> Change {
  true  | true  | false => :added
  true  | true  | true  => :brought_back
  true  | false | _     => :removed
  false | true  | _     => :present_by
  false | false | _     => :gone_by
}

// Whether we know the text that an edit started from. For a new page, that's nothing.
fn can_see_before(revisions: [Record], at: Size) -> Bool {
  require at < revisions.size

  parent = revisions[at].parent
  if at == 0 { return parent is none }
  revisions[at - 1].has_text and (parent is none or parent == revisions[at - 1].id)
}

// Returns whether each revision is in a blanking where the history is unbroken.
fn passed_over(revisions: [Record]) -> List<Bool> {
  claim result.size == revisions.size
  claim every at, is_passed in result { is_passed == is_passed_over(revisions, at) }

  var passed = List.filled(revisions.size, false)
  var last_full: Size? = none  // It's forgotten if the history breaks after it.
  for at, revision in revisions {
    invariant every before in 0..at {
      (last_full == before) == starts_blanking(revisions, before, at)
    }

    invariant if last_full is some(before) { before < at }
    invariant every k, is_passed in passed { is_passed == is_in_blanking(revisions, k, at) }

    if not revision.has_text or not can_see_before(revisions, at) { last_full = none }
    if revision.has_text and revision.size > 0 {
      if last_full is some(before) {
        prove surround_blanking(revisions, before, at)
        passed[before + 1..at].fill(true)
      }

      last_full = at
    }
  }

  passed
}

spec fn is_blank(revision: Record) -> Bool { revision.has_text and revision.size == 0 }

spec fn is_full(revision: Record) -> Bool { revision.has_text and revision.size > 0 }

spec fn follows(revision: Record, previous: Record) -> Bool {
  revision.parent is none or revision.parent == previous.id
}

// Whether a revision has text, and all after it up to `end` are blank and follow one another.
spec fn starts_blanking(revisions: [Record], before: Int, end: Int) -> Bool {
  0 <= before < end <= revisions.size
    and is_full(revisions[before])
    and every at in before + 1..end {
      is_blank(revisions[at]) and follows(revisions[at], revisions[at - 1])
    }
}

// Whether the revisions between these two, if any, are a whole blanking with an unbroken history.
spec fn surround_blanking(revisions: [Record], before: Int, after: Int) -> Bool {
  starts_blanking(revisions, before, after)
    and after < revisions.size
    and is_full(revisions[after])
    and follows(revisions[after], revisions[after - 1])
}

// Whether a revision is in such a blanking, and the revision after that comes before `end`.
spec fn is_in_blanking(revisions: [Record], at: Int, end: Int) -> Bool {
  any before in 0..at {
    any after in at + 1..end { surround_blanking(revisions, before, after) }
  }
}

spec fn is_passed_over(revisions: [Record], at: Int) -> Bool {
  is_in_blanking(revisions, at, revisions.size)
}

spec fn is_visible(revisions: [Record], skip_blanks: Bool, at: Int) -> Bool {
  0 <= at < revisions.size
    and revisions[at].has_text
    and not (skip_blanks and is_passed_over(revisions, at))
}

pub spec fn expected_change(
  revisions: [Record],
  has_phrase: [Bool],
  skip_blanks: Bool,
  at: Int,
) -> Change? {
  if revisions.size != has_phrase.size or not is_visible(revisions, skip_blanks, at) { return none }

  // After a blanking, only a difference from the revision before it counts, and the editor is
  // credited with that only if their own edit made it.
  if skip_blanks and is_passed_over(revisions, at - 1) {
    if has_phrase[at] == was_last_seen(revisions, has_phrase, skip_blanks, at) { return none }
    if has_phrase[at] == has_phrase[at - 1] {
      return if has_phrase[at] { :present_by } else { :gone_by }
    }
  }

  is_new_page = at == 0 and revisions[at].parent is none
  follows_visible = at > 0
    and revisions[at - 1].has_text
    and (revisions[at].parent else revisions[at - 1].id) == revisions[at - 1].id

  if not is_new_page and not follows_visible {
    if has_phrase[at] == was_last_seen(revisions, has_phrase, skip_blanks, at) { return none }
    return if has_phrase[at] { :present_by } else { :gone_by }
  }

  had_phrase = follows_visible and has_phrase[at - 1]
  if has_phrase[at] == had_phrase { return none }
  if had_phrase {
    is_orphan = revisions[at].parent is none and any other in revisions { other.parent is not none }
    return if is_orphan { :gone_by } else { :removed }
  }

  if was_ever_seen(revisions, has_phrase, skip_blanks, at) { :brought_back } else { :added }
}

// Whether a revision names a parent that's known to have had the phrase.
spec fn parent_had_phrase(revisions: [Record], has_phrase: [Bool], child: Record) -> Bool {
  has_phrase.size == revisions.size and any at, revision in revisions {
    child.parent == revision.id and revision.has_text and has_phrase[at]
  }
}

// Whether the latest visible revision before this one has the phrase.
spec fn was_last_seen(revisions: [Record], has_phrase: [Bool], skip_blanks: Bool, at: Int) -> Bool {
  if not (0 < at <= revisions.size == has_phrase.size) { return false }
  if is_visible(revisions, skip_blanks, at - 1) {
    has_phrase[at - 1]
  } else {
    was_last_seen(revisions, has_phrase, skip_blanks, at - 1)
  }
}

// Whether any visible revision before this one has it.
spec fn was_ever_seen(revisions: [Record], has_phrase: [Bool], skip_blanks: Bool, at: Int) -> Bool {
  if not (0 < at <= revisions.size == has_phrase.size) { return false }
  (is_visible(revisions, skip_blanks, at - 1) and has_phrase[at - 1])
    or was_ever_seen(revisions, has_phrase, skip_blanks, at - 1)
}

// Skipping blanks changes nothing in an article that has no empty revision.
pub proof fn only_blanks_are_skipped(revisions: [Record], has_phrase: [Bool], at: Int) {
  require every revision in revisions { not is_blank(revision) }

  claim expected_change(revisions, has_phrase, true, at)
    == expected_change(revisions, has_phrase, false, at)

  other_edits_are_kept(revisions, has_phrase, at)
}

// In any article, it changes nothing but a blanking that's passed over and the edit just after it,
// and that edit only if the phrase was there before the blanking.
pub proof fn other_edits_are_kept(revisions: [Record], has_phrase: [Bool], at: Int) {
  require every k, revision in revisions {
    if is_blank(revision) { has_phrase.get(k) != true }
  }

  require not is_passed_over(revisions, at)
  require not (is_passed_over(revisions, at - 1) and was_last_seen(revisions, has_phrase, true, at))

  claim expected_change(revisions, has_phrase, true, at)
    == expected_change(revisions, has_phrase, false, at)

  seen_alike(revisions, has_phrase, at)
}

proof fn seen_alike(revisions: [Record], has_phrase: [Bool], at: Int) {
  require every k, revision in revisions {
    if is_blank(revision) { has_phrase.get(k) != true }
  }

  claim was_ever_seen(revisions, has_phrase, true, at)
    == was_ever_seen(revisions, has_phrase, false, at)
  claim if not is_passed_over(revisions, at - 1) {
    was_last_seen(revisions, has_phrase, true, at)
      == was_last_seen(revisions, has_phrase, false, at)
  }

  if at > 0 { seen_alike(revisions, has_phrase, at - 1) }
}
