// What an update brought, and its report.
import printf
import ./copies { Revision }
import ./filing { Filing }

// How many revisions an index had before an update, and how many of those had no text.
pub data Before { revisions: Size = 0, without_text: Size = 0 }

// The revisions that the index had were read first, so they're the first in the filing.
pub fn report(filed: Filing, before: Before) -> Text {
  revisions = filed.chosen.revisions
  added = revisions.size - before.revisions
  filled_in = before.without_text - revisions[..before.revisions].count(one => not one.has_text)
  var text = "{added.with_noun("new revision")}, {filled_in.with_noun("text")} filled in\n"

  articles = List.filled_by(revisions.size, number => filed.article_of(number))
  var found = gaps(revisions, articles, before.revisions)
  found.sort_by(gap => (articles[gap.number], revisions[gap.number].time, revisions[gap.number].id))
  for Gap { number, parent } in found {
    title = printf.replace_control_chars(filed.groups[articles[number]].title)
    text.add("gap in {title}: revision {revisions[number].id} follows {parent}, which is missing\n")
  }

  text
}

// A revision's number, and the id of the parent that its article lacks.
type Gap { number: Size, parent: Int }

// `articles` has each revision's article. The revisions from `first_new` on are new.
fn gaps(revisions: [Revision], articles: [Size], first_new: Size) -> List<Gap> {
  require articles.size == revisions.size

  // Only a new revision is reported, and only if its own parent is missing from its own article.
  claim every gap in result {
    first_new <= gap.number < revisions.size
      and revisions[gap.number].parent == gap.parent
      and not has_revision(revisions, articles, articles[gap.number], gap.parent)
  }

  // Any other new revision's parent is there.
  claim every number in first_new..revisions.size {
    if revisions[number].parent is some(parent) {
      result.has(Gap { number, parent })
        or has_revision(revisions, articles, articles[number], parent)
    }
  }

  var present = Set<(Size, Int)>(), found = List<Gap>()
  for number, revision in revisions {
    invariant every key in present { has_revision(revisions, articles, key.0, key.1) }

    present.add((articles[number], revision.id))
  }

  for number in first_new..revisions.size {
    parent = revisions[number].parent else continue
    if not present.has((articles[number], parent)) { found.push(Gap { number, parent }) }
  }

  found
}

spec fn has_revision(revisions: [Revision], articles: [Size], article: Size, id: Int) -> Bool {
  articles.size == revisions.size
    and any number, revision in revisions { articles[number] == article and revision.id == id }
}
