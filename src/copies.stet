// Decides which copy of each revision is indexed, where its text starts, and which page had it
// last. Exports often overlap, and a history merge moves revisions from one article to another.
import ./catalog { Record }
import ./columns { Number }
import ./cutter { TooLarge }
import ./pages { Page }

// What all the copies of a revision come to.
pub data Revision {
  id: Int,
  time: Moment,
  parent: Int?,  // Older exports name no parents, so this may not be from the indexed copy.
  has_text: Bool,
  last_page: Size,  // It belongs to this page's article.
}

pub type Role =
  | indexed
  | replaced  // A later copy brought the text. This one's place in the text is empty.
  | skipped   // It has no place in the text.

// One of a page's revisions, with its number in `Chosen.revisions`. A skipped copy has the next
// one's start.
pub data Listed { revision: u32, role: Role, start: Number }

pub data Chosen {
  revisions: List<Revision>,  // They're in the order in which they were first read.
  by_page: List<List<Listed>>,
  end: Number,  // Where the last text's separator ends.
}

// The texts are in the order in which they were read.
pub fn choose(pages: [Page]) -> Chosen {
  var revisions = List<Revision>(), by_page = List.filled(pages.size, List<Listed>())
  var by_wiki = Map<Text, Map<(Int, Moment), (Int, Int)>>()
  var start: Number = 0
  for k, page in pages {
    edit known = by_wiki.get_or_insert(page.name.wiki, Map())
    for index, Record { id, parent, time, size, has_text, .. } in page.revisions.decoded() {
      here: (Int, Int) = (k, index)
      first = copy known.get_or_insert((id, time), here)
      listed = if first == here {
        number = u32.of(revisions.size) else fail TooLarge {}
        revisions.push(Revision { id, time, parent, has_text, last_page: k })
        Listed { revision: number, role: :indexed, start }
      } else {
        number = by_page[first.0][first.1].revision
        role = revisions[number].add_copy(k, parent, has_text)
        if role is :indexed { by_page[first.0][first.1].role = :replaced }
        Listed { revision: number, role, start }
      }

      by_page[k].push(listed)
      if listed.role is not :skipped { start += size + 1 }  // A separator follows each text.
    }
  }

  Chosen { revisions, by_page, end: start }
}

// Returns the role of a later copy, which is skipped unless it's the first that has the text.
fn Revision.add_copy(edit self, page: Size, parent: Int?, has_text: Bool) -> Role {
  @last_page = page
  if has_text and not @has_text {
    (@has_text, @parent) = (true, parent else @parent)
    return :indexed
  }

  @parent = @parent else parent
  :skipped
}
