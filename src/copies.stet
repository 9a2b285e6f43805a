// Decides which copy of each revision is indexed, and which page had it last. Exports often
// overlap, and a history merge moves revisions from one article to another.
import ./catalog { Record }
import ./columns { Number }
import ./cutter { TooLarge }
import ./pages { Page }

// What all the copies of a revision come to.
pub data Revision {
  id: Int,
  time: Moment,
  parent: Int?,  // Older exports name no parents, so this may not be from the indexed copy.
  has_text: Bool,
  last_page: Size,  // It belongs to this page's article.
}

pub type Role =
  | indexed
  | replaced  // A later copy brought the text. This one's place in the text is empty.
  | skipped   // It has no place in the text.

// One of a page's revisions, with its number in `Chosen.revisions`.
pub data Listed { revision: u32, role: Role, size: Number }

// The revisions are in the order in which they were first read.
pub data Chosen { revisions: List<Revision>, by_page: List<List<Listed>> }

// A copy of a revision that came before is skipped, unless only the new copy has its text.
pub fn choose(pages: [Page]) -> Chosen {
  var revisions = List<Revision>(), by_page = List.filled(pages.size, List<Listed>())
  var by_wiki = Map<Text, Map<(Int, Moment), (Int, Int)>>()
  for k, page in pages {
    edit known = by_wiki.get_or_insert(page.name.wiki, Map())
    for index, Record { id, parent, time, size, has_text, .. } in page.revisions.decoded() {
      here: (Int, Int) = (k, index)
      first = copy known.get_or_insert((id, time), here)
      if first == here {
        number = u32.of(revisions.size) else fail TooLarge {}
        by_page[k].push(Listed { revision: number, role: :indexed, size })
        revisions.push(Revision { id, time, parent, has_text, last_page: k })
        continue
      }

      var listed = Listed { revision: by_page[first.0][first.1].revision, role: :skipped, size }
      edit revision = revisions[listed.revision]
      revision.last_page = k
      if has_text and not revision.has_text {
        by_page[first.0][first.1].role = :replaced
        listed.role = :indexed
        (revision.has_text, revision.parent) = (true, parent else revision.parent)
      } else {
        revision.parent = revision.parent else parent
      }

      by_page[k].push(listed)
    }
  }

  Chosen { revisions, by_page }
}
