// Decides which copy of each revision is indexed, and which article it belongs to. Exports often
// overlap, and a history merge moves revisions from one article to another.
import ./articles { Group }
import ./catalog { Record }
import ./columns { Number }
import ./exports { Page }

pub data Contradiction { title: Text, id: Int }

Contradiction is Shown {
  fn text(self) -> Text {
    "revision {@id} of \"{@title}\" has two different times, so the exports may mix two wikis"
  }
}

// Fails if the article's pages give one id two times, even if either copy is to leave the article.
pub fn check_times(pages: [(Size, Page)], article: Group) {
  var times = Map<Int, Moment>()
  for k in article.pages {
    for Record { id, time, .. } in pages[k].1.decoded() {
      if times.get_or_insert(id, time) != time { fail Contradiction { title: article.title, id } }
    }
  }
}

// One of a page's revisions that has a place in the text. Its article needn't be the page's.
pub data Slot {
  index: Size,
  size: Number,
  article: Size,
  parent: Int?,  // Older exports name no parents, so this may be from another copy.
  has_text: Bool,
  is_replaced: Bool = false,
}

// Returns each page's slots, given each page's article. A copy of a revision that came before is
// skipped, unless only the new copy has its text. The old copy's slot is then empty, and in no
// history. Either way, the revision moves to the new copy's article.
pub fn choose(pages: [(Size, Page)], article_of: [Size]) -> List<List<Slot>> {
  var slots = List.filled(pages.size, List<Slot>())
  var by_wiki = Map<Text?, Map<(Int, Moment), (Int, Int)>>()
  for k, (_, page) in pages {
    edit known = by_wiki.get_or_insert(page.article.wiki, Map())
    for index, Record { id, parent, time, size, has_text, .. } in page.decoded() {
      var slot = Slot { index, size, article: article_of[k], parent, has_text }
      next: (Int, Int) = (k, slots[k].size)
      edit place = known.get_or_insert((id, time), next)
      if place != next {
        edit earlier = slots[place.0][place.1]
        earlier.article = slot.article
        earlier.parent = earlier.parent else parent
        if earlier.has_text or not has_text { continue }
        earlier.is_replaced = true
        slot.parent = parent else earlier.parent
        place = next
      }

      slots[k].push(slot)
    }
  }

  slots
}
