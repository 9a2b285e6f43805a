// Files every revision that has been read under one article.
import parallel
import ./articles { Group }
import ./catalog { Record }
import ./copies { Chosen }
import ./pages { Page }

// An article's number is its place in `groups`.
pub data Filing { chosen: Chosen, groups: List<Group>, article_of_page: List<Size> }

// Fails if the pages contradict each other.
pub fn Filing.of(pages: [Page]) -> Filing {
  chosen = copies.choose(pages)
  groups = articles.of(pages, chosen)
  _ = parallel.map(groups, group => check_times(pages, group))

  var article_of_page = List.filled(pages.size, Size(0))
  for number, group in groups {
    for k in group.pages { article_of_page[k] = number }
  }

  Filing { chosen, groups, article_of_page }
}

pub fn Filing.article_of(self, revision: Size) -> Size {
  @article_of_page[@chosen.revisions[revision].last_page]
}

pub data Contradiction { title: Text, id: Int }

Contradiction is Shown {
  fn text(self) -> Text {
    "revision {@id} of \"{@title}\" has two different times, so the exports may mix two wikis"
  }
}

// Fails if the article's pages give one id two times, even if either copy is to leave the article.
fn check_times(pages: [Page], article: Group) {
  var times = Map<Int, Moment>()
  for k in article.pages {
    for Record { id, time, .. } in pages[k].revisions.decoded() {
      if times.get_or_insert(id, time) != time { fail Contradiction { title: article.title, id } }
    }
  }
}
