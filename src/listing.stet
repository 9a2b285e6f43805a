// What `locate` prints: a line for each match, with tabs between its article, its revision and its
// offset. The lines are made in batches, on all cores.
import cores
import io
import printf
import ./answers { Damaged, Places }
import ./catalog { Article, Record }
import ./columns { Number }
import ./index_file { Saved }
import ./lines { Lines }

pub type Listing { batches: List<LineBatch>, places: Places }

pub fn Listing.of(saved: Saved, take places: Places) -> Listing {
  by_article = cores.map(saved.articles_with(places), number => {
    encoded = saved.article(number)
    batches_of(catalog.decode(encoded) else fail Damaged {}, places)
  })

  var batches = List<LineBatch>()
  for more in take by_article { batches.append(more) }
  Listing { batches, places }
}

pub fn Listing.print(self) {
  // A short listing isn't worth starting the other cores for.
  if @batches.size <= batches_at_once {
    var lines = Lines {}
    for batch in @batches {
      batch.fill(@places, edit lines)
      print(lines)
      lines.size = 0
    }

    return
  }

  // The other cores fill the next batches while one prints.
  var buffers = List.filled(2, List.filled(batches_at_once, Lines {}))
  _ = buffers.pipeline(
    @batches.size.ceil_div(batches_at_once),
    (round, edit filled) => {
      filled.parallel_each((i, edit lines) => {
        lines.size = 0
        if @batches.get(round * batches_at_once + i) is some(batch) {
          batch.fill(@places, edit lines)
        }
      })

      true
    },
    (_, edit filled) => for lines in filled { print(lines) },
  )
}

fn print(lines: Lines) { io.with_stdout(add => add(lines.buffer[..lines.size])) }

// Stretches of an article's revisions that have matches, which are printed together.
type LineBatch { title: Text, stretches: List<Matched> = [] }

// The offsets from..to in the revision that has this start.
type Matched { id: Int, start: Number, from: Number, to: Number }

// A batch ends with the stretch that brings it to this many lines, and no stretch has more.
const batch_lines = 2048
const batches_at_once = 12

fn batches_of(article: Article, places: Places) -> List<LineBatch> {
  title = printf.replace_control_chars(article.title)
  var batches = List<LineBatch>(), line_count = batch_lines, finder = places.finder()
  for Record { id, start, size, .. } in article.records {
    finder.each_within(
      start,
      size,
      (offsets, shift) => for chunk in offsets.chunks(batch_lines) {
        if line_count >= batch_lines {
          batches.push(LineBatch { title })
          line_count = 0
        }

        (from, to) = (shift + chunk[0], shift + chunk[chunk.size - 1] + 1)
        batches[batches.size - 1].stretches.push(Matched { id, start, from, to })
        line_count += chunk.size
      },
    )
  }

  batches
}

fn LineBatch.fill(self, places: Places, edit lines: Lines) {
  var prefix = concat([@title, "\t"]), finder = places.finder()
  for Matched { id, start, from, to } in @stretches {
    prefix.truncate(@title.size + 1)
    prefix.extend_number(id, 10)
    prefix.push('\t')
    finder.each_within(start + from, to - from, (offsets, shift) => {
      lines.add(prefix, offsets, from + shift)
    })
  }
}
