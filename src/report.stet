// Picks the search that answers a question, and holds the answer until it's printed.
import io
import ./container { Source }
import ./credits
import ./index_file { Saved }
import ./listing { Listing }
import ./stats

pub type Phrase = Text where not it.is_empty()

pub type Question = count(Phrase) | locate(Phrase) | history(Phrase, skip_blanks: Bool) | stats

// A search has a warning if it couldn't see every revision's text.
pub type Report { output: Output, pub readonly warning: Text? }

// A listing may be far larger than its places, so its lines are made only as they're printed.
type Output = text(Text) | listing(Listing)

// Most questions take less time than the file's checksum, so one core answers while the others
// check.
pub fn of(take source: Source, question: Question) -> Report {
  file_size = source.size()
  saved = index_file.open(source)
  quick = saved.check_while(() => answer_if_quick(saved, file_size, question))
  Report {
    output: take quick else answer(saved, file_size, question),
    warning: if question is :stats { none } else { stats.missing_text_warning(saved.totals()) },
  }
}

fn answer_if_quick(saved: Saved, file_size: Size, question: Question) -> Output? {
  if question is :locate(phrase) | :history(phrase, _) and saved.is_common(phrase) { return none }
  answer(saved, file_size, question)
}

fn answer(saved: Saved, file_size: Size, question: Question) -> Output {
  match question {
    :count(phrase) => :text("{saved.count(phrase)}\n")
    :locate(phrase) => :listing(Listing.of(saved, saved.places(phrase, :every_match)))
    :history(phrase, skip_blanks) =>
      :text(credits.of(saved, saved.places(phrase, :one_per_revision), skip_blanks))
    :stats => :text(stats.of(saved.totals(), file_size))
  }
}

pub fn Report.print(self) {
  match @output {
    :text(text) => io.with_stdout(add => add(text))
    :listing(lines) => lines.print()
  }
}
