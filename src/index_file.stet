// An index file in either format: the one that a build writes, or that of the first release.
import ./answers { Places, Totals, Wanted }
import ./collection { Collection }
import ./container { Container, Source }
import ./legacy/collection as legacy
import ./legacy/index_file as legacy_file

pub const signature_size = container.signature.size

pub fn is_signature(start: [u8]) -> Bool {
  start == container.signature.bytes or start == legacy_file.signature.bytes
}

pub data NotAnIndex {}

NotAnIndex is Shown {
  fn text(self) -> Text { "this isn't an index" }
}

// Nothing that's read from it can be trusted until `check_while` has returned.
pub type Saved = current(Collection) | legacy(legacy.Collection)

pub fn open(take source: Source) -> Saved {
  start = source.read(0, min(signature_size, source.size()))
  if not is_signature(start) { fail NotAnIndex {} }
  if start == container.signature.bytes { return :current(Collection.open(Container.open(source))) }
  :legacy(legacy_file.decode(source.read(0, source.size())))
}

// Runs the job on one core, and returns its result only if the whole file passes its checksum.
pub fn Saved.check_while<R: Copy + Owned, E: Copy>(self, job: concurrent fn() -> R fails E) -> R {
  match self {
    :current(saved) => saved.index.container.check_while(job)
    :legacy(_) => job()  // It was checked as it was opened.
  }
}

// Whether finding the phrase's places is worth all the cores.
pub fn Saved.is_common(self, phrase: Str) -> Bool {
  require not phrase.is_empty()

  self is :current(saved) and saved.is_common(phrase)
}

pub fn Saved.count(self, phrase: Str) -> Size {
  require not phrase.is_empty()

  match self {
    :current(saved) => saved.count(phrase)
    :legacy(saved) => saved.count(phrase)
  }
}

pub fn Saved.places(self, phrase: Str, wanted: Wanted) -> Places {
  require not phrase.is_empty()

  match self {
    :current(saved) => saved.places(phrase, wanted)
    :legacy(saved) => saved.places(phrase, wanted)
  }
}

pub fn Saved.articles_with(self, places: Places) -> List<Size> {
  match self {
    :current(saved) => saved.articles_with(places)
    :legacy(saved) => saved.articles_with(places)
  }
}

pub fn Saved.article(self, number: Size) -> List<u8> {
  match self {
    :current(saved) => saved.article(number)
    :legacy(saved) => saved.article(number)
  }
}

pub fn Saved.sources(self) -> List<u8>? {
  match self {
    :current(saved) => saved.sources()
    :legacy(_) => none
  }
}

pub fn Saved.totals(self) -> Totals {
  match self {
    :current(saved) => saved.totals()
    :legacy(saved) => saved.totals()
  }
}
