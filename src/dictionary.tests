import ./cutter { Cutter, separator }
import ./samples

fn pieces_of(dictionary: Dictionary) -> List<[u8]> {
  List.filled_by(dictionary.count(), k => {
    dictionary.bytes[dictionary.bounds[k]..dictionary.bounds[k + 1]]
  })
}

fn merged(shares: [[Text]], settings: Settings) -> List<Dictionary> {
  cut = shares.map(texts => {
    var own = Cutter(settings)
    for text in texts { _ = own.outline(separator, text, separator) }
    own.finish()
  })

  merge_levels(cut, settings).0
}

test "each level has every piece once and in order, however the texts were shared out" (seed: u64) {
  (texts, settings) = (samples.revisions(seed, 9), samples.settings(seed))
  levels = merged([texts], settings)
  expect merged(texts.chunks(2).list(), settings) == levels
  for dictionary in levels {
    pieces = pieces_of(dictionary)
    for k in 1..pieces.size { expect pieces[k - 1] < pieces[k] }
    for k in 1..pieces.size { expect not pieces[k].starts_with(pieces[k - 1]) }
  }
}
