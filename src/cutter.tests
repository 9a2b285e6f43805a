import random
import ./samples

fn spelled(cutter: Cutter, outline: [u8]) -> List<u8> {
  var text = concat([outline, [0xff; overlap]])
  for store in reverse cutter.stores { store.spell(copy text[..text.size - overlap], edit text) }
  text
}

test "an outline spells its text, and a splice gives the edited text's" (seed: u64) {
  var rng = random.new(seed), text = samples.revisions(seed, 1, first_size: 200)[0]
  var cutter = Cutter(samples.settings(seed)), outline = cutter.outline(separator, text, separator)
  for inserted in samples.revisions(seed, 12, first_size: 3) {
    from = rng.between(0, text.size)
    to = min(from + rng.below(30), text.size)
    cutter.splice(edit outline, from, to, inserted)
    text = text[..from] + inserted + text[to..]
    expect spelled(cutter, outline) == concat([[separator], text, [separator; overlap]])
    whole = cutter.outline(separator, text, separator)
    expect samples.are_alike(cutter, samples.settings(seed), whole, outline)
  }
}

test "repeating a text adds no pieces" {
  text = List.filled_by(500, i => "word {i} ").join("")
  var cutter = Cutter(Settings {})
  _ = cutter.outline(separator, text, separator)
  once = copy cutter.stores
  expect once[0].count() > 50
  for _ in 0..20 { _ = cutter.outline(separator, text, separator) }
  expect cutter.stores == once
}

test "a piece's span is kept whole, or refused" {
  longest = (1 << 40) - 1
  expect Store { digests: [digest(longest, u64.max_value())] }.span(0) == longest
  expect digest(longest + 1, 0) fails TooLarge {}
}
