import random
import ./samples

const tokens = [
  "a", "b", " ", ";", "lt", "&lt;", "&gt;", "&amp;", "&#233;", "é", "è", "😀", "\r", "\n",
]

fn scribble(edit rng: random.Rng, count: Int) -> List<u8> {
  List.filled_by(count, _ => tokens[rng.below(tokens.size)]).join("").into_bytes()
}

fn plainly_read(escaped: [u8]) -> Text? {
  var text = List<u8>()
  try elements.unescape(escaped, edit text)
  text.into_text()
}

test "an edited text has the outline of a plain reading, or is turned down" (seed: u64) {
  var rng = random.new(seed), own = Cutter(samples.settings(seed)), hunks = List<Hunk>()
  var base = Base.empty(edit own), bytes = List<u8>(), accepted = 0
  for round in 0..30 {
    // Edits start and end at any byte, so many leave half a reference or character.
    var text = if round == 0 { scribble(edit rng, 600) } else { copy bytes }
    for _ in 0..rng.below(min(round, 3) + 1) {
      from = rng.between(0, text.size)
      to = min(from + rng.below(3), text.size)
      text.replace_range(from, to, scribble(edit rng, rng.below(3)))
    }

    expect compare(bytes, text, edit hunks) is none
    expect compare(bytes, concat([text, "<", bytes]), edit hunks) == text.size

    var next = copy base
    if next.apply(edit own, bytes, text, hunks) is none { continue }
    expect plainly_read(text) is not none
    whole = own.outline(separator, plainly_read(text) else "", separator)
    expect samples.are_alike(own, samples.settings(seed), whole, next.outline)
    (base, bytes) = (next, text)
    accepted += 1
  }

  expect accepted > 1
}

test "a marker is turned down, wherever an edit puts it" {
  base = "a &amp; é\r\n{"word ".repeat(60)}&#233;".bytes
  (marker, replaced) = (u8(each(0xfe, 0xff)), each(0, 1))
  var own = Cutter(cutter.Settings {}), hunks = List<Hunk>(), read = Base.empty(edit own)
  _ = compare("", concat([base, "<"]), edit hunks)
  expect read.apply(edit own, "", base, hunks) is not none
  for at in 0..=base.size - replaced {
    text = concat([base[..at], [marker], base[at + replaced..]])
    expect compare(base, concat([text, "<"]), edit hunks) == text.size
    var next = copy read
    expect next.apply(edit own, base, text, hunks) is none
  }
}

test "edits that are far apart are separate hunks" {
  middle = List.filled_by(200, i => "{i} ").join("")
  var hunks = List<Hunk>()
  expect compare("a cat {middle} sat", "a dog {middle} sits<", edit hunks) == middle.size + 11
  expect hunks.map(hunk => (hunk.to - hunk.from, hunk.new_to - hunk.new_from)) == [(3, 3), (2, 3)]
}

test "edits all through a text are one hunk" {
  text = List.filled_by(40, i => "{i} {"word ".repeat(100)}.").join("")
  var hunks = List<Hunk>()
  expect compare(text, text.replace(".", "!") + "<", edit hunks) == text.size
  expect hunks == [Hunk { from: 502, to: text.size, new_from: 502, new_to: text.size }]
}
