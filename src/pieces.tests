import ./samples

fn cut(parts: [Text], spacing: Spacing) -> Parse {
  var cutter = Cutter(spacing)
  for part in parts { cutter.add(part) }
  cutter.finish()
}

test "the pieces spell the text, however it arrives" (seed: u64) {
  versions = samples.revisions(seed, 8)
  text = versions.join("")
  for spacing in [1, 4, 128] {
    parse = cut(versions, spacing)
    var spelled = List<u8>()
    for id in parse.sequence {
      piece = parse.dictionary.piece(id)
      spelled.extend(piece[..piece.size - overlap])
    }

    expect spelled == concat([[terminator], text])
    expect cut(text.char_list().map(letter => "{letter}"), spacing) == parse
  }
}

test "repeating a text adds nothing to the dictionary" {
  text = List.filled_by(500, i => "word {i} ").join("")
  twice = cut([text, text], 32)
  expect twice.dictionary.count() > 50
  expect cut(List.filled(20, text), 32).dictionary == twice.dictionary
}
