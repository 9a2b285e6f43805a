import random
import ./cutter { Settings, separator }
import ./dictionary
import ./samples

// Returns a cutter's dictionaries, and the outlines as names.
fn merged(
  take own: Cutter,
  outlines: [List<u8>],
  settings: Settings,
) -> (List<Dictionary>, List<u32>) {
  (levels, names) = dictionary.merge_levels([own.finish()], settings)
  (levels, outlines.flatten().load_le32s(id => names[0][id]))
}

// `ignored` is cut too, but isn't one of the texts.
fn cut_all(
  texts: [Text],
  settings: Settings,
  ignored: Str? = none,
) -> (List<Dictionary>, List<u32>) {
  var own = Cutter(settings)
  if ignored is some(text) { _ = own.outline(separator, text, separator) }
  outlines = List.filled_by(texts.size, i => {
    own.outline(if i == 0 { terminator } else { separator }, texts[i], separator)
  })

  merged(own, outlines, settings)
}

fn check_restored(texts: [Text], settings: Settings) {
  (levels, outlines) = cut_all(texts, settings, ignored: "a b, and nothing else that's used")
  var own = Cutter(settings)
  restored = Texts.of(levels, outlines).restore(edit own)
  expect restored.map(outline => own.text_size(outline)) == texts.map(text => Int(text.size))
  expect merged(own, restored, settings) == cut_all(texts, settings)
}

test "a history is restored as just the pieces that it's cut into" (seed: u64) {
  check_restored(samples.revisions(seed, 10, first_size: 100), samples.settings(seed))
}

test "any texts are restored as just the pieces that they're cut into" (
  texts: List<Text>,
  seed: u64,
) {
  check_restored(texts, samples.settings(seed))
}

fn saved_size(texts: [Text]) -> Size {
  (levels, outlines) = cut_all(texts, Settings {})
  bytes.encode(Texts.of(levels, outlines)).size
}

test "a small edit takes little room, even in a long repeat" {
  first =
    each(List.filled_by(3000, i => "word {i} ").join(""), "a".repeat(30_000), "lol ".repeat(7500))
  var texts: List<Text> = [first]
  for i in 0..50 { texts.push(texts[i][..500 * i] + "#" + texts[i][500 * i..]) }
  expect saved_size(texts) < saved_size([first]) + 50 * 100
}

test "each of many edits that pile up in one piece takes little room" {
  var texts: List<Text> = ["a".repeat(10_000)], rng = random.new(1)
  for i in 0..300 {
    at = rng.below(10_000)
    texts.push(texts[i][..at] + "b" + texts[i][at + 1..])
  }

  expect saved_size(texts) < 300 * 50
}

test "pieces that a cutter can't hold are refused" {
  (levels, outlines) = cut_all(["a banana"], Settings {})
  var saved = Texts.of(levels, outlines), own = Cutter(Settings {})
  match each(0..4) {
    0 => _ = saved.levels.pop()
    1 => saved.outlines.symbols = repeats.squeeze_ids([0, 1, 2, 3, 4, 5])
    2 => saved.levels[0].sizes = repeats.squeeze_bytes([2 * overlap])
    else => saved.levels[0].sizes = repeats.squeeze_bytes([101])
  }

  expect saved.restore(edit own) fails Damaged {}
}
