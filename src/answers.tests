type Near = Int where 0 <= it < 4 * span

test "the places in a range are those of a plain filter" (
  positions: List<Near>,
  start: Near,
  size: Near,
) {
  all = (positions + [start, span - 1, span]).sorted()
  var places = Places {}
  for position in all { places.push(position) }

  var finder = places.finder()
  for from in [Int(start), start + size + 1, start / 2] {
    var found = List<Int>()
    finder.each_within(from, size, (offsets, shift) => {
      for offset in offsets { found.push(from + shift + offset) }
    })

    expect found == all.filter(position => from <= position < from + size).map(near => Int(near))

    var other = places.finder()
    other.each_within(from, size, (_, _) => {})
    expect other.has_any_within(from, size) == (found.size > 0)
  }
}
