type Near = Int where 0 <= it < 4 * span

test "the places in a range are those of a plain filter" (
  positions: List<Near>,
  start: Near,
  size: Near,
) {
  all = (positions + [start, span - 1, span]).sorted()
  var places = Places {}, found = List<Int>()
  for position in all { places.push(position) }
  places.each_within(start, size, (offsets, shift) => {
    for offset in offsets { found.push(start + shift + offset) }
  })

  expect found == all.filter(position => start <= position < start + size).map(near => Int(near))
  expect places.count_within(start, size) == found.size
}
