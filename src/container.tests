fn file_of(parts: [List<u8>]) -> List<u8> {
  var file = List<u8>()
  write(parts, piece => file.extend(piece))
  file
}

fn checked_part(file: [u8], number: Int) -> List<u8> {
  container = Container.open(:memory(file))
  container.check_while(() => container.part(number))
}

test "each part reads back, and there are no others" (parts: List<List<u8>>) {
  file = file_of(parts)
  for number, part in parts { expect checked_part(file, number) == part }
  expect checked_part(file, parts.size) fails Damaged {}
}

test "a change in any stripe is noticed, though the part that's wanted is sound" {
  var file = file_of([[1], List.filled(2 * stripe_size, 7)])
  expect checked_part(file, 0) == [1]
  file[each(20, stripe_size - 1, stripe_size, 2 * stripe_size)] ^= 1
  expect checked_part(file, 0) fails Damaged {}
}
