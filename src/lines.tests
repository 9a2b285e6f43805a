test "lines are those of plain formatting" (prefix: Text, drawn: List<u32>) {
  shift = each(0, 1, 1 << 40)
  offsets = drawn + List.filled_by(10, digits => u32(10.pow(digits) - 1))
  var lines = Lines {}
  lines.add(prefix, offsets, shift)
  lines.add(prefix.repeat(9), offsets, shift)
  expected = [prefix, prefix.repeat(9)].flat_map(start => offsets.map(n => "{start}{shift + n}\n"))
  expect lines.buffer[..lines.size] == expected.join("").bytes
}
