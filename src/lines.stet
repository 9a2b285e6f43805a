// Writes millions of lines that differ only in a number at their end.

// The lines are the first `size` bytes. The rest is room for stores that go past a line's end.
pub data Lines { buffer: List<u8> = [], size: Size = 0 }

const chunk_size = 32

// Adds a line for each offset, with the prefix and then the sum of the offset and the shift.
pub fn Lines.add(edit self, prefix: [u8], offsets: [u32], shift: Int) {
  @buffer.grow_to(@size + offsets.size * (prefix.size + chunk_size), 0)
  var padded = List.filled(prefix.size.round_up(chunk_size), u8(0))
  padded[..prefix.size].copy_from(prefix)

  edit buffer = @buffer[..]
  var at = @size
  for offset in offsets {
    for done in 0..padded.size by chunk_size {
      buffer[at + done..at + done + chunk_size].copy_from(padded[done..done + chunk_size])
    }

    at += prefix.size
    at += put_number(edit buffer[at..at + chunk_size], shift + offset)
  }

  @size = at
}

// Writes the number and a newline, and returns their size.
inline fn put_number(edit room: [u8], number: Int) -> Size {
  if not (0 < number < 100_000_000) {
    line = "{number}\n"
    room[..line.size].copy_from(line)
    return line.size
  }

  digits = u64(four_digits[number / 10_000]) | (u64(four_digits[number % 10_000]) << 32)
  zeros = digits.trailing_zeros() / 8
  room.store_le64(0, (digits | 0x3030_3030_3030_3030) >> (8 * zeros))
  room[8 - zeros] = '\n'
  9 - zeros
}

// Each number's digits, one to a byte, with the first in the lowest.
const four_digits = List.filled_by(10_000, n => {
  u32((n / 1000) | ((n / 100 % 10) << 8) | ((n / 10 % 10) << 16) | ((n % 10) << 24))
})
