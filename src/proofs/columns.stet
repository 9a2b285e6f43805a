// Why storing a word leaves the numbers before it alone.
part of columns

// The number that starts at this bit.
spec fn field(bits: [u8], first_bit: Int, width: Width) -> Int {
  opaque

  if not (0 <= first_bit and first_bit / 8 + 8 <= bits.size) { return 0 }
  low_bits(Int.wrap(bits.load_le64(first_bit / 8) >> (first_bit % 8)), width)
}

proof fn word_takes_field(low: u64, used: Int, number: Number, width: Width) {
  require 0 <= used < 8, low < u64(1) << used

  spec word = low | (u64(low_bits(number, width)) <<% used)
  claim low_bits(Int.wrap(word >> used), width) == low_bits(number, width) by bits
  claim word & ((u64(1) << used) - 1) == low by bits
  claim word >> ((used + width) / 8 * 8) < u64(1) << ((used + width) % 8) by bits
}

proof fn same_low_bits(a: u64, b: u64, bytes: Int, used: Int, shift: Int, width: Width) {
  require 0 <= bytes < 8, 0 <= used < 8, 0 <= shift < 8, shift + width <= 8 * bytes + used
  require every k in 0..8 { k >= bytes or byte_of(a, k) == byte_of(b, k) }
  require (u64(byte_of(a, bytes)) ^ u64(byte_of(b, bytes))) & ((u64(1) << used) - 1) == 0

  claim low_bits(Int.wrap(a >> shift), width) == low_bits(Int.wrap(b >> shift), width) by bits
}

proof fn field_is_kept(before: [u8], after: [u8], end: Int, first_bit: Int, width: Width) {
  require 0 <= first_bit, first_bit + width <= end, end / 8 + 8 <= before.size == after.size
  require every k in 0..end / 8 { before[k] == after[k] }
  require (u64(before[end / 8]) ^ u64(after[end / 8])) & ((u64(1) << (end % 8)) - 1) == 0

  claim field(after, first_bit, width) == field(before, first_bit, width)

  at = first_bit / 8
  if at + 8 <= end / 8 {} else {
    loaded_word_has_bytes(before, at)
    (a, b) = (before.load_le64(at), after.load_le64(at))
    same_low_bits(a, b, end / 8 - at, end % 8, first_bit % 8, width)
  }
}

proof fn fields_are_kept(before: [u8], after: [u8], count: Int, width: Width) {
  spec end = count * width

  require count >= 0, end / 8 + 8 <= before.size == after.size
  require every k in 0..end / 8 { before[k] == after[k] }
  require after.load_le64(end / 8) & ((u64(1) << (end % 8)) - 1) == u64(before[end / 8])

  claim every k in 0..count {
    field(after, k * width, width) == field(before, k * width, width)
  }

  loaded_word_has_bytes(after, end / 8)
  prove every k in 0..count {
    field(after, k * width, width) == field(before, k * width, width)
  } by {
    field_is_kept(before, after, end, k * width, width)
  }
}
