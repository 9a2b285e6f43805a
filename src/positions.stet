// The limit on the text's size, and so on every position, row, length and jump in it.

// This can't simply be raised. `shards.Rows` and `packing.Sample` keep such a number in a u32 and a
// byte, and the pieces that an index has saved were cut by hashes that fill the rest of a u64.
pub const position_bits = 40
pub const position_mask = (1 << position_bits) - 1

// It includes the terminator.
pub type TextSize = Int where 1 <= it < 1 << position_bits
