// Compact lists of numbers. They're read in the form in which they're saved, so an index takes no
// more memory than its file, and has nothing to rebuild when it's opened.
part proofs/columns

import bytes { Bytes }

// A number of this many bits can be read with one 64-bit load, wherever in a byte it starts.
const max_width = 56

pub type Number = Int where 0 <= it < 1 << max_width
type Width = Int where 1 <= it <= max_width

// Numbers of one width, lowest bit first. Spare bytes at the end make room for the last load.
pub type Packed { pub readonly size: Size, width: Width, bits: List<u8> }
  where bits.size == size * width / 8 + 8

pub Packed is Bytes

pub fn Packed.of(numbers: [Number]) -> Packed {
  claim result.size == numbers.size
  claim every i, number in numbers { result.get(i) == number }

  width = max(u64(numbers.max() else 0).bit_width(), 1)
  prove every number in numbers { low_bits(number, width) == number } by {
    prove number < 1 << width
  }

  pack(numbers, width)
}

// Keeps the low `width` bits of each number.
fn pack(numbers: [Number], width: Width) -> Packed {
  claim result.size == numbers.size
  claim every i, number in numbers { result.get(i) == low_bits(number, width) }

  var bits = List.filled(numbers.size * width / 8 + 8, u8(0)), pending = u64(0), pending_bits = 0
  for i, number in numbers {
    invariant bits.size == numbers.size * width / 8 + 8 and pending_bits == i * width % 8
    invariant pending == u64(bits[i * width / 8]) and pending < 1 << pending_bits
    invariant every k in 0..i { field(bits, k * width, width) == low_bits(numbers[k], width) }

    spec before = bits
    spec low = pending
    pending |= u64(low_bits(number, width)) << pending_bits
    bits.store_le64(i * width / 8, pending)
    proof word_takes_field(low, pending_bits, number, width)
    proof fields_are_kept(before, bits, i, width)

    pending >>= (pending_bits + width) / 8 * 8
    pending_bits = (pending_bits + width) % 8
  }

  packed = Packed { size: numbers.size, width, bits }
  prove every i in 0..numbers.size { packed.get(i) == field(packed.bits, i * width, width) }
  packed
}

fn low_bits(number: Int, width: Width) -> Number { number & ((1 << width) - 1) }

pub fn Packed.get(self, index: Int) -> Number {
  require 0 <= index < @size

  first_bit = index * @width
  low_bits(Int.wrap(@bits.load_le64(first_bit / 8) >> (first_bit % 8)), @width)
}

// Returns which range has the number, where range k is from item k up to item k + 1.
pub fn Packed.range_with(self, number: Number) -> Size? {
  claim if result is some(k) { k + 1 < @size and @get(k) <= number < @get(k + 1) }

  next = @search(0, @size, number + 1)
  if 0 < next < @size and @get(next - 1) <= number < @get(next) { next - 1 } else { none }
}

// Returns the first index in from..to whose number is at least `limit`, or else `to`. Those numbers
// have to be in ascending order.
fn Packed.search(self, from: Size, to: Size, limit: Int) -> Size {
  require from <= to <= @size

  claim from <= result <= to

  var low = from, high = to
  while low < high {
    middle = (low + high) / 2
    if @get(middle) < limit { low = middle + 1 } else { high = middle }
  }

  low
}

// Numbers in ascending order. They're grouped into buckets by their high bits, so only the low bits
// are stored for each, and a search goes straight to the right bucket.
pub type Ascending {
  low: Packed,
  buckets: Packed,  // The index at which each bucket starts, and then the number of numbers.
} where is_directory(buckets, low)

pub Ascending is Bytes

// The most numbers that a bucket has, on average.
const bucket_load = 8

fn is_directory(buckets: Packed, low: Packed) -> Bool {
  if not (2 <= buckets.size <= (1 << (max_width - low.width)) + 1) { return false }
  buckets.get(0) == 0
    and buckets.get(buckets.size - 1) == low.size
    and every i in 1..buckets.size { buckets.get(i - 1) <= buckets.get(i) <= low.size }
}

pub fn Ascending.of(numbers: [Number]) -> Ascending {
  require numbers.is_sorted()

  largest = numbers.last() else 0
  width = u64(largest / (numbers.size / bucket_load + 1)).bit_width().clamp(2, max_width) - 1
  var buckets = List<Number>()
  for i, number in numbers { buckets.grow_to((number >> width) + 1, i) }
  buckets.grow_to(1, 0)
  buckets.push(numbers.size)
  Ascending { low: pack(numbers, width), buckets: Packed.of(buckets) }
}

pub fn Ascending.size(self) -> Size { @low.size }

pub fn Ascending.get(self, index: Int) -> Number {
  require 0 <= index < @size()

  bucket = @buckets.search(1, @buckets.size - 1, index + 1) - 1
  prove (bucket + 1) << @low.width <= 1 << max_width
  (bucket << @low.width) + @low.get(index)
}

// Returns how many of the numbers are less than `limit`.
pub fn Ascending.count_below(self, limit: Int) -> Size {
  require limit >= 0

  claim result <= @size()

  bucket = limit >> @low.width
  if bucket >= @buckets.size - 1 { return @size() }
  @low.search(@buckets.get(bucket), @buckets.get(bucket + 1), low_bits(limit, @low.width))
}
