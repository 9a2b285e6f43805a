test "packed numbers read back" (numbers: List<Number>) {
  packed = Packed.of(numbers)
  expect List.filled_by(packed.size, i => packed.get(i)) == numbers
}

test "packed numbers read back at every width, and take that many bits" {
  width = each(1..=max_width)
  numbers: List<Number> = List.filled_by(64, i => if i % 3 == 0 { i % 2 } else { (1 << width) - 1 })
  packed = Packed.of(numbers)
  expect List.filled_by(packed.size, i => packed.get(i)) == numbers
  expect packed.bits.size == 8 * width + 8
}

fn check_ascending(numbers: [Number]) {
  column = Ascending.of(numbers)
  expect List.filled_by(column.size(), i => column.get(i)) == numbers
  for near in numbers + [0, (1 << max_width) - 1] {
    for limit in max(near - 1, 0)..=near + 1 {
      expect column.count_below(limit) == numbers.count(number => number < limit)
    }
  }
}

test "ascending numbers read back, and are counted as in a plain list" (numbers: List<Number>) {
  check_ascending(numbers.sorted())
}

test "crowded ascending numbers are counted as in a plain list, with repeats and empty buckets" (
  gaps: List<u8>,
) {
  set_time_limit(120s)
  var numbers = List<Number>(), number = 0
  for gap in gaps {
    for i in 0..5 { numbers.push(number + i / 2) }
    number += 2 + gap
  }

  check_ascending(numbers)
}

test "a number is found in the one range that has it" {
  bounds = Packed.of([2, 4, 4, 5])
  expect List.filled_by(6, number => bounds.range_with(number)) == [none, none, 0, 0, 2, none]
}
