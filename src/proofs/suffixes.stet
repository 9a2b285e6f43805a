// Why checking neighbors shows that all the suffixes are in order.
part of suffixes

spec fn is_placed(order: [u32], places: [u32], start: Int) -> Bool {
  0 <= start < places.size and 0 < places[start] <= order.size and order[places[start] - 1] == start
}

spec fn is_step_up<T: Exact + Ordered>(text: [T], places: [u32], a: Int, b: Int) -> Bool {
  0 <= a < text.size
    and 0 <= b < text.size
    and places.size == text.size + 1
    and (text[a] < text[b] or (text[a] == text[b] and places[a + 1] < places[b + 1]))
}

spec fn passes<T: Exact + Ordered>(text: [T], order: [u32], places: [u32]) -> Bool {
  order.size == text.size
    and places.size == text.size + 1
    and places[text.size] == 0
    and (every start in order { start < text.size })
    and (every start in 0..text.size { is_placed(order, places, start) })
    and every i in 1..order.size { is_step_up(text, places, order[i - 1], order[i]) }
}

proof fn step_up_sorts<T: Exact + Ordered>(text: [T], order: [u32], places: [u32], a: Int, b: Int) {
  require passes(text, order, places), is_step_up(text, places, a, b)
  decreases text.size - a

  claim sorts_before(text, a, b)

  if not (text[a] < text[b]) {
    if a + 1 < text.size { step_up_sorts(text, order, places, a + 1, b + 1) }
  }
}

proof fn neighbors_suffice<T: Exact + Ordered>(text: [T], order: [u32], places: [u32]) {
  require passes(text, order, places)

  claim is_suffix_order(text, order)

  prove every j in 0..order.size {
    every i in 0..j { sorts_before(text, order[i], order[j]) }
  } by {
    step_up_sorts(text, order, places, order[i], order[j])
  }
}
