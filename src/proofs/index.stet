part of index

proof fn entry_has_targets(index: Index, cursor: Cursor, entry: Int, offset: Int, symbol: u8) {
  spec entries = cursor.block.entries

  require index.is_block_right(cursor),
    0 <= entry < entries.size(),
    0 <= offset <= entries.length(entry)
  decreases (entry, offset)

  claim index.model.target(symbol, cursor.row(entry) + offset)
    == index.model.target(symbol, cursor.from)
      + entries.total(entry, symbol)
      + if entries.symbols[entry] == symbol { offset } else { 0 }

  if offset > 0 {
    entry_has_targets(index, cursor, entry, offset - 1, symbol)
    entry_has_symbol(index, cursor, entry, cursor.row(entry) + offset - 1)
    index.model.next_target(symbol, cursor.row(entry) + offset - 1)
  } else if entry > 0 {
    entry_has_targets(index, cursor, entry - 1, entries.length(entry - 1), symbol)
  }
}

proof fn entry_has_symbol(index: Index, cursor: Cursor, entry: Int, row: Int) {
  spec entries = cursor.block.entries

  require index.is_block_right(cursor), 0 <= entry < entries.size()
  require cursor.row(entry) <= row < cursor.row(entry) + entries.length(entry)

  claim row < index.model.size() and index.model.symbol(row) == entries.symbols[entry]
}

proof fn spot_has_target(index: Index, cursor: Cursor, spot: Spot, symbol: u8) {
  spec entries = cursor.block.entries
  spec row = cursor.row(spot.entry) + spot.offset
  claim if index.is_block_right(cursor) and cursor.has_spot(spot, row) {
    row < index.model.size()
      and index.model.symbol(row) == entries.symbols[spot.entry]
      and index.model.target(symbol, row)
        == index.model.target(symbol, cursor.from)
          + entries.total(spot.entry, symbol)
          + if entries.symbols[spot.entry] == symbol { Int(spot.offset) } else { 0 }
  }

  if index.is_block_right(cursor) and cursor.has_spot(spot, row) {
    entry_has_targets(index, cursor, spot.entry, spot.offset, symbol)
  }
}

proof fn link_is_right(index: Index, cursor: Cursor, entry: Size) {
  require entry < cursor.block.entries.size()

  claim if index.is_block_right(cursor) and cursor.block.link(entry) is some(sample) {
    index.model.samples.get(sample) == index.model.position(cursor.row(entry))
  }
}

pub proof fn Index.anchor_locates(self, anchor: Anchor, segment: Segment, row: Int) {
  claim if @is_anchor_for(anchor, row)
      and @is_segment_right(segment, anchor.segment)
      and anchor.sample < segment.firsts.size() {
    @model.locates(
      anchor.segment * span + segment.firsts.mark(anchor.sample) + anchor.distance,
      row,
    )
  }
}

// The jump stays the same from `sampled`, which may be in an earlier segment, to the next mark.
proof fn jump_lasts(
  segment: Segment,
  number: Int,
  model: Model,
  layout: Layout,
  sampled: Int,
  offset: Int,
) {
  spec start = number * span

  require model.is_sorted(), has_samples_of(segment, number, model, layout)
  require -1 <= sampled <= offset < span, start + offset < model.size()
  require every i in 0..segment.firsts.size() { not (sampled < segment.firsts.mark(i) <= offset) }

  claim start + sampled >= 0 or sampled == offset
  claim model.jump(start + offset) == model.jump(start + sampled)

  if sampled < offset {
    jump_lasts(segment, number, model, layout, sampled, offset - 1)
    model.keeps_jump(start + offset)
  }
}

proof fn jump_is_saved(
  segment: Segment,
  number: Int,
  model: Model,
  layout: Layout,
  offset: Offset,
) {
  require model.is_sorted(), has_samples_of(segment, number, model, layout)
  require number * span + offset < model.size()

  claim 0 <= number < layout.carried.size and segment.firsts.ascend()
  claim segment.jump_at(offset, layout.carried.get(number)) == model.jump(number * span + offset)

  segments.rank_is_gap(segment.firsts, offset)
  segments.marks_ascend(segment.firsts)
  count = segment.firsts.rank(offset)
  sampled = if count > 0 { segment.firsts.mark(count - 1) } else { -1 }
  jump_lasts(segment, number, model, layout, sampled, offset)
}

// A step by the saved samples leads to the row before.
pub proof fn jump_is_right(segment: Segment, model: Model, layout: Layout, row: Int) {
  spec position = model.position(row)
  spec is_right = is_layout_right(layout, model)
    and 0 <= row < model.size()
    and has_samples_of(segment, position / span, model, layout)

  claim if is_right {
    0 <= position < model.size()
      and segment.firsts.ascend()
      and model.position(model.before(row)) == layout.around(
        position + segment.jump_at(position % span, layout.carried.get(position / span))
      )
  }

  if is_right {
    jump_is_saved(segment, position / span, model, layout, position % span)
  }
}

// The rows of one entry stay together after a step back.
proof fn detour_goes_on(
  index: Index,
  cursor: Cursor,
  spot: Spot,
  base: Int,
  detour: Detour,
  next: Detour,
) {
  spec entries = cursor.block.entries
  spec first_row = cursor.row(spot.entry) + spot.offset

  require index.model.is_sorted(), index.is_block_right(cursor), detour.is_right(index.model, base)
  require spot.entry < entries.size(), spot.offset + next.count <= entries.length(spot.entry)
  require detour.from <= first_row, first_row + next.count <= detour.from + detour.count
  require next.first - detour.first == first_row - detour.from, next.distance == detour.distance + 1
  require next.from == index.model.target(entries.symbols[spot.entry], first_row)

  claim next.is_right(index.model, base)

  prove every row in next.from..next.from + next.count {
    index.model.locates(
      index.model.position(row) + next.distance,
      base + next.first + row - next.from,
    )
  } by {
    own = first_row + row - next.from
    entry_has_targets(index, cursor, spot.entry, spot.offset, entries.symbols[spot.entry])
    entry_has_targets(
      index,
      cursor,
      spot.entry,
      own - cursor.row(spot.entry),
      entries.symbols[spot.entry],
    )
    entry_has_symbol(index, cursor, spot.entry, own)
    index.model.back_is_target(own)
  }
}
