part of index

proof fn entry_has_targets(index: Index, cursor: Cursor, entry: Int, offset: Int, symbol: u8) {
  spec entries = cursor.block.entries

  require index.is_block_right(cursor),
    0 <= entry < entries.size(),
    0 <= offset <= entries.length(entry)
  decreases (entry, offset)

  claim index.model.target(symbol, cursor.row(entry) + offset)
    == index.model.target(symbol, cursor.from)
      + entries.total(entry, symbol)
      + if entries.symbols[entry] == symbol { offset } else { 0 }

  if offset > 0 {
    entry_has_targets(index, cursor, entry, offset - 1, symbol)
    entry_has_symbol(index, cursor, entry, cursor.row(entry) + offset - 1)
    index.model.next_target(symbol, cursor.row(entry) + offset - 1)
  } else if entry > 0 {
    entry_has_targets(index, cursor, entry - 1, entries.length(entry - 1), symbol)
  }
}

proof fn entry_has_symbol(index: Index, cursor: Cursor, entry: Int, row: Int) {
  spec entries = cursor.block.entries

  require index.is_block_right(cursor), 0 <= entry < entries.size()
  require cursor.row(entry) <= row < cursor.row(entry) + entries.length(entry)

  claim row < index.model.size() and index.model.symbol(row) == entries.symbols[entry]

  prove row < cursor.row(entry + 1)
}

proof fn spot_has_target(index: Index, cursor: Cursor, spot: Spot, symbol: u8) {
  spec entries = cursor.block.entries
  spec row = cursor.row(spot.entry) + spot.offset
  claim if index.is_block_right(cursor) and cursor.has_spot(spot, row) {
    row < index.model.size()
      and index.model.symbol(row) == entries.symbols[spot.entry]
      and index.model.target(symbol, row)
        == index.model.target(symbol, cursor.from)
          + entries.total(spot.entry, symbol)
          + if entries.symbols[spot.entry] == symbol { Int(spot.offset) } else { 0 }
  }

  if index.is_block_right(cursor) and cursor.has_spot(spot, row) {
    entry_has_targets(index, cursor, spot.entry, spot.offset, symbol)
    entry_has_symbol(index, cursor, spot.entry, row)
  }
}
