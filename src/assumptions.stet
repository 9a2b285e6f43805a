// What the claims about a search's answers assume: that a build saved the true runs and samples of
// its text. index.tests checks that by these same definitions. `walks.reads_are_right` adds the
// segments that are read on other cores.
part of index

// Whether all that a call has read is right for the model's text.
pub spec fn Index.reads_are_right(self) -> Bool {
  is_layout_right(@layout, @model)
    and (every Index.cursor(_, _) returned cursor { @is_block_right(cursor) })
    and every Index.segment(_, number) returned segment { @is_segment_right(segment, number) }
}

pub spec fn is_layout_right(layout: Layout, model: Model) -> Bool {
  model.is_sorted()
    and layout.text_size == model.size()
    and every byte in model.text { layout.alphabet.has(byte) }
}

spec fn Index.is_block_right(self, cursor: Cursor) -> Bool { cursor.has_rows_of(@model, @layout) }

spec fn Cursor.has_rows_of(self, model: Model, layout: Layout) -> Bool {
  opaque

  Block { entries, targets, .. } = @block
  (every entry in 0..entries.size() {
    @row(entry + 1) <= model.size()
      and (every row in @row(entry)..@row(entry + 1) {
        model.symbol(row) == entries.symbols[entry]
      })
      and if @block.link(entry) is some(sample) {
        model.samples.get(sample) == model.position(@row(entry))
      }
  })
    and every column, symbol in layout.alphabet {
      column < targets.size and targets.get(column) == model.target(symbol, @from)
    }
}

// An entry's first row.
spec fn Cursor.row(self, entry: Int) -> Int { @from + @block.entries.total(entry, none) }

pub spec fn Index.is_segment_right(self, segment: Segment, number: Int) -> Bool {
  has_samples_of(segment, number, @model, @layout)
}

pub spec fn has_samples_of(segment: Segment, number: Int, model: Model, layout: Layout) -> Bool {
  opaque

  (start, firsts) = (number * span, segment.firsts)
  0 <= number < layout.carried.size
    and firsts.ascend()
    and (number == 0 or layout.carried.get(number) == model.jump(start - 1))
    and (every i in 0..firsts.size() {
      model.samples.get(layout.samples.get(number) + i) == start + firsts.mark(i)
        and segment.jumps.get(i) == model.jump(start + firsts.mark(i))
    })
    and every position in start..model.size() {
      if position < start + span {
        model.revision(position) == model.revision(start) + segment.cell_at(position)
          and if model.starts_run(position) {
            any i in 0..firsts.size() { start + firsts.mark(i) == position }
          }
      }
    }
}
