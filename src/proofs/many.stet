// Why the cores' walks, between them, visit each match of a common phrase once.
part of walks

spec fn Loaded.has_own_shortcuts(self) -> Bool {
  opaque

  @segment.starts.ascend()
    and shortcuts.have_own_gaps(@shortcuts.cells, @shortcuts.meanings, @segment.starts)
    and every meaning in @shortcuts.meanings {
      meaning.agrees_with(@segment, @number * span, @carried, @size)
    }
}

spec fn are_for(loaded: [Loaded], layout: Layout, size: Int) -> Bool {
  loaded.size == layout.carried.size and every number, here in loaded {
    here.number == number and here.carried == layout.carried.get(number) and here.size == size
  }
}

spec fn are_right(loaded: [Loaded], layout: Layout, model: Model) -> Bool {
  every number, here in loaded { has_samples_of(here.segment, number, model, layout) }
}

spec fn Course.is_right(self) -> Bool {
  is_layout_right(@layout, @model) and are_right(@loaded, @layout, @model)
}

spec fn Course.after_step(self, position: Number) -> Int {
  here = @loaded.get(position / span) else return 0
  @layout.around(
    position + here.segment.jump_at(position % span, @layout.carried.get(position / span))
  )
}

spec fn Walk.covers(self, model: Model, position: Int) -> Bool {
  is_in_rows(model, position, @first_row, @first_row + @count)
}

// How many of the walks have yet to visit the position.
spec fn pending(walks: [Walk], model: Model, position: Int) -> Int {
  walks.count(walk => walk.covers(model, position))
}

spec fn Walk.is_on_course(self, model: Model) -> Bool {
  @count == 0
    or (0 <= @first_row
      and @first_row + @count <= model.size()
      and model.locates(@position, @first_row + @count - 1))
}

spec fn are_on_course(walks: [Walk], model: Model) -> Bool {
  every walk in walks { walk.is_on_course(model) }
}

spec fn divide_rows(walks: [Walk], model: Model, from: Int, to: Int) -> Bool {
  are_on_course(walks, model) and every at: Size {
    pending(walks, model, at) == Int(is_in_rows(model, at, from, to))
  }
}

spec fn Course.is_covered_by(self, shares: [List<Walk>]) -> Bool {
  @is_right() and (every share in shares { are_on_course(share, @model) }) and every at: Size {
    shares.sum(share => pending(share, @model, at)) == Int(@model.has_match(@request.phrase, at))
  }
}

// Whether the offsets and the bits record just what was visited.
spec fn Found.is_valid(self, table: Shortcuts, wanted: Wanted) -> Bool {
  @gaps.size == word_count(table, wanted) and @records(table, wanted)
}

spec fn Found.records(self, table: Shortcuts, wanted: Wanted) -> Bool {
  opaque

  (every offset in @visited { offset < span }) and match wanted {
    :every_match => @offsets == @visited
    :one_per_revision => (every offset in @offsets { @visited.has(offset) })
      and (every gap, meaning in table.meanings {
        if is_in(@gaps, gap) {
          any offset in @visited { meaning.has(offset) }
        }
      })
      and every offset in @visited {
        @offsets.has(offset)
          or any gap, meaning in table.meanings { is_in(@gaps, gap) and meaning.has(offset) }
      }
  }
}

proof fn merging_is_valid(
  first: Found,
  second: Found,
  both: Found,
  table: Shortcuts,
  wanted: Wanted,
) {
  require first.records(table, wanted), second.records(table, wanted)
  require both.offsets == first.offsets + second.offsets,
    both.visited == first.visited + second.visited
  require every gap in 0..table.meanings.size {
    is_in(both.gaps, gap) == (is_in(first.gaps, gap) or is_in(second.gaps, gap))
  }

  claim both.records(table, wanted)
}

proof fn cells_stand_for(found: Found, offsets: [u32], here: Loaded, wanted: Wanted) {
  spec table = here.shortcuts
  spec starts = here.segment.starts

  require found.records(table, wanted), shortcuts.have_own_gaps(table.cells, table.meanings, starts)
  require found.offsets.is_prefix_of(offsets),
    wanted is :one_per_revision or offsets == found.offsets
  require every i in found.offsets.size..offsets.size {
    any cell in table.cells { cell.offset == offsets[i] and cell.has_any(found.gaps) }
  }

  require wanted is :every_match or every cell in table.cells {
    if cell.has_any(found.gaps) { offsets.has(cell.offset) }
  }

  claim stand_for(offsets, found.visited, starts, wanted)

  if wanted is :one_per_revision {
    prove every i, offset in offsets {
      offset < span
        and any met in found.visited { offset <= met and starts.rank(offset) == starts.rank(met) }
    } by {
      if i < found.offsets.size {
        prove found.visited.has(found.offsets[i])
      } else if table.cells.first_where(cell => cell.offset == offset and cell.has_any(found.gaps))
          is some(cell) {
        if range_list(cell.from, cell.to).first_where(gap => is_in(found.gaps, gap)) is some(gap) {
          if found.visited.first_where(met => table.meanings[gap].has(met)) is some(met) {
            prove offset <= met and starts.rank(offset) == starts.rank(met)
          }
        }
      }
    }

    prove every met in found.visited {
      any offset in offsets { offset < span and starts.rank(offset) == starts.rank(met) }
    } by {
      if found.offsets.has(met) {
        prove offsets.has(met)
      } else if range_list(0, table.meanings.size)
            .first_where(gap => is_in(found.gaps, gap) and table.meanings[gap].has(met))
          is some(gap) {
        table.has_cell_for(gap)
        if table.cells.first_where(cell => cell.from <= gap < cell.to) is some(cell) {
          prove cell.has_any(found.gaps)
          prove offsets.has(cell.offset)
            and cell.offset < span
            and starts.rank(cell.offset) == starts.rank(met)
        }
      }
    }
  }
}

spec fn Course.are_valid(self, found: [Found]) -> Bool {
  found.size == @loaded.size
    and every number, here in found { here.is_valid(@loaded[number].shortcuts, @request.wanted) }
}

// How often one core has visited the position.
spec fn times(found: [Found], position: Int) -> Int {
  if not (0 <= position < found.size * span) { return 0 }
  found[position / span].visited.count_of(u32(position % span))
}

// Whether each position of the walks that were started has been visited, or is still ahead.
spec fn Course.add_up(self, found: [Found], lanes: [Walk], started: [Walk]) -> Bool {
  every at: Size {
    times(found, at) + pending(lanes, @model, at) == pending(started, @model, at)
  }
}

spec fn Course.keep_total(
  self,
  found: [Found],
  lanes: [Walk],
  later_found: [Found],
  later_lanes: [Walk],
) -> Bool {
  every at: Size {
    times(later_found, at) + pending(later_lanes, @model, at)
      == times(found, at) + pending(lanes, @model, at)
  }
}

proof fn Course.step_keeps_total(
  self,
  found: [Found],
  lanes: [Walk],
  later_found: [Found],
  later_lanes: [Walk],
  lane: Int,
) {
  require @is_right(), are_on_course(lanes, @model), 0 <= lane < lanes.size == later_lanes.size
  require found.size == later_found.size == @loaded.size

  spec walk = lanes[lane]
  spec later = later_lanes[lane]
  spec number = walk.position / span

  require walk.position < @layout.text_size,
    later.count == walk.count - 1,
    later.first_row == walk.first_row
  require if @loaded[number].segment.firsts.ascend() {
    later.position == @after_step(walk.position)
  }

  require later_lanes == lanes.with_item_at(lane, later)
  require every k in 0..found.size { k == number or later_found[k].visited == found[k].visited }
  require later_found[number].visited == found[number].visited + [u32(walk.position % span)]

  claim are_on_course(later_lanes, @model) and @keep_total(found, lanes, later_found, later_lanes)

  row = walk.first_row + walk.count - 1
  jump_is_right(@loaded[number].segment, @model, @layout, row)
}

spec fn Course.has_walked(self, share: [Walk], found: [Found]) -> Bool {
  @are_valid(found)
    and if @is_right() and are_on_course(share, @model) {
      every at: Size { times(found, at) == pending(share, @model, at) }
    }
}

proof fn Course.same_totals(
  self,
  shares: [List<Walk>],
  by_core: [List<Found>],
  at: Size,
  count: Int,
) {
  require 0 <= count <= shares.size == by_core.size
  require every i, found in by_core { times(found, at) == pending(shares[i], @model, at) }

  claim by_core[..count].sum(found => times(found, at))
    == shares[..count].sum(share => pending(share, @model, at))

  if count > 0 { @same_totals(shares, by_core, at, count - 1) }
}

proof fn Course.visits_add_up(
  self,
  number: SegmentNumber,
  shares: [List<Walk>],
  by_core: [List<Found>],
  visited: [u32],
) {
  require @is_covered_by(shares), by_core.size == shares.size
  require every i, found in by_core { @has_walked(shares[i], found) }
  require every offset in 0..span {
    visited.count_of(u32(offset)) == by_core.sum(found => times(found, number * span + offset))
  }

  claim every offset in 0..span {
    visited.count_of(u32(offset)) == Int(@model.has_match(@request.phrase, number * span + offset))
  } by {
    @same_totals(shares, by_core, number * span + offset, shares.size)
  }
}

spec fn Course.is_cluster(self, one: Cluster, number: Int, shares: [List<Walk>]) -> Bool {
  one.start == number * span
    and one.is_in_order()
    and if @is_covered_by(shares) { @request.is_met_by(one.offsets, one.start, @model) }
}

proof fn match_is_listed(one: Cluster, at: Int, request: Request, model: Model) {
  require request.is_met_by(one.offsets, one.start, model), one.start <= at < one.start + span
  require model.has_match(request.phrase, at)

  claim not one.offsets.is_empty()
}

proof fn Course.nothing_is_dropped(self, all: [Cluster], places: Places, shares: [List<Walk>]) {
  require all.size == @loaded.size, every number, one in all { @is_cluster(one, number, shares) }
  require places.clusters == all.filter(one => not one.offsets.is_empty())

  claim places.are_in_order()
  claim if @is_covered_by(shares) { places.are_for(@model, @request.phrase, @request.wanted) }

  if @is_covered_by(shares) {
    prove every at in 0..@model.size() {
      if @model.has_match(@request.phrase, at) {
        any one in places.clusters { one.start == at / span * span }
      }
    } by {
      match_is_listed(all[at / span], at, @request, @model)
    }

    clusters_suffice(places, @request, @model)
  }
}
