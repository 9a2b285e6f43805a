// Why the offsets that a walk keeps are the places that were wanted.
part of walks

// Whether these offsets, in any order, are what's wanted of the segment that starts there.
spec fn Request.is_met_by(self, offsets: [u32], start: Int, model: Model) -> Bool {
  opaque

  match @wanted {
    :every_match => every offset in 0..span {
      offsets.count_of(u32(offset)) == Int(model.has_match(@phrase, start + offset))
    }
    :one_per_revision => (every offset in offsets {
      offset == no_match or answers.leads_to_match(model, @phrase, start + offset)
    })
      and every at in start..start + span {
        if model.has_match(@phrase, at) {
          any offset in offsets {
            offset < span and model.revision(start + offset) == model.revision(at)
          }
        }
      }
  }
}

proof fn tidying_keeps(
  offsets: [u32],
  sorted: [u32],
  size: Int,
  request: Request,
  start: Int,
  model: Model,
) {
  require is_permutation(sorted, offsets), 0 <= size <= sorted.size
  require every i in size..sorted.size { sorted[i] == no_match }

  claim if request.is_met_by(offsets, start, model) {
    request.is_met_by(sorted[..size], start, model)
  }
}

proof fn clusters_suffice(places: Places, request: Request, model: Model) {
  require places.are_in_order()
  require every one in places.clusters { request.is_met_by(one.offsets, one.start, model) }
  require every at in 0..model.size() {
    if model.has_match(request.phrase, at) {
      any one in places.clusters { one.start == at / span * span }
    }
  }

  claim places.are_for(model, request.phrase, request.wanted)
}

// Whether the kept offsets stand for the visited ones.
spec fn stand_for(kept: [u32], visited: [u32], starts: Marks, wanted: Wanted) -> Bool {
  (every offset in kept { offset < span or offset == no_match })
    and (every offset in visited { offset < span })
    and match wanted {
      :every_match => kept == visited
      :one_per_revision => (every offset in kept {
        offset == no_match
          or any met in visited { offset <= met and starts.rank(offset) == starts.rank(met) }
      })
        and every met in visited {
          any offset in kept { offset < span and starts.rank(offset) == starts.rank(met) }
        }
    }
}

// Whether each of the segment's cells is in one revision.
spec fn has_true_cells(starts: Marks, start: Int, model: Model) -> Bool {
  every offset in 0..span {
    if start + offset < model.size() {
      model.revision(start + offset) == model.revision(start) + starts.rank(offset)
    }
  }
}

proof fn visits_suffice(
  kept: [u32],
  visited: [u32],
  starts: Marks,
  start: Number,
  request: Request,
  model: Model,
) {
  require stand_for(kept, visited, starts, request.wanted), has_true_cells(starts, start, model)
  require every offset in 0..span {
    visited.count_of(u32(offset)) == Int(model.has_match(request.phrase, start + offset))
  }

  claim request.is_met_by(kept, start, model)

  prove every met in visited {
    model.has_match(request.phrase, start + met) and start + met < model.size()
  }
}

spec fn is_in_rows(model: Model, position: Int, from: Int, to: Int) -> Bool {
  0 <= position < model.size() and from <= model.row(position) < to
}

// Whether the walk has met just the positions of the rows from..to, once each.
spec fn have_visited(
  reached: Map<SegmentNumber, Reached>,
  index: Index,
  from: Int,
  to: Int,
) -> Bool {
  (every number, here in reached {
    index.is_segment_right(here.segment, number) and every offset in 0..span {
      here.visited.count_of(u32(offset))
        == Int(is_in_rows(index.model, number * span + offset, from, to))
    }
  })
    and every at: Number {
      if is_in_rows(index.model, at, from, to) { reached.has(at / span) }
    }
}

proof fn only_in_row(model: Model, row: Int) {
  require model.is_sorted(), 0 <= row < model.size()

  claim 0 <= model.position(row) < model.size()
  claim every at in 0..model.size() { (model.row(at) == row) == (at == model.position(row)) }
}

proof fn visits_one_more(
  before: Map<SegmentNumber, Reached>,
  after: Map<SegmentNumber, Reached>,
  index: Index,
  from: Int,
  to: Int,
) {
  spec position = index.model.position(from - 1)

  require index.model.is_sorted(), 0 < from <= to <= index.model.size(), 0 <= position < 1 << 56
  require have_visited(before, index, from, to)
  require every other: SegmentNumber {
    other == position / span or identical(after.get(other), before.get(other))
  }

  require after.get(position / span) is some(here)
    and index.is_segment_right(here.segment, position / span)
    and here.visited
      == (if before.get(position / span) is some(was) { was.visited } else { [] })
        + [u32(position % span)]

  claim have_visited(after, index, from - 1, to)

  only_in_row(index.model, from - 1)
}

spec fn are_complete(reached: Map<SegmentNumber, Reached>, model: Model, request: Request) -> Bool {
  model.size() < 1 << 56
    and (every number, here in reached { request.is_met_by(here.kept, number * span, model) })
    and every at in 0..model.size() {
      if model.has_match(request.phrase, at) { reached.has(at / span) }
    }
}

proof fn cells_are_true(segment: Segment, number: Int, model: Model, layout: Layout) {
  require has_samples_of(segment, number, model, layout)

  claim has_true_cells(segment.starts, number * span, model)
}

proof fn visited_all(
  reached: Map<SegmentNumber, Reached>,
  index: Index,
  matches: Matches,
  request: Request,
) {
  spec end = matches.from + matches.count

  require index.model.size() == index.layout.text_size, request.has_matches(matches, index.model)
  require have_visited(reached, index, matches.from, end)
  require every _, here in reached { here.is_valid(request.wanted) }

  claim are_complete(reached, index.model, request)

  index.model.matches_by_row(request.phrase, matches.from, end)
  prove every number, here in reached {
    request.is_met_by(here.kept, number * span, index.model)
  } by {
    cells_are_true(here.segment, number, index.model, index.layout)
    prove here.is_valid(request.wanted)
    visits_suffice(
      here.kept,
      here.visited,
      here.segment.starts,
      number * span,
      request,
      index.model,
    )
  }
}
