// Why a finder skips no place that's wanted, and why a revision has a place just if it has a match.
part of answers

spec fn has_place(clusters: [Cluster], position: Int) -> Bool {
  any cluster in clusters {
    any offset in cluster.offsets { cluster.start + offset == position }
  }
}

spec fn ascend(clusters: [Cluster]) -> Bool {
  (every cluster in clusters { cluster.is_in_order() }) and every j in 0..clusters.size {
    every i in 0..j { clusters[i].start < clusters[j].start }
  }
}

spec fn Rest.has(self, position: Int) -> Bool {
  (any offset in @offsets { @start + offset == position }) or has_place(@later, position)
}

spec fn Rest.has_all_from(self, places: Places, from: Int) -> Bool {
  @offsets.is_sorted()
    and (every offset in @offsets { offset < span })
    and ascend(@later)
    and (every cluster in @later { @start + span <= cluster.start })
    and every at: Int {
      if at >= from { @has(at) == places.has(at) }
    }
}

// The same, with none before it in the current cluster.
spec fn Rest.is_from(self, places: Places, from: Int) -> Bool {
  @has_all_from(places, from) and every offset in @offsets { @start + offset >= from }
}

spec fn Rest.is_at_a_place(self) -> Bool { @offsets.size > 0 or @later.size == 0 }

proof fn first_is_least(rest: Rest, places: Places, from: Number, to: Int) {
  claim if rest.is_from(places, from) and rest.is_at_a_place() {
    places.has_any(from, to) == (rest.offsets.size > 0 and rest.start + rest.offsets[0] < to)
  }

  if rest.is_from(places, from) and rest.offsets.size > 0 {
    prove rest.has(rest.start + rest.offsets[0])
  }
}

// So the report's test of each revision gives what a search of its text would.
pub proof fn a_place_means_a_match(
  places: Places,
  model: Model,
  phrase: [u8],
  start: Size,
  end: Size,
) {
  require places.are_for(model, phrase, :one_per_revision), model.is_revision(start, end)
  require phrase.size > 0, not phrase.has(cutter.separator)

  claim places.has_any(start, end)
    == any at in 0..end - start { appears_at(model.text[start..end], phrase, at) }

  model.matches_in_revision(phrase, start, end)

  if range_list(start, end).first_where(at => model.has_match(phrase, at)) is some(at) {
    prove every place: Size {
      if places.has(place) and model.revision(place) == model.revision(at) {
        places.has_any(start, end)
      }
    }
  }
}
