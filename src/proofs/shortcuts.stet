part of shortcuts

proof fn ends_ascend(buckets: [u16], first: Int, second: Int) {
  require 0 <= first <= second < buckets.size
  require every b in 1..buckets.size { buckets[b - 1] <= buckets[b] }

  claim buckets[first] <= buckets[second]
}

proof fn buckets_have_own_gaps(meanings: [Meaning], buckets: [u16]) {
  require are_filed(meanings, buckets)
  require every b in 1..buckets.size { buckets[b - 1] <= buckets[b] }

  claim buckets[bucket_count] == meanings.size
  claim every bucket in 0..bucket_count {
    every gap in buckets[bucket]..buckets[bucket + 1] { bucket_of(meanings[gap]) == bucket }
  } by {
    if bucket_of(meanings[gap]) < bucket {
      ends_ascend(buckets, bucket_of(meanings[gap]) + 1, bucket)
    }
  }

  if meanings.size > 0 {
    ends_ascend(buckets, bucket_of(meanings[meanings.size - 1]) + 1, bucket_count)
  }
}

proof fn some_cell_has(cells: [Cell], count: Int, gap: Int, last: Int) {
  require divide_up(cells, count), 0 <= last < cells.size, 0 <= gap < cells[last].to

  claim any cell in cells { cell.from <= gap < cell.to }

  if gap < cells[last].from { some_cell_has(cells, count, gap, last - 1) }
}

pub proof fn Shortcuts.has_cell_for(self, gap: Int) {
  require 0 <= gap < @meanings.size

  claim any cell in @cells { cell.from <= gap < cell.to }

  some_cell_has(@cells, @meanings.size, gap, @cells.size - 1)
}
