// Why the buckets and the low bits together are a list in ascending order.
part of segments

proof fn marks_in_bucket(marks: Marks, bucket: Int) {
  require 0 <= bucket < bucket_count

  claim every i in 0..marks.size() {
    if marks.ascend() {
      if i < marks.buckets[bucket] {
        marks.mark(i) < bucket << bucket_bits
      } else if i < marks.buckets[bucket + 1] {
        marks.mark(i) == (bucket << bucket_bits) + low_at(marks.lows, i)
      } else {
        marks.mark(i) >= (bucket + 1) << bucket_bits
      }
    }
  }
}

proof fn two_marks_ascend(marks: Marks, first: Int, second: Int) {
  require marks.ascend(), 0 <= first <= second < marks.size()

  claim marks.mark(first) <= marks.mark(second)

  if first < second { two_marks_ascend(marks, first, second - 1) }
}

pub proof fn marks_ascend(marks: Marks) {
  claim every j in 0..marks.size() {
    every i in 0..j {
      if marks.ascend() { marks.mark(i) <= marks.mark(j) }
    }
  } by {
    two_marks_ascend(marks, i, j)
  }
}

proof fn count_in_gap(marks: Marks, offset: Int, count: Int, size: Int) {
  require marks.is_gap(offset, offset + 1, count), 0 <= size <= marks.size()

  claim range_list(0, size).count(i => marks.mark(i) <= offset) == min(size, count)

  if size > 0 { count_in_gap(marks, offset, count, size - 1) }
}

proof fn ranks_in_gap(marks: Marks, from: Int, to: Int, count: Int) {
  claim every offset in from..to {
    if marks.is_gap(from, to, count) { marks.rank(offset) == count }
  } by {
    count_in_gap(marks, offset, count, marks.size())
  }
}

proof fn gap_between(marks: Marks, count: Int, from: Int, to: Int) {
  require 0 <= count <= marks.size()

  claim if marks.ascend()
      and (count == 0 or marks.mark(count - 1) == from)
      and (count == marks.size() or marks.mark(count) == to) {
    every offset in from..to { marks.rank(offset) == count }
  }

  marks_ascend(marks)
  ranks_in_gap(marks, from, to, count)
}

proof fn marks_hold(marks: Marks, offsets: [Offset]) {
  require marks.size() == offsets.size, marks.buckets[0] == 0
  require every j in 0..offsets.size {
    every i in 0..j { offsets[i] <= offsets[j] }
  }

  require every k, offset in offsets {
    0 <= offset < span
      and low_at(marks.lows, k) == offset % (1 << bucket_bits)
      and k < marks.buckets[(offset >> bucket_bits) + 1]
  }

  require every b in 0..bucket_count {
    marks.buckets[b + 1] == 0 or offsets[marks.buckets[b + 1] - 1] >> bucket_bits <= b
  }

  claim marks.holds(offsets)

  prove every b in 0..bucket_count {
    every k in marks.buckets[b]..marks.buckets[b + 1] { offsets[k] >> bucket_bits == b }
  }
}

proof fn find_gap(marks: Marks, offset: Int, count: Int) {
  require marks.ascend(), 0 <= count <= marks.size()
  require count == marks.size() or offset < marks.mark(count)

  claim marks.is_gap(offset, offset + 1, marks.rank(offset))

  if count > 0 and offset < marks.mark(count - 1) {
    find_gap(marks, offset, count - 1)
  } else {
    marks_ascend(marks)
    count_in_gap(marks, offset, count, marks.size())
  }
}

pub proof fn rank_is_gap(marks: Marks, offset: Int) {
  require marks.ascend()

  claim marks.is_gap(offset, offset + 1, marks.rank(offset))

  find_gap(marks, offset, marks.size())
}
