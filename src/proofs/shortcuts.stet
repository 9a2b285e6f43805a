part of shortcuts

proof fn ends_ascend(buckets: [u16], first: Int, second: Int) {
  require 0 <= first <= second < buckets.size
  require every b in 1..buckets.size { buckets[b - 1] <= buckets[b] }

  claim buckets[first] <= buckets[second]
}

proof fn buckets_have_own_gaps(meanings: [Meaning], buckets: [u16]) {
  require are_filed(meanings, buckets)
  require every b in 1..buckets.size { buckets[b - 1] <= buckets[b] }

  claim buckets[bucket_count] == meanings.size
  claim every bucket in 0..bucket_count {
    every gap in buckets[bucket]..buckets[bucket + 1] { bucket_of(meanings[gap]) == bucket }
  } by {
    if bucket_of(meanings[gap]) < bucket {
      ends_ascend(buckets, bucket_of(meanings[gap]) + 1, bucket)
    }
  }

  if meanings.size > 0 {
    ends_ascend(buckets, bucket_of(meanings[meanings.size - 1]) + 1, bucket_count)
  }
}
