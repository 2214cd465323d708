part of frontier

spec fn is_waiting(buckets: [List<Visit>], taken: Int, visit: Visit) -> Bool {
  any bucket in 0..buckets.size {
    any i in 0..buckets[bucket].size { buckets[bucket][i] == visit and (bucket > 0 or i >= taken) }
  }
}

spec fn bucket_for(distance: Int, floor: Int) -> Int {
  require 0 <= distance <= Int.max_value(), 0 <= floor <= Int.max_value()

  u64(distance ^ floor).bit_width()
}

spec fn is_bucket(bucket: Int, distance: Int, floor: Int) -> Bool {
  0 <= floor <= distance <= Int.max_value() and bucket_for(distance, floor) == bucket
}

proof fn buckets_compare(old_floor: Int, floor: Int, distance: Int) {
  require 0 <= old_floor < floor <= Int.max_value(), old_floor <= distance <= Int.max_value()
  claim if bucket_for(distance, old_floor) == bucket_for(floor, old_floor) {
    bucket_for(distance, floor) < bucket_for(floor, old_floor)
  } by bits

  claim if bucket_for(distance, old_floor) > bucket_for(floor, old_floor) {
    floor < distance and bucket_for(distance, floor) == bucket_for(distance, old_floor)
  }

  highest_bit_stays(u64(distance ^ old_floor), u64(floor ^ old_floor))
  prove u64(distance ^ old_floor) ^ u64(floor ^ old_floor) == u64(distance ^ floor) by bits
}

proof fn highest_bit_stays(a: u64, b: u64) {
  claim if a.bit_width() > b.bit_width() { (a ^ b).bit_width() == a.bit_width() } by bits
}

// When the floor rises into the lowest bucket, that one's visits move down, and the others stay.
proof fn floor_moves(
  buckets: [List<Visit>],
  visits: [Visit],
  lowest: Int,
  old_floor: Int,
  floor: Int,
) {
  require buckets.size == 64, 0 < lowest < 64, is_bucket(lowest, floor, old_floor)
  require every visit in visits { is_bucket(lowest, visit.distance, old_floor) }
  require every bucket in 1..64 {
    every visit in buckets[bucket] {
      bucket > lowest and is_bucket(bucket, visit.distance, old_floor)
    }
  }

  claim every visit in visits { bucket_for(visit.distance, floor) < lowest } by {
    buckets_compare(old_floor, floor, visit.distance)
  }

  claim every bucket in 1..64 {
    every visit in buckets[bucket] { is_bucket(bucket, visit.distance, floor) }
  } by {
    buckets_compare(old_floor, floor, visit.distance)
  }
}
