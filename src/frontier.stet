// The routers that a search has reached but not yet expanded, nearest first.
//
// This is a radix heap, which relies on a search never adding a router that's nearer than the last
// one it took. Bucket k holds the distances whose highest bit that differs from `floor` is bit
// k - 1. Adding needs no comparisons, and an item only ever moves to a lower bucket.
part proofs/frontier

import ./network { Router }

pub data Visit { distance: Int, router: Router }

pub type Frontier {
  buckets: List<List<Visit>>,
  occupied: u64 = 0,  // Bit k is set if bucket k has items. Bit 0 means nothing.
  floor: Int = 0,
  taken: Size = 0,  // How many of bucket 0's items have been handed out.
  arrives_sorted: Bool,
}
  claim @buckets.size == 64 and @taken <= @buckets[0].size and @floor >= 0
  claim every bucket in 1..64 {
    if not @buckets[bucket].is_empty() { not @arrives_sorted and has_bit(@occupied, bucket) }
  }
  claim every bucket in 1..64 {
    every visit in @buckets[bucket] { is_bucket(bucket, visit.distance, @floor) }
  }

// Whether the visit is waiting to be taken. The claims here say that none is lost or made up.
pub spec fn Frontier.has(self, visit: Visit) -> Bool {
  opaque
  is_waiting(@buckets, @taken, visit)
}

pub spec fn Frontier.is_empty(self) -> Bool {
  every visit: Visit { not @has(visit) }
}

// If all links have the same length, routers arrive in order, and bucket 0 serves as a plain queue.
pub fn Frontier.new(arrives_sorted: Bool) -> Frontier {
  claim result.is_empty()

  Frontier { buckets: List.filled(64, List<Visit>()), arrives_sorted }
}

pub inline fn Frontier.add(edit self, visit: Visit) {
  require visit.distance >= @floor
  claim every other: Visit { @has(other) == (other == visit or (old self).has(other)) }

  bucket = if @arrives_sorted { 0 } else { u64(visit.distance ^ @floor).bit_width() }
  @buckets[bucket].push(visit)
  @occupied |= u64(1) << bucket
}

pub inline fn Frontier.take_nearest(edit self) -> Visit? {
  claim every visit: Visit { (old self).has(visit) == (result == visit or @has(visit)) }
  claim if result is none { @is_empty() }

  if @taken == @buckets[0].size and not @refill() { return none }
  @taken += 1
  @buckets[0][@taken - 1]
}

// The router that will be taken after `skipped` others, if that's known yet.
pub inline fn Frontier.upcoming(self, skipped: Size) -> Router? {
  @buckets[0].get(@taken + skipped)?.router
}

// Makes it ready for a new search, and keeps its memory.
pub fn Frontier.clear(edit self) {
  claim @is_empty()

  for edit bucket in @buckets { bucket.clear() }
  @occupied = 0
  @floor = 0
  @taken = 0
}

// Moves the nearest items into bucket 0. Returns false if there are none.
fn Frontier.refill(edit self) -> Bool {
  proved require @taken == @buckets[0].size
  claim every visit: Visit { @has(visit) == (old self).has(visit) }
  claim if result { @taken < @buckets[0].size } else { @is_empty() }

  @buckets[0].clear()
  @taken = 0
  @occupied &= ~u64(1)
  if @occupied == 0 { return false }

  lowest = @occupied.trailing_zeros()
  @occupied &= @occupied - 1
  var visits = replace(edit @buckets[lowest], [])
  floor = visits.min_by(visit => visit.distance)?.distance else panic("the bucket is occupied")
  proof floor_moves(@buckets, visits, lowest, @floor, floor)
  @floor = floor
  spec rest = self
  for done, visit in visits {
    invariant @floor == floor
      and @taken == 0
      and @buckets[lowest].is_empty()
      and not @arrives_sorted
    invariant every other: Visit {
      @has(other) == (rest.has(other) or visits[..done].has(other))
    }

    invariant every i in 0..done {
      if visits[i].distance == floor { not @buckets[0].is_empty() }
    }

    @add(visit)
  }

  // The bucket gets its memory back.
  visits.clear()
  @buckets[lowest] = visits
  true
}
