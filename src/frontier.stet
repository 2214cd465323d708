// The routers that a search has reached but not yet expanded, nearest first.
//
// This is a radix heap, which relies on a search never adding a router that's nearer than the last
// one it took. Bucket k holds the distances whose highest bit that differs from `floor` is bit
// k - 1. Adding needs no comparisons, and an item only ever moves to a lower bucket.
import ./network { Router }

pub data Visit { distance: Int, router: Router }

pub type Frontier {
  buckets: List<List<Visit>>,
  occupied: u64 = 0,  // Bit k is set if bucket k has items. Bit 0 means nothing.
  floor: Int = 0,
  taken: Size = 0,  // How many of bucket 0's items have been handed out.
  arrives_sorted: Bool,
}

// If all links have the same length, routers arrive in order, and bucket 0 serves as a plain queue.
pub fn Frontier.new(arrives_sorted: Bool) -> Frontier {
  Frontier { buckets: List.filled(64, List<Visit>()), arrives_sorted }
}

pub inline fn Frontier.add(edit self, visit: Visit) {
  require visit.distance >= @floor

  bucket = if @arrives_sorted { 0 } else { u64(visit.distance ^ @floor).bit_width() }
  @buckets[bucket].push(visit)
  @occupied |= u64(1) << bucket
}

pub inline fn Frontier.take_nearest(edit self) -> Visit? {
  if @taken == @buckets[0].size and not @refill() { return none }
  @taken += 1
  @buckets[0][@taken - 1]
}

// The router that will be taken after `skipped` others, if that's known yet.
pub inline fn Frontier.upcoming(self, skipped: Size) -> Router? {
  @buckets[0].get(@taken + skipped)?.router
}

// Makes it ready for a new search, and keeps its memory.
pub fn Frontier.clear(edit self) {
  for edit bucket in @buckets { bucket.clear() }
  @occupied = 0
  @floor = 0
  @taken = 0
}

// Moves the nearest items into bucket 0. Returns false if there are none.
fn Frontier.refill(edit self) -> Bool {
  @buckets[0].clear()
  @taken = 0
  @occupied &= ~u64(1)
  if @occupied == 0 { return false }

  lowest = @occupied.trailing_zeros()
  @occupied &= @occupied - 1
  var floor = Int.max_value()
  for visit in @buckets[lowest] { floor = min(floor, visit.distance) }
  @floor = floor
  for i in 0..@buckets[lowest].size { @add(@buckets[lowest][i]) }
  @buckets[lowest].clear()
  true
}
