// A string of bits that holds numbers of any width, back to back and lowest bit first.
part proofs/bits

pub type Width = Int where 0 <= it <= 62

// The fewest bits that can tell this many choices apart.
pub fn width_for(choices: Size) -> Width {
  claim choices <= 1 << result
  claim result == 0 or choices > 1 << (result - 1)

  if choices == 0 { 0 } else { u64(choices - 1).bit_width() }
}

pub type Bits { words: List<u64> = [], pub readonly size: Size = 0 }
  // No word is wasted, and the bits past the end are 0.
  claim @words.size == (@size + 63) / 64
  claim @size % 64 == 0 or @words[@size / 64] >> (@size % 64) == 0

// The number in the `width` bits that start at bit `at`.
pub spec fn Bits.number(self, at: Int, width: Int) -> Int {
  opaque
  if at < 0 or not 0 <= width <= 62 { return 0 }
  window(word_at(@words, at / 64), word_at(@words, at / 64 + 1), at % 64, width)
}

// Whether every field of `earlier` reads the same here.
pub spec fn Bits.starts_with(self, earlier: Bits) -> Bool {
  earlier.size <= @size and every at in 0..=earlier.size {
    every width in 0..=62 {
      if at + width <= earlier.size { @number(at, width) == earlier.number(at, width) }
    }
  }
}

// Has room for `capacity` bits, so that a string of known size wastes no memory as it grows.
pub fn Bits.new(capacity: Size) -> Bits {
  claim result.size == 0

  var words = List<u64>()
  words.reserve(capacity.ceil_div(64))
  Bits { words }
}

pub inline fn Bits.push(edit self, value: Int, width: Width) {
  require 0 <= value < 1 << width
  claim @size == old @size + width
  claim @number(old @size, width) == value
  claim @starts_with(old self)

  if width == 0 { return }
  spec before = self
  used = @size % 64
  if used == 0 {
    @words.push(u64(value))
  } else {
    @words[@size / 64] |= u64(value) <<% used
    if used + width > 64 { @words.push(u64(value) >> (64 - used)) }
  }

  @size += width
  proof push_adds_one_field(before, self, u64(value), width)
}

// Returns the number in the `width` bits that start at bit `at`.
pub inline fn Bits.field(self, at: Int, width: Width) -> Int {
  require 0 <= at <= @size - width
  claim result == @number(at, width)
  claim 0 <= result < 1 << width
  claim never panics

  if width == 0 { return 0 }
  skipped = at % 64
  var word = @words[at / 64] >> skipped
  if skipped + width > 64 { word |= @words[at / 64 + 1] <<% (64 - skipped) }
  Int(word & ((u64(1) << width) - 1))
}
