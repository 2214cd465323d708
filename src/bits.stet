// A string of bits that holds numbers of any width, back to back and lowest bit first.

pub type Width = Int where 0 <= it <= 62

// The fewest bits that can tell this many choices apart.
pub fn width_for(choices: Size) -> Width {
  claim choices <= 1 << result
  claim result == 0 or choices > 1 << (result - 1)

  if choices == 0 { 0 } else { u64(choices - 1).bit_width() }
}

pub type Bits { words: List<u64> = [], pub readonly size: Size = 0 }
  // No word is wasted, and the bits past the end are 0.
  claim @words.size == (@size + 63) / 64
  claim @size % 64 == 0 or @words[@size / 64] >> (@size % 64) == 0

// Has room for `capacity` bits, so that a string of known size wastes no memory as it grows.
pub fn Bits.new(capacity: Size) -> Bits {
  var words = List<u64>()
  words.reserve(capacity.ceil_div(64))
  Bits { words }
}

pub inline fn Bits.push(edit self, value: Int, width: Width) {
  require 0 <= value < 1 << width
  claim @size == old @size + width
  tested claim @field(old @size, width) == value

  if width == 0 { return }
  used = @size % 64
  if used == 0 {
    @words.push(u64(value))
  } else {
    @words[@size / 64] |= u64(value) <<% used
    if used + width > 64 { @words.push(u64(value) >> (64 - used)) }
  }

  @size += width
}

// Returns the number in the `width` bits that start at bit `at`.
pub inline fn Bits.field(self, at: Int, width: Width) -> Int {
  require 0 <= at <= @size - width

  if width == 0 { return 0 }
  skipped = at % 64
  var word = @words[at / 64] >> skipped
  if skipped + width > 64 { word |= @words[at / 64 + 1] <<% (64 - skipped) }
  Int(word & ((u64(1) << width) - 1))
}
