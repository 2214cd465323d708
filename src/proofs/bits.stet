part of bits

spec fn word_at(words: [u64], index: Int) -> u64 { words.get(index) else 0 }

spec fn mask(width: Int) -> u64 {
  require 0 <= width <= 62

  u64((1 << width) - 1)
}

// The `width` bits of two neighboring words that come after the first `skipped`.
spec fn window(low: u64, high: u64, skipped: Int, width: Int) -> Int {
  require 0 <= skipped < 64, 0 <= width <= 62

  joined = if skipped + width > 64 {
    (low >> skipped) | (high <<% (64 - skipped))
  } else {
    low >> skipped
  }

  Int(joined & mask(width))
}

proof fn window_reads_back(low: u64, value: u64, used: Int, width: Int) {
  require 0 < used < 64, 0 <= width <= 62, low >> used == 0, value < 1 << width
  claim window(low | (value <<% used), value >> (64 - used), used, width) == value by { cases used }
}

proof fn fresh_word_reads_back(value: u64, high: u64, width: Int) {
  require 0 <= width <= 62, value < 1 << width
  claim window(value, high, 0, width) == value
}

proof fn masked_off(word: u64, added: u64, mask: u64) {
  require added & mask == 0
  claim (word | added) & mask == word & mask
}

proof fn shifts_distribute(a: u64, b: u64, count: Int) {
  require 0 <= count < 64
  claim (a | b) >> count == (a >> count) | (b >> count) by bits
  claim (a | b) <<% count == (a <<% count) | (b <<% count) by bits
}

proof fn low_word_stays(
  low: u64,
  high: u64,
  other: u64,
  value: u64,
  used: Int,
  skipped: Int,
  width: Int,
) {
  require 0 < used < 64, 0 <= skipped < 64, 0 <= width <= 62, skipped + width <= used
  claim window(low | (value <<% used), other, skipped, width) == window(low, high, skipped, width)

  added = (value <<% used) >> skipped
  shifts_distribute(low, value <<% used, skipped)
  masked_off(low >> skipped, added, mask(width))
}

proof fn high_word_stays(low: u64, high: u64, value: u64, used: Int, skipped: Int, width: Int) {
  require 0 < used < 64, 0 <= skipped < 64, 0 <= width <= 62, skipped + width <= 64 + used
  claim window(low, high | (value <<% used), skipped, width) == window(low, high, skipped, width)

  if skipped + width > 64 {
    added = (value <<% used) <<% (64 - skipped)
    shifts_distribute(high, value <<% used, 64 - skipped)
    masked_off((low >> skipped) | (high <<% (64 - skipped)), added, mask(width))
  }
}

// What a push does to the words.
spec fn is_pushed(before: [u64], size: Int, after: [u64], value: u64, width: Int) -> Bool {
  require size >= 0

  used = size % 64
  last = size / 64
  (every i in 0..last { word_at(after, i) == word_at(before, i) })
    and word_at(after, last)
      == if used == 0 { value } else { word_at(before, last) | (value <<% used) }
    and if used > 0 and used + width > 64 { word_at(after, last + 1) == value >> (64 - used) }
}

proof fn pushed_field_reads_back(before: Bits, after: Bits, value: u64, width: Width) {
  require value < 1 << width, is_pushed(before.words, before.size, after.words, value, width)
  claim after.number(before.size, width) == value

  if before.size % 64 > 0 {
    window_reads_back(word_at(before.words, before.size / 64), value, before.size % 64, width)
  } else {
    fresh_word_reads_back(value, word_at(after.words, before.size / 64 + 1), width)
  }
}

proof fn earlier_field_stays(
  before: Bits,
  after: Bits,
  value: u64,
  pushed: Width,
  at: Int,
  width: Int,
) {
  require is_pushed(before.words, before.size, after.words, value, pushed)
  require 0 <= at, 0 <= width <= 62, at + width <= before.size
  claim after.number(at, width) == before.number(at, width)

  used = before.size % 64
  low = word_at(before.words, at / 64)
  high = word_at(before.words, at / 64 + 1)
  if used > 0 and at / 64 == before.size / 64 {
    low_word_stays(low, high, word_at(after.words, at / 64 + 1), value, used, at % 64, width)
  } else if used > 0 and at / 64 + 1 == before.size / 64 {
    high_word_stays(low, high, value, used, at % 64, width)
  }
}

proof fn push_adds_one_field(before: Bits, after: Bits, value: u64, width: Width) {
  require value < 1 << width, is_pushed(before.words, before.size, after.words, value, width)
  require after.size == before.size + width
  claim after.number(before.size, width) == value
  claim after.starts_with(before)

  pushed_field_reads_back(before, after, value, width)
  prove every at in 0..=before.size {
    every size in 0..=62 {
      if at + size <= before.size { after.number(at, size) == before.number(at, size) }
    }
  } by {
    earlier_field_stays(before, after, value, width, at, size)
  }
}
