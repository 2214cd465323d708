expect [0, 1, 2, 3, 4, 5, 1024, 1025].map(n => width_for(n)) == [0, 0, 1, 2, 2, 3, 10, 11]

test "the bits match a plain list of them, and read back" (fields: List<(u64, Width)>) {
  values = fields.map(((noise, width)) => Int(noise % (u64(1) << width)))
  var bits = Bits(0), plain = List<Int>(), starts = List<Int>()
  for i, (_, width) in fields {
    starts.push(plain.size)
    bits.push(values[i], width)
    for bit in 0..width { plain.push((values[i] >> bit) & 1) }
  }

  expect bits.size == plain.size and bits.words.size == plain.size.ceil_div(64)
  for at, bit in plain { expect bits.field(at, 1) == bit }
  for i, (_, width) in fields { expect bits.field(starts[i], width) == values[i] }
}

test "every width at every place in a word leaves its neighbors alone" {
  for offset in 0..=64 {
    for width in 0..=62 {
      var bits = Bits(0)
      for _ in 0..offset { bits.push(0, 1) }
      bits.push((1 << width) - 1, width)
      bits.push(0, 1)
      expect bits.field(offset, width) == (1 << width) - 1 and bits.field(offset + width, 1) == 0
      expect offset == 0 or bits.field(offset - 1, 1) == 0
    }
  }
}
