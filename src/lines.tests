test "no character of a name is a terminal's command or a space" {
  for code in 0x21..=0x10ffff {
    char = Char.of(u32(code)) else continue
    if char.is_unsafe_to_print() or char.is_space() { expect not is_fit_for_a_name(char) }
  }
}
