import unicode

test "a name loses just the characters that Unicode says control direction" {
  bounds = unicode.property_ranges("Bidi_Control") else panic("Unicode has that property")
  for code in 0..0x1_0000 {
    c = Char.of(code) else continue
    is_control = bounds.chunks(2).any(range => range[0] <= code <= range[1])
    expect without_direction_marks("a{c}b") == if is_control { "ab" } else { "a{c}b" }
  }
}
