// The control characters and the direction marks are all below U+3000.
test "a reference's name is cleaned as the list's table cleans it" {
  for number in 0..0x3000 {
    character = Char.of(u32(number)) else panic("surrogates come later")
    name = "{character}a {character}"
    expect "{shown_reference(name)}\n" == unicode.format_table([[name]], [])
  }
}
