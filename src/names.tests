test "every letter is the same name in each of its cases" {
  bounds = unicode.property_ranges("Cased") else panic("Unicode has this property")
  for range in bounds.chunks(2) {
    for code in range[0]..=range[1] {
      letter = Char.of(u32(code)) else panic("a letter is a character")
      name = "{letter}"
      for twin in [unicode.upper(name), unicode.lower(name), "{unicode.title_char(letter)}"] {
        expect name_key(twin) == name_key(name)
      }
    }
  }
}
