test "no name is blank, or unsafe to send to a terminal" {
  for code in u32(0)..=0x10ffff {
    if Char.of(code) is some(char) and (char.is_unsafe_to_print() or "{char}".is_blank()) {
      expect parse_name("a{char}b") fails _
    }
  }
}

test "a name may have just the letters, digits and accents of any script, and a few signs" {
  for code in u32(0)..=0x10ffff {
    char = Char.of(code) else continue
    is_sign = "_-./:@$+".chars.any(sign => sign == char)
    kind = unicode.category(char).label
    is_written = kind.starts_with("L") or kind is "Nd" | "Mn" | "Mc"
    if is_sign or (is_written and not unicode.is_default_ignorable(char)) {
      expect parse_name("a{char}b") == "a{char}b"
    } else {
      expect parse_name("a{char}b") fails _
    }
  }
}
