// The rule on numbers goes by `number_key`, so only these tests would notice a mistake in it.

pub fn characters_with(property: Str) -> List<Char> {
  bounds = unicode.property_ranges(property) else panic("Unicode has no such property")
  var found = List<Char>()
  for range in bounds.chunks(2) {
    for code in range[0]..=range[1] {
      found.push(Char.of(u32(code)) else panic("it's a character"))
    }
  }

  found
}

test "nothing that leaves no mark on the page makes a number different" {
  number = "12(T)/27"
  for unseen in characters_with(each("White_Space", "Control", "Default_Ignorable_Code_Point")) {
    for at in [0, 2, number.size] {
      expect number_key("{number[..at]}{unseen}{number[at..]}") == number_key(number)
    }
  }
}

test "every capital, digit and sign makes a number different" {
  for seen in characters_with(each("Uppercase_Letter", "Number", "Punctuation", "Symbol")) {
    expect number_key("12{seen}") != number_key("12")
  }
}

// Unicode has a full-width twin for each printable character of ASCII, at a fixed distance.
pub fn full_width(ascii: Str) -> Text {
  var wide = ""
  for byte in ascii.bytes {
    wide.push_char(Char.of(u32(byte) + 0xfee0) else panic("it's a character"))
  }

  wide
}

test "a full-width digit, letter or sign is the same as its twin, and as no other" {
  for one in u8('!')..=u8('~') {
    for other in u8('!')..=u8('~') {
      (first, second) = (Text("{Char(one)}"), Text("{Char(other)}"))
      expect (number_key("12{full_width(first)}") == number_key("12{second}"))
        == first.equals_no_case_ascii(second)
    }
  }
}

test "a raised or circled digit isn't taken for an ordinary one" {
  expect number_key(each("1²", "1②")) != number_key("12")
}
