// The rule on numbers goes by `number_key`, so only these tests would notice a mistake in it.

fn characters_with(property: Str) -> List<Char> {
  bounds = unicode.property_ranges(property) else panic("Unicode has no such property")
  var found = List<Char>()
  for range in bounds.chunks(2) {
    for code in range[0]..=range[1] {
      found.push(Char.of(u32(code)) else panic("it's a character"))
    }
  }

  found
}

test "nothing that leaves no mark on the page makes a number different" {
  number = "12(T)/27"
  for unseen in characters_with(each("White_Space", "Control", "Default_Ignorable_Code_Point")) {
    for at in [0, 2, number.size] {
      expect number_key("{number[..at]}{unseen}{number[at..]}") == number_key(number)
    }
  }
}

test "every capital, digit and sign makes a number different" {
  for seen in characters_with(each("Uppercase_Letter", "Number", "Punctuation", "Symbol")) {
    expect number_key("12{seen}") != number_key("12")
  }
}
