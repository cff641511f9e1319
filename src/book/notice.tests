// The rule on numbers goes by `number_key`, so only these tests would notice a mistake in it.
import ../helpers/samples { characters_with, full_width }

test "nothing that leaves no mark on the page makes a number different" {
  number = "12(T)/27"
  for unseen in characters_with(each("White_Space", "Control", "Default_Ignorable_Code_Point")) {
    for at in [0, 2, number.size] {
      expect number_key("{number[..at]}{unseen}{number[at..]}") == number_key(number)
    }
  }
}

test "every capital, digit and sign makes a number different" {
  for seen in characters_with(each("Uppercase_Letter", "Number", "Punctuation", "Symbol")) {
    expect number_key("12{seen}") != number_key("12")
  }
}

test "a full-width digit, letter or sign is the same as its twin, and as no other" {
  for one in u8('!')..=u8('~') {
    for other in u8('!')..=u8('~') {
      (first, second) = (Text("{Char(one)}"), Text("{Char(other)}"))
      expect (number_key("12{full_width(first)}") == number_key("12{second}"))
        == first.equals_no_case_ascii(second)
    }
  }
}

test "a raised or circled digit isn't taken for an ordinary one" {
  expect number_key(each("1²", "1②")) != number_key("12")
}
