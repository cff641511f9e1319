// The rules go by `looks_blank`, so only these tests would notice a mistake in it.
import ../helpers/samples { characters_with }

test "text looks blank until it has something that can be seen" {
  for unseen in characters_with(each("White_Space", "Control", "Default_Ignorable_Code_Point")) {
    expect looks_blank("{unseen}") and looks_blank(" {unseen}\u{200e}")
    expect not looks_blank("{unseen}a") and not looks_blank("a{unseen}")
  }
}

test "no capital, digit or sign looks blank" {
  for seen in characters_with(each("Uppercase_Letter", "Number", "Punctuation", "Symbol")) {
    expect not looks_blank("{seen}")
  }
}

expect looks_blank("")
