// Text with nothing to see in it. The saved types only refuse what `is_blank` does, and can't be
// narrowed, since an older book may have a name or a number that's just a direction mark.
import unicode

// Control characters are among those that are unsafe to print.
pub fn leaves_a_mark(character: Char) -> Bool {
  not (character.is_space()
    or character.is_unsafe_to_print()
    or unicode.is_default_ignorable(character))
}

pub fn looks_blank(text: Str) -> Bool {
  for character in text.chars {
    if leaves_a_mark(character) { return false }
  }

  true
}
