// Text with nothing to see in it. The saved types only refuse what `is_blank` does, and can't be
// narrowed, since an older book may have a name or a number that's just a direction mark.
import calls
import unicode

// Control characters are among those that are unsafe to print.
pub fn leaves_a_mark(character: Char) -> Bool {
  not (character.is_space()
    or character.is_unsafe_to_print()
    or unicode.is_default_ignorable(character))
}

pub fn looks_blank(text: Str) -> Bool {
  // The rules on evidence and reasons call this too, so only this claim would notice them allowing
  // plain spaces.
  claim if text.is_blank() { result }

  for character in text.chars {
    if leaves_a_mark(character) { return false }
  }

  true
}

// `was` is what the field held, or none in a new row. Text that's left as it was is never refused.
pub fn check_can_be_seen(field: Str, text: Str, was: Text? = none) {
  claim succeeds == (was == text or not looks_blank(text))

  if was != text and looks_blank(text) {
    fail calls.invalid("This has only spaces and invisible characters.", field: field)
  }
}
