// The name that a dance is filed under, which comes from its title.
import unicode

// Returns the title's words in lower case with hyphens between them, or none if it has no letter or
// digit.
pub fn from_title(title: Str) -> Text? {
  // No name can lead to another folder.
  claim if result is some(name) { is_plain(name) and not name.is_empty() }

  var name = "", is_in_word = false, is_on_letter = false
  for char in unicode.lower(title).chars {
    if char is '\'' | '’' { continue }

    is_on_letter = unicode.is_letter(char) or (is_on_letter and is_accent(char))
    is_kept = is_on_letter or unicode.is_digit(char)
    if is_kept {
      if not is_in_word and not name.is_empty() { name.push('-') }
      name.push_char(char)
    }

    is_in_word = is_kept
  }

  if name.is_empty() { none } else { name }
}

pub spec fn is_plain(name: Str) -> Bool {
  every byte in name.bytes { byte is not '/' | '\\' | '.' }
}

// This covers the vowel signs of scripts such as Devanagari. An invisible mark, such as the one
// that asks for an emoji, would make a name that can't be typed as it looks.
fn is_accent(char: Char) -> Bool {
  unicode.category(char) is :nonspacing_mark | :spacing_mark
    and not unicode.is_default_ignorable(char)
}
