test "a name is the title's words in lower case, with a hyphen between each two" {
  expect from_title("The Baby Rose") == "the-baby-rose"
  expect from_title("Butter #2 (short swing)") == "butter-2-short-swing"
  expect from_title("3-33-33") == "3-33-33"
  expect from_title("../../Up & Away") == "up-away"
  expect from_title("a_b\\c.txt") == "a-b-c-txt"
}

test "an apostrophe is dropped, and neither starts nor splits a run of other characters" {
  expect from_title("Mary’s Café Reel!") == "marys-café-reel"
  expect from_title("'Tis Rock 'n' Roll ' 2'") == "tis-rock-n-roll-2"
}

test "letters and digits of any alphabet are kept, with their accents" {
  expect from_title("ВАЛЬС") == "вальс"
  expect from_title("ΧΟΡΟΣ ٣") == "χορος-٣"
  expect from_title("Straße 踊り") == "straße-踊り"
  expect from_title("CAFE\u{301} Vie\u{323}\u{302}t") == "cafe\u{301}-vie\u{323}\u{302}t"
  expect from_title("हिंदी नृत्य") == "हिंदी-नृत्य"
}

test "a mark that isn't a letter's accent is like any other character" {
  expect from_title("I ❤\u{fe0f} Reels\u{fe0f}") == "i-reels"
  expect from_title("\u{301}a \u{301}b 1\u{301}½") == "a-b-1"
}

test "a title with no letter or digit has no name" {
  expect from_title(each("?!", "'’", "..", "/", "-", "\u{301}", "❤\u{fe0f}")) is none
}

test "any title with a letter or a digit has a name, which is its own name too" (title: Text) {
  has_word = title.chars.any(char => unicode.is_letter(char) or unicode.is_digit(char))
  expect (from_title(title) is not none) == has_word
  if from_title(title) is some(name) {
    expect from_title(name) == name and not name.has('/') and not name.has('.')
  }
}

type Picks = List<u8> where it.size <= 12

test "a plain title's name is its words, lowered and less apostrophes, with hyphens between" (
  picks: Picks,
) {
  alphabet = "aZ7 -/.'’".char_list()
  title = picks.map(pick => "{alphabet[pick % alphabet.size]}").join("")
  plain = title.lower_ascii().replace("'", "").replace("’", "")
  words = unicode.split_where(plain, char => char is not 'a'..='z' | '0'..='9')
  expect (from_title(title) else "") == words.filter(word => not word.is_empty()).join("-")
}
