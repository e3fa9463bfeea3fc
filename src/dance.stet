// A dance as it's written down.
import unicode
import ./figures { Figure }
import ./formation { LineUp }

// A title is one line of a calling card.
pub type Title = Text
  where not it.is_empty() and it == unicode.trim(it) and it.chars.all(is_allowed_in_title)

// A note is a line that the caller has added to the card, with the mark that it begins with.
pub type Note = Text
  where it.first_bytes(note_mark.size).equals_no_case_ascii(note_mark)
    and it == unicode.trim(it)
    and not it.has('\n')

const note_mark = "Note:"

pub data Dance {
  title: Title = "Untitled",
  line_up: LineUp = :improper,
  figures: List<Figure> = [],
  notes: List<Note> = [],
}

// Tells apart the dances that are composed in one run of the program, whatever their titles. A
// dance keeps its id however it's edited.
pub type DanceId = Size

// The dance that the program starts with.
pub const first_id: DanceId = 0

// Some editors put this at the start of a file, which is where a card has its title.
const byte_order_mark = '\u{feff}'

fn is_allowed_in_title(char: Char) -> Bool {
  not char.is_unsafe_to_print() and char != byte_order_mark
}

// Makes a title of what someone wrote, or returns none if that's blank.
pub fn title_from(written: Str) -> Title? {
  var line = ""
  for char in written.chars {
    line.push_char(if is_allowed_in_title(char) { char } else { ' ' })
  }

  Title.of(unicode.trim(line))
}

expect title_from("  Two\nlines ") == "Two lines"
expect title_from(" \t") is none
expect title_from("\u{feff}") is none
