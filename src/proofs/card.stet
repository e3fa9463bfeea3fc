// The steps by which the rules in card.stet are proved.
part of card

proof fn title_is_one_line(title: dance.Title) {
  claim not title.has('\n')

  // The byte would begin a character, and that's one that no title can have.
  if title.find('\n') is some(at) { prove title == title[..at] + title[at..] }
}

proof fn line_up_reads_back(line_up: LineUp) {
  claim line_up_text(line_up) returns _
  claim read_line_up(line_up_text(line_up)) == line_up
  claim not line_up_text(line_up).has('\n') and not line_up_text(line_up).has('\r')
}

proof fn second_line_is(card: Str, first: Str, second: Str) {
  require card.starts_with("{first}\n{second}\n")
  require not first.has('\n') and not second.has('\n') and not second.has('\r')

  claim card.lines().get(1) == second
}
