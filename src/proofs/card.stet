// The steps by which the rules in card.stet are proved.
part of card

proof fn title_is_one_line(title: dance.Title) {
  claim not title.has('\n')

  if title.find('\n') is some(at) {
    prove not title[at..].chars.all(char => char != '\n')
    prove title == title[..at] + title[at..]
    prove not (title[..at] + title[at..]).chars.all(char => char != '\n')
  }
}

proof fn formation_reads_back(line_up: LineUp) {
  claim formation_line(line_up) returns _
  claim read_formation(formation_line(line_up)) == line_up by { cases line_up }
  claim not formation_line(line_up).has('\n') and not formation_line(line_up).has('\r') by {
    cases line_up
  }
}

proof fn second_line_is(card: Str, first: Str, second: Str) {
  require card.starts_with("{first}\n{second}\n")
  require not first.has('\n') and not second.has('\n') and not second.has('\r')

  claim card.lines().get(1) == second
}
