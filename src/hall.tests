// Lists the couples from the band down, with a v for a one, a ^ for a two, or a - if they're out.
fn order_of_couples(couples: Couples, changes: Size) -> Text {
  var rows = List.filled(couples, Text())
  for couple in 1..=couples {
    at = post(couples, couple, changes)
    rows[at.row].add(
      "{couple}{if at.is_out(couples) { "-" } else if at.is_one { "v" } else { "^" }}"
    )
  }

  rows.join(" ")
}

test order_of_couples {
  4, 0 => "1v 2^ 3v 4^"
  4, 1 => "2- 1v 4^ 3-"
  4, 2 => "2v 4^ 1v 3^"
  4, 3 => "4- 2v 3^ 1-"
  5, 0 => "1v 2^ 3v 4^ 5-"
  5, 1 => "2- 1v 4^ 3v 5^"
}

test "each row has one couple, and each one who isn't out faces a two" {
  couples: Couples = each(4, 5, 6)
  rows = order_of_couples(couples, each(0..13)).split(' ').list()
  for row, couple in rows {
    expect couple.size == 2
    if couple.ends_with("v") { expect rows[row + 1].ends_with("^") }
    if couple.ends_with("^") { expect rows[row - 1].ends_with("v") }
  }
}

test "two rounds for each couple bring everyone home" {
  couples: Couples = each(4, 5, 6)
  expect order_of_couples(couples, 2 * couples) == order_of_couples(couples, 0)
}
