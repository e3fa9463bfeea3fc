// How each figure is interpreted, in a caller's words. formation.stet and hands.stet are the rules
// that these describe.
import ./figures { Move }
import ./formation { LineUp }
import ./timing

pub fn line_up(start: LineUp) -> Text {
  places = match start {
    :improper => "the ones face down the hall and the twos face up"
    :becket => "the ones are in the right line, facing across"
    :counterclockwise => "the ones are in the left line, facing across"
  }

  "{start.title}: {places}, with each robin (R) on the right of a lark (L)."
}

pub const line_ups: Text =
  "Becket is duple improper circled one place left, and counterclockwise Becket is circled one "
    + "place right. The ones always progress down the hall, and each dancer's places are counted "
    + "from their own starting spot."

pub const with_next: Text =
  "First take hands four with the next couple, which is in reach once both ones are further down "
    + "the hall than both twos. \"Next\" means that same couple until that's so with them too. "
    + "Then it means a third couple, whom this program doesn't follow, so the figure is out of "
    + "reach. Leave off \"next\" to stay with the couple that you've just passed."

pub const changing_neighbors: Text =
  "A round changes neighbors only once, by a figure with the next or by a slide. In a slide, each "
    + "couple faces across and moves one place to their own left or right, and from then on "
    + "\"neighbors\" and \"next\" both mean the couple opposite. It's out of reach if the "
    + "neighbors have already changed, if the partners aren't side by side in one line with the "
    + "robin on the right, or if it would take the ones up the hall. A couple with nobody opposite "
    + "slides on round the end, and waits across it without crossing over, until the next round's "
    + "slide takes them into the other line."

pub fn explain(move: Move) -> Text {
  if move is :pause {
    meaning(move)
  } else {
    "{meaning(move)} Takes {timing.comfort(move).text()}."
  }
}

fn meaning(move: Move) -> Text {
  match move {
    :swing(:neighbors | :partners) =>
      "Needs both on one side. Ends facing across, robin on the right. The lark's right "
        + "hand and the robin's left stay busy."
    :swing(:ones | :twos) =>
      "Robin ends on the right: ones facing down, twos up, or across if on a side. Lark's "
        + "right hand and robin's left stay busy."
    :swing(:larks | :robins) =>
      "The two swing, and each goes back to their own place. A lark's right hand stays "
        + "busy, as does a robin's left."
    :balance(_) =>
      "Step toward each other and back, starting on a strong beat. Two pairs can't both "
        + "reach along the diagonals."
    :balance_ring =>
      "All four join hands, and step in and back out, starting on a strong beat. Nobody "
        + "changes places."
    :allemande(_, _, _) =>
      "Turn by that hand, which must be free and stays busy. An odd half trades places. Two "
        + "pairs can't both use the diagonals."
    :do_si_do(_, _) =>
      "Go round back to back, right shoulders first, with no hands. An odd half trades "
        + "places. Two pairs can't both use the diagonals."
    :circle(_, _) =>
      "All four join hands and move one place for each quarter. Left is clockwise from "
        + "above. Hands drop at the end."
    :star(_, _) =>
      "All four put that hand in and move one place for each quarter. Right is clockwise. "
        + "The hand must be free, and stays busy."
    :chain(:robin) =>
      "Needs each robin on a lark's right, facing across. Robins pull by the right hand to "
        + "trade places, and are courtesy turned."
    :chain(:lark) =>
      "Needs each robin on a lark's right, facing across. Larks pull by the left hand to "
        + "trade places, and are courtesy turned."
    :right_and_left =>
      "Needs each robin on a lark's right, facing across. Pass through with no hands and "
        + "courtesy turn, to end diagonally opposite."
    :hey(_, _) =>
      "All weave across with no hands, led by two on a diagonal. A half hey ends diagonally "
        + "opposite, and a full one back in place."
    :long_lines =>
      "Join hands along the sides, and walk four steps in and four back. Nobody changes "
        + "places, and hands drop at the end."
    :pass_through(:along) =>
      "Pass right shoulders up or down the hall, trading places with the dancer on your own "
        + "side."
    :pass_through(:across) =>
      "Pass right shoulders across the set, trading places with the dancer opposite you."
    :petronella =>
      "Everyone spins one place to the right round the ring, with no hands. It usually "
        + "follows a balance of the ring."
    :twirl =>
      "Partners side by side trade places under the lark's right hand and the robin's left, "
        + "which must be free and stay busy."
    :slide(_) =>
      "Needs partners on one side, robin on the right. Each couple moves one place, to face "
        + "new neighbors. Only once a round."
    :pause => "Everyone stands still and lets go, so that every hand is free."
  }
}
