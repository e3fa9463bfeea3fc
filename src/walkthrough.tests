import ./repertoire { figure, with_next }
import ./routes

fn verdict(dance: [Figure]) -> Text { walk(dance).verdict() }

test "well-known dances progress" {
  (line_up, dance) = each(repertoire.well_known())
  walked = walk(dance, line_up)
  expect walked.end.has_progressed() and walked.beats == 64
  expect walked.steps.all(step => step.is_danced())
}

test "a quarter turn too many spoils a dance" {
  var dance = repertoire.baby_rose()
  dance[7] = figure(8, :star(:left, 5))
  expect verdict(dance)
    == "Doesn't progress: Lark 1 and Lark 2 end no further along; Robin 1 and Robin 2 end on the wrong side."
}

test verdict {
  [figure(8, :chain(:robin)), figure(8, :swing(:neighbors))] => "Progresses, but with 1 figure out of reach and not danced."
  []                             => "Doesn't progress: everyone ends where they began."
  [figure(4, :circle(:left, 2))] => "Doesn't progress: everyone ends on the wrong side."
  [figure(8, :swing(:neighbors)), figure(4, :allemande(:ones, :right, 1))] => "Doesn't progress: Lark 1 and Robin 1 end on the wrong side."
  [figure(8, :swing(:neighbors)), with_next(8, :swing(:neighbors))] => "Doesn't progress: everyone ends two places along."
}

test "after moving on, the verdict names the new neighbors" {
  passed = [figure(2, :pass_through(:along))]
  expect verdict(passed + [with_next(4, :allemande(:larks, :left, 1))])
    == "Doesn't progress: Lark 1 and Lark 4 end two places along; Lark 1 and Lark 4 end on the wrong side."
}

fn becket_verdict(dance: [Figure]) -> Text { walk(dance, :becket).verdict() }

test becket_verdict {
  []                              => "Doesn't progress: everyone ends where they began."
  [figure(4, :circle(:left, 2))]  => "Doesn't progress: Lark 1 and Lark 2 end one place back; everyone ends on the wrong side."
  [figure(2, :circle(:right, 1))] => "Doesn't progress: Lark 1 and Lark 2 end one place back; Robin 1 and Robin 2 end no further along; Robin 1 and Robin 2 end on the wrong side."
}

test "a Becket dance can progress by passing through, but only if it goes on to the next" {
  var dance = repertoire.butter_passing_through()
  expect becket_verdict(dance).starts_with("Progresses:")
  dance[2] = figure(8, :swing(:neighbors))
  expect becket_verdict(dance) == "Doesn't progress: everyone ends where they began."
}

// Whether the verdict says this of the dancer, by name or as one of everyone.
fn is_said_of(said: Str, name: Str, fault: Str) -> Bool {
  said.split(';').any(
    clause => clause.contains(fault) and (clause.contains(name) or clause.contains("everyone"))
  )
}

test "wherever the dancers end, the verdict gives each of their faults and no others" {
  line_up = each(LineUp.all)
  walked = walk(routes.all_from(line_up)[each(1..48)], line_up)
  part = each(Part.all)
  (said, name) = (walked.verdict(), walked.end.name(part))
  expect is_said_of(said, name, "one place back") == (walked.end.places_along(part) == -1)
  expect is_said_of(said, name, "no further along") == (walked.end.places_along(part) == 0)
  expect is_said_of(said, name, "two places along") == (walked.end.places_along(part) == 2)
  expect is_said_of(said, name, "on the wrong side") == not walked.end.is_on_own_side(part)
}

test "the next neighbors are out of reach until the couples have passed" {
  walked = walk([with_next(8, :swing(:neighbors))])
  expect not walked.steps[0].is_danced() and walked.end == Standing.start(:improper)
}

test "the next neighbors are out of reach once all four have passed them too" {
  walked = walk([
    figure(2, :pass_through(:along)),
    with_next(2, :pass_through(:along)),
    with_next(2, :pass_through(:along)),
  ])
  expect not walked.steps[2].is_danced() and walked.end == walked.steps[1].after()
}

test "the next neighbors are the same couple while only the robins have passed them" {
  turn = with_next(8, :allemande(:robins, :right, 3))
  walked = walk([figure(8, :do_si_do(:neighbors, 3)), turn, turn])
  expect walked.end.has_progressed() and walked.undanced() == 0
}
