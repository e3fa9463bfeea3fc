// A Session runs the view with no terminal.
import ./dance { Dance }

// Returns the text on the screen after these keys are typed.
fn screen_after(keys: Str) -> Text {
  var app = App.new(Dance {}), session = ui.Session.new((80, 24))
  session.send_keys(keys)
  frame = session.render((edit provider) => with ui.View = edit provider { show(edit app) })
  frame.text()
}

test "a key inserts its figure" { expect screen_after("bs").contains("(12) Neighbors swing") }

test "the verdict follows the dancers" {
  expect screen_after("").contains("Doesn't progress")
  expect screen_after("s").contains("Progresses")
}

test "warnings are shown" { expect screen_after("h").contains("Robin 1 is out of reach") }

test "keys adjust the selected figure" {
  expect screen_after("acKjwwm[++nuu").contains("(9) Larks allemande left once")
}

test "a key that changes nothing says so, until the next key" {
  expect screen_after("sm").contains("Neighbors swing can't change that way.")
  expect not screen_after("sm+").contains("can't change")
}
