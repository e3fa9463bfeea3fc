fn calls_after(edits: [Edit]) -> Text {
  var editor = Editor.new(Dance {})
  for change in edits { _ = editor.apply(change) }
  editor.draft.dance.figures.map(figure => "{figure.beats} {figure.call()}").join(", ")
}

test calls_after {
  [:remove, :move_up, :move_down, :revise(:longer)]                  => ""
  [:insert(:balance), :revise(:other_dancers), :insert(:swing)]      => "4 Partners balance, 12 Partners swing"
  [:insert(:circle), :revise(:mirrored), :revise(:further), :revise(:longer)] => "9 Circle right once"
  [:insert(:pass_through), :revise(:shorter), :revise(:shorter)]     => "1 Pass through along"
  [:insert(:pause), :insert(:chain), :move_up, :insert(:petronella)] => "8 Robins chain, 4 Petronella turn, 4 Pause"
  [:insert(:pause), :insert(:chain), :move_up, :move_down, :remove]  => "4 Pause"
  [:insert(:pause), :begin_another]                                  => ""
}

test "every edit can be undone and redone" (start: Dance, edits: List<Edit>) {
  var editor = Editor.new(start), drafts = List<Draft>()
  for change in edits {
    before = copy editor.draft
    if editor.apply(change) { drafts.push(before) }
  }

  last = copy editor.draft
  for draft in reverse drafts { expect editor.undo() and editor.draft == draft }
  expect not editor.undo() and editor.draft.dance == start
  while editor.redo() {}
  expect editor.draft == last
}
